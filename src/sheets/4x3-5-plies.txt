Turk's head: 4 leads, 3 bights, 5 plies
Handle 40 mm, band 60 mm, cord 2 mm
6 passes, 9 crossings
Cut about 3.6 m of cord, which allows for slack and two tails.

Set two rings of 3 pins, 48.0 mm apart, with a pin every 41.9 mm.
Hold the handle upright, and number the pins from left to right:
T1 to T3 at the top, and B1 to B3 at the bottom. B1 is straight below T1.

Make one end fast at T1. Each pass slants right by 2 pin spaces,
and then goes round the outside of its pin. Count only cord that is already
laid: "under 2" means under the next two strands that you meet.

Pass 1  T1 to B3  free run
Pass 2  B3 to T2  under 1
Pass 3  T2 to B1  over 1
Pass 4  B1 to T3  over 1, under 1
Pass 5  T3 to B2  under 1, over 1
Pass 6  B2 to T1  under 1, over 1, under 1

The ends meet at T1. That is ply 1. Pull the pins, and go on with the same end.

Ply 2  follow ply 1 round to T1, just below it, over and under the same strands
Ply 3  follow ply 2 round to T1, just below it, over and under the same strands
Ply 4  follow ply 3 round to T1, just below it, over and under the same strands
Ply 5  follow ply 4 round to T1, just below it, over and under the same strands

Work out the slack, and hide the ends.
