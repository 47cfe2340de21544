Turk's head: 5 leads, 4 bights, 3 plies
Handle 32 mm, band 50.9 mm, cord 4 mm
8 passes, 16 crossings
Cut about 2.7 m of cord, which allows for slack and two tails.

Set two rings of 4 pins, 34.9 mm apart, with a pin every 25.1 mm.
Hold the handle upright, and number the pins from left to right:
T1 to T4 at the top, and B1 to B4 at the bottom. B1 is midway between T1 and T2.

Make one end fast at T1. Each pass slants right by 2.5 pin spaces,
and then goes round the outside of its pin. Count only cord that is already
laid: "under 2" means under the next two strands that you meet.

Pass 1  T1 to B3  free run
Pass 2  B3 to T2  under 1
Pass 3  T2 to B4  under 1
Pass 4  B4 to T3  over 1, under 1
Pass 5  T3 to B1  over 1, under 1
Pass 6  B1 to T4  under 1, over 1, under 1
Pass 7  T4 to B2  under 1, over 1, under 1
Pass 8  B2 to T1  over 1, under 1, over 1, under 1

The ends meet at T1. That is ply 1. Pull the pins, and go on with the same end.

Ply 2  follow ply 1 round to T1, just below it, over and under the same strands
Ply 3  follow ply 2 round to T1, just below it, over and under the same strands

Work out the slack, and hide the ends.
