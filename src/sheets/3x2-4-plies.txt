Turk's head: 3 leads, 2 bights, 4 plies
Handle 32 mm, band 40 mm, cord 4 mm
4 passes, 4 crossings
Cut about 2.0 m of cord, which allows for slack and two tails.

Set two rings of 2 pins, 20.0 mm apart, with a pin every 50.3 mm.
Hold the handle upright, and number the pins from left to right:
T1 to T2 at the top, and B1 to B2 at the bottom. B1 is midway between T1 and T2.

Make one end fast at T1. Each pass slants right by 1.5 pin spaces,
and then goes round the outside of its pin. Count only cord that is already
laid: "under 2" means under the next two strands that you meet.

Pass 1  T1 to B2  free run
Pass 2  B2 to T2  under 1
Pass 3  T2 to B1  under 1
Pass 4  B1 to T1  over 1, under 1

The ends meet at T1. That is ply 1. Pull the pins, and go on with the same end.

Ply 2  follow ply 1 round to T1, just below it, over and under the same strands
Ply 3  follow ply 2 round to T1, just below it, over and under the same strands
Ply 4  follow ply 3 round to T1, just below it, over and under the same strands

Work out the slack, and hide the ends.
