Turk's head: 9 leads, 8 bights, 3 plies
Handle 45 mm, band 100 mm, cord 3 mm
16 passes, 64 crossings
Cut about 7.1 m of cord, which allows for slack and two tails.

Set two rings of 8 pins, 88.0 mm apart, with a pin every 17.7 mm.
Hold the handle upright, and number the pins from left to right:
T1 to T8 at the top, and B1 to B8 at the bottom. B1 is midway between T1 and T2.

Make one end fast at T1. Each pass slants right by 4.5 pin spaces,
and then goes round the outside of its pin. Count only cord that is already
laid: "under 2" means under the next two strands that you meet.

Pass  1  T1 to B5  free run
Pass  2  B5 to T2  under 1
Pass  3  T2 to B6  under 1
Pass  4  B6 to T3  over 1, under 1
Pass  5  T3 to B7  over 1, under 1
Pass  6  B7 to T4  under 1, over 1, under 1
Pass  7  T4 to B8  under 1, over 1, under 1
Pass  8  B8 to T5  over 1, under 1, over 1, under 1
Pass  9  T5 to B1  over 1, under 1, over 1, under 1
Pass 10  B1 to T6  under 1, over 1, under 1, over 1, under 1
Pass 11  T6 to B2  under 1, over 1, under 1, over 1, under 1
Pass 12  B2 to T7  over 1, under 1, over 1, under 1, over 1, under 1
Pass 13  T7 to B3  over 1, under 1, over 1, under 1, over 1, under 1
Pass 14  B3 to T8  under 1, over 1, under 1, over 1, under 1, over 1, under 1
Pass 15  T8 to B4  under 1, over 1, under 1, over 1, under 1, over 1, under 1
Pass 16  B4 to T1  over 1, under 1, over 1, under 1, over 1, under 1, over 1, under 1

The ends meet at T1. That is ply 1. Pull the pins, and go on with the same end.

Ply 2  follow ply 1 round to T1, just below it, over and under the same strands
Ply 3  follow ply 2 round to T1, just below it, over and under the same strands

Work out the slack, and hide the ends.
