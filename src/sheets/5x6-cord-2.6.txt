Turk's head: 5 leads, 6 bights
Handle 32 mm, band 40 mm, cord 2.6 mm
12 passes, 24 crossings
Cut about 1.0 m of cord, which allows for slack and two tails.

Set two rings of 6 pins, 34.8 mm apart, with a pin every 16.76 mm.
Hold the handle upright, and number the pins from left to right:
T1 to T6 at the top, and B1 to B6 at the bottom. B1 is midway between T1 and T2.

Make one end fast at T1. Each pass slants right by 2.5 pin spaces,
and then goes round the outside of its pin. Count only cord that is already
laid: "under 2" means under the next two strands that you meet.

Pass  1  T1 to B3  free run
Pass  2  B3 to T6  free run
Pass  3  T6 to B2  free run
Pass  4  B2 to T5  over 1
Pass  5  T5 to B1  over 1
Pass  6  B1 to T4  over 1, under 1
Pass  7  T4 to B6  over 1, under 1
Pass  8  B6 to T3  over 1, under 1, over 1
Pass  9  T3 to B5  over 1, under 1, over 1
Pass 10  B5 to T2  over 1, under 1, over 1, under 1
Pass 11  T2 to B4  over 1, under 1, over 1, under 1
Pass 12  B4 to T1  over 1, under 1, over 1, under 1

The ends meet at T1. Pull the pins, work out the slack, and hide the ends.
