Turk's head: 5 leads, 24 bights
Handle 31 mm, band 50 mm, cord 2 mm
48 passes, 96 crossings
Cut about 2.8 m of cord, which allows for slack and two tails.

Set two rings of 24 pins, 46.0 mm apart, with a pin every 4.06 mm.
Hold the handle upright, and number the pins from left to right:
T1 to T24 at the top, and B1 to B24 at the bottom. B1 is midway between T1 and T2.

Make one end fast at T1. Each pass slants right by 2.5 pin spaces,
and then goes round the outside of its pin. Count only cord that is already
laid: "under 2" means under the next two strands that you meet.

Pass  1  T1  to B3   free run
Pass  2  B3  to T6   free run
Pass  3  T6  to B8   free run
Pass  4  B8  to T11  free run
Pass  5  T11 to B13  free run
Pass  6  B13 to T16  free run
Pass  7  T16 to B18  free run
Pass  8  B18 to T21  free run
Pass  9  T21 to B23  free run
Pass 10  B23 to T2   under 1
Pass 11  T2  to B4   under 1
Pass 12  B4  to T7   under 1
Pass 13  T7  to B9   under 1
Pass 14  B9  to T12  under 1
Pass 15  T12 to B14  under 1
Pass 16  B14 to T17  under 1
Pass 17  T17 to B19  under 1
Pass 18  B19 to T22  under 1
Pass 19  T22 to B24  under 1
Pass 20  B24 to T3   over 1, under 1
Pass 21  T3  to B5   over 1, under 1
Pass 22  B5  to T8   over 1, under 1
Pass 23  T8  to B10  over 1, under 1
Pass 24  B10 to T13  over 1, under 1
Pass 25  T13 to B15  over 1, under 1
Pass 26  B15 to T18  over 1, under 1
Pass 27  T18 to B20  over 1, under 1
Pass 28  B20 to T23  over 1, under 1
Pass 29  T23 to B1   over 1, under 1
Pass 30  B1  to T4   under 1, over 1, under 1
Pass 31  T4  to B6   under 1, over 1, under 1
Pass 32  B6  to T9   under 1, over 1, under 1
Pass 33  T9  to B11  under 1, over 1, under 1
Pass 34  B11 to T14  under 1, over 1, under 1
Pass 35  T14 to B16  under 1, over 1, under 1
Pass 36  B16 to T19  under 1, over 1, under 1
Pass 37  T19 to B21  under 1, over 1, under 1
Pass 38  B21 to T24  under 1, over 1, under 1
Pass 39  T24 to B2   under 1, over 1, under 1
Pass 40  B2  to T5   over 1, under 1, over 1, under 1
Pass 41  T5  to B7   over 1, under 1, over 1, under 1
Pass 42  B7  to T10  over 1, under 1, over 1, under 1
Pass 43  T10 to B12  over 1, under 1, over 1, under 1
Pass 44  B12 to T15  over 1, under 1, over 1, under 1
Pass 45  T15 to B17  over 1, under 1, over 1, under 1
Pass 46  B17 to T20  over 1, under 1, over 1, under 1
Pass 47  T20 to B22  over 1, under 1, over 1, under 1
Pass 48  B22 to T1   over 1, under 1, over 1, under 1

The ends meet at T1. Pull the pins, work out the slack, and hide the ends.
