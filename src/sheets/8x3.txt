Turk's head: 8 leads, 3 bights
Handle 32 mm, band 40 mm, cord 4 mm
6 passes, 21 crossings
Cut about 1.4 m of cord, which allows for slack and two tails.

Set two rings of 3 pins, 32.0 mm apart, with a pin every 33.5 mm.
Hold the handle upright, and number the pins from left to right:
T1 to T3 at the top, and B1 to B3 at the bottom. B1 is straight below T1.

Make one end fast at T1. Each pass slants right by 1 full turn and 1 pin space,
and then goes round the outside of its pin. Count only cord that is already
laid: "under 2" means under the next two strands that you meet.

Pass 1  T1 to B2  free run
Pass 2  B2 to T3  under 1, over 1
Pass 3  T3 to B1  over 1, under 1
Pass 4  B1 to T2  under 2, over 2, under 1
Pass 5  T2 to B3  over 2, under 2, over 1
Pass 6  B3 to T1  under 1, over 1, under 1, over 1, under 1, over 1, under 1

The ends meet at T1. Pull the pins, work out the slack, and hide the ends.
