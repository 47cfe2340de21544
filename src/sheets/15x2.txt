Turk's head: 15 leads, 2 bights
Handle 25 mm, band 60 mm, cord 4 mm
4 passes, 28 crossings
Cut about 2.0 m of cord, which allows for slack and two tails.

Set two rings of 2 pins, 52.0 mm apart, with a pin every 39.3 mm.
Hold the handle upright, and number the pins from left to right:
T1 to T2 at the top, and B1 to B2 at the bottom. B1 is midway between T1 and T2.

Make one end fast at T1. Each pass slants right by 3 full turns and 1.5 pin spaces,
and then goes round the outside of its pin. Count only cord that is already
laid: "under 2" means under the next two strands that you meet.

Pass 1  T1 to B2  free run
Pass 2  B2 to T2  under 7
Pass 3  T2 to B1  under 7
Pass 4  B1 to T1  over 1, under 1, over 1, under 1, over 1, under 1, over 1, under 1, over 1, under 1, over 1, under 1, over 1, under 1

The ends meet at T1. Pull the pins, work out the slack, and hide the ends.
