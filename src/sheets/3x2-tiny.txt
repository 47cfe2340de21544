Turk's head: 3 leads, 2 bights
Handle 0.032 mm, band 0.04 mm, cord 0.004 mm
4 passes, 4 crossings
Cut about 0.1 m of cord, which allows for slack and two tails.

Set two rings of 2 pins, 0.03 mm apart, with a pin every 0.0503 mm.
Hold the handle upright, and number the pins from left to right:
T1 to T2 at the top, and B1 to B2 at the bottom. B1 is midway between T1 and T2.

Make one end fast at T1. Each pass slants right by 1.5 pin spaces,
and then goes round the outside of its pin. Count only cord that is already
laid: "under 2" means under the next two strands that you meet.

Pass 1  T1 to B2  free run
Pass 2  B2 to T2  under 1
Pass 3  T2 to B1  under 1
Pass 4  B1 to T1  over 1, under 1

The ends meet at T1. Pull the pins, work out the slack, and hide the ends.
