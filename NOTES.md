# Notes

## Open questions
- **How tight is too tight?** SPEC.md gives no figure. The cord is taken to be round and hard, and a
  plain weave of such cord jams when neighbouring strands are √3 thicknesses apart, centre to
  centre. The leads also have to fit side by side across the band, and so do two strands for each
  bight round the handle. Anything closer is refused, though a soft cord might squash into it. The
  figures come from geometry, and haven't been tried with real rope.
- **Should the pins get room too?** They're taken to have no thickness, since they come out before
  the knot is drawn up. The fullest steep knots leave next to no gap for them.
- **Should there be room to double the knot?** Sailors often follow the cord round a second or a
  third time. SPEC.md doesn't ask for that, so a design is for one ply.
- **Is the slack enough?** Once the curves are allowed for, the length to cut leaves about 4% to 12%
  of slack, besides the tails. Someone who ties very loosely may want more.
- **Should a knot too large to tie be refused?** SPEC.md sets no limit, so none is. With millions of
  bights, choosing takes from seconds to over a minute, and the picture needs about 2 GB of memory
  for each million.

## Rules that must always hold
1. One cord ties the whole knot: its leads and bights have no common factor, and it goes round
   every pin once and ends where it began.
2. The finished cord goes over, under, over, under, all the way round.
3. The instructions only send me over or under cord that I've already laid.
4. Each crossing is in the instructions exactly once.
5. I'm never given a design that's too tight for my cord, and never turned away if one would fit.
6. The picture shows the knot that the instructions tie.

## Other rules
- A knot has at least 3 leads, since a braid needs three strands, and at least 2 bights.
- Of two knots with equally many crossings, the one with fewer leads is chosen.
- A length is from 0.001 to 100,000 mm, with at most three decimal places, so that the test for room
  is exact. Nothing else limits a knot's size: the sheet grows with its crossings, and the picture,
  which is built in memory, with its leads plus its bights.
- The band's width is measured to the outside of the cord. Room round the handle is measured along
  the middle of a cord that lies on it. That's rounded down, so a knot with less than 0.002 mm to
  spare in the whole turn may count as too tight.
- The length to cut is a tenth more than straight passes would take in a weave two cords deep, plus
  a tail of 30 thicknesses at each end, rounded up to 0.1 m. The curves round the pins can use about
  half of that tenth.
- A distance between pins is given to 0.1 mm, or more finely if stepping it off all the way round
  would miss by more than a quarter of that distance.
- No design is refused for being too loose.
- In the finished knot, the first pass is on top at its first crossing.
- In the picture, a pin touches the inside of its bight. In a narrow bight, that puts it further
  from the edge than the sheet does.
- The picture is saved only with `--svg`, and replaces any file of that name. It's in proportion,
  but isn't a full-size template. If the design is refused, nothing is saved, and if the picture
  can't be saved, no instructions are printed.
