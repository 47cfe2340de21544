# Notes

## Open questions
None.

## Rules that must always hold
1. One cord ties the whole knot: its leads and bights have no common factor, and it goes round
   every pin once and ends where it began.
2. The finished cord goes over, under, over, under, all the way round.
3. The instructions only send me over or under cord that I've already laid.
4. Each crossing is in the instructions exactly once.
5. I'm never given a design that's too tight for my cord, and never turned away if one would fit
   and I have enough cord for it.
6. The picture shows the knot that the instructions tie.
7. I'm never given more plies than have room, and never turned away if they'd fit and I have enough
   cord for them. If I'm told that some number fits, asking for it works, and one more doesn't.
8. A strand's plies go over and under together, never cross each other, and stay within my band's
   width.
9. The length to cut is enough for every ply and both tails.
10. I'm never told to cut more cord than I have.
11. If I'm told that the shortest knot takes some length, that much cord is enough for it, and any
    less isn't.
12. Stepping off the printed distance all the way round brings me back to within a tenth of my cord's
    thickness of the first pin.
13. If a refusal tells me to try something, that change alone can give a knot room.
14. A refusal puts the limit on plies down to the cord that I have just when a longer cord would
    allow more.

## Other rules
- A knot has at least 3 leads, since a braid needs three strands, and at least 2 bights.
- With one ply, neighbouring parallel strands are at least √3 thicknesses apart, middle to middle.
  The leads also fit side by side across the band, and so do two strands for each bight round the
  handle.
- With N plies, from 2, the only limit is that those strands are at least N + 1 thicknesses apart.
  The middle of a strand spans the band's width less N thicknesses.
- Pins get no room. Nor do four or five plies get more inside a bight, so the innermost ply of a
  shallow one may lap the crossing there by up to half a thickness. It's drawn tucked beneath it.
- Counts that share a factor are refused for that, even if they're too tight as well, and a design
  is only too short if some knot has room. If every number of plies would be refused, `--plies most`
  is refused as one ply is.
- A change helps if making it alone, within the options' limits, gives some knot room for the plies
  that I asked for (one for `most`), whatever `--have` is. A thinner cord or a wider band has to do
  that with my counts. Other counts are one change, even if both leads and bights have to differ.
- If other counts help, "too tight" suggests them, and a thinner cord if that helps. Otherwise it
  says that no braid of this cord fits, and suggests whichever of a thinner cord and a wider band help.
- "At most N plies fit" counts only plies that I have enough cord for, and is left off if I haven't
  enough for one. It adds "with the cord that you have" just when N + 1 plies would have room with my
  sizes and counts, even if they'd take more cord than `--have` can be.
- `--have` is from 0.001 to 100,000 m, with at most three decimal places. It's compared with the
  length to cut as the sheet prints it, so 1.899 isn't enough for "Cut about 1.9 m".
- A refusal for being too short gives the least length to cut for the counts and plies that were
  asked for, even if that's more than `--have` can be. If fewer plies would work with my other
  options, it ends with "At most N plies fit with the cord that you have".
- Of two knots with equally many crossings, the one with fewer leads is chosen.
- A size is from 0.001 to 100,000 mm, with at most three decimal places, so that the test for room
  is exact. Without `--have`, nothing else limits a knot's size: the sheet grows with its crossings,
  and the picture, which is built in memory, with its leads plus its bights.
- The band's width is measured to the outside of the cord. Room round the handle is measured along
  the middle of a cord that lies on it. That's rounded down, so a knot with less than 0.002 mm to
  spare in the whole turn may count as too tight.
- The length to cut is a tenth more than the straight passes of all the plies would take in a weave
  two cords deep, plus a tail of 30 thicknesses at each end, rounded up once to 0.1 m. The curves
  round the pins can use about half of that tenth.
- Only the first ply goes round the pins, and the others lie below it, so the rings are the band's
  width less N + 1 thicknesses apart. The sheet lists and counts the first ply's passes and crossings.
- The distance between pins has the fewest decimal places, at least one, that keep rule 12. The
  distance between the rings is given to 0.1 mm, or more finely if that would be out by more than a
  quarter of it.
- No design is refused for being too loose.
- In the finished knot, the first pass is on top at its first crossing.
- In the picture of one ply, a pin touches the inside of its bight. In a narrow bight, that puts it
  further from the edge than the sheet does.
- The picture of several plies has the pins' names but no pins, and one number for each pass. Ply 1
  is red, and nearest the top edge. The others have the colour of their pass. Each ply is drawn as a
  closed ring, without the step at T1 from one to the next.
- In that picture, a steep knot's bights are rounded out until the innermost ply can turn, so they
  lap their neighbours, and the strands are a little steeper than those that room is measured on.
- The picture is saved only with `--svg`, and replaces any file of that name. It's in proportion,
  but isn't a full-size template. If the design is refused, nothing is saved, and if the picture
  can't be saved, no instructions are printed. It isn't refused for being sent to the sheet's own file.
- Every picture's caption ends with the line "Not a template: set the pins by the sheet's distances."
  It's whole on the page, and overlaps nothing.
