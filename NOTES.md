# Notes

## Open questions
None.

## Rules that must always hold
1. One cord ties the whole knot: its leads and bights have no common factor, and it goes round
   every pin once and ends where it began.
2. The finished cord goes over, under, over, under, all the way round.
3. The instructions only send me over or under cord that I've already laid.
4. Each crossing is in the instructions exactly once.
5. I'm never given a design that's too tight for my cord and its plies, and never turned away if one
   would have room and I have enough cord for it.
6. The picture shows the knot that the instructions tie.
7. A strand's plies go over and under together, never cross each other, and stay within my band's
   width.
8. The length to cut is enough for every ply and both tails.
9. I'm never told to cut more cord than I have.
10. If I'm told that the shortest knot takes some length, that much cord is enough for the counts and
    plies that I asked for, and any less isn't. That length may be more than `--have` can be.
11. Stepping off the printed distance between pins all the way round brings me back to within a tenth
    of my cord's thickness of the first pin. It has the fewest decimal places that do, and at least one.
12. If a refusal tells me to try something, that change helps: made alone, within the options' limits,
    it gives some knot room for the plies that I asked for (one for `most`), whatever `--have` is. A
    thinner cord or a wider band has to do that with my counts. Other counts are one change, even if
    both leads and bights have to differ. If they help, "too tight" suggests them, and a thinner cord
    if that helps. Otherwise it says that no braid of this cord fits, and suggests whichever of a
    thinner cord and a wider band help.
13. A refusal for being too tight or too short ends with "At most N plies fit" just when fewer plies
    would work with my other options, including `--have`. Asking for N works, and one more doesn't. It
    adds "with the cord that you have" just when a longer cord would allow more, even if that cord
    would be longer than `--have` can be.

## Other rules
### Options and refusals
- A size is from 0.001 to 100,000 mm, and `--have` is from 0.001 to 100,000 m. Each has at most three
  decimal places. Nothing else limits a knot's size: the sheet grows with its crossings, and the
  picture, which is built in memory, with its leads plus its bights.
- `--have` is compared with the length to cut as the sheet prints it, so 1.899 isn't enough for
  "Cut about 1.9 m".
- If every number of plies would be refused, `--plies most` is refused as one ply is.
- No design is refused for being too loose.

### Room
- Neighbouring parallel strands are at least √3 thicknesses apart, middle to middle, with one ply, and
  N + 1 with N plies, from 2. Cord that keeps that distance and fits side by side has room, though a
  knot with less than 0.002 mm to spare in a whole turn of the handle may count as too tight.
- The band's width is measured to the outside of the cord, so the middle of a strand of N plies spans
  that width less N thicknesses.
- Pins get no room. Nor do four or five plies get more inside a bight, so the innermost ply of a
  shallow one may lap the crossing there by up to half a thickness. It's drawn tucked beneath it.

### The sheet
- The length to cut is a tenth more than the straight passes of all the plies would take in a weave
  two cords deep, plus a tail of 30 thicknesses at each end, rounded up once to 0.1 m. The curves
  round the pins can use about half of that tenth.
- Only the first ply goes round the pins, and the others lie below it, so the rings are the band's
  width less N + 1 thicknesses apart. The sheet lists and counts the first ply's passes and crossings.
- The distance between the rings is given to 0.1 mm, or more finely if that would be out by more than
  a quarter of it.

### The picture
- It's in proportion, and replaces any file of the name that I give. It isn't refused for being sent
  to the sheet's own file.
- Its caption ends with the line "Not a template: set the pins by the sheet's distances." That's whole
  on the page, and overlaps nothing.
- With one ply, a pin touches the inside of its bight. In a narrow bight, that puts it further from
  the edge than the sheet does.
- With several plies, it has the pins' names but no pins, and one number for each pass. Ply 1 is red,
  and nearest the top edge. The others have the colour of their pass. Each ply is drawn as a closed
  ring, without the step at T1 from one to the next.
- With several plies, a steep knot's bights are rounded out until the innermost ply can turn, so they
  lap their neighbours, and the strands are a little steeper than those that room is measured on.
