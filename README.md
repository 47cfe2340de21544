# Woven Rope Collars

`collar` designs a Turk's head to fit a handle. It prints where to set the pins and what to go over
and under on each pass, and can save a picture of the knot unrolled.

    stet release -o out/collar
    out/collar --diameter 32 --width 40 --cord 4 --svg tiller.svg

The handle's diameter, the band's width and the cord's thickness are in millimetres. The command
picks the single-cord knot with the most crossings that fits, here 9 leads and 10 bights. For a
simpler or more open one, give `--leads`, `--bights` or both:

    out/collar -d 20 -w 24 -c 6 --leads 3 --bights 4

After the length of cord to cut and the layout of the pins, that prints:

    Pass 1  T1 to B2  free run
    Pass 2  B2 to T4  free run
    Pass 3  T4 to B1  free run
    Pass 4  B1 to T3  over 1
    Pass 5  T3 to B4  over 1
    Pass 6  B4 to T2  over 1, under 1
    Pass 7  T2 to B3  over 1, under 1
    Pass 8  B3 to T1  over 1, under 1

T and B are the top and bottom pins. "Over 1" means over the next strand that you meet. Set the pins
by the sheet's distances, since the picture isn't a template.

To double or triple the knot, give `--plies`, from 1 to 5, or `--plies most` for as many as fit:

    out/collar -d 32 -w 40 -c 4 --plies 3 --svg tiller.svg

That leaves room for three cords side by side in each strand, so it picks 3 leads and 5 bights. You
tie the first ply round the pins, and follow it round for the others. The length to cut is for them
all, and the picture shows them all, with ply 1 in red. If there's no room for that many, the refusal
says how many fit.

To use the cord that you have, give its length in metres:

    out/collar -d 45 -w 100 -c 3 --plies 3 --have 7.5

The fullest knot here would take 8.4 m, so it picks the fullest that you have enough for: 9 leads and
8 bights, at 7.1 m. `--plies most` keeps within your cord too. If it's too short for any knot, the
refusal says how much the shortest takes, and whether fewer plies would do. The number that's said to
fit counts only those that you have enough cord for. If a longer cord would allow more, it says so:
"At most 3 plies fit with the cord that you have".

If a design is too tight, the refusal suggests other counts, a thinner cord or a wider band, but only
where that change alone can give a knot room.

It exits with 1 if the design is too tight, would take several cords or needs more than you have, 2
for a mistake in the options, and 3 if it can't write its output. A closed pipe, as with `| head`,
ends it with 141.

## What's proved
- The leads and bights have no common factor. The cord starts at T1, never jumps, goes round each
  pin once, and ends where it began.
- The finished cord alternates over and under, starting with over. Exactly two passes meet at each
  crossing, one over and one under.
- Each pass's list of moves has only cord that's already laid, in the order that it's met, and each
  crossing is in exactly one list, once. Grouping the moves, as in "under 2", changes none of them.
- The chosen knot has at least 3 leads and 2 bights, keeps any counts that you gave, and has room.
- You get no sheet for a knot that takes more cord than you have.
- † You get the knot with the most crossings, of those that keep your counts, have room and take no
  more cord than you have. A tie goes to fewer leads. You're refused only if there's no such knot.
- If you gave two counts that share a factor, you're refused for that, with the right number of cords.
  Any other refusal is for being too tight if no knot has room, and too short if one has.
- † If your cord is too short, the length in the refusal is the least that any knot with room takes,
  for your counts and plies. That much cord gets you a knot, and any less doesn't.
- † The most plies that fit are worked out exactly: that number and every smaller one are accepted,
  and every larger one is refused. `--plies most` uses that number, or one ply if there's none.
- If a design is too tight, other counts, a thinner cord or a wider band is judged to help just when
  some such change, made alone and within the options' limits, gives a knot room.
- A longer cord is judged to allow more than some number of plies just when more would be accepted,
  with your sizes and counts, if there were no limit on your cord.
 fit side by side across the band, at one cord each. Round the
  handle, each bight has space for two cords, and for more than all of a strand's plies.
- The way round the handle is measured along the middle of the cord, and rounded down by less than
  0.002 mm. The width that a strand crosses is the band's, less one cord for each ply.
- Choosing a knot always ends, and can't crash. Nor can listing a pass's moves crash, given enough
  memory.
- The knot is chosen from the options as they were read, and the sheet and the picture are both
  given that knot and those sizes. Nothing is saved for a refused design, and if you asked for a
  picture, the sheet isn't begun until a save has succeeded.

These rules rely on things that are only tested:
- A knot "has room" if it passes the spacing formula in src/fit.stet. That the formula measures the
  real gap between strands isn't proved.
- The cord that a knot "takes" is the program's length to cut. It isn't proved that this is enough
  to tie the knot, or that it's compared correctly with `--have`.
- With `--have`, the rules marked † assume that a knot with fewer leads, bights or plies never takes
  more cord. Without `--have`, they don't need that.
- The proofs don't cover reading the options, or writing the sheet, the picture and the refusals. So
  they're about the numbers, moves and advice that are worked out, and not how those are printed.

## What's only tested
- That the spacing formula measures the gap between strands. It's compared with trigonometry at the
  last count that fits and the first that doesn't, for sizes from the least allowed to the greatest.
- The printed text. A model sailor follows the passes on a grid, and has to end up with one
  alternating ring that has the slant and the counts that the sheet gives.
- The length to cut. On seven sets of sizes it's compared with a curved cord that's measured in
  three dimensions, and has to leave both tails and at least 3% of slack. With 2 to 5 plies, it's
  compared with the plies as they're drawn, plus their dives, in crowded and open knots from the
  steepest to the shallowest, and has to leave both tails and 2%.
- That a smaller knot never takes more cord. It's tried from the least sizes and counts to the
  greatest, and where the difference is down to a float's last digits. The choice with `--have` is
  also compared with a search of every pair of counts, with just enough for each and just too little.
- That the length which is compared with `--have` is the one that the sheet or the refusal prints.
  The comparison is in floats, and is tried at every 0.1 m up to 100,000 m, and a millimetre below.
- The distances between pins. On handles of any size, stepping off the printed one has to lead back
  to within a tenth of a cord of the first pin, and with fewer decimal places it has to miss.
- The picture of one ply. A script works the instructions out again from the SVG, and compares them. It also
  checks that the band is in proportion and isn't cut off, and that each pin touches the inside of
  its bight and overlaps no cord. It reads coordinates, and doesn't render them.
- The picture of several plies. Another script works out which strand shows on top all over the band,
  and checks that this agrees with the sheet and that a strand's plies go over and under together.
  It also checks that they lie side by side, in order, within the band's width.
- That every picture's caption ends by saying to set the pins by the sheet, and that its lines are on
  the page and overlap nothing. That allows for a wide font, but doesn't render it.
- That a refusal prints the advice and the number of plies that were worked out. Tests make each
  change from the command line, and ask for each number of plies with your cord and without.
- That what's saved is the picture, under the name that you gave.
- Reading the options, the wording of the refusals, and the exit codes.

In the sheet and the picture, overflow is checked at run time, and that they don't crash is only
tested. Nothing has been tried with real rope.
