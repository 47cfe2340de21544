# Woven Rope Collars

`collar` designs a Turk's head to fit a handle, such as a tiller. It prints a sheet that says how much
cord to cut, where to set the pins, and what to go over and under as you lead the cord from pin to
pin. It can also save a picture of the knot, unrolled.

A Turk's head is a braid that closes into a ring. Its **leads** are the strands that you'd count
across the band, and its **bights** are the scallops along each edge. A **pass** takes the cord from a
pin on one edge to a pin on the other. If you follow the knot round again to double it, each strand
has two cords side by side, which are its **plies**.

## Designing a knot
Build the command, and give it the handle's diameter, the band's width and the cord's thickness, all
in millimetres:

    stet release -o out/collar
    out/collar --diameter 32 --width 40 --cord 4 --svg tiller.svg

It picks the fullest knot that has room and that one cord can tie, which is the one with the most
crossings. Here that has 9 leads and 10 bights. For a simpler or more open knot, give `--leads`,
`--bights` or both:

    out/collar -d 20 -w 24 -c 6 --leads 3 --bights 4

After the length of cord to cut and the layout of the pins, that prints:

    Pass 1  T1 to B2  free run
    Pass 2  B2 to T4  free run
    Pass 3  T4 to B1  free run
    Pass 4  B1 to T3  over 1
    Pass 5  T3 to B4  over 1
    Pass 6  B4 to T2  over 1, under 1
    Pass 7  T2 to B3  over 1, under 1
    Pass 8  B3 to T1  over 1, under 1

T and B are the top and bottom pins. "Over 1" means over the next strand that you meet, and on a free
run you meet none. Set the pins by the sheet's distances, since the picture isn't a template.

### Doubling it
Give `--plies`, from 1 to 5, or `--plies most` for as many as fit:

    out/collar -d 32 -w 40 -c 4 --plies 3 --svg tiller.svg

That leaves room for three cords in each strand, so it picks 3 leads and 5 bights. You tie the first
ply round the pins, and follow it round for the others. The length to cut is for them all, and the
picture shows them all, with ply 1 in red.

### Using the cord that you have
Give its length in metres:

    out/collar -d 45 -w 100 -c 3 --plies 3 --have 7.5

The fullest knot here would take 8.4 m, so it picks the fullest that you have enough for: 9 leads and
8 bights, at 7.1 m. `--plies most` keeps within your cord too.

### If it refuses
If a design is too tight, the refusal suggests other counts, a thinner cord or a wider band, but only
where that change alone can give a knot room. If your cord is too short, it says how much the shortest
knot takes. Either way, it tells you if fewer plies would do, and if a longer cord would allow more.

The command exits with 1 if the design is too tight, would take several cords or needs more cord than
you have. It exits with 2 for a mistake in the options, and with 3 if it can't write its output. A
closed pipe, as with `| head`, ends it with 141.

## What you can rely on
It's proved that the moves tie one closed ring that goes over and under by turns, and that they only
send you across cord that you've already laid. It's only tested that the length to cut is enough, and
that the printed sheet and the picture are right. Nothing has been tried with real rope.

### What's proved
**One cord ties the knot.** The leads and bights have no common factor. The cord starts at T1, never
jumps, goes round each pin once, and ends where it began. It alternates over and under, starting with
over, and exactly two passes meet at each crossing, one over the other.

**You can follow the moves.** Each pass lists only cord that's already laid, in the order that you meet
it, and each crossing is listed exactly once. Grouping the moves, as in "under 2", changes none of them.

**The knot has room, and takes no more cord than you have.** It keeps any counts that you gave, and has
at least 3 leads and 2 bights. In a knot that has room, the leads fit side by side across the band, at
one cord each. Round the handle, each bight has space for two cords, and for more than all of a
strand's plies. That's measured along the middle of the cord, and rounded down by less than 0.002 mm.

**You get the fullest such knot,** and you're refused only if there's none.† A tie goes to fewer
leads.† `--plies most` gives the greatest number of plies that would be accepted, and every smaller
number would be too.† Choosing a knot always ends, and can't crash. Nor can listing a pass's moves
crash, given enough memory.

**A refusal has the right reason and advice.** Counts that share a factor are refused for that, with
the right number of cords. Any other refusal is for being too tight if no knot has room, and too short
if one has. If your cord is too short, the length in the refusal gets you a knot, and any less
doesn't.† Other counts, a thinner cord or a wider band is judged to help a tight design just when that
change alone, within the options' limits, can give a knot room. A longer cord is judged to allow more
plies just when more would be accepted with no limit on your cord.

**The sheet and the picture are given the same knot,** which is chosen from your options as they were
read. Nothing is saved for a refused design, and if you ask for a picture, the sheet isn't begun until
a save has succeeded.

### What the proofs assume
- A knot "has room" if it passes the spacing formula in src/fit.stet. That the formula measures the
  real gap between strands is only tested, against trigonometry.
- The cord that a knot "takes" is the program's length to cut. It's only tested that this is enough to
  tie the knot, and that it's compared correctly with `--have`.
- With `--have`, the sentences marked † assume that a knot with fewer leads, bights or plies never
  takes more cord. That's only tested, from the least sizes and counts to the greatest. Without
  `--have`, they don't need it.
- The proofs are about the numbers, moves and advice that are worked out. They don't cover reading the
  options, or writing the sheet, the picture and the refusals.

### What's only tested
**The length to cut** is compared with a model of the curved cord. It has to leave both tails and at
least 3% of slack, or 2% with several plies.

**The sheet** is followed by a model sailor, who has to end up with one alternating ring. Stepping off
its distance between pins has to lead back to within a tenth of the cord's thickness of the first pin.

**The picture** is read back by scripts, which work the moves out again and compare them with the
sheet. They check its proportions, its pins and its caption, and that a strand's plies lie side by
side within the band and go over and under together. They read coordinates, and don't render them.

**The command** is run to check its options, its exit codes, the file that it saves and the wording of
its refusals. Those tests also follow each refusal's advice, to see that it works. In the sheet and
the picture, overflow is checked at run time, and it's only tested that they don't crash.
