# Woven Rope Collars

`collar` designs a Turk's head to fit a handle. It prints where to set the pins and what to go over
and under on each pass, and can save a picture of the knot unrolled.

    stet release -o out/collar
    out/collar --diameter 32 --width 40 --cord 4 --svg tiller.svg

The handle's diameter, the band's width and the cord's thickness are in millimetres. The command
picks the single-cord knot with the most crossings that fits, here 9 leads and 10 bights. For a
simpler or more open one, give `--leads`, `--bights` or both:

    out/collar -d 20 -w 24 -c 6 --leads 3 --bights 4

After the length of cord to cut and the layout of the pins, that prints:

    Pass 1  T1 to B2  free run
    Pass 2  B2 to T4  free run
    Pass 3  T4 to B1  free run
    Pass 4  B1 to T3  over 1
    Pass 5  T3 to B4  over 1
    Pass 6  B4 to T2  over 1, under 1
    Pass 7  T2 to B3  over 1, under 1
    Pass 8  B3 to T1  over 1, under 1

T and B are the top and bottom pins. "Over 1" means over the next strand that you meet.

It exits with 1 if the design is too tight or would take several cords, 2 for a mistake in the
options, and 3 if it can't write its output.

## What's proved
- The leads and bights have no common factor. The cord goes round each pin once, and ends where it
  began.
- The finished cord alternates over and under. Exactly two passes meet at each crossing, one over
  and one under.
- Each pass's list of moves has only cord that's already laid, in the order that it's met, and each
  crossing is in exactly one list, once.
- The chosen knot keeps any counts that you gave, and passes the spacing formula in src/fit.stet. No
  other such knot has more crossings, and a design is refused only if there's none.

## What's only tested
- Turning the lists into text. A model sailor follows the printed passes on a grid, and has to end
  up with one alternating ring.
- The picture. A script works the instructions out again from the SVG, and compares them.
- That the spacing formula measures the gap between strands. It's compared with trigonometry.
- The distances between pins, the estimate of the cord's length, the options and the exit codes.

The proofs cover runs that finish: overflow is checked at run time, and that the command doesn't
crash is only tested. Nothing has been tried with real rope: see NOTES.md.
