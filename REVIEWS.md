# Reviews

## 2027-01-07, at 5418b28 (after `--have`)
No bug was found.

### What was tried
- 12,000 random designs against a separate search of every pair of counts, with and without given
  counts, `--plies most`, and just enough cord or a millimetre less. The knot, length, refusal and
  exit code agreed in all but one, which is within the 0.002 mm of rounding that NOTES.md allows.
  Each of the 4,017 sheets that agreed was followed on a grid, and tied one alternating ring.
- 810 random pictures through the checks in test/, and 12 looked at in a browser, from steep to
  shallow, with 1 to 5 plies. The plies as drawn, with their dives, always left both tails and 3%.
- Odd numbers for `--have` and `--plies`, and `--svg` to a link, a folder, a device and a pipe.
- The ends of the ranges. A knot of 84 million crossings takes 2 s, with its picture. Choosing with
  `--have` took at most 17 s, for a 100 m band in 0.001 mm cord. With a 100 m handle too and no
  `--have`, nothing was printed in 100 s, but nobody could tie that knot.

### For the owner to decide
NOTES.md or TICKET.md allows each of these, but a sailor could be caught out.
1. **`--have` changes a refusal for being too tight,** though the ticket asks for "today's words".
   `-d 32 -w 40 -c 4 --plies 5` says "At most 4 plies fit". With `--have 1.9` it says 3, and with
   `--have 0.1` it gives no number. Neither mentions his cord's length, so he can't tell that a longer
   hank would allow 4. This is the open question in NOTES.md.
2. **The sheet can be lost without warning.** `-d 32 -w 40 -c 4 --svg knot > knot` exits with 0, and
   the file has only the picture.
3. **Pins can be too close for the cord to pass.** `-d 25 -w 200 -c 3 --leads 3` sets one every
   5.6 mm on the handle. Two 3 mm cords pass between each pair, and have 6.3 mm at the height of
   their middles, before the pin's own thickness is counted.
4. **A short cord can give a band that's mostly bare handle, with no warning.**
   `-d 45 -w 100 -c 3 --plies most --have 4` gives 5 plies with only 4 crossings, since plies come
   first and nothing is too loose. With `--plies 3`, the same cord gives 16.
5. **"Too short" doesn't say that fewer plies would do.** `-d 32 -w 40 -c 4 --plies 3 --have 1.2` asks
   for 1.6 m, though 1.2 m is enough for `--plies 2`.

## 2027-01-07, at 97a1385 (a second look, where the first didn't)
No bug was found.

### What was tried
- 4,000 random sets of options, of which 1,814 gave a knot, through the release build, the plain build
  and the build from before `--have` (6f66df3). Sheets, pictures, refusals and exit codes were the
  same, and every picture was well-formed XML with no NaN.
- The same options with `--have`. All 771 sheets and pictures were just what the older build gives
  for those counts and plies. The advice in 1,043 "too short" and 545 "At most" refusals worked when
  followed, and a millimetre less or a ply more didn't.
- 400 pictures, recoloured and rendered in a browser. At all 91,398 sampled crossings of two cords,
  the pixel belonged to the pass that the sheet puts on top. No text overlapped or ran off the page.
- 5,000 lengths to cut against a model of a cord pulled taut round the sheet's pins. Pins of no
  thickness always left both tails and 5%. For thicker ones, see 2 below.
- Stepping off the printed distance between pins, on 860 sheets for ordinary handles.
- Odd spellings of sizes, repeated options, odd and longest file names, a save that fails part-way,
  and four saves to one name at once. The file was always a whole picture, or left as it was.

### For the owner to decide
NOTES.md or a ticket allows each of these. The ticket for plies already settled 2 and 3 of the
first review as built.
1. **Rounding can make the last gap between pins too tight.** `-d 31 -w 50 -c 2 --leads 5` says to
   set 24 pins, one every 4.1 mm, which leaves 3.1 mm from T24 to T1. Two 2 mm cords pass there, with
   3.3 mm at the height of their middles. Evenly spaced pins, every 4.06 mm, would give them 4.3 mm.
2. **Thick pins can use up the tails of a thin cord.** With 2 mm pins, 93 of the 5,000 designs left
   less than both tails in the model. With `-d 60 -w 10 -c 2`, such pins take all the slack. The sheet
   doesn't say how thin the pins should be.
3. **The picture and the sheet can disagree widely on where the pins go.** For
   `-d 25 -w 200 -c 3 --leads 3`, the sheet sets the rings 194 mm apart, and the picture shows 158.5 mm.
   Neither says that the sheet is the one to follow.
4. **A refusal can suggest something that can't help.** `-d 10 -w 100 -c 4 --plies 5` suggests "a wider
   band", and still does at `-w 100000`, since it's the handle that's too thin.
   `-d 32 -w 10 -c 4 --leads 3` suggests "other leads or bights", though none fit.
