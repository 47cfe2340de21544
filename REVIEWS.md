# Reviews

## 2027-01-07, at 5418b28 (after `--have`)
No bug was found.

### What was tried
- 12,000 random designs against a separate search of every pair of counts, with and without given
  counts, `--plies most`, and just enough cord or a millimetre less. The knot, length, refusal and
  exit code agreed in all but one, which is within the 0.002 mm of rounding that NOTES.md allows.
  Each of the 4,017 sheets that agreed was followed on a grid, and tied one alternating ring.
- 810 random pictures through the checks in test/, and 12 looked at in a browser, from steep to
  shallow, with 1 to 5 plies. The plies as drawn, with their dives, always left both tails and 3%.
- Odd numbers for `--have` and `--plies`, and `--svg` to a link, a folder, a device and a pipe.
- The ends of the ranges. A knot of 84 million crossings takes 2 s, with its picture. Choosing with
  `--have` took at most 17 s, for a 100 m band in 0.001 mm cord. With a 100 m handle too and no
  `--have`, nothing was printed in 100 s, but nobody could tie that knot.

### For the owner to decide
NOTES.md or TICKET.md allows each of these, but a sailor could be caught out.
1. **`--have` changes a refusal for being too tight,** though the ticket asks for "today's words".
   `-d 32 -w 40 -c 4 --plies 5` says "At most 4 plies fit". With `--have 1.9` it says 3, and with
   `--have 0.1` it gives no number. Neither mentions his cord's length, so he can't tell that a longer
   hank would allow 4. This is the open question in NOTES.md.
2. **The sheet can be lost without warning.** `-d 32 -w 40 -c 4 --svg knot > knot` exits with 0, and
   the file has only the picture.
3. **Pins can be too close for the cord to pass.** `-d 25 -w 200 -c 3 --leads 3` sets one every
   5.6 mm on the handle. Two 3 mm cords pass between each pair, and have 6.3 mm at the height of
   their middles, before the pin's own thickness is counted.
4. **A short cord can give a band that's mostly bare handle, with no warning.**
   `-d 45 -w 100 -c 3 --plies most --have 4` gives 5 plies with only 4 crossings, since plies come
   first and nothing is too loose. With `--plies 3`, the same cord gives 16.
5. **"Too short" doesn't say that fewer plies would do.** `-d 32 -w 40 -c 4 --plies 3 --have 1.2` asks
   for 1.6 m, though 1.2 m is enough for `--plies 2`.
