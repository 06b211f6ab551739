# Reviews
Each describes the program at the commit that it names. The cases in quakes 7809, 6884, 18, 6691 and
272, and the misplaced `★` in quake 8, have since been dealt with, and are tests in src/view.tests.

## 2027-01-06, at a709cd1

### Bug: picks in the right columns can be LOCATED with the truth ruled out
**Input.** At 80 by 24, open quake 7809 and don't zoom. Mark each arrival in its own column, and
reach station 2's from the record's end:

| Keys | P picked | True P | S picked | True S |
|-|-|-|-|-|
| `1`, → 7 times, `p`, → 4 times, `s` | 14.00 | 14.47 | 22.00 | 23.02 |
| `2`, End, ← 37 times, `p`, →, `s` | 5.98 | 4.70 | 7.98 | 6.27 |
| `3`, Home, → 8 times, `p`, → 5 times, `s` | 16.00 | 17.03 | 26.00 | 27.40 |

Then press `r`.

**Right answer.** The true place, 28 km E, 66 km N, is shown as fitting. README.md at a709cd1 says
that "six picks in the right columns never rule it out, at any zoom", and the ticket "Don't say
LOCATED on coarse or impossible picks" asked for the truth to fit such picks. Reach the same two
columns of station 2 from Home (4.00 and 6.00), and it does, under UNSURE: FAR PLACES FIT TOO.

**What it did.** A green LOCATED at 44 km E, 74 km N, with "Every place that fits is within 10 km of
the +". The truth is 18 km away, and doesn't fit.

It happens at 1.00 s a column too. In quake 6884, press `+`, and mark stations 1 to 3 at 25.00 and
39.98, 18.00 and 27.98, and 29.00 and 46.98, reaching each P from Home and each S from End. That's
LOCATED "within 9 km", 15 km from the truth.

In a separate model of quakes 1 to 9999, the first way of picking rules the truth out in 1298, and
69 of those are LOCATED. The second is LOCATED with the truth ruled out in 1581. With each pick at a
random time in its 1.00 s column, as after zooming in, moving and zooming out, 41 are. Both answers
above follow the half-width rule in NOTES.md, which the owner gave, so the owner may want a say.

### Known gaps, for the owner to decide
- **One wrong pick in four can be LOCATED.** In quake 18, at 0.02 s a column, mark station 1 at 9.28
  and 13.50 and station 2's P at 8.30, which are right. Mistake station 3's S, at 12.80, for its P.
  It's LOCATED "within 10 km", 27 km from the truth, and no residual is over 0.15 s. In the model,
  that slip is LOCATED with the truth ruled out in 200 of the 9999 quakes.
- **Circles can replace every `█` on the map.** In quake 8, mark stations 1 to 4 exactly, and press
  `c`. The mirror image's blocks become two whole white cells with lines cut out of them, while the
  key still says "█ fits". The banner stays UNSURE.
- **Picks can go without a question,** and nothing brings them back: by `n` while the answer is
  shown, by `q` on a terminal that's too small, and by `x` on a pick that's out of view. Earlier
  tickets accept all three.

### Tried, with nothing found
- About 300 random exercises on the built program, at eight sizes, with mixed errors, widths, grades
  and picks aside. The estimate, the banner, the table, the circles and their figures matched a
  separate model, and no place that fits was hidden, with the circles on.
- Exact picks on each of quakes 1 to 9999. All are LOCATED on the true epicenter, within 6 km.
- Picks at the record's ends, keys pressed twice or in bursts, function keys, pasted text, shrinking
  the terminal under each dialog, Ctrl-Z, a hangup, bad arguments and the largest quake number.
- No color and 16 colors, read as styles and not seen. With the circles on, a key takes 1 ms at 80
  by 24, and about 90 ms at 1000 by 300.

## 2027-01-06, second review, at efa39c0
No new bug. The code hasn't changed, so the bug above is still open.

### Known gaps, for the owner to decide
All were seen on the built program, at 80 by 24. Picks were marked at 0.02 s a column.

- **One wrong pick in nine can be LOCATED at the mirror image, 100 km off.** That's a worse case of
  the first gap above, in the kind of exercise that README.md suggests. In quake 6691, mark stations
  1 to 4 at 10.74 and 16.82, 13.66 and 21.84, 20.48 and 33.54, and 28.10 and 46.60, which are right.
  Mistake station 5's S, at 25.50, for its P. It's LOCATED "within 6 km" of 28 km E, 44 km N, with
  no residual over 0.19 s. The truth is at 27 km E, 144 km N. In a separate model of quakes 1 to
  9999, that slip is LOCATED with the truth ruled out in about 460, and over 50 km off in about 60.
- **A mirror image that's off the map raises no doubt.** In quake 272, mark stations 1, 3 and 5,
  which stand nearly in a line, at 24.22 and 38.26, 19.02 and 29.34, and 22.76 and 35.74. It says
  "Every place that fits is within 6 km", though a place 49 km west of the map matches each pick to
  0.1 s. The estimate is right, but nothing tells the student that every quake is on the map.
- **A `★` can be a column from its jump, or from its time.** In quake 183, press `4` and `r`. The
  true P, 27.98, is marked in the column from 26 to 28 s, and the trace jumps only in the next.
  Rule 5 in NOTES.md says "in the column where it happens", but the wave takes a sample or two to
  rise. In quake 8, zoomed right in, station 5's "★ true 39.30" is drawn at 39.32, since the claim
  rounds a mark up to the next sample. So a pick with an error of +0.00 is beside its `★`.

### Tried, with nothing found
- Every trace of quakes 1 to 9999, rounded to the dots of 2 to 12 rows. Each P rises above all the
  noise before it, and each S above the P's tail and the P itself.
- In the model, eight or ten picks at the starts of the right columns, at six widths from 0.50 to
  2.00 s, on the same quakes. None is LOCATED with the truth ruled out.
- Keys as the Linux console, rxvt and Konsole send them, Alt and Ctrl keys, letters outside ASCII,
  and Enter and Tab in the questions. Arrow keys split by 40 ms still work. Split by 80 ms, they're
  read as Esc and letters, so ↑ acts as `A`.
- Six values of TERM, none at all, and no terminal.
- 12,000 random keys over 400 quakes, with bursts of resizes. Memory was about 8 MB at most, in
  four readings. In tmux, at six sizes, the screen after 300 keys matched a full repaint.
