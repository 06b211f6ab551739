# Reviews

## 2027-01-06, at a709cd1

### Bug: picks in the right columns can be LOCATED with the truth ruled out
**Input.** At 80 by 24, open quake 7809 and don't zoom. Mark each arrival in its own column, and
reach station 2's from the record's end:

| Keys | P picked | True P | S picked | True S |
|-|-|-|-|-|
| `1`, → 7 times, `p`, → 4 times, `s` | 14.00 | 14.47 | 22.00 | 23.02 |
| `2`, End, ← 37 times, `p`, →, `s` | 5.98 | 4.70 | 7.98 | 6.27 |
| `3`, Home, → 8 times, `p`, → 5 times, `s` | 16.00 | 17.03 | 26.00 | 27.40 |

Then press `r`.

**Right answer.** The true place, 28 km E, 66 km N, is shown as fitting. README.md at a709cd1 says
that "six picks in the right columns never rule it out, at any zoom", and the ticket "Don't say
LOCATED on coarse or impossible picks" asked for the truth to fit such picks. Reach the same two
columns of station 2 from Home (4.00 and 6.00), and it does, under UNSURE: FAR PLACES FIT TOO.

**What it did.** A green LOCATED at 44 km E, 74 km N, with "Every place that fits is within 10 km of
the +". The truth is 18 km away, and doesn't fit.

It happens at 1.00 s a column too. In quake 6884, press `+`, and mark stations 1 to 3 at 25.00 and
39.98, 18.00 and 27.98, and 29.00 and 46.98, reaching each P from Home and each S from End. That's
LOCATED "within 9 km", 15 km from the truth.

In a separate model of quakes 1 to 9999, the first way of picking rules the truth out in 1298, and
69 of those are LOCATED. The second is LOCATED with the truth ruled out in 1581. With each pick at a
random time in its 1.00 s column, as after zooming in, moving and zooming out, 41 are. Both answers
above follow the half-width rule in NOTES.md, which the owner gave, so the owner may want a say.

### Known gaps, for the owner to decide
- **One wrong pick in four can be LOCATED.** In quake 18, at 0.02 s a column, mark station 1 at 9.28
  and 13.50 and station 2's P at 8.30, which are right. Mistake station 3's S, at 12.80, for its P.
  It's LOCATED "within 10 km", 27 km from the truth, and no residual is over 0.15 s. In the model,
  that slip is LOCATED with the truth ruled out in 200 of the 9999 quakes.
- **Circles can replace every `█` on the map.** In quake 8, mark stations 1 to 4 exactly, and press
  `c`. The mirror image's blocks become two whole white cells with lines cut out of them, while the
  key still says "█ fits". The banner stays UNSURE.
- **Picks can go without a question,** and nothing brings them back: by `n` while the answer is
  shown, by `q` on a terminal that's too small, and by `x` on a pick that's out of view. Earlier
  tickets accept all three.

### Tried, with nothing found
- About 300 random exercises on the built program, at eight sizes, with mixed errors, widths, grades
  and picks aside. The estimate, the banner, the table, the circles and their figures matched a
  separate model, and no place that fits was hidden, with the circles on.
- Exact picks on each of quakes 1 to 9999. All are LOCATED on the true epicenter, within 6 km.
- Picks at the record's ends, keys pressed twice or in bursts, function keys, pasted text, shrinking
  the terminal under each dialog, Ctrl-Z, a hangup, bad arguments and the largest quake number.
- No color and 16 colors, read as styles and not seen. With the circles on, a key takes 1 ms at 80
  by 24, and about 90 ms at 1000 by 300.
