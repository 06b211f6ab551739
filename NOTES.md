# Notes

## Open questions
None.

## Rules that must always hold
1. The estimate is the best fit to my picks in use, by their grades: no other place on the map, at
   any origin time, fits them better. With every pick good and in use, every answer is what it would
   be if there were no grades.
2. Nothing but my picks moves the estimate, and only the waveforms hint at the answer until I ask
   for it. Until then, the table tells me nothing about it that my own picks don't.
3. If my picks in use are too few, or fit a distant place about as well, the map says so loudly, and
   it never hides a place that fits. It never says LOCATED while a station's S isn't after its P and
   both are in use, or while a place over 10 km away fits, allowing for how coarsely I marked my
   picks and how I graded them.
4. Zooming never moves a pick or the cursor. A pick lands exactly where the cursor is. Zooming or
   resizing after I mark it changes neither the estimate, the places that fit nor the banner.
5. A sharp onset shows at every zoom, in the column where it happens, and no mark covers it. But a
   wave takes a few samples to rise, so its jump can show just after its `★`.
6. Every quake can be solved: each arrival is on its trace, at the time that the reveal gives.
7. Widths only add doubt: a place that would fit without them still fits, and they never turn
   UNSURE into LOCATED.
8. A pick that's aside counts for nothing: the estimate, the shading, the banner and the predictions
   are just what they'd be if I had erased it. Bringing it back restores them.
9. A circle and its figures come from that station's place and its two picks alone.
10. `c` changes no pick, estimate, prediction or banner.
11. If each pick in use is within its width of its true arrival, the true place fits.
12. It's never LOCATED while reading one lone pick as the other wave would let a place over 10 km
    away fit, by its sum.

## Other rules that a user would notice
- A pick that's aside keeps its time, width, grade and line, and `x` and `g` still reach it. The
  rules below about the fit, the banner and the advice are about the picks in use, except that the
  advice for TOO FEW PICKS also says how many are aside. A station with none in use is hollow.
- Marking a pick, even again, makes it good and in use. At a station with no picks, `g`, `a` and `A`
  do nothing.
- While a station's S pick is at or before its P pick, the banner is UNSURE: S MUST FOLLOW P, ahead
  of every other doubt, and the advice names the lowest-numbered such station. Those picks are
  accepted and fitted like any others.
- Picks are too few if there are fewer than four, or they're from fewer than three stations. There
  are three unknowns (east, north and origin time), so three picks leave nothing to check a fit with.
  A fair or poor pick counts as one.
- There's no estimate until the second pick. One pick fits every place exactly, so the whole map
  lights up.
- A pick's width is the time that a column covered when it was marked. Marking it again gives it
  the width of that moment, even at the same time.
- Each residual is divided by its pick's factor before it's squared, and the sum of those squares
  gives the estimate, the scatter and the shading. A place fits if its sum is within six variances of
  the best (a 95% region). For that, a good pick is taken to be good to the largest of 0.3 s, the
  scatter, and half of each pick's width divided by its factor.
- A place also fits if, at some one origin time, every pick in use is at most its own width from the
  arrival that the place gives, early or late, whatever its grade. The shading, the banner and the
  distance in the advice treat both kinds of place alike.
- A pick that's wider than 0.6 s is coarse, whatever its grade. While far places fit and there's a
  coarse pick, the advice gives the distance, and says to zoom in and mark the flagged picks again.
- Picks that scatter by more than 0.6 s are reported as disagreeing, however wide they are. A fit
  whose plausible area touches the map's edge isn't called located either.
- A pick is lone if it's its station's only pick in use. Where the banner would otherwise be LOCATED,
  each lone pick is read as the other wave, one at a time, with the same time and grade. If that gives
  a place over 10 km from the estimate a sum that's within six variances of the best sum of the picks
  as marked, the banner is UNSURE: IS IT P OR S?. The advice names the lowest-numbered such station,
  and says to mark both its waves. The shading doesn't change, and right picks can get this banner.
- The cursor and the zoom are shared by all stations. Records are 80 s long, at 50 samples a
  second, and the quake begins 2 to 10 s in.
- Each trace is scaled to its own largest swing, and zooming doesn't change that scale.
- The figure beside a trace is its pick minus the predicted arrival, in seconds, whatever its grade
  and even if it's aside. The table's residual is the same, but always to the hundredth.
- A station has a circle when its P and S are both in use and the S is after the P, whatever their
  grades and widths. It's drawn at its radius to the meter, and not at the rounded figure. A radius
  of 0 has its figures, and draws nothing.
- A circle never hides a place that fits (rule 3). Where it crosses a cell that holds one, the whole
  cell is solid and the line is cut out of it, as a station is. If the line is the selected
  station's, that cell is white.
- A cell has one brightness, so all the lines in it are bright if the selected station's is there.
- Where the title doesn't fit, it drops the program's name and keeps all the rest.
- The bottom row names `g`, `a`, `t` and `c` once all four fit, which is from 111 columns.
- Each `★` and each prediction stands in the column that holds its printed time, at every zoom.
- Marks that share a column have one line, and their letters stand side by side. The
  cursor's line covers a predicted or true one, but not a pick's.
- `x` measures "nearest" in columns, as the student sees it, and by time only in a tie. The
  pick may be out of view. `g` and `a` take the same pick.
- `t`, Esc or `q` closes the table, and no key changes the exercise while it's open.
- After the reveal, a pick in use is overrated if its error, either way, is more than 0.3 s times its
  factor. That's judged to the millisecond, so an error that's shown as +0.30 may be flagged.
- The distance in the advice below the map is rounded up to a whole kilometer.
- The advice under LOCATED says that it means places on the map, and the help says that every quake
  is on the map.
- Picks can still be changed after the reveal.
- The next quake has the next number. `n` asks first if there are picks, even if all are aside, and
  the answer is hidden.
- Nothing is saved. `q` asks first just when `n` does. Then `y` quits, and Esc, `n` or `q` goes back
  with nothing changed. In any other dialog, `q` closes it. Ctrl-C always quits at once.
- On a terminal that's too small, the exercise waits unchanged until there's room, and `q` quits
  at once.
