# Notes

## Rules that must always hold
1. The estimate is the best fit to my picks in use, by their grades: no other place on the map, at
   any origin time, fits them better. With every pick good and in use, every answer is what it would
   be if there were no grades.
2. Nothing but my picks moves the estimate, and only the waveforms hint at the answer until I ask
   for it. Until then, the table tells me nothing about it that my own picks don't.
3. The map never hides a place that fits. It says loudly that it's unsure, and never LOCATED, while
   any of these is true of my picks in use:
   - They're too few.
   - A station's S isn't after its P.
   - A place over 10 km away fits, allowing for how coarsely I marked them and how I graded them.
   - Reading one lone pick as the other wave would let such a place fit, by its sum.
4. Widths only add doubt: a place that would fit without them still fits, and they never turn
   UNSURE into LOCATED. If each pick in use is within its width of its true arrival, the true place
   fits.
5. Zooming never moves a pick or the cursor. A pick lands exactly where the cursor is. Zooming or
   resizing after I mark it changes neither the estimate, the places that fit nor the banner.
6. A sharp onset shows at every zoom, in the column where it happens, and no mark covers it. But a
   wave takes a few samples to rise, so its jump can show just after its `★`.
7. Every quake can be solved: each arrival is on its trace, at the time that the reveal gives.
8. A pick that's aside counts for nothing: the estimate, the shading, the banner and the predictions
   are just what they'd be if I had erased it. Bringing it back restores them.
9. A circle and its figures come from that station's place and its two picks alone. Showing or
   hiding the circles changes no pick, estimate, prediction or banner.

## Other rules that a user would notice
### Picks
- A pick that's aside keeps its time, width, grade and line, and `x` and `g` still reach it.
- The pick that `x`, `g` and `a` take may be out of view. If the P and the S are equally near in
  columns and in time, they take the P. At a station with no picks, `g`, `a` and `A` do nothing.
- A grade doesn't change whether a pick is coarse, or scale the residual that's shown for it.
- Picks can still be changed after the reveal.

### The banner and the advice
- An S that's at or before its P is accepted, and fitted like any other pick.
- A fair or poor pick counts as one of the four that are needed. There are three unknowns (east,
  north and origin time), so three picks leave nothing to check a fit with.
- The limit of 0.6 s on the scatter is the same however wide the picks are.
- A lone pick that's tried as the other wave keeps its time and grade, and the limit on the sum stays
  that of the picks as marked. The shading doesn't change.
- If the advice could name several stations, it names the lowest-numbered.
- The advice for TOO FEW PICKS also says how many picks are aside.
- Under FAR PLACES FIT TOO, if a pick in use is coarse, the advice gives the distance, and says to
  zoom in and mark the flagged picks again.
- The advice under LOCATED says that it means places on the map, and the help says that every quake
  is on the map.

### Traces
- The cursor and the zoom are shared by all stations. Records are 80 s long, at 50 samples a
  second, and the quake begins 2 to 10 s in.
- Each trace is scaled to its own largest swing, and zooming doesn't change that scale.
- Marks that share a column have one line, and their letters stand side by side. The cursor's line
  covers a predicted or true one, but not a pick's.

### Circles
- A circle is drawn at its radius to the meter, and not at the rounded figure. A radius of 0 still
  has its figures.
- Where a circle crosses a cell that holds a place that fits, the line is cut out of the solid cell,
  as a station is. If the line is the selected station's, that cell is white.
- A cell has one brightness, so all the lines in it are bright if the selected station's is there.

### The table, the title and the bottom row
- The table's residual is always to the hundredth, even where the one beside the trace isn't.
- Whether a pick is overrated is judged to the millisecond, so an error that's shown as +0.30 may be
  flagged.
- Where the title doesn't fit, it drops the program's name and keeps all the rest.
- The bottom row names `g`, `a`, `t` and `c` once all four fit, which is from 111 columns.

### Dialogs and leaving
- The next quake has the next number, and quake 1 follows the largest. Nothing is saved.
- `n` and `q` ask first even if all the picks are aside. Then `y` goes ahead, and Esc, `n` or `q`
  goes back with nothing changed.
- Esc or `q` closes the table or the help. Ctrl-C always quits at once.
- On a terminal that's too small, the exercise waits unchanged until there's room, and `q` quits
  at once.
