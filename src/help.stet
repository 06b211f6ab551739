// The page that explains the exercise, its marks and its keys.
import extra/term_ui as ui

const lines = [
  "Each trace jumps twice: first for the fast P wave (6 km/s), and then for",
  "the larger S wave (3.5 km/s). Mark where each jump begins. The map shows",
  "which places fit your picks. Every quake is on the map, and 10 km deep.",
  "↑ ↓  1 to 5      switch station         p s  mark P or S at the cursor",
  "← →              slide the cursor       x    erase the nearest pick",
  "H L  Shift ← →   slide it faster        g    grade it good, fair or poor",
  "+ -              zoom in or out         a    set it aside, or bring it back",
  "0                see the whole record   A    the same for the whole station",
  "r                reveal or hide ★       c    show or hide the circles",
  "n q              next quake, or quit    t    review your picks in a table",
  "",
  "Traces   P S     your picks (p s are arrivals that the estimate predicts)",
  "         P+0.12  this pick is 0.12 s later than predicted",
  "         ~P      it was marked too far zoomed out: zoom in and redo it",
  "         ● ◐ ○   it's good, fair (twice as uncertain) or poor (4 times)",
  "         ×+0.12  it's aside, and counts for nothing in the fit",
  "         S-P     S minus P, and its radius: how far away it puts the quake",
  "Map      ⢎⡱      each station's circle of that radius: see where they cross",
  "         █       places that fit about as well as the best",
  "         + ?     the best fit, which is a ? while it's in doubt",
  "         ▲ △     stations with and without picks in use",
  "Both     ★       the truth, once it's revealed",
]

pub fn show() {
  for line in lines { ui.label(line) }
}
