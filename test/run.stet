// Plays a whole exercise on the built program, PROGRAM, on the smallest terminal and on a huge one.
import exec
import net
import settings
import tasks
import extra/tui

// An unoptimized build takes seconds over a burst of keys on the huge terminal.
const patience = 60s

// Quake 8's P and S arrivals at each station, in tenths of a second. Its first four stations stand
// in a line.
const arrivals = [(302, 451), (222, 315), (158, 205), (168, 222), (268, 393)]

fn wait_for(terminal: net.Conn, edit screen: tui.Pane, text: Str) {
  wait_until(terminal, edit screen, text, shown => shown.contains(text))
}

// Plays the program's output on `screen`, which is a terminal emulator, until that's as wanted.
fn wait_until(terminal: net.Conn, edit screen: tui.Pane, what: Str, is_wanted: fn(Str) -> Bool) {
  while not is_wanted(screen.frame(0).text()) {
    output = tasks.limit_waits(patience, () => terminal.next()) catch _ { none }
    _ = screen.push(output else panic("it didn't show {what}, but {screen.frame(0).text()}"))
  }
}

// Whether a circle crosses the map's top row, which is between the last two bars of the third line.
fn has_circle_at_top(shown: Str) -> Bool {
  [top_row, _] = shown.lines()[2].split_text("│").list().last_items(2) else return false
  top_row.char_list().any(char => Int(char) is 0x2801..=0x28ff)
}

// The keys that go to the record's start, slide this many columns and make a pick.
fn pick_keys(columns: Int, phase: Str) -> Text {
  "\x1b[H" + "L".repeat(columns / 8) + "l".repeat(columns % 8) + phase
}

fn play(columns: u16, rows: u16) {
  program = settings.program("PROGRAM") else panic("PROGRAM isn't set")
  options = exec.Start {
    input: :terminal,
    output: :terminal,
    rows,
    columns,
    input_permit: exec.any_input(),
  }

  :started(child) = exec.start("{program} 8", options) else panic("it didn't start")
  terminal = Exec.stream(child, :input) else panic("it has no terminal")
  var screen = tui.Pane.new(columns, rows, 0)
  wait_for(terminal, edit screen, "UNSURE: TOO FEW PICKS")
  terminal.add("+++++++--".bytes)
  wait_for(terminal, edit screen, "0.10 s a column")

  for station, (p, s) in arrivals {
    terminal.add("{station + 1}{pick_keys(p, "p")}{pick_keys(s, "s")}".bytes)
    wait_for(terminal, edit screen, "S picked {s / 10}.{s % 10}0")
    if station == 3 {
      wait_for(terminal, edit screen, "UNSURE: FAR PLACES FIT TOO")
    }
  }

  wait_for(terminal, edit screen, "LOCATED")
  wait_for(terminal, edit screen, " 12.50 s")
  wait_for(terminal, edit screen, " 105 km")

  // Station 1's circle leaves the map at the top. The circles stay on for the rest of the exercise.
  wait_until(terminal, edit screen, "a map with no circles", shown => not has_circle_at_top(shown))
  terminal.add("c".bytes)
  wait_until(terminal, edit screen, "a circle", has_circle_at_top)

  terminal.add("r".bytes)
  wait_for(terminal, edit screen, "★ 53 km E, 136 km N")
  wait_for(terminal, edit screen, "origin 9.19 s, 0 km away")

  // The cursor is on station 5's S. Without that station, the mirror image fits again.
  terminal.add("ggA".bytes)
  wait_for(terminal, edit screen, "UNSURE: FAR PLACES FIT TOO")
  terminal.add("t".bytes)
  wait_for(terminal, edit screen, "Sta 5 S       39.30  poor  aside")
  terminal.add("qA".bytes)
  wait_for(terminal, edit screen, "LOCATED")

  // With the answer hidden again, q asks first.
  terminal.add("rq".bytes)
  wait_for(terminal, edit screen, "Press y to quit")
  terminal.add("y".bytes)

  // Read to the end, since it can't end while the terminal's buffer is full.
  while tasks.limit_waits(patience, () => terminal.next()) is not none {}
  if not exec.wait_for_end(child) is :exited(0) { panic("it didn't end cleanly") }
}

fn main() {
  play(80, 24)
  play(500, 150)
}
