import ./earth { Phase, Place }
import ./locate { Source }
import ./scene { Cell, Scene, Shot, position_of, text_of }
import ./play/player {
  Player, app_after, closest_zoom, end, escape, home, left, quake_8_arrivals, quake_11_arrivals,
  screen_after, up,
}

test "the first screen shows every station's whole record" {
  screen = screen_after("")
  expect screen.contains("Sta {each(1..=5)}")
  expect screen.contains("┴20") and screen.contains("┴60") and screen.contains("2.00 s a column")
}

test "a small terminal asks for more room, and keeps the student's place" {
  var player = Player()
  before = player.press("L++").text()
  player.session.resize((79, 24))
  expect player.press("l").text().contains("at least 80 by 24")
  player.session.resize((80, 24))
  expect player.press("").text() == before
}

// Station 5's S is 3 s late.
fn Player.with_late_s() -> Player {
  Player.with_pairs(8, quake_8_arrivals[..4] + [(26.76s, 42.30s)])
}

test "grading a bad pick down lets the others show its error, and g comes round to good" {
  var player = Player.with_late_s()
  first = player.press("").runs()
  player.sees(["UNSURE: PICKS DISAGREE", "51 km E, 145 km N", "origin 7.97", "S+1.63●"])
  player.sees_after("g", ["LOCATED", "within 8 km", "52 km E, 140 km N", "origin 8.64", "S+2.39◐"])
  player.sees_after("g", ["LOCATED", "within 5 km", "53 km E, 137 km N", "origin 9.08", "S+2.84○"])
  expect player.press("g").runs() == first
}

test "a coarse pick that's graded down needn't widen the doubt, and keeps its flag" {
  var player = Player.with_pairs(8, quake_8_arrivals)
  player.move_to(30.16s)
  same = ["2.00 s a column", "53 km E, 136 km N"]
  player.sees_after("10p", same + ["UNSURE: FAR PLACES FIT TOO", "up to 13 km", "~P+0.00●"])
  player.sees_after("g", same + ["LOCATED", "within 7 km", "~P+0.00◐"])
  player.sees_after("g", same + ["LOCATED", "within 4 km", "~P+0.00○"])
  player.sees_after("a", same + ["LOCATED", "within 5 km", "~×+0.00○"])
}

test "picks that are all poor give the same place, with more doubt" {
  var player = Player.with_pairs(8, quake_8_arrivals)
  for station, (p, s) in quake_8_arrivals {
    for time in [p, s] {
      player.move_to(time)
      _ = player.press("{station + 1}gg")
    }
  }

  expect player.press("").text().count("○") == 10
  player.sees(["UNSURE: FAR PLACES FIT TOO", "up to 15 km", "53 km E, 136 km N"])
}

test "a pick that's aside stays on its trace, and can be graded, brought back or marked again" {
  var player = Player.with_late_s()
  first = player.press("").runs()
  poor = player.press("gg").runs()
  player.sees_after("ga", ["LOCATED", "within 5 km", "53 km E, 136 km N", "origin 9.19", "×+3.00●"])
  aside = player.press("").text()
  expect aside.contains("┃") and aside.contains("S picked 42.30")
  expect player.press("gg").text() == aside.replace("×+3.00●", "×+3.00○")
  expect player.press("a").runs() == poor
  expect player.press("as").runs() == first
}

test "A sets a whole station aside if any of its picks is in use, and otherwise brings it back" {
  var player = Player.with_pairs(8, quake_8_arrivals)
  player.sees_after("a", ["LOCATED", "within 5 km", "▲5"])
  player.sees_after("A", ["UNSURE: FAR PLACES FIT TOO", "up to 68 km", "△5"])
  expect player.press("").text().count("×") == 2
  player.sees_after("A", ["LOCATED", "within 4 km", "53 km E, 136 km N", "▲5"])
  expect player.press("").text().count("×") == 0
}

test "g, a and A do nothing at a station with no picks" {
  typed = each("", "Lplls2")
  expect app_after(typed + each("g", "a", "A")) == app_after(typed)
}

// The banner and the map at 80 by 24.
fn chart_of(app: App) -> List<List<Cell>> { copy Scene {}.shoot_app(app).panel()[..16] }

test "with its only pick aside the map is dark again, but q and n still ask first" {
  var player = Player(App(8))
  dark = chart_of(player.screen.app)
  expect player.press("p").text().count("█") > 28 * 13
  player.sees_after("a", ["UNSURE: TOO FEW PICKS", "1 pick is aside."])
  expect chart_of(player.screen.app) == dark

  aside = player.press("").runs()
  player.sees_after(each("q", "n"), ["Your picks will be lost"])
  expect player.press(escape).runs() == aside and not player.session.has_quit()
  _ = player.press("xq")
  expect player.session.has_quit()
}

test "a pick that's aside leaves the map and the predictions as if it were erased" (
  scene: Scene,
  choice: u8,
) {
  var picks = scene.picks()
  if picks.is_empty() { return }
  picks[choice % picks.size].is_aside = true
  shot = scene.shoot_with(picks)
  erased = scene.shoot_with(picks.filter(pick => not pick.is_aside))

  // Only the advice for too few picks may differ.
  is_too_few = text_of(shot.panel()[0]).contains("TOO FEW PICKS")
  rows = if is_too_few { shot.layout.map_rows + 2 } else { shot.panel().size }
  expect shot.panel()[..rows] == erased.panel()[..rows]
  for station in 0..5 {
    for phase in Phase.all {
      expect shot.app.predicted_ms(station, phase) == erased.app.predicted_ms(station, phase)
    }
  }
}

// Station 3's P is early, and station 5's S is late and poor.
fn Player.with_two_picks() -> Player {
  var player = Player.zoomed_in(8)
  player.mark(3, :p, 15.36s)
  player.mark(5, :s, 42.30s)
  _ = player.press("gg")
  player
}

// The screen after these keys, with one space between words.
fn Player.words(edit self, typed: Str) -> Text { @press(typed).text().words().list().join(" ") }

test "t opens a table of all ten arrivals, with nothing of the answer" {
  var player = Player.with_two_picks()
  screen = player.words("t")
  expect screen.count("not picked") == 8
  expect screen.contains("Sta 3 P 15.36 good +0.00 │")
  expect screen.contains("Sta 5 S 42.30 poor +0.00 │")
  expect not screen.lower_ascii().contains(each("true", "error", "overrated"))
}

test "while the answer is revealed, the table has true times, errors and overrated picks" {
  var player = Player.with_two_picks()
  screen = player.words("rt")
  expect screen.contains("Sta 3 P 15.36 good +0.00 15.78 -0.42 overrated │")
  expect screen.contains("Sta 5 S 42.30 poor +0.00 39.30 +3.00 overrated │")
  expect screen.contains("Sta 1 P not picked 30.16 │")

  mended = player.words("t3g5at")
  expect mended.contains("Sta 3 P 15.36 fair 15.78 -0.42 │")
  expect mended.contains("Sta 5 S 42.30 poor aside 39.30 +3.00 │")

  hidden = player.words("trt")
  expect hidden.contains("Sta 3 P 15.36 fair │") and hidden.contains("Sta 1 P not picked │")
  expect not hidden.lower_ascii().contains(each("true", "error", "overrated"))
}

test "no key changes the exercise while the table is open, and t, Esc or q closes it" {
  var player = Player.with_two_picks()
  (closed, app) = (player.press("").runs(), player.screen.app)
  open = player.press("t").runs()
  for typed in "x r n y c g a A p s 1 j l L + - 0 ? \t \r \x7f {up} {left} {home}".split(' ') {
    expect player.press(typed).runs() == open and player.screen.app == app
  }

  expect player.press(each("t", escape, "q")).runs() == closed and player.screen.app == app
  expect not player.session.has_quit()
}

test "each station has its S minus P time and radius while it's selected, at any zoom" {
  var player = Player.with_pairs(8, quake_8_arrivals)
  _ = player.press(each("", "--", "0"))
  for station, (time, km) in [
    ("14.98", 125),
    ("9.30", 77),
    ("4.72", 38),
    ("5.44", 45),
    ("12.54", 105),
  ] {
    expect player.shot("{station + 1}").lag_and_radius(station) == "S-P {time} s radius {km} km"
  }
}

test "S minus P and the radius follow the picks, down to 0 km, and go when S isn't after P" {
  var player = Player.zoomed_in(11)
  for (phase, time, wanted) in [
    (Phase.p, 6.70s, ""),
    (Phase.s, 7.92s, "S-P 1.22 s radius 2 km"),
    (Phase.s, 7.88s, "S-P 1.18 s radius 0 km"),
    (Phase.s, 6.70s, ""),
  ] {
    player.mark(4, phase, time)
    expect player.shot("").lag_and_radius(3) == wanted
  }

  player.sees(["UNSURE: S MUST FOLLOW P"])
}

test "the largest S minus P time and radius fit beside the trace" {
  var player = Player.with_pairs(8, [(0.00s, 79.98s)])
  expect player.shot("").lag_and_radius(0) == "S-P 79.98 s radius 672 km"
}

const quake_8_epicenter = Place { east: 53, north: 136 }
const quake_11_epicenter = Place { east: 152, north: 36 }

// In quake 8, these are on station 3's circle.
const east_of_station_3 = Place { east: 112, north: 104 }
const south_of_station_3 = Place { east: 74, north: 66 }

fn has_circles(shot: Shot) -> Bool { shot.chart().any(row => row.any(cell => cell.has_dots())) }

fn is_bright_line(cell: Cell) -> Bool { cell.has_dots() and cell.style.bold }

fn has_bright_line(cells: [Cell]) -> Bool { cells.any(is_bright_line) }

// Whether the selected station's circle leads up to this place's cell.
fn is_bright_around(shot: Shot, place: Place) -> Bool {
  (column, row) = position_of(place, shot.layout.map_rows)
  shot.chart()[row - 1..=row + 1].any(cells => has_bright_line(cells[column - 1..=column + 1]))
}

test "c draws five circles that meet at the estimate, and takes them away again" {
  var player = Player.with_pairs(8, quake_8_arrivals)
  before = player.press("").runs()
  expect not has_circles(player.shot(""))
  player.sees_after("c", ["LOCATED", "+ 53 km E, 136 km N", "▲1", "▲2", "▲3", "▲4", "▲5"])
  for station in 1..=5 {
    shot = player.shot("{station}")
    expect shot.cell_at(quake_8_epicenter).char == '+' and is_bright_around(shot, quake_8_epicenter)
  }

  expect player.press("c").runs() == before
}

test "a circle is drawn as far as the map's edge, and no further" {
  var player = Player.with_pairs(8, quake_8_arrivals)
  (hidden, first) = (player.shot("1").panel(), player.shot("c"))
  for row in [0, 13] { expect has_bright_line(first.chart()[row]) }
  for row, cells in first.panel() {
    expect cells[0] == hidden[row][0] and cells[29] == hidden[row][29]
    if row is not 1..=14 { expect cells == hidden[row] }
  }

  third = player.shot("3")
  for place in [east_of_station_3, south_of_station_3] {
    expect is_bright_line(third.cell_at(place))
  }
}

test "a circle goes while one of its picks is aside, and takes no notice of grades" {
  var player = Player.with_pairs(8, quake_8_arrivals)
  shown = player.shot("c")
  aside = player.shot("a")
  expect aside.lag_and_radius(4) == "" and has_circles(aside)
  expect not aside.chart().any(row => has_bright_line(row))
  for station in 1..=4 {
    expect is_bright_around(player.shot("{station}"), quake_8_epicenter)
  }

  expect player.shot("5a").cells == shown.cells
  poor = player.shot("gg")
  expect poor.pick(4, :s)?.grade == :poor and poor.lag_and_radius(4) == "S-P 12.54 s radius 105 km"
  expect lines_of(poor) == lines_of(shown)
}

// The circles' dots, without the rest of the map.
fn lines_of(shot: Shot) -> List<Text> {
  shot.chart()
    .map(row => row.map(cell => if cell.has_dots() { "{cell.char}" } else { " " }).join(""))
}

test "the reveal puts the star over the circles, and the table keeps c from hiding them" {
  var player = Player.with_pairs(8, quake_8_arrivals)
  lines = lines_of(player.shot("c"))
  revealed = player.shot("r")
  expect revealed.cell_at(quake_8_epicenter).char == '★' and lines_of(revealed) == lines
  expect not revealed.cell_at(east_of_station_3).style.bold
  third = player.shot("3")
  expect third.cell_at(east_of_station_3).style.bold and lines_of(third) == lines
  expect player.shot("tct").cells == third.cells
}

test "c leaves the map as it was if there's no circle, or none of it is on the map" {
  var player = each(Player(App(10)), Player.with_pairs(8, [(0.00s, 79.98s)]))
  before = player.press("").runs()
  expect player.press("c").runs() == before and player.screen.app.shows_circles
}

test "the next quake's circles show without another c, unless they're too small" {
  var player = Player(App(10))
  _ = player.press("cn" + closest_zoom)
  player.mark_pairs(quake_11_arrivals)
  player.sees(["quake 11", "+ 152 km E, 36 km N"])
  for station in [1, 2, 3, 5] {
    shot = player.shot("{station}")
    expect shot.cell_at(quake_11_epicenter).char == '+'
      and is_bright_around(shot, quake_11_epicenter)
  }

  expect not player.shot("4").chart().any(row => has_bright_line(row))
}

test "the circles start hidden, and that choice carries over to the next quake" {
  expect not app_after(each("", "n", "cc", "cnc", "ccn")).shows_circles
  expect app_after(each("c", "cn", "cnn", "cpny", "cprn")).shows_circles
}

test "r reveals the true location and arrival times, and hides them again" {
  var player = Player(App(8))
  for station in 1..=5 {
    player.mark(station, :p, player.onset(station, :p) + (station - 1) * 0.1s)
  }

  before = player.press("1").text()
  fit = player.screen.app.fit
  expect not before.contains("★")

  // The quake is 125.82 km from the first station, counting its depth.
  screen = player.press("r").text()
  expect screen.contains("★ 53 km E, 136 km N") and screen.contains("origin 9.19 s, ")
  expect screen.contains("★ true 30.16") and screen.contains("★ true 45.14")
  expect screen.count("★") == 10 + 2 + 1 + 1  // Traces, readouts, the map and its caption.
  expect player.screen.app.fit == fit and player.press("r").text() == before
}

test "the answer can be revealed with no picks" {
  expect screen_after("r").contains("★ 164 km E, 125 km N")
}

test "until the reveal, no key shows anything of the hidden source" (
  choices: List<u8>,
  other: Place,
) {
  var real = Player()
  var decoy = Player(app.with_source(App(1), Source { epicenter: other, origin_ms: 1 }))
  expect real.press("Lpls2p").runs() == decoy.press("Lpls2p").runs()
  for choice in choices.first_items(12) {
    events = real.session.active_events()
      .filter(event => event is not :key(:char('r' | 'q' | 'n' | '?'), _))
    real.session.send_event(events[choice % events.size])
    decoy.session.send_event(events[choice % events.size])
    expect real.press("").runs() == decoy.press("").runs()
  }

  // r does nothing while the table is open.
  reveal_keys = if real.screen.dialog == :table_of_picks { "tr" } else { "r" }
  expect real.press(reveal_keys).runs() != decoy.press(reveal_keys).runs()
}

test "however good the picks are, the screen shows nothing of the hidden source" (
  scene: Scene,
  other: Place,
  origin_ms: u16,
) {
  real = Scene { ..scene, is_revealed: false }.shoot()
  decoy = scene.shoot_app(app.with_source(real.app, Source { epicenter: other, origin_ms }))
  expect real.cells == decoy.cells
}

test "the help fits the smallest terminal, and takes the keys until it's closed" {
  screen = screen_after("?")
  expect screen.contains("Each trace jumps twice") and screen.contains("once it's revealed")
  expect screen.contains("~P      it was marked too far zoomed out")
  expect screen.contains("g    grade it") and screen.contains("● ◐ ○   it's good, fair")
  expect screen.contains("a    set it aside") and screen.contains("×+0.12  it's aside")
  expect screen.contains("t    review your picks")
  expect screen.contains("c    show or hide the circles") and screen.contains("station's circle")
  expect screen.contains("S-P     S minus P, and its radius")
  expect not screen.contains("…")
  expect screen_after("?lpr" + each(escape, "?", "q", "\r")) == screen_after("")
}

test "the title keeps all but the program's name beside the longest quake number" {
  (number, title) = each(
    (Int.max_value(), "quake 9223372036854775807   cursor 79.98 s   2.00 s a column"),
    (8, "Locate the Earthquake   quake 8   cursor 79.98 s   2.00 s a column"),
  )

  var player = Player(App(number))
  expect player.press(end).text().lines()[0] == title
}

test "the title is whole for a number of any length, with the name just when there's room" {
  var player = Player(App(10.pow(each(0..=18))))
  for columns in 80..=85 {
    player.session.resize((columns, 24))
    for (typed, cursor) in [(home, "0.00"), (end, "79.98")] {
      title = player.press(typed + closest_zoom).text().lines()[0]
      rest = "quake {player.screen.app.number}   cursor {cursor} s   0.02 s a column"
      named = "Locate the Earthquake   {rest}"
      expect title == if named.size <= columns { named } else { rest }
    }
  }
}

test "the bottom row names g, a, t and c too, once there's room for them" {
  (size, extra) = each(((80, 24), false), ((110, 24), false), ((111, 24), true), ((160, 48), true))
  var player = Player(size: size)
  more = if extra { "g grade  a aside  t table  c circles  " } else { "" }
  expect player.press("").text().lines()[size.1 - 1]
    == "↑↓ station  ←→ cursor  +- zoom  p s pick  {more}r reveal  n new  ? help  q quit"
}

test "no keys or sizes make the view panic" (steps: List<(u8, u8, u8)>) {
  var player = Player()
  _ = player.press("")
  for (choice, columns, rows) in steps.first_items(15) {
    events = player.session.active_events()
    player.session.send_event(events[choice % events.size])
    _ = player.press("")
    player.session.resize((Int(columns) + 60, rows / 4 + 18))
    _ = player.press("")
  }

  player.session.resize((0, 0))
  expect player.press("").text().is_blank()
}
