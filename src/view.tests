import ./doubt
import ./earth { Phase, Place }
import ./locate { Pick, Source }
import ./quake { Quake, QuakeNumber }
import ./scene { Cell, Scene, Shot, ms_of, position_of, text_of, words_after }
import ./play/player {
  Player, StationNumber, app_after, closest_zoom, end, escape, home, left, quake_8_arrivals,
  quake_11_arrivals, right, screen_after, up,
}

test "the first screen shows every station's whole record" {
  screen = screen_after("")
  expect screen.contains("Sta {each(1..=5)}")
  expect screen.contains("┴20") and screen.contains("┴60") and screen.contains("2.00 s a column")
}

test "a small terminal asks for more room, and keeps the student's place" {
  var player = Player()
  before = player.press("L++").text()
  player.session.resize((79, 24))
  expect player.press("l").text().contains("at least 80 by 24")
  player.session.resize((80, 24))
  expect player.press("").text() == before
}

test "the map is in doubt until there are enough picks, and they're narrow enough" {
  (zoom, banner) = each((closest_zoom, "LOCATED"), ("", "Places up to 18 km away fit."))
  var player = Player()
  expect player.press(zoom).text().contains("UNSURE: TOO FEW PICKS")
  for (station, phase, wanted) in [
    (1, Phase.p, "You have 1 from 1."),
    (1, :s, "UNSURE: TOO FEW PICKS"),
    (2, :p, "UNSURE: TOO FEW PICKS"),
    (2, :s, "You have 4 from 2."),
  ] {
    player.mark(station, phase, player.onset(station, phase))
    player.sees([wanted])
  }

  for station in 3..=5 { player.mark(station, :p, player.onset(station, :p)) }
  player.mark(5, :s, player.onset(5, :s))
  screen = player.press("").text()
  expect screen.contains(banner) and screen.contains("UNSURE") == (banner != "LOCATED")
}

test "a bad pick brings the doubt back, and erasing it clears that" {
  zoom = each(closest_zoom, "")
  var player = Player()
  _ = player.press(zoom)
  player.mark_pairs(player.onsets())

  // This station's S is less than 5 s after its P.
  (phase, banner, coarse_km) =
    each((Phase.s, "UNSURE: PICKS DISAGREE", 18), (Phase.p, "UNSURE: S MUST FOLLOW P", 17))
  cleared = if zoom == closest_zoom { "LOCATED" } else { "Places up to {coarse_km} km away fit." }
  player.mark(3, phase, player.onset(3, phase) + 5s)
  player.sees([banner])
  player.sees_after("x", [cleared])
}

// Quake 8's first four stations stand in a line.
test "a mirror image is flagged until a station off the line is picked" {
  var player = Player.zoomed_in(8)
  player.mark_pairs(player.onsets()[..4])
  player.sees(["UNSURE: FAR PLACES FIT TOO"])
  player.mark(5, :p, player.onset(5, :p))
  player.sees(["LOCATED"])
}

fn flag_count(screen: Str) -> Int { screen.lines().count(line => line.starts_with("~")) }

// The columns of the whole record that hold quake 1910's arrivals.
const quake_1910_columns = [(24.00s, 34.00s), (20.00s, 28.00s), (22.00s, 32.00s)]

test "picks that are made zoomed out leave a quake and its mirror image in doubt" {
  var player = Player(App(1910))
  player.mark_pairs(quake_1910_columns)
  screen = player.press("").text()
  expect screen.contains("UNSURE: FAR PLACES FIT TOO") and screen.contains("up to 156 km")
  expect screen.contains("? 117 km E, 171 km N") and screen.contains("origin 8.81 s")
  expect flag_count(screen) == 6 and screen.contains("Zoom in, mark ~ picks again.")

  truth = Place { east: 117, north: 36 }
  expect Quake(1910).source.epicenter == truth and player.shot("").has_block_at(truth)
}

test "zooming in or resizing afterward makes coarse picks no better" {
  var player = Player(App(1910))
  player.mark_pairs(quake_1910_columns)
  zoomed = player.press(closest_zoom).text()
  player.session.resize((160, 48))
  for screen in [zoomed, player.press("").text()] {
    expect screen.contains("0.02 s a column") and flag_count(screen) == 6
    expect screen.contains("UNSURE: FAR PLACES FIT TOO") and screen.contains("up to 156 km")
    expect screen.contains("? 117 km E, 171 km N") and screen.contains("origin 8.81 s")
  }
}

test "a pick that's marked again takes the width of that moment" {
  var player = Player.with_pairs(8, quake_8_arrivals)
  player.move_to(30.16s)
  for (typed, column, banner, distance, flags) in [
    ("1", "0.02", "LOCATED", "within 4 km", 0),
    ("----p", "0.50", "LOCATED", "within 4 km", 0),
    ("-p", "1.00", "LOCATED", "within 7 km", 1),
    ("-p", "2.00", "UNSURE: FAR PLACES FIT TOO", "up to 13 km", 1),
    (closest_zoom + "p", "0.02", "LOCATED", "within 4 km", 0),
  ] {
    screen = player.press(typed).text()
    expect screen.contains("{column} s a column") and screen.contains("P picked 30.16")
    expect screen.contains(banner) and screen.contains(distance)
    expect flag_count(screen) == flags and screen.lines()[2].starts_with("~P") == (flags == 1)
    expect screen.contains("53 km E, 136 km N") and screen.contains("origin 9.19 s")
  }
}

type Zooms = Int where 0 <= it <= 7

// How the traces are shown: on how wide a terminal, and how many steps in from the whole record.
data Sight { extra_columns: u8, zooms: Zooms }

// Returns the time that a column then covers, going by the title.
fn Player.look(edit self, sight: Sight) -> Duration {
  @session.resize((80 + Int(sight.extra_columns), 24))
  screen = @press("0" + "+".repeat(sight.zooms)).text()
  Duration.from_ms(ms_of(words_after(screen, "cursor")[2]))
}

// A plain model of which places fit. `widths_ms` is for P and then S at each station in turn.
fn expect_places_that_fit(app: App, widths_ms: [Int]) {
  fit = app.fit
  scatter = (F64(fit.least_misfit()) / 16.0 / F64(max(fit.picks.size - 3, 1))).sqrt() / 1000.0
  error = max(max(0.3, scatter), F64(widths_ms.max() else 0) / 2000.0)
  picks = fit.picks.map(pick => {
    station = app.stations().find(pick.station) else panic("it's at a station")
    (pick, widths_ms[2 * station + Int(pick.phase)])
  })

  for north in 0..200 {
    for east in 0..200 {
      place = Place { east, north }
      beyond = F64(fit.misfit(place) - fit.least_misfit()) / 16e6 - 6.0 * error * error
      if has_origin_within_widths(picks, place) {
        expect doubt.is_plausible(fit, place)
      } else if beyond.abs() > 1e-5 {
        expect doubt.is_plausible(fit, place) == (beyond < 0.0)
      }
    }
  }
}

// If any origin time will do, so will one that leaves some pick exactly its width late.
fn has_origin_within_widths(picks: [(Pick, Int)], epicenter: Place) -> Bool {
  picks.any(((late, late_ms)) => {
    source = Source {
      epicenter,
      origin_ms: Source { epicenter, origin_ms: 0 }.residual_ms(late) - late_ms,
    }

    picks.all(((pick, width_ms)) => source.residual_ms(pick).abs() <= width_ms)
  })
}

test "the places that fit allow for the zoom that each pick was last marked at" (
  number: QuakeNumber,
  marks: [(StationNumber, Phase, i8, Sight); 4],
  last: Sight,
) {
  var player = Player(app.with_picks(App(number), Scene { number }.picks()))
  var widths_ms = List.filled(10, 20)
  for (station, phase, late, sight) in marks {
    widths_ms[2 * (station - 1) + Int(phase)] = player.look(sight).ms()
    player.mark(station, phase, player.onset(station, phase) + Int(late) / 4 * 20ms)
    expect_places_that_fit(player.screen.app, widths_ms)
  }

  fit = player.screen.app.fit
  _ = player.look(last)
  expect player.screen.app.fit == fit
}

// A pick at the start of the right column is within its width of its arrival, which is all that
// `doubt.truth_fits` needs.
test "six picks in the right columns never rule out the truth, at any zoom" (
  number: QuakeNumber,
  sights: [Sight; 3],
) {
  quake = Quake(number)
  var player = Player(App(number))
  for index, sight in sights {
    (station, column) = (index + 1, player.look(sight))
    for phase in Phase.all {
      player.mark(station, phase, player.onset(station, phase).round_down(column))
      expect doubt.is_plausible(player.screen.app.fit, quake.source.epicenter)
    }
  }
}

test "picks at both ends of the right columns leave the truth fitting, at any grade" {
  var player = Player(App(7809))
  _ = player.press("1" + right.repeat(7) + "p" + right.repeat(4) + "s")
  _ = player.press("2" + end + left.repeat(37) + "p" + right + "s")
  _ = player.press("3" + home + right.repeat(8) + "p" + right.repeat(5) + "s")
  times = player.screen.app.picks.map(pick => pick.sample * 20ms)
  expect times == [14.00s, 22.00s, 5.98s, 7.98s, 16.00s, 26.00s]

  wanted = ["UNSURE: FAR PLACES FIT TOO", "up to 44 km", "? 44 km E, 74 km N", "origin 3.73 s"]
  truth = Place { east: 28, north: 66 }
  player.sees(wanted)
  expect Quake(7809).source.epicenter == truth and player.shot("").has_block_at(truth)

  for at, time in times {
    player.move_to(time)
    _ = player.press("{at / 2 + 1}gg")
  }

  expect player.press("").text().count("○") == 6
  player.sees(wanted)
  expect player.shot("").has_block_at(truth)
}

test "picks at both ends of the right one-second columns leave the truth fitting" {
  var player = Player(App(6884))
  player.sees_after("+", ["1.00 s a column"])
  player.mark_pairs([(25.00s, 39.98s), (18.00s, 27.98s), (29.00s, 46.98s)])
  player.sees(["UNSURE: FAR PLACES FIT TOO", "up to 16 km", "? 111 km E, 165 km N"])

  truth = Place { east: 109, north: 150 }
  expect Quake(6884).source.epicenter == truth and player.shot("").has_block_at(truth)
}

// Quake 11's arrivals, but with station 4's S at this time. Its P is at 6.70 s.
fn Player.with_early_s(time: Duration) -> Player {
  var pairs = copy quake_11_arrivals
  pairs[3].1 = time
  Player.with_pairs(11, pairs)
}

test "an S that isn't after its P is never LOCATED, however well the picks fit" {
  var player = Player.with_early_s(each(6.68s, 6.70s))
  player.sees(["UNSURE: S MUST FOLLOW P", "At station 4,", "? 153 km E, 34 km N"])
  player.mark(4, :s, 7.92s)
  player.sees(["LOCATED", "within 3 km", "+ 152 km E, 36 km N"])
}

test "the advice names the lowest-numbered station whose S isn't after its P" {
  var player = Player(App(8))
  for (typed, station) in [("5ps", 5), ("2ps", 2), ("x", 5)] {
    screen = player.press(typed).text()
    expect screen.contains("UNSURE: S MUST FOLLOW P") and screen.contains("At station {station},")
  }

  expect player.press("5x").text().contains("UNSURE: TOO FEW PICKS")
}

// Station 5's S is 3 s late.
fn Player.with_late_s() -> Player {
  Player.with_pairs(8, quake_8_arrivals[..4] + [(26.76s, 42.30s)])
}

test "grading a bad pick down lets the others show its error, and g comes round to good" {
  var player = Player.with_late_s()
  first = player.press("").runs()
  player.sees(["UNSURE: PICKS DISAGREE", "51 km E, 145 km N", "origin 7.97", "S+1.63●"])
  player.sees_after("g", ["LOCATED", "within 8 km", "52 km E, 140 km N", "origin 8.64", "S+2.39◐"])
  player.sees_after("g", ["LOCATED", "within 5 km", "53 km E, 137 km N", "origin 9.08", "S+2.84○"])
  expect player.press("g").runs() == first
}

test "a coarse pick that's graded down needn't widen the doubt, and keeps its flag" {
  var player = Player.with_pairs(8, quake_8_arrivals)
  player.move_to(30.16s)
  same = ["2.00 s a column", "53 km E, 136 km N"]
  player.sees_after("10p", same + ["UNSURE: FAR PLACES FIT TOO", "up to 13 km", "~P+0.00●"])
  player.sees_after("g", same + ["LOCATED", "within 7 km", "~P+0.00◐"])
  player.sees_after("g", same + ["LOCATED", "within 4 km", "~P+0.00○"])
  player.sees_after("a", same + ["LOCATED", "within 5 km", "~×+0.00○"])
}

test "picks that are all poor give the same place, with more doubt" {
  var player = Player.with_pairs(8, quake_8_arrivals)
  for station, (p, s) in quake_8_arrivals {
    for time in [p, s] {
      player.move_to(time)
      _ = player.press("{station + 1}gg")
    }
  }

  expect player.press("").text().count("○") == 10
  player.sees(["UNSURE: FAR PLACES FIT TOO", "up to 15 km", "53 km E, 136 km N"])
}

test "a pick that's aside stays on its trace, and can be graded, brought back or marked again" {
  var player = Player.with_late_s()
  first = player.press("").runs()
  poor = player.press("gg").runs()
  player.sees_after("ga", ["LOCATED", "within 5 km", "53 km E, 136 km N", "origin 9.19", "×+3.00●"])
  aside = player.press("").text()
  expect aside.contains("┃") and aside.contains("S picked 42.30")
  expect player.press("gg").text() == aside.replace("×+3.00●", "×+3.00○")
  expect player.press("a").runs() == poor
  expect player.press("as").runs() == first
}

test "A sets a whole station aside if any of its picks is in use, and otherwise brings it back" {
  var player = Player.with_pairs(8, quake_8_arrivals)
  player.sees_after("a", ["LOCATED", "within 5 km", "▲5"])
  player.sees_after("A", ["UNSURE: FAR PLACES FIT TOO", "up to 68 km", "△5"])
  expect player.press("").text().count("×") == 2
  player.sees_after("A", ["LOCATED", "within 4 km", "53 km E, 136 km N", "▲5"])
  expect player.press("").text().count("×") == 0
}

test "an S that isn't after its P is in doubt at any grade, until it's set aside" {
  var player = Player.with_early_s(6.68s)
  player.move_to(6.68s)
  player.sees_after("4gg", ["UNSURE: S MUST FOLLOW P", "○"])
  player.sees_after("a", ["LOCATED", "within 3 km", "152 km E, 36 km N", "×-1.24○"])
}

fn asks_about(station: Int) -> List<Text> {
  ["UNSURE: IS IT P OR S?", "At station {station}, mark both waves."]
}

test "a lone S that's taken for a P isn't LOCATED at the mirror image" {
  var player = Player.with_pairs(6691, [
    (10.74s, 16.82s),
    (13.66s, 21.84s),
    (20.48s, 33.54s),
    (28.10s, 46.60s),
  ])
  player.mark(5, :p, 25.50s)
  player.sees(asks_about(5) + ["? 28 km E, 44 km N"])
  player.sees_after("xs", asks_about(5) + ["? 27 km E, 144 km N"])
  player.mark(5, :p, 15.80s)
  player.sees(["LOCATED", "within 3 km", "+ 27 km E, 144 km N"])
  player.sees_after("a", asks_about(5))
  player.sees_after("a", ["LOCATED"])
  player.move_to(25.50s)
  player.sees_after("a", ["LOCATED", "within 4 km"])
}

test "the advice names the lowest-numbered station whose lone pick could be the other wave" {
  var player = Player.with_pairs(18, [(9.28s, 13.50s)])
  player.mark(2, :p, 8.30s)
  player.sees(["UNSURE: TOO FEW PICKS"])
  player.mark(3, :p, 12.80s)
  player.sees(asks_about(3))
  player.mark(3, :p, 8.86s)
  player.sees(asks_about(2))

  // The order of marking makes no difference.
  player.mark(2, :p, 8.30s)
  player.sees(asks_about(2))
  player.mark(3, :s, 12.80s)
  player.sees(["LOCATED", "within 3 km", "+ 137 km E, 157 km N"])
}

test "with a mirror image off the map, the advice and the help say that only the map counts" {
  var player = Player.zoomed_in(272)
  for (station, p, s) in [(1, 24.22s, 38.26s), (3, 19.02s, 29.34s), (5, 22.76s, 35.74s)] {
    player.mark(station, :p, p)
    player.mark(station, :s, s)
  }

  player.sees(["LOCATED", "+ 123 km E, 94 km N"])
  player.sees(["Every place on the map that", "fits is within 6 km of the +."])
  player.sees_after("?", ["Every quake is on the map"])
}

test "g, a and A do nothing at a station with no picks" {
  typed = each("", "Lplls2")
  expect app_after(typed + each("g", "a", "A")) == app_after(typed)
}

// The banner and the map at 80 by 24.
fn chart_of(app: App) -> List<List<Cell>> { copy Scene {}.shoot_app(app).panel()[..16] }

test "with its only pick aside the map is dark again, but q and n still ask first" {
  var player = Player(App(8))
  dark = chart_of(player.screen.app)
  expect player.press("p").text().count("█") > 28 * 13
  player.sees_after("a", ["UNSURE: TOO FEW PICKS", "1 pick is aside."])
  expect chart_of(player.screen.app) == dark

  aside = player.press("").runs()
  player.sees_after(each("q", "n"), ["Your picks will be lost"])
  expect player.press(escape).runs() == aside and not player.session.has_quit()
  _ = player.press("xq")
  expect player.session.has_quit()
}

test "a pick that's aside leaves the map and the predictions as if it were erased" (
  scene: Scene,
  choice: u8,
) {
  var picks = scene.picks()
  if picks.is_empty() { return }
  picks[choice % picks.size].is_aside = true
  shot = scene.shoot_with(picks)
  erased = scene.shoot_with(picks.filter(pick => not pick.is_aside))

  // Only the advice for too few picks may differ.
  is_too_few = text_of(shot.panel()[0]).contains("TOO FEW PICKS")
  rows = if is_too_few { shot.layout.map_rows + 2 } else { shot.panel().size }
  expect shot.panel()[..rows] == erased.panel()[..rows]
  for station in 0..5 {
    for phase in Phase.all {
      expect shot.app.predicted_ms(station, phase) == erased.app.predicted_ms(station, phase)
    }
  }
}

// Station 3's P is early, and station 5's S is late and poor.
fn Player.with_two_picks() -> Player {
  var player = Player.zoomed_in(8)
  player.mark(3, :p, 15.36s)
  player.mark(5, :s, 42.30s)
  _ = player.press("gg")
  player
}

// The screen after these keys, with one space between words.
fn Player.words(edit self, typed: Str) -> Text { @press(typed).text().words().list().join(" ") }

test "t opens a table of all ten arrivals, with nothing of the answer" {
  var player = Player.with_two_picks()
  screen = player.words("t")
  expect screen.count("not picked") == 8
  expect screen.contains("Sta 3 P 15.36 good +0.00 │")
  expect screen.contains("Sta 5 S 42.30 poor +0.00 │")
  expect not screen.lower_ascii().contains(each("true", "error", "overrated"))
}

test "while the answer is revealed, the table has true times, errors and overrated picks" {
  var player = Player.with_two_picks()
  screen = player.words("rt")
  expect screen.contains("Sta 3 P 15.36 good +0.00 15.78 -0.42 overrated │")
  expect screen.contains("Sta 5 S 42.30 poor +0.00 39.30 +3.00 overrated │")
  expect screen.contains("Sta 1 P not picked 30.16 │")

  mended = player.words("t3g5at")
  expect mended.contains("Sta 3 P 15.36 fair 15.78 -0.42 │")
  expect mended.contains("Sta 5 S 42.30 poor aside 39.30 +3.00 │")

  hidden = player.words("trt")
  expect hidden.contains("Sta 3 P 15.36 fair │") and hidden.contains("Sta 1 P not picked │")
  expect not hidden.lower_ascii().contains(each("true", "error", "overrated"))
}

test "no key changes the exercise while the table is open, and t, Esc or q closes it" {
  var player = Player.with_two_picks()
  (closed, app) = (player.press("").runs(), player.screen.app)
  open = player.press("t").runs()
  for typed in "x r n y c g a A p s 1 j l L + - 0 ? \t \r \x7f {up} {left} {home}".split(' ') {
    expect player.press(typed).runs() == open and player.screen.app == app
  }

  expect player.press(each("t", escape, "q")).runs() == closed and player.screen.app == app
  expect not player.session.has_quit()
}

test "each station has its S minus P time and radius while it's selected, at any zoom" {
  var player = Player.with_pairs(8, quake_8_arrivals)
  _ = player.press(each("", "--", "0"))
  for station, (time, km) in [
    ("14.98", 125),
    ("9.30", 77),
    ("4.72", 38),
    ("5.44", 45),
    ("12.54", 105),
  ] {
    expect player.shot("{station + 1}").lag_and_radius(station) == "S-P {time} s radius {km} km"
  }
}

test "S minus P and the radius follow the picks, down to 0 km, and go when S isn't after P" {
  var player = Player.zoomed_in(11)
  for (phase, time, wanted) in [
    (Phase.p, 6.70s, ""),
    (Phase.s, 7.92s, "S-P 1.22 s radius 2 km"),
    (Phase.s, 7.88s, "S-P 1.18 s radius 0 km"),
    (Phase.s, 6.70s, ""),
  ] {
    player.mark(4, phase, time)
    expect player.shot("").lag_and_radius(3) == wanted
  }

  player.sees(["UNSURE: S MUST FOLLOW P"])
}

test "the largest S minus P time and radius fit beside the trace" {
  var player = Player.with_pairs(8, [(0.00s, 79.98s)])
  expect player.shot("").lag_and_radius(0) == "S-P 79.98 s radius 672 km"
}

const quake_8_epicenter = Place { east: 53, north: 136 }
const quake_11_epicenter = Place { east: 152, north: 36 }

// In quake 8, these are on station 3's circle.
const east_of_station_3 = Place { east: 112, north: 104 }
const south_of_station_3 = Place { east: 74, north: 66 }

fn has_circles(shot: Shot) -> Bool { shot.chart().any(row => row.any(cell => cell.has_dots())) }

fn is_bright_line(cell: Cell) -> Bool { cell.has_dots() and cell.style.bold }

fn has_bright_line(cells: [Cell]) -> Bool { cells.any(is_bright_line) }

// Whether the selected station's circle leads up to this place's cell.
fn is_bright_around(shot: Shot, place: Place) -> Bool {
  (column, row) = position_of(place, shot.layout.map_rows)
  shot.chart()[row - 1..=row + 1].any(cells => has_bright_line(cells[column - 1..=column + 1]))
}

test "c draws five circles that meet at the estimate, and takes them away again" {
  var player = Player.with_pairs(8, quake_8_arrivals)
  before = player.press("").runs()
  expect not has_circles(player.shot(""))
  player.sees_after("c", ["LOCATED", "+ 53 km E, 136 km N", "▲1", "▲2", "▲3", "▲4", "▲5"])
  for station in 1..=5 {
    shot = player.shot("{station}")
    expect shot.cell_at(quake_8_epicenter).char == '+' and is_bright_around(shot, quake_8_epicenter)
  }

  expect player.press("c").runs() == before
}

test "a circle is drawn as far as the map's edge, and no further" {
  var player = Player.with_pairs(8, quake_8_arrivals)
  (hidden, first) = (player.shot("1").panel(), player.shot("c"))
  for row in [0, 13] { expect has_bright_line(first.chart()[row]) }
  for row, cells in first.panel() {
    expect cells[0] == hidden[row][0] and cells[29] == hidden[row][29]
    if row is not 1..=14 { expect cells == hidden[row] }
  }

  third = player.shot("3")
  for place in [east_of_station_3, south_of_station_3] {
    expect is_bright_line(third.cell_at(place))
  }
}

test "a circle goes while one of its picks is aside, and takes no notice of grades" {
  var player = Player.with_pairs(8, quake_8_arrivals)
  shown = player.shot("c")
  aside = player.shot("a")
  expect aside.lag_and_radius(4) == "" and has_circles(aside)
  expect not aside.chart().any(row => has_bright_line(row))
  for station in 1..=4 {
    expect is_bright_around(player.shot("{station}"), quake_8_epicenter)
  }

  expect player.shot("5a").cells == shown.cells
  poor = player.shot("gg")
  expect poor.pick(4, :s)?.grade == :poor and poor.lag_and_radius(4) == "S-P 12.54 s radius 105 km"
  expect lines_of(poor) == lines_of(shown)
}

// The circles' dots, without the rest of the map.
fn lines_of(shot: Shot) -> List<Text> {
  shot.chart()
    .map(row => row.map(cell => if cell.has_dots() { "{cell.char}" } else { " " }).join(""))
}

test "the reveal puts the star over the circles, and the table keeps c from hiding them" {
  var player = Player.with_pairs(8, quake_8_arrivals)
  lines = lines_of(player.shot("c"))
  revealed = player.shot("r")
  expect revealed.cell_at(quake_8_epicenter).char == '★' and lines_of(revealed) == lines
  expect not revealed.cell_at(east_of_station_3).style.bold
  third = player.shot("3")
  expect third.cell_at(east_of_station_3).style.bold and lines_of(third) == lines
  expect player.shot("tct").cells == third.cells
}

test "c leaves the map as it was if there's no circle, or none of it is on the map" {
  var player = each(Player(App(10)), Player.with_pairs(8, [(0.00s, 79.98s)]))
  before = player.press("").runs()
  expect player.press("c").runs() == before and player.screen.app.shows_circles
}

test "the next quake's circles show without another c, unless they're too small" {
  var player = Player(App(10))
  _ = player.press("cn" + closest_zoom)
  player.mark_pairs(quake_11_arrivals)
  player.sees(["quake 11", "+ 152 km E, 36 km N"])
  for station in [1, 2, 3, 5] {
    shot = player.shot("{station}")
    expect shot.cell_at(quake_11_epicenter).char == '+'
      and is_bright_around(shot, quake_11_epicenter)
  }

  expect not player.shot("4").chart().any(row => has_bright_line(row))
}

test "the circles start hidden, and that choice carries over to the next quake" {
  expect not app_after(each("", "n", "cc", "cnc", "ccn")).shows_circles
  expect app_after(each("c", "cn", "cnn", "cpny", "cprn")).shows_circles
}

test "r reveals the true location and arrival times, and hides them again" {
  var player = Player(App(8))
  for station in 1..=5 {
    player.mark(station, :p, player.onset(station, :p) + (station - 1) * 0.1s)
  }

  before = player.press("1").text()
  fit = player.screen.app.fit
  expect not before.contains("★")

  // The quake is 125.82 km from the first station, counting its depth.
  screen = player.press("r").text()
  expect screen.contains("★ 53 km E, 136 km N") and screen.contains("origin 9.19 s, ")
  expect screen.contains("★ true 30.16") and screen.contains("★ true 45.14")
  expect screen.count("★") == 10 + 2 + 1 + 1  // Traces, readouts, the map and its caption.
  expect player.screen.app.fit == fit and player.press("r").text() == before
}

test "the answer can be revealed with no picks" {
  expect screen_after("r").contains("★ 164 km E, 125 km N")
}

test "until the reveal, no key shows anything of the hidden source" (
  choices: List<u8>,
  other: Place,
) {
  var real = Player()
  var decoy = Player(app.with_source(App(1), Source { epicenter: other, origin_ms: 1 }))
  expect real.press("Lpls2p").runs() == decoy.press("Lpls2p").runs()
  for choice in choices.first_items(12) {
    events = real.session.active_events()
      .filter(event => event is not :key(:char('r' | 'q' | 'n' | '?'), _))
    real.session.send_event(events[choice % events.size])
    decoy.session.send_event(events[choice % events.size])
    expect real.press("").runs() == decoy.press("").runs()
  }

  // r does nothing while the table is open.
  reveal_keys = if real.screen.dialog == :table_of_picks { "tr" } else { "r" }
  expect real.press(reveal_keys).runs() != decoy.press(reveal_keys).runs()
}

test "however good the picks are, the screen shows nothing of the hidden source" (
  scene: Scene,
  other: Place,
  origin_ms: u16,
) {
  real = Scene { ..scene, is_revealed: false }.shoot()
  decoy = scene.shoot_app(app.with_source(real.app, Source { epicenter: other, origin_ms }))
  expect real.cells == decoy.cells
}

test "the help fits the smallest terminal, and takes the keys until it's closed" {
  screen = screen_after("?")
  expect screen.contains("Each trace jumps twice") and screen.contains("once it's revealed")
  expect screen.contains("~P      it was marked too far zoomed out")
  expect screen.contains("g    grade it") and screen.contains("● ◐ ○   it's good, fair")
  expect screen.contains("a    set it aside") and screen.contains("×+0.12  it's aside")
  expect screen.contains("t    review your picks")
  expect screen.contains("c    show or hide the circles") and screen.contains("station's circle")
  expect screen.contains("S-P     S minus P, and its radius")
  expect not screen.contains("…")
  expect screen_after("?lpr" + each(escape, "?", "q", "\r")) == screen_after("")
}

test "the title keeps all but the program's name beside the longest quake number" {
  (number, title) = each(
    (Int.max_value(), "quake 9223372036854775807   cursor 79.98 s   2.00 s a column"),
    (8, "Locate the Earthquake   quake 8   cursor 79.98 s   2.00 s a column"),
  )

  var player = Player(App(number))
  expect player.press(end).text().lines()[0] == title
}

test "the title is whole for a number of any length, with the name just when there's room" {
  var player = Player(App(10.pow(each(0..=18))))
  for columns in 80..=85 {
    player.session.resize((columns, 24))
    for (typed, cursor) in [(home, "0.00"), (end, "79.98")] {
      title = player.press(typed + closest_zoom).text().lines()[0]
      rest = "quake {player.screen.app.number}   cursor {cursor} s   0.02 s a column"
      named = "Locate the Earthquake   {rest}"
      expect title == if named.size <= columns { named } else { rest }
    }
  }
}

test "the bottom row names g, a, t and c too, once there's room for them" {
  (size, extra) = each(((80, 24), false), ((110, 24), false), ((111, 24), true), ((160, 48), true))
  var player = Player(size: size)
  more = if extra { "g grade  a aside  t table  c circles  " } else { "" }
  expect player.press("").text().lines()[size.1 - 1]
    == "↑↓ station  ←→ cursor  +- zoom  p s pick  {more}r reveal  n new  ? help  q quit"
}

test "no keys or sizes make the view panic" (steps: List<(u8, u8, u8)>) {
  var player = Player()
  _ = player.press("")
  for (choice, columns, rows) in steps.first_items(15) {
    events = player.session.active_events()
    player.session.send_event(events[choice % events.size])
    _ = player.press("")
    player.session.resize((Int(columns) + 60, rows / 4 + 18))
    _ = player.press("")
  }

  player.session.resize((0, 0))
  expect player.press("").text().is_blank()
}
