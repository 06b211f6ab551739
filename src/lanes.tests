import ./scene { Cell, Scene, Shot, ms_of, text_of, words_after }

// The time after a label is right to the nearest hundredth, or is a dash if there's none.
fn expect_time(line: Str, label: Str, ms: Int?) {
  word = words_after(line, label)[0]
  if ms is some(exact) { expect (ms_of(word) - exact).abs() <= 5 } else { expect word == "-" }
}

fn expect_readouts(shot: Shot) {
  station = shot.quake.stations[shot.app.selected]
  for phase in Phase.all {
    line = shot.left_text(shot.row_of("{phase.letter} picked"))
    expect_time(line, "picked", shot.pick(shot.app.selected, phase).map(pick => 20 * pick.sample))
    expect_time(
      line,
      "{phase.name} predicted",
      shot.app.fit.estimate().map(estimate => estimate.arrival_ms(station, phase)),
    )

    if shot.app.is_revealed {
      expect_time(line, "★ true", shot.quake.source.arrival_ms(station, phase))
    } else {
      expect not line.contains("true")
    }
  }
}

test "the times below the axis are the selected station's, in full" (scene: Scene) {
  expect_readouts(scene.shoot())
}

// The lanes are at their narrowest here, since the extra row makes the map wider.
test "a true time keeps its last digit at 80 by 25" {
  expect_readouts(Scene { is_revealed: true, rows: 25 }.shoot())
}

// The heights above the zero line of the dots on one side of a column, from the top down.
fn dot_heights(rows: [List<Cell>], column: Int, side: Int) -> List<Int> {
  var heights = List<Int>()
  for row, cells in rows {
    for dot in cells[column].dots() {
      if dot.across == side { heights.push(2 * rows.size - 1 - (4 * row + dot.down)) }
    }
  }

  heights
}

// The heights of a line that goes through all these samples and no further.
fn heights_through(samples: [Int], rows: Int) -> List<Int> {
  heights = samples
    .map(sample => (F64(sample * (2 * rows - 1)) / 1000.0).round())
    .map(height => height.to_int() else panic("it's small"))
  (some(low), some(high)) = (heights.min(), heights.max()) else return []
  List.filled_by(high - low + 1, step => high - step)
}

fn expect_trace(shot: Shot, station: StationIndex) {
  (lane, ruler, trace) = (shot.lane(station), shot.ruler(), shot.quake.traces[station])
  for column in 0..lane[0].size {
    // Each side has half of the column's samples, and is joined to the sample before them.
    start = ruler.first_sample + column * ruler.scale
    count = min(ruler.scale, 4000 - start)
    for side, (from, to) in [(0, count.ceil_div(2)), (count.ceil_div(2), count)] {
      samples = if count > 0 { trace[max(start + from - 1, 0)..start + to] } else { trace[..0] }
      expect dot_heights(lane[1..], column, side) == heights_through(samples, lane.size - 1)
    }
  }
}

test "each lane has the dots of its own trace and no others, whatever marks cross it" (
  scene: Scene,
) {
  shot = scene.shoot()
  for station in 0..5 { expect_trace(shot, station) }
}

fn gutter_of(shot: Shot, station: StationIndex, phase: Phase) -> List<Cell> {
  copy shot.cells[shot.row_of(" Sta {station + 1} ") + 1 + Int(phase)][..8]
}

// The residual in the gutter, after any flag and the phase's letter or the mark of a pick that's
// aside, and before the grade.
fn residual_beside(shot: Shot, station: StationIndex, phase: Phase) -> Text {
  gutter = text_of(gutter_of(shot, station, phase)[1..7])
  lead = if shot.pick(station, phase)?.is_aside == true { "×" } else { phase.letter }
  (gutter.trim().strip_prefix(lead) else panic("{gutter} should begin with {lead}")).trim()
}

fn expect_residuals(shot: Shot) {
  for station, place in shot.quake.stations {
    for phase in Phase.all {
      residual = residual_beside(shot, station, phase)
      match (shot.pick(station, phase), shot.app.fit.estimate()) {
        (none, _) => expect residual == "·"
        (some(_), none) => expect residual == "set"
        (some(pick), some(estimate)) => {
          late_ms = 20 * pick.sample - estimate.arrival_ms(place, phase)
          expect residual == format.offset(late_ms)
        }
      }
    }
  }
}

test "the residual beside a trace is its pick minus the predicted arrival" (scene: Scene) {
  expect_residuals(scene.shoot())
}

// A generated scene seldom has so few picks.
test "residuals and predicted times wait for the second pick" {
  shot = Scene {}.shoot_with(Scene {}.picks()[..each(0..=2)])
  expect_residuals(shot)
  expect_readouts(shot)
}

fn expect_flags(shot: Shot) {
  for station in 0..5 {
    for phase in Phase.all {
      is_coarse = shot.pick(station, phase) is some(pick) and 20 * pick.width > 600
      expect gutter_of(shot, station, phase)[0].char == if is_coarse { '~' } else { ' ' }
    }
  }
}

test "just the picks that are wider than 0.6 s are flagged, at every station" (scene: Scene) {
  expect_flags(scene.shoot())
}

test "a pick of exactly 0.6 s isn't flagged, and a wider one is, even if it's the only one" {
  scene = Scene { widths: [31, 30, 30, 31, 1, 106, 29, 32, 30, 31] }
  expect_flags(scene.shoot_with(scene.picks()[..each(1, 10)]))
}

test "each pick has its grade beside it, at every station" (scene: Scene) {
  shot = scene.shoot_with(scene.picks().first_items(each(1, 10)))
  for station in 0..5 {
    for phase in Phase.all {
      wanted = shot.pick(station, phase).map(pick => ['●', '◐', '○'][Int(pick.grade)]) else ' '
      expect gutter_of(shot, station, phase)[7].char == wanted
    }
  }
}

test "a pick that's a second late is plus most of that, and an early one is minus" {
  var late = Scene {}, early = Scene {}
  late.attempts[4] = :off(50)
  early.attempts[4] = :off(-50)
  expect 500 <= ms_of(residual_beside(late.shoot(), 2, :p)) <= 1000
  expect -1000 <= ms_of(residual_beside(early.shoot(), 2, :p)) <= -500
}

test "just the selected station has its S minus P time and radius, if it has a circle" (
  scene: Scene,
) {
  shot = Scene { ..scene, aside: each(scene.aside, none) }.shoot()
  for station in 0..5 {
    if station == scene.selected and shot.wanted_circle(station) is some((seconds, km)) {
      expect shot.lag_and_radius(station)
        == "S-P {seconds.to_fixed(2)} s radius {km.to_fixed(0)} km"
    } else {
      expect shot.lag_and_radius(station) == ""
    }
  }
}

test "each number on the axis is at the column of its time" (scene: Scene) {
  shot = scene.shoot()
  axis = shot.cells[shot.row_of("seconds")][8..8 + shot.layout.trace_columns]
  var count = 0
  for column, cell in axis {
    label = axis[column + 1..].split_where(next => next.char is '─' | '┴' | '▲')[0]
    if cell.char != '┴' or label.is_empty() { continue }
    seconds = text_of(label).to_float() else panic("a label is a number")
    expect shot.ruler().holds(column, (1000.0 * seconds).round().to_int() else panic("it's small"))
    count += 1
  }

  expect count >= 1
}
