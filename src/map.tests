import ./app { Action }
import ./circle { Dot }
import ./locate { Pick }
import ./perfect
import ./quake { Quake, QuakeNumber }
import ./scene { Cell, Scene, Shot, cells_of, position_of, trace_columns }

type Rows = Int where 14 <= it <= 130
type PickCount = Int where 1 <= it <= 10

// Makes the first few of a quake's picks, each on its true arrival at the closest zoom.
fn after_perfect_picks(number: QuakeNumber, count: Int) -> App {
  quake = Quake(number)
  var app = App(number)
  for _ in 0..6 { app.apply(:zoom(:closer), trace_columns) }
  for at, pick in perfect.picks(quake.source, quake.stations)[..count] {
    for action in [Action.select(at / 2), :move_to(pick.sample), :mark(pick.phase)] {
      app.apply(action, trace_columns)
    }
  }

  app
}

fn drawn(app: App, rows: Rows) -> Frame {
  var frame = Frame.new((2 * rows, rows))
  draw(edit frame, app, is_trusted: app.fit.picks.size == 10)
  frame
}

// Which cells a terminal with no color would show as wholly or partly solid.
fn solid_cells(frame: Frame) -> List<List<Bool>> {
  cells_of(frame).map(row => row.map(cell => cell.style.reverse or cell.char is '█' | '▀' | '▄'))
}

fn solid_count(frame: Frame) -> Int {
  solid_cells(frame).sum(row => row.count(is_solid => is_solid))
}

test "north is up and east is right" {
  expect cell_of(Place { east: 0, north: 0 }, 28) == (0, 13)
  expect cell_of(Place { east: 199, north: 199 }, 28) == (27, 0)
}

test shade_of_miss {
  400, 100    => :near_miss
  401, 100    => :miss
  1600, 100   => :miss
  1601, 100   => :wide_miss
  6400, 100   => :wide_miss
  6401, 100   => :very_wide_miss
  25_600, 100 => :very_wide_miss
  25_601, 100 => :ruled_out
}

test "with no picks the map has only the stations" {
  frame = drawn(App(1), 14)
  expect solid_count(frame) == 0 and frame.text().contains("△{each(1..=5)}")
  expect not frame.text().contains("?")
}

test "one pick lights the whole map, and singles out no place" {
  frame = drawn(after_perfect_picks(1, 1), 14)
  expect solid_count(frame) == 28 * 14 and frame.text().contains("▲1")
  expect not frame.text().contains("?")
}

test "the lit area shrinks as picks are added" {
  ring = drawn(after_perfect_picks(1, 2), 14)
  spot = drawn(after_perfect_picks(1, 10), 14)
  expect 20 <= solid_count(ring) <= 200 and ring.text().contains("?")
  expect 1 <= solid_count(spot) <= 9 and spot.text().contains("+")
}

test "every plausible place is solid on the map, at any size" (
  number: QuakeNumber,
  count: PickCount,
  rows: Rows,
) {
  app = after_perfect_picks(number, count)
  solid = solid_cells(drawn(app, rows))
  for north in 0..200 {
    for east in 0..200 {
      place = Place { east, north }
      (column, row) = position_of(place, rows)
      if doubt.is_plausible(app.fit, place) { expect solid[row][column] }
    }
  }
}

// What should be marked, by column and row. A later marker covers an earlier one.
fn wanted_markers(shot: Shot) -> Map<(Int, Int), Char> {
  rows = shot.layout.map_rows
  var markers = Map<(Int, Int), Char>()
  for index, station in shot.quake.stations {
    is_picked = shot.app.fit.picks.any(pick => pick.station == station)
    (column, row) = position_of(station, rows)
    markers[(column, row)] = if is_picked { '▲' } else { '△' }
    markers[(column + 1, row)] = "12345".char_list()[index]
  }

  is_located = scene.text_of(shot.panel()[0]).contains("LOCATED")
  if shot.app.fit.picks.size >= 2 {
    markers[position_of(shot.app.fit.best.epicenter, rows)] = if is_located { '+' } else { '?' }
  }

  if shot.app.is_revealed {
    markers[position_of(shot.quake.source.epicenter, rows)] = '★'
  }

  markers
}

fn expect_markers(scene: Scene) {
  shot = scene.shoot()
  var markers = Map<(Int, Int), Char>()
  for row, cells in shot.chart() {
    for column, cell in cells {
      is_circle = scene.shows_circles and cell.has_dots()
      if not is_circle and cell.char is not ' ' | '·' | '█' | '▀' | '▄' {
        markers[(column, row)] = cell.char
      }

      expect cell.style.underline == (cell.char == "12345".char_list()[scene.selected])
    }
  }

  expect markers == wanted_markers(shot)
}

test "the stations, the estimate and the truth are each marked where they are" (scene: Scene) {
  expect_markers(scene)
}

test "the star is marked whether or not the estimate is under it" {
  expect_markers(Scene { attempts: [each(:exact, :skipped); 10], is_revealed: true })
}

// Each place stands for the square kilometer to its northeast. These are the pixels that overlap
// one that fits, counted from the southwest.
fn pixels_that_fit(fit: Fit, side: Int) -> List<List<Bool>> {
  var pixels = List.filled(side, List.filled(side, false))
  for north in 0..200 {
    for east in 0..200 {
      if fit.picks.is_empty() or not doubt.is_plausible(fit, Place { east, north }) { continue }
      for y in north * side / 200..((north + 1) * side).ceil_div(200) {
        for x in east * side / 200..((east + 1) * side).ceil_div(200) { pixels[y][x] = true }
      }
    }
  }

  pixels
}

test "half a cell is solid just if a place in it fits" (scene: Scene) {
  shot = scene.shoot_with(scene.picks().first_items(each(3, 10)))
  side = 2 * shot.layout.map_rows
  fitting = pixels_that_fit(shot.app.fit, side)
  for row, cells in shot.chart() {
    for column, cell in cells {
      (upper, lower) = (fitting[side - 1 - 2 * row][column], fitting[side - 2 - 2 * row][column])
      match cell.char {
        '+' | '?' | '★' => expect cell.style.reverse
        '▲' | '△' | '1'..='5' => expect cell.style.reverse == (upper or lower)
        _ if cell.has_dots() => expect cell.style.reverse == (upper or lower)
        else => expect (cell.char is '█' | '▀', cell.char is '█' | '▄') == (upper, lower)
      }

      if cell.char is '█' | '▀' | '▄' { expect cell.style.color == theme.plausible }
    }
  }
}

// Where a pick is, among the samples that are within its width of the true arrival.
type Slip = earliest | latest | between(u8)

test "the true place is solid whenever each pick is within its width of its arrival" (
  scene: Scene,
  slips: [Slip; 10],
) {
  truth = Quake(scene.number).source
  var picks = scene.picks().first_items(each(6, 10)).map(pick => Pick { ..pick, is_aside: false })
  if picks.is_empty() { return }
  for at, edit pick in picks {
    true_ms = truth.arrival_ms(pick.station, pick.phase)
    (first, last) = (max(true_ms.ceil_div(20) - pick.width, 0), true_ms / 20 + pick.width)
    pick.sample = match slips[at] {
      :earliest => first
      :latest => last
      :between(share) => first + (last - first) * Int(share) / 255
    }
  }

  shot = scene.shoot_with(picks)
  expect doubt.is_plausible(shot.app.fit, truth.epicenter)
  expect shot.cell_at(truth.epicenter).style.reverse or shot.has_block_at(truth.epicenter)
}

// Where a cell's dots are on a map with this many rows.
fn dots_on_map(cell: Cell, column: Int, row: Int, rows: Int) -> Set<Dot> {
  Set.of(cell.dots()
    .map(dot => Dot { x: 2 * column + dot.across, y: 4 * (rows - row) - 1 - dot.down }))
}

// The dots of a station's circle, once they're checked against a plain model of its radius.
fn checked_dots(shot: Shot, station: Int) -> Set<Dot> {
  expect (shot.app.circle(station) is none) == (shot.wanted_circle(station) is none)
  (_, radius_km) = shot.wanted_circle(station) else return Set()
  (center, side) = (shot.quake.stations[station], 4 * shot.layout.map_rows)
  dots = shot.app.circle(station)?.dots(side) else panic("it has a circle")
  dot_km = 200.0 / F64(side)
  for dot in dots {
    (east, north) = ((F64(dot.x) + 0.5) * dot_km, (F64(dot.y) + 0.5) * dot_km)
    distance_km = (east - F64(center.east)).hypot(north - F64(center.north))
    expect (distance_km - radius_km).abs() < 0.51 * dot_km
  }

  Set.of(dots)
}

test "every dot of every circle shows unless a marker covers it, and the selected one is bright" (
  scene: Scene,
) {
  shot = Scene { ..scene, aside: each(scene.aside, none), shows_circles: true }.shoot()
  (markers, rows) = (wanted_markers(shot), shot.layout.map_rows)
  circles = List.filled_by(5, station => checked_dots(shot, station))
  for row, cells in shot.chart() {
    for column, cell in cells {
      if markers.get((column, row)) is some(marker) {
        expect cell.char == marker
        continue
      }

      here = dots_on_map(Cell { char: '⣿' }, column, row, rows)
      wanted = here.filter(dot => circles.any(dots => dots.has(dot)))
      expect dots_on_map(cell, column, row, rows) == wanted
      if not cell.has_dots() { continue }

      // Bold and dim tell the lines apart on a terminal with no color.
      is_selected = circles[scene.selected].has_any(here)
      expect cell.style.bold == is_selected and cell.style.color != cell.style.background
      expect cell.style.dim == not (is_selected or cell.style.reverse)
      expect (cell.style.color == theme.bright.color) == is_selected
    }
  }
}

test "the circles change nothing on the screen but the cells of the map that they cross" (
  scene: Scene,
) {
  hidden = Scene { ..scene, aside: each(scene.aside, none), shows_circles: false }.shoot()
  var exercise = copy hidden.app
  exercise.apply(:toggle_circles, trace_columns)
  var shown = scene.shoot_app(exercise)
  left = scene.columns - 1 - 2 * shown.layout.map_rows
  for row, cells in shown.chart() {
    for column, cell in cells {
      under = hidden.cells[2 + row][left + column]
      expect not under.has_dots()
      if not cell.has_dots() { continue }

      // The shading shows around the line.
      if under.char is '█' | '▀' | '▄' {
        expect cell.style.reverse and (cell.style.bold or cell.style.color == theme.plausible)
      } else {
        expect not cell.style.reverse and cell.style.background == under.style.background
      }

      shown.cells[2 + row][left + column] = under
    }
  }

  expect shown.cells == hidden.cells
}
