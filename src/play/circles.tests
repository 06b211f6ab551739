// Each station's S minus P time, and its circle on the map.
import ../app { App }
import ../earth { Phase, Place }
import ../scene { Cell, Shot, position_of }
import ./player { Player, app_after, closest_zoom, quake_8_arrivals, quake_11_arrivals }

const quake_8_epicenter = Place { east: 53, north: 136 }
const quake_11_epicenter = Place { east: 152, north: 36 }

// In quake 8, these are on station 3's circle.
const east_of_station_3 = Place { east: 112, north: 104 }
const south_of_station_3 = Place { east: 74, north: 66 }

fn has_circles(shot: Shot) -> Bool { shot.chart().any(row => row.any(cell => cell.has_dots())) }

fn is_bright_line(cell: Cell) -> Bool { cell.has_dots() and cell.style.bold }

fn has_bright_line(cells: [Cell]) -> Bool { cells.any(is_bright_line) }

// Whether the selected station's circle leads up to this place's cell.
fn is_bright_around(shot: Shot, place: Place) -> Bool {
  (column, row) = position_of(place, shot.layout.map_rows)
  shot.chart()[row - 1..=row + 1].any(cells => has_bright_line(cells[column - 1..=column + 1]))
}

// The circles' dots, without the rest of the map.
fn lines_of(shot: Shot) -> List<Text> {
  shot.chart()
    .map(row => row.map(cell => if cell.has_dots() { "{cell.char}" } else { " " }).join(""))
}

test "each station has its S minus P time and radius while it's selected, at any zoom" {
  var player = Player.with_pairs(8, quake_8_arrivals)
  _ = player.press(each("", "--", "0"))
  for station, (time, km) in [
    ("14.98", 125),
    ("9.30", 77),
    ("4.72", 38),
    ("5.44", 45),
    ("12.54", 105),
  ] {
    expect player.shot("{station + 1}").lag_and_radius(station) == "S-P {time} s radius {km} km"
  }
}

test "S minus P and the radius follow the picks, down to 0 km, and go when S isn't after P" {
  var player = Player.zoomed_in(11)
  for (phase, time, wanted) in [
    (Phase.p, 6.70s, ""),
    (Phase.s, 7.92s, "S-P 1.22 s radius 2 km"),
    (Phase.s, 7.88s, "S-P 1.18 s radius 0 km"),
    (Phase.s, 6.70s, ""),
  ] {
    player.mark(4, phase, time)
    expect player.shot("").lag_and_radius(3) == wanted
  }

  player.sees(["UNSURE: S MUST FOLLOW P"])
}

test "the largest S minus P time and radius fit beside the trace" {
  var player = Player.with_pairs(8, [(0.00s, 79.98s)])
  expect player.shot("").lag_and_radius(0) == "S-P 79.98 s radius 672 km"
}

test "c draws five circles that meet at the estimate, and takes them away again" {
  var player = Player.with_pairs(8, quake_8_arrivals)
  before = player.press("").runs()
  expect not has_circles(player.shot(""))
  player.sees_after("c", ["LOCATED", "+ 53 km E, 136 km N", "▲1", "▲2", "▲3", "▲4", "▲5"])
  for station in 1..=5 {
    shot = player.shot("{station}")
    expect shot.cell_at(quake_8_epicenter).char == '+' and is_bright_around(shot, quake_8_epicenter)
  }

  expect player.press("c").runs() == before
}

test "a circle is drawn as far as the map's edge, and no further" {
  var player = Player.with_pairs(8, quake_8_arrivals)
  (hidden, first) = (player.shot("1").panel(), player.shot("c"))
  for row in [0, 13] { expect has_bright_line(first.chart()[row]) }
  for row, cells in first.panel() {
    expect cells[0] == hidden[row][0] and cells[29] == hidden[row][29]
    if row is not 1..=14 { expect cells == hidden[row] }
  }

  third = player.shot("3")
  for place in [east_of_station_3, south_of_station_3] {
    expect is_bright_line(third.cell_at(place))
  }
}

test "a circle goes while one of its picks is aside, and takes no notice of grades" {
  var player = Player.with_pairs(8, quake_8_arrivals)
  shown = player.shot("c")
  aside = player.shot("a")
  expect aside.lag_and_radius(4) == "" and has_circles(aside)
  expect not aside.chart().any(row => has_bright_line(row))
  for station in 1..=4 {
    expect is_bright_around(player.shot("{station}"), quake_8_epicenter)
  }

  expect player.shot("5a").cells == shown.cells
  poor = player.shot("gg")
  expect poor.pick(4, :s)?.grade == :poor and poor.lag_and_radius(4) == "S-P 12.54 s radius 105 km"
  expect lines_of(poor) == lines_of(shown)
}

test "the reveal puts the star over the circles, and the table keeps c from hiding them" {
  var player = Player.with_pairs(8, quake_8_arrivals)
  lines = lines_of(player.shot("c"))
  revealed = player.shot("r")
  expect revealed.cell_at(quake_8_epicenter).char == '★' and lines_of(revealed) == lines
  expect not revealed.cell_at(east_of_station_3).style.bold
  third = player.shot("3")
  expect third.cell_at(east_of_station_3).style.bold and lines_of(third) == lines
  expect player.shot("tct").cells == third.cells
}

test "c leaves the map as it was if there's no circle, or none of it is on the map" {
  var player = each(Player(App(10)), Player.with_pairs(8, [(0.00s, 79.98s)]))
  before = player.press("").runs()
  expect player.press("c").runs() == before and player.screen.app.shows_circles
}

test "the next quake's circles show without another c, unless they're too small" {
  var player = Player(App(10))
  _ = player.press("cn" + closest_zoom)
  player.mark_pairs(quake_11_arrivals)
  player.sees(["quake 11", "+ 152 km E, 36 km N"])
  for station in [1, 2, 3, 5] {
    shot = player.shot("{station}")
    expect shot.cell_at(quake_11_epicenter).char == '+'
      and is_bright_around(shot, quake_11_epicenter)
  }

  expect not player.shot("4").chart().any(row => has_bright_line(row))
}

test "the circles start hidden, and that choice carries over to the next quake" {
  expect not app_after(each("", "n", "cc", "cnc", "ccn")).shows_circles
  expect app_after(each("c", "cn", "cnn", "cpny", "cprn")).shows_circles
}
