import ./app { Action }
import ./perfect
import ./quake { Quake, QuakeNumber }

type Rows = Int where 14 <= it <= 130
type PickCount = Int where 1 <= it <= 10

// Makes the first few of a quake's picks, each on its true arrival.
fn with_picks(number: QuakeNumber, count: Int) -> App {
  quake = Quake(number)
  var app = App(number)
  for at, pick in perfect.picks(quake.source, quake.stations)[..count] {
    for action in [Action.select(at / 2), :move_to(pick.sample), :mark(pick.phase)] {
      app.apply(action, 40)
    }
  }

  app
}

fn drawn(app: App, rows: Rows) -> Frame {
  var frame = Frame.new((2 * rows, rows))
  draw(edit frame, app, is_trusted: app.fit.picks.size == 10)
  frame
}

// Which cells a terminal with no color would show as wholly or partly solid.
fn solid_cells(frame: Frame) -> List<List<Bool>> {
  frame.runs().map(
    runs => runs.flat_map(
      run => run.text.char_list().map(char => run.style.reverse or char is '█' | '▀' | '▄')
    )
  )
}

fn solid_count(frame: Frame) -> Int {
  solid_cells(frame).sum(row => row.count(is_solid => is_solid))
}

test "north is up and east is right" {
  expect cell_of(Place { east: 0, north: 0 }, 28) == (0, 13)
  expect cell_of(Place { east: 199, north: 199 }, 28) == (27, 0)
}

test "with no picks the map has only the stations" {
  frame = drawn(App(1), 14)
  expect solid_count(frame) == 0 and frame.text().contains("△{each(1..=5)}")
  expect not frame.text().contains("?")
}

test "one pick lights the whole map, and singles out no place" {
  frame = drawn(with_picks(1, 1), 14)
  expect solid_count(frame) == 28 * 14 and frame.text().contains("▲1")
  expect not frame.text().contains("?")
}

test "the lit area shrinks as picks are added" {
  ring = drawn(with_picks(1, 2), 14)
  spot = drawn(with_picks(1, 10), 14)
  expect 20 <= solid_count(ring) <= 200 and ring.text().contains("?")
  expect 1 <= solid_count(spot) <= 9 and spot.text().contains("+")
}

test "every plausible place is solid on the map, at any size" (
  number: QuakeNumber,
  count: PickCount,
  rows: Rows,
) {
  app = with_picks(number, count)
  solid = solid_cells(drawn(app, rows))
  for north in 0..200 {
    for east in 0..200 {
      if doubt.is_plausible(app.fit, Place { east, north }) {
        expect solid[rows - 1 - north * rows / 200][east * rows / 100]
      }
    }
  }
}
