import ./perfect
import ./quake { Quake, QuakeNumber }
import ./record { Sample, sample_count }
import ./scene { Cell }
import ./timeline { Timeline }

type Width = Int where 20 <= it <= 200
type Height = Int where 2 <= it <= 12

fn spike_at(at: Sample, amplitude: Amplitude) -> Trace {
  List.filled_by(sample_count, sample => if sample == at { amplitude } else { 0 })
}

fn picture(trace: Trace, window: Window, rows: Size) -> List<Text> {
  columns = List.filled_by(window.columns, column => column_glyphs(trace, window, column, rows))
  List.filled_by(rows, row => columns.map(glyphs => "{glyphs[row] else ' '}").join(""))
}

// How many dots the ink in a column reaches from the zero line, as read back from its characters.
fn swing(trace: Trace, window: Window, column: Size, rows: Size) -> Int {
  var farthest = 0
  for row, glyph in column_glyphs(trace, window, column, rows) {
    cell = Cell { char: glyph else ' ' }
    for dot in cell.dots() {
      farthest = max(farthest, (4 * row + dot.down - (2 * rows - 1)).abs())
    }
  }

  farthest
}

// The window at each zoom, with the cursor on this sample.
fn windows_around(sample: Sample, columns: Width) -> List<Window> {
  var timeline = Timeline(), windows = List<Window>()
  timeline.move_to(sample, columns)
  for _ in 0..8 {
    windows.push(timeline.window(columns))
    timeline.zoom(:closer, columns)
  }

  windows
}

test "up is up, and the line is joined" {
  window = Window { first_bin: 0, scale: 1, columns: 5 }
  expect picture(spike_at(2, 1000), window, 2) == ["⣀⣀⡏⣇⣀", "     "]
  expect picture(spike_at(2, -1000), window, 2) == ["⣀⣀⡀⣀⣀", "  ⠧⠇ "]
}

test "nothing is drawn beyond the record" {
  expect picture(spike_at(0, 0), Window { first_bin: 0, scale: 2000, columns: 3 }, 1) == ["⠒⠒ "]
}

test "a spike of one sample shows at every zoom, and never early" (
  at: Sample,
  columns: Width,
  rows: Height,
) {
  trace = spike_at(at, each(1000, -1000))
  for window in windows_around(at, columns) {
    column = window.column_of(at) else panic("the cursor is in view")
    expect swing(trace, window, column, rows) == 2 * rows - 1
    for earlier in 0..column { expect swing(trace, window, earlier, rows) == 0 }
  }
}

fn expect_p_waves_to_show(number: QuakeNumber, columns: Width, rows: Height) {
  quake = Quake(number)
  for index, station in quake.stations {
    trace = quake.traces[index]
    onset = perfect.pick(quake.source, station, :p).sample
    for window in windows_around(onset, columns) {
      // The first swing takes up to three samples to peak.
      first = window.column_of(onset) else panic("the cursor is in view")
      last = window.column_of(onset + 3) else panic("the cursor isn't at the side")
      var peak = 0
      for column in first..=last { peak = max(peak, swing(trace, window, column, rows)) }
      for earlier in 0..first { expect swing(trace, window, earlier, rows) < peak }
    }
  }
}

test "a P wave stands out of the noise at every zoom" (
  number: QuakeNumber,
  columns: Width,
  rows: Height,
) {
  expect_p_waves_to_show(number, columns, each(2, rows))
}

test "a weak P wave isn't lost in the noise of a two-row lane" {
  expect_p_waves_to_show(1417295138627818133, 20, 2)
}
