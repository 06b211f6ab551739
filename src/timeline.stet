// The cursor, and the part of the record that's on the screen. The terminal can be resized at any
// time, so each call is told how many columns the traces have.
import ./record { Sample, Scale, sample_count }

pub type Columns = Size where it >= 1

// Each is a round number of seconds to a column.
const zoom_steps: [Scale] = [1, 2, 5, 10, 25, 50, 100]

// The record is cut into bins of `scale` samples, and each column shows one bin. Bins are counted
// from the record's start, so a trace keeps its shape as it scrolls.
pub data Window { first_bin: Sample, scale: Scale, columns: Columns }

pub fn Window.column_of(self, sample: Int) -> Int? {
  // A sample of the record is in the one column whose bin holds it.
  claim every column in 0..@columns {
    (result == column)
      == (0 <= sample < 4000
        and (@first_bin + column) * @scale <= sample < (@first_bin + column + 1) * @scale)
  }

  claim if result is some(column) { 0 <= column < @columns }

  column = sample.floor_div(@scale) - @first_bin
  if 0 <= sample < sample_count and 0 <= column < @columns { column } else { none }
}

// How far apart two samples are drawn, whether or not they're in view.
pub fn Window.columns_between(self, one: Sample, other: Sample) -> Int {
  claim if @column_of(one) is some(first) and @column_of(other) is some(second) {
    result == (first - second).abs()
  }

  (one / @scale - other / @scale).abs()
}

// The first sample that a column shows, and the one after its last. Beyond the record, there are
// none.
pub fn Window.samples_in(self, column: Size) -> (Int, Int) {
  start = (@first_bin + column) * @scale
  (min(start, sample_count), min(start + @scale, sample_count))
}

pub type Timeline {
  pub readonly cursor: Sample = 0,
  // What was last asked for. `window` adjusts these to suit the cursor and the terminal.
  left: Sample = 0,
  scale: Scale = sample_count,
}

pub fn Timeline.new() -> Timeline { Timeline {} }

fn whole_record_scale(columns: Columns) -> Scale { sample_count.ceil_div(columns) }

pub fn Timeline.window(self, columns: Columns) -> Window {
  // The cursor is always in view.
  claim result.column_of(@cursor) is not none

  scale = min(@scale, whole_record_scale(columns))
  cursor_bin = @cursor / scale

  // Scroll a little before the cursor reaches a side, to show what's coming.
  margin = columns / 8
  wanted = (@left / scale).clamp(cursor_bin - (columns - 1 - margin), cursor_bin - margin)
  last_first_bin = max(sample_count.ceil_div(scale) - columns, 0)
  Window { first_bin: wanted.clamp(0, last_first_bin), scale, columns }
}

// Moves the cursor by some columns, as far as the record goes.
pub fn Timeline.slide(edit self, steps: i8, columns: Columns) {
  @move_to((@cursor + Int(steps) * @window(columns).scale).clamp(0, sample_count - 1), columns)
}

pub fn Timeline.move_to(edit self, sample: Sample, columns: Columns) {
  claim @cursor == sample

  @cursor = sample
  window = @window(columns)
  @left = window.first_bin * window.scale
}

pub type Zoom = closer | farther | whole_record

// Zooms around the cursor.
pub fn Timeline.zoom(edit self, zoom: Zoom, columns: Columns) {
  claim @cursor == old @cursor

  current = @window(columns).scale
  whole = whole_record_scale(columns)

  // A step that's nearly the whole record would seem to do nothing.
  steps = zoom_steps.filter(step => 3 * step <= 2 * whole)
  @scale = match zoom {
    :closer => steps.filter(step => step < current).last() else 1
    :farther => steps.filter(step => step > current).first() else sample_count
    :whole_record => sample_count
  }

  @left = max(@cursor / @scale - columns / 2, 0) * @scale
}
