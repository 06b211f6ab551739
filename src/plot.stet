// Draws a trace in braille characters, each of which is two dots wide and four tall. A column of
// dots spans all the samples that it stands for, since taking one sample in every few could miss an
// onset.
import ./braille { dot_bits, dots_per_row }
import ./timeline { Window }
import ./waveform { Amplitude, Trace, full_scale }

// A vertical line of dots.
data Stroke { low: Amplitude, high: Amplitude }

// Returns the characters of one column, from the top down. A cell with no dots is none.
pub fn column_glyphs(trace: Trace, window: Window, column: Size, rows: Size) -> List<Char?> {
  require rows >= 1

  var cells = List.filled(rows, u8(0))
  for side, stroke in strokes(trace, window, column) {
    for dot in dot_at(stroke.high, rows)..=dot_at(stroke.low, rows) {
      cells[dot / dots_per_row] |= dot_bits[side][dot % dots_per_row]
    }
  }

  cells.map(bits => braille.glyph(bits))
}

// Counts from the top. The bottom dot isn't used, so that zero has a row of its own in the middle.
// The gain is the same at every zoom, so an onset that shows at one shows at all.
fn dot_at(amplitude: Amplitude, rows: Size) -> Int {
  // An amplitude gets the nearest dot, with 1000 on the top one and 0 in the middle.
  claim if rows >= 1 {
    -500 <= (2 * rows - 1 - result) * 1000 - amplitude * (2 * rows - 1) <= 500
  }

  middle = rows * dots_per_row / 2 - 1
  middle - amplitude.sign() * ((amplitude.abs() * middle + full_scale / 2) / full_scale)
}

// The left and right halves of a column, or nothing if it's beyond the record.
fn strokes(trace: Trace, window: Window, column: Size) -> List<Stroke> {
  // No sample is dropped: each one is within a stroke of the column where its mark would be drawn.
  claim every sample in 0..trace.size {
    if window.column_of(sample) == column {
      any stroke in result { stroke.low <= trace[sample] <= stroke.high }
    }
  }

  // Nothing is added, which could hide an onset just as well: each end of a stroke is a sample of
  // this column, or the one just before it.
  claim every stroke in result {
    is_recorded(trace, window, column, stroke.low)
      and is_recorded(trace, window, column, stroke.high)
  }

  (start, end) = window.samples_in(column)
  if start == end { return [] }

  // Each stroke begins at the sample before it, to join the line up. It never looks ahead, which
  // would draw an onset too early.
  middle = (start + end + 1) / 2
  [spanning(trace, max(start - 1, 0), middle), spanning(trace, middle - 1, end)]
}

spec fn is_recorded(trace: [Amplitude], window: Window, column: Int, amplitude: Int) -> Bool {
  start = (window.first_bin + column) * window.scale
  any sample in 0..trace.size {
    start - 1 <= sample < start + window.scale and trace[sample] == amplitude
  }
}

fn spanning(trace: Trace, start: Int, end: Int) -> Stroke {
  require 0 <= start < end <= trace.size
  claim every sample in start..end { result.low <= trace[sample] <= result.high }
  claim any sample in start..end { trace[sample] == result.low }
  claim any sample in start..end { trace[sample] == result.high }

  var low = trace[start], high = trace[start]
  for sample in start..end {
    low = min(low, trace[sample])
    high = max(high, trace[sample])
  }

  Stroke { low, high }
}
