// Draws the marks on a lane. Each is a vertical line at its exact column, with a letter above it.
import extra/tui { Color, Frame, Style }
import ./app { App }
import ./earth { Phase }
import ./format
import ./layout { gutter_columns }
import ./network { StationIndex }
import ./record { sample_ms }
import ./theme
import ./timeline { Window }

// A line tints the trace where the two cross, and never covers it.
pub data Line { column: Int, glyph: Text, color: Color, tint: Color, letter: Text }

// The lines that are in view. Where several share a column, the first is the one that's drawn.
pub fn lines(app: App, station: StationIndex, window: Window) -> List<Line> {
  // Each of this station's picks, predictions and true arrivals has a line in the column of its
  // time, and its letter is nowhere else.
  claim every phase: Phase, column: Int {
    has_line(result, phase.letter, column)
      == (app.pick(station, phase) is some(pick) and window.column_of(pick.sample) == column)
  }

  claim every phase: Phase, column: Int {
    has_line(result, phase.name, column)
      == (app.predicted_ms(station, phase) is some(ms) and column_at(ms, window) == column)
  }

  claim every column: Int {
    has_line(result, "★", column)
      == ((app.true_ms(station, :p) is some(p_ms) and column_at(p_ms, window) == column)
        or (app.true_ms(station, :s) is some(s_ms) and column_at(s_ms, window) == column))
  }

  var lines = List<Line>()
  for phase in Phase.all {
    if app.pick(station, phase) is some(pick) and window.column_of(pick.sample) is some(column) {
      lines.push(Line {
        column,
        glyph: "┃",
        color: theme.phase_color(phase),
        tint: theme.phase_tint(phase),
        letter: phase.letter,
      })
    }
  }

  for phase in Phase.all {
    if app.true_ms(station, phase) is some(ms) and column_at(ms, window) is some(column) {
      lines.push(Line {
        column,
        glyph: "│",
        color: theme.truth,
        tint: theme.truth_tint,
        letter: theme.truth_glyph,
      })
    }
  }

  for phase in Phase.all {
    if app.predicted_ms(station, phase) is some(ms) and column_at(ms, window) is some(column) {
      lines.push(Line {
        column,
        glyph: "┊",
        color: theme.predicted,
        tint: theme.predicted_tint,
        letter: phase.name,
      })
    }
  }

  lines
}

spec fn has_line(lines: [Line], letter: Str, column: Int) -> Bool {
  any line in lines { line.letter == letter and line.column == column }
}

fn column_at(time_ms: Int, window: Window) -> Int? {
  // A sample holds the times that are printed as its own, or as a hundredth of a second more.
  claim every sample: Int {
    if time_ms > -5 and 20 * sample - 5 <= time_ms < 20 * sample + 15 {
      result == window.column_of(sample)
    }
  }

  // These are printed with a minus sign, so they're before the record.
  claim if time_ms <= -5 { result is none }

  window.column_of(format.printed_ms(time_ms).floor_div(sample_ms))
}

// Letters that share a column are set side by side, so that none is hidden. They make way for any
// letter that can stand on its own line.
pub fn draw_letters(edit lane: Frame, lines: [Line], window: Window) {
  var taken = Set<Int>(), displaced = List<Line>()
  for line in lines {
    if taken.has(line.column) {
      displaced.push(line)
    } else {
      taken.add(line.column)
      draw_letter(edit lane, line, line.column)
    }
  }

  for line in displaced {
    free = List.filled_by(window.columns, column => column).filter(column => not taken.has(column))
    column = free.min_by(column => ((column - line.column).abs(), -column))
      else panic("a lane has more columns than marks")
    taken.add(column)
    draw_letter(edit lane, line, column)
  }
}

fn draw_letter(edit lane: Frame, line: Line, column: Int) {
  lane.put(gutter_columns + column, 0, line.letter, Style { ..theme.ink(line.color), bold: true })
}
