// Draws the marks on a lane. Each is a vertical line at its exact column, with a letter above it.
import extra/tui { Color, Frame, Style }
import ./app { App }
import ./earth { Phase }
import ./format
import ./layout { gutter_columns }
import ./network { StationIndex }
import ./record { sample_ms }
import ./theme
import ./timeline { Window }

// What can run down a column of a lane. It tints the trace where the two cross, and never covers
// it.
pub table Line | glyph: Str | color: Color          | tint: Color {
  p_pick       | "┃"        | theme.phase_color(:p) | theme.phase_tint(:p)
  s_pick       | "┃"        | theme.phase_color(:s) | theme.phase_tint(:s)
  truth        | "│"        | theme.truth           | theme.truth_tint
  predicted    | "┊"        | theme.predicted       | theme.predicted_tint
  cursor       | "│"        | theme.bright.color    | theme.cursor_tint
}

pub data Mark { column: Int, line: Line, letter: Text }

// Where several share a column, the first is the one whose line is drawn.
pub fn in_view(app: App, station: StationIndex, window: Window) -> List<Mark> {
  // Each of this station's picks, predictions and true arrivals has a mark in the column of its
  // time, and its letter is nowhere else.
  claim every phase: Phase, column: Int {
    has_mark(result, phase.letter, column)
      == (app.pick(station, phase) is some(pick) and window.column_of(pick.sample) == column)
  }

  claim every phase: Phase, column: Int {
    has_mark(result, phase.name, column)
      == (app.predicted_ms(station, phase) is some(ms) and column_at(ms, window) == column)
  }

  claim every column: Int {
    has_mark(result, "★", column)
      == ((app.true_ms(station, :p) is some(p_ms) and column_at(p_ms, window) == column)
        or (app.true_ms(station, :s) is some(s_ms) and column_at(s_ms, window) == column))
  }

  var marks = List<Mark>()
  for phase in Phase.all {
    if app.pick(station, phase) is some(pick) and window.column_of(pick.sample) is some(column) {
      line: Line = if phase is :p { :p_pick } else { :s_pick }
      marks.push(Mark { column, line, letter: phase.letter })
    }
  }

  for phase in Phase.all {
    if app.true_ms(station, phase) is some(ms) and column_at(ms, window) is some(column) {
      marks.push(Mark { column, line: :truth, letter: theme.truth_glyph })
    }
  }

  for phase in Phase.all {
    if app.predicted_ms(station, phase) is some(ms) and column_at(ms, window) is some(column) {
      marks.push(Mark { column, line: :predicted, letter: phase.name })
    }
  }

  marks
}

spec fn has_mark(marks: [Mark], letter: Str, column: Int) -> Bool {
  any mark in marks { mark.letter == letter and mark.column == column }
}

fn column_at(time_ms: Int, window: Window) -> Int? {
  // A sample holds the times that are printed as its own, or as a hundredth of a second more.
  claim every sample: Int {
    if time_ms > -5 and 20 * sample - 5 <= time_ms < 20 * sample + 15 {
      result == window.column_of(sample)
    }
  }

  // These are printed with a minus sign, so they're before the record.
  claim if time_ms <= -5 { result is none }

  window.column_of(format.printed_ms(time_ms).floor_div(sample_ms))
}

// The cursor covers any line but a pick's, so that a new pick shows at once.
pub fn line_at(marks: [Mark], column: Int, has_cursor: Bool) -> Line? {
  line = marks.first_where(mark => mark.column == column)?.line
  if has_cursor and line is not some(:p_pick | :s_pick) { :cursor } else { line }
}

// Letters that share a column are set side by side, so that none is hidden. They make way for any
// letter that can stand on its own line.
pub fn draw_letters(edit lane: Frame, marks: [Mark], window: Window) {
  var taken = Set<Int>(), displaced = List<Mark>()
  for mark in marks {
    if taken.has(mark.column) {
      displaced.push(mark)
    } else {
      taken.add(mark.column)
      draw_letter(edit lane, mark, mark.column)
    }
  }

  for mark in displaced {
    free = List.filled_by(window.columns, column => column).filter(column => not taken.has(column))
    column = free.min_by(column => ((column - mark.column).abs(), -column))
      else panic("a lane has more columns than marks")
    taken.add(column)
    draw_letter(edit lane, mark, column)
  }
}

fn draw_letter(edit lane: Frame, mark: Mark, column: Int) {
  style = Style { ..theme.ink(mark.line.color), bold: true }
  lane.put(gutter_columns + column, 0, mark.letter, style)
}
