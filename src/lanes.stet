// The left of the screen: a lane for each station, above a time axis.
import extra/tui { Color, Frame, Run, Style }
import ./app { App }
import ./circle { Circle }
import ./doubt
import ./earth { Phase }
import ./format
import ./layout { Layout, gutter_columns }
import ./marks
import ./network { StationIndex, station_count }
import ./plot
import ./record { sample_count, sample_ms }
import ./theme
import ./timeline { Window }

const tick_steps_ms = [200, 500, 1000, 2000, 5000, 10_000, 20_000, 40_000]
const min_tick_columns = 8

pub fn draw(edit frame: Frame, app: App, layout: Layout) {
  window = app.timeline.window(layout.trace_columns)
  var top = 0
  for station in 0..station_count {
    var lane = theme.blank((frame.columns, layout.lane_rows(station, app.selected)))
    draw_lane(edit lane, app, station, window)
    frame.put_frame(0, top, lane)
    top += lane.rows
  }

  draw_axis(edit frame, top, window, cursor_column(app, window))
  for phase in Phase.all { frame.put_row(0, top + 1 + Int(phase), readout(app, phase)) }
}

// The first row is a heading, and the trace has the rest.
fn draw_lane(edit lane: Frame, app: App, station: StationIndex, window: Window) {
  is_selected = station == app.selected
  name_style = if is_selected { theme.badge(theme.bright.color) } else { theme.plain }
  lane.put(0, 0, " Sta {station + 1} ", name_style)

  for phase in Phase.all {
    lane.put_row(0, 1 + Int(phase), [flag(app, station, phase), residual(app, station, phase)])
  }

  if is_selected and app.circle(station) is some(circle) { draw_lag_and_radius(edit lane, circle) }

  in_view = marks.in_view(app, station, window)
  marks.draw_letters(edit lane, in_view, window)

  cursor = cursor_column(app, window)
  style = if is_selected { theme.bright } else { theme.muted }
  for column in 0..window.columns {
    line = marks.line_at(in_view, column, has_cursor: is_selected and column == cursor)
    dot_style = if line is some(crossing) {
      Style { ..theme.bright, background: crossing.tint }
    } else {
      style
    }

    for row, dots in plot.column_glyphs(app.trace(station), window, column, lane.rows - 1) {
      at = gutter_columns + column
      if dots is some(glyph) {
        lane.put(at, row + 1, "{glyph}", dot_style)
      } else if line is some(crossing) {
        lane.put(at, row + 1, crossing.glyph, theme.ink(crossing.color))
      }
    }
  }
}

fn flag(app: App, station: StationIndex, phase: Phase) -> Run {
  if app.pick(station, phase) is some(pick) and doubt.is_coarse(pick) {
    Run { text: theme.coarse_glyph, style: theme.badge(theme.doubtful) }
  } else {
    Run { text: " ", style: theme.plain }
  }
}

// How late the pick is against the prediction, which shows at a glance which pick is off. Its
// grade follows, in the gutter's last column. That fills the gutter, so the mark of a pick that's
// aside takes the place of its letter.
fn residual(app: App, station: StationIndex, phase: Phase) -> Run {
  pick = app.pick(station, phase) else return Run { text: "{phase.letter} ·", style: theme.faint }
  value = app.fit.residual_ms(pick).map(ms => format.offset(ms)) else " set"
  (lead, style) = if pick.is_aside {
    (theme.aside_glyph, theme.muted)
  } else {
    (phase.letter, theme.ink(theme.phase_color(phase)))
  }

  Run { text: "{lead}{value.pad_end(5)}{theme.grade_glyph(pick.grade)}", style }
}

// These go in the gutter, below the residuals. Only the selected station's lane is tall enough.
fn draw_lag_and_radius(edit lane: Frame, circle: Circle) {
  lane.put(1, 3, "S-P", theme.muted)
  lane.put(1, 4, "{format.seconds(circle.lag_ms)} s", theme.plain)
  lane.put(1, 5, "radius", theme.muted)
  lane.put(1, 6, "{circle.radius_km()} km", theme.plain)
}

// The selected station's times in figures. It's also the key to the marks' letters. With the true
// time, it fills the narrowest lane.
fn readout(app: App, phase: Phase) -> List<Run> {
  picked_ms = app.pick(app.selected, phase)?.time_ms()
  predicted_ms = app.predicted_ms(app.selected, phase)
  var runs: List<Run> = [
    time_run("{phase.letter} picked", picked_ms, theme.phase_color(phase)),
    // A prediction can fall outside the record, and then needs a sign or a third digit.
    time_run("{phase.name} predicted", predicted_ms, theme.predicted, width: 6),
  ]

  if app.true_ms(app.selected, phase) is some(ms) {
    runs.push(time_run("{theme.truth_glyph} true", ms, theme.truth))
  }

  runs
}

fn time_run(label: Str, time_ms: Int?, color: Color, width: Size = 5) -> Run {
  ms = time_ms else return Run { text: "{label} {"-".pad_end(width)} ", style: theme.muted }
  Run { text: "{label} {format.seconds(ms).pad_end(width)} ", style: theme.ink(color) }
}

fn cursor_column(app: App, window: Window) -> Int {
  window.column_of(app.timeline.cursor) else panic("the cursor is always in view")
}

fn draw_axis(edit frame: Frame, row: Int, window: Window, cursor: Int) {
  frame.put(0, row, "seconds", theme.muted)
  frame.put(gutter_columns, row, "─".repeat(window.columns), theme.faint)

  column_ms = window.scale * sample_ms
  step_ms = tick_steps_ms.first_where(ms => ms >= min_tick_columns * column_ms)
    else panic("the layout leaves enough columns")
  for tick in 0..(sample_count * sample_ms).ceil_div(step_ms) {
    ms = tick * step_ms
    column = window.column_of(ms / sample_ms) else continue
    label = if step_ms < 1000 { format.seconds(ms).trim_suffix("0") } else { "{ms / 1000}" }

    // Part of a number would read as another number.
    fits = column + label.size < window.columns and not (column < cursor <= column + label.size)
    frame.put(gutter_columns + column, row, if fits { "┴{label}" } else { "┴" }, theme.muted)
  }

  frame.put(gutter_columns + cursor, row, "▲", theme.bright)
}
