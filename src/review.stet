// The table of picks, which has a row for each arrival.
import extra/term_ui as ui
import ./app { App }
import ./doubt { pick_error_ms }
import ./earth { Phase }
import ./format
import ./locate { Grade, Pick }
import ./network { StationIndex, station_count }

data Row {
  station: StationIndex,
  phase: Phase,
  pick: Pick?,
  residual_ms: Int? = none,
  true_ms: Int? = none,
  error_ms: Int? = none,
  is_overrated: Bool = false,
}

fn row_of(app: App, station: StationIndex, phase: Phase) -> Row {
  claim result.station == station and result.phase == phase
  claim result.pick == app.pick(station, phase)
  claim if result.pick is some(pick) and app.predicted_ms(station, phase) is some(ms) {
    result.residual_ms == 20 * pick.sample - ms
  } else {
    result.residual_ms is none
  }

  // Until the reveal, the rest of the row is blank, so it can tell nothing about the answer.
  claim if not app.is_revealed {
    result.true_ms is none and result.error_ms is none and not result.is_overrated
  }

  claim result.true_ms == app.true_ms(station, phase)
  claim if result.pick is some(pick) and result.true_ms is some(ms) {
    result.error_ms == 20 * pick.sample - ms
      and result.is_overrated
        == (not pick.is_aside and (20 * pick.sample - ms).abs() > allowed_ms(pick.grade))
  } else {
    result.error_ms is none and not result.is_overrated
  }

  var row = Row {
    station,
    phase,
    pick: app.pick(station, phase),
    true_ms: app.true_ms(station, phase),
  }

  pick = row.pick else return row
  row.residual_ms = app.fit.residual_ms(pick)
  if row.true_ms is some(ms) {
    error_ms = pick.time_ms() - ms
    row.error_ms = error_ms
    row.is_overrated = not pick.is_aside and error_ms.abs() > pick_error_ms * pick.grade.factor
  }

  row
}

// These are written out, so that a slip in a constant can't pass.
spec fn allowed_ms(grade: Grade) -> Int {
  match grade {
    :good => 300
    :fair => 600
    :poor => 1200
  }
}

pub fn show(app: App) {
  heading = "Arrival      Picked  Grade              Residual"
  ui.label(if app.is_revealed { "{heading}   True   Error" } else { heading })
  for station in 0..station_count {
    for phase in Phase.all { ui.label(line(row_of(app, station, phase))) }
  }

  ui.label("")
  ui.label("Times are in seconds. A residual is the pick minus its prediction.")
  if app.is_revealed {
    ui.label("An error is the pick minus the true time. A pick in use is overrated if")
    ui.label("it's off by more than 0.3 s for good, 0.6 s for fair or 1.2 s for poor.")
  }
}

// With every column, it nearly fills the smallest terminal.
fn line(row: Row) -> Text {
  picked = if row.pick is some(pick) { pick_columns(pick) } else { "not picked" }
  var text = "Sta {row.station + 1} {row.phase.letter}  {picked.pad_end(30)}"
  text += (row.residual_ms.map(ms => format.signed_seconds(ms)) else "").pad_start(9)
  if row.true_ms is some(ms) { text += format.seconds(ms).pad_start(7) }
  if row.error_ms is some(ms) { text += format.signed_seconds(ms).pad_start(8) }
  if row.is_overrated { text += "  overrated" }
  text
}

fn pick_columns(pick: Pick) -> Text {
  time = format.seconds(pick.time_ms()).pad_start(10)
  aside = if pick.is_aside { "aside" } else { "" }
  coarse = if doubt.is_coarse(pick) { "coarse" } else { "" }
  "{time}  {pick.grade.name}  {aside.pad_end(5)} {coarse}"
}
