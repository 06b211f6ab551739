// The table of picks, which has a row for each arrival.
import extra/term_ui as ui
import ./app { App }
import ./doubt
import ./earth { Phase }
import ./format
import ./locate { Pick }
import ./network { StationIndex, station_count }

data Row { station: StationIndex, phase: Phase, pick: Pick?, residual_ms: Int? }

fn row_of(app: App, station: StationIndex, phase: Phase) -> Row {
  claim result.station == station and result.phase == phase
  claim result.pick == app.pick(station, phase)
  claim if result.pick is some(pick) and app.predicted_ms(station, phase) is some(ms) {
    result.residual_ms == 20 * pick.sample - ms
  } else {
    result.residual_ms is none
  }

  var row = Row { station, phase, pick: app.pick(station, phase), residual_ms: none }
  if row.pick is some(pick) and app.predicted_ms(station, phase) is some(ms) {
    row.residual_ms = pick.time_ms() - ms
  }

  row
}

pub fn show(app: App) {
  ui.label("Arrival      Picked  Grade                Residual")
  for station in 0..station_count {
    for phase in Phase.all { ui.label(line(row_of(app, station, phase))) }
  }

  ui.label("")
  ui.label("Times are in seconds. A residual is the pick minus its prediction.")
}

fn line(row: Row) -> Text {
  picked = if row.pick is some(pick) { pick_columns(pick) } else { "not picked" }
  residual = row.residual_ms.map(ms => format.signed_seconds(ms)) else ""
  "Sta {row.station + 1} {row.phase.letter}  {picked.pad_end(31)}  {residual.pad_start(8)}"
}

fn pick_columns(pick: Pick) -> Text {
  time = format.seconds(pick.time_ms()).pad_start(10)
  aside = if pick.is_aside { "aside" } else { "" }
  coarse = if doubt.is_coarse(pick) { "coarse" } else { "" }
  "{time}  {pick.grade.name}   {aside.pad_end(5)} {coarse}"
}
