// The exercise in progress, and what the student can do to it. The screen sees the quake only
// through this module.
import ./network { Network, StationIndex, station_count }
import ./quake { Quake, QuakeNumber }
import ./record { Sample }
import ./timeline { Columns, Timeline, Zoom }
import ./waveform { Trace }

pub type Action =
  | select(StationIndex)
  | next_station
  | previous_station
  | slide(i8)
  | move_to(Sample)
  | zoom(Zoom)

pub type App {
  pub readonly number: QuakeNumber,
  pub readonly selected: StationIndex = 0,
  pub readonly timeline: Timeline = Timeline(),
  quake: Quake,
}

pub fn App.new(number: QuakeNumber) -> App { App { number, quake: Quake(number) } }

pub fn App.stations(self) -> Network { @quake.stations }

pub fn App.trace(self, station: StationIndex) -> read Trace { @quake.traces[station] }

// `columns` is the width of the traces on the screen.
pub fn App.apply(edit self, action: Action, columns: Columns) {
  match action {
    :select(station) => @selected = station
    :next_station => @selected = (@selected + 1) % station_count
    :previous_station => @selected = (@selected + station_count - 1) % station_count
    :slide(steps) => @timeline.slide(steps, columns)
    :move_to(sample) => @timeline.move_to(sample, columns)
    :zoom(zoom) => @timeline.zoom(zoom, columns)
  }
}
