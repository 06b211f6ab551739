// The exercise in progress, and what the student can do to it. The screen sees the quake only
// through this module.
import ./earth { Phase }
import ./locate { Fit, Pick, Source }
import ./network { Network, StationIndex, station_count }
import ./quake
import ./quake { Quake, QuakeNumber }
import ./record { Sample }
import ./timeline { Columns, Timeline, Zoom }
import ./waveform { Trace }

pub type Action =
  | select(StationIndex)
  | next_station
  | previous_station
  | slide(i8)
  | move_to(Sample)
  | zoom(Zoom)
  | mark(Phase)
  | erase
  | toggle_answer
  | next_quake

pub type App {
  pub readonly number: QuakeNumber,
  pub readonly selected: StationIndex = 0,
  pub readonly timeline: Timeline = Timeline(),
  // The picks are kept only in here, so the fit can't fall behind them.
  pub readonly fit: Fit,
  pub readonly is_revealed: Bool = false,
  quake: Quake,
}
  // The fit is what a search that's given nothing but the current picks finds.
  claim identical(@fit, Fit(@fit.picks))

pub fn App.new(number: QuakeNumber) -> App { App { number, fit: Fit([]), quake: Quake(number) } }

pub fn App.stations(self) -> Network { @quake.stations }

pub fn App.trace(self, station: StationIndex) -> read Trace { @quake.traces[station] }

// The only way that the true location and origin time leave this module.
pub fn App.answer(self) -> Source? {
  claim result == if @is_revealed { @quake.source } else { none }

  if @is_revealed { @quake.source } else { none }
}

pub fn App.true_ms(self, station: StationIndex, phase: Phase) -> Int? {
  answer = try @answer()
  answer.arrival_ms(@quake.stations[station], phase)
}

pub fn App.pick(self, station: StationIndex, phase: Phase) -> Pick? {
  place = @quake.stations[station]
  @fit.picks.first_where(pick => pick.is_for(place, phase))
}

pub fn App.predicted_ms(self, station: StationIndex, phase: Phase) -> Int? {
  estimate = try @fit.estimate()
  estimate.arrival_ms(@quake.stations[station], phase)
}

pub fn App.has_unfinished_work(self) -> Bool { not @fit.picks.is_empty() and not @is_revealed }

// `columns` is the width of the traces on the screen.
pub fn App.apply(edit self, action: Action, columns: Columns) {
  // Only picking, erasing and leaving the quake change a pick or the estimate.
  claim if action is not :mark(_) | :erase | :next_quake { identical(@fit, old @fit) }
  claim if action is :zoom(_) { @timeline.cursor == old @timeline.cursor }

  // A pick lands on the cursor, and replaces only that station's pick of that phase.
  claim if action is :mark(phase) {
    every pick: Pick {
      @fit.picks.has(pick)
        == if pick.station == @stations()[@selected] and pick.phase == phase {
          pick.sample == old @timeline.cursor
        } else {
          (old @fit.picks).has(pick)
        }
    }
  }

  // The answer shows only when it's asked for.
  claim if @is_revealed and not old @is_revealed { action is :toggle_answer }

  match action {
    :select(station) => @selected = station
    :next_station => @selected = (@selected + 1) % station_count
    :previous_station => @selected = (@selected + station_count - 1) % station_count
    :slide(steps) => @timeline.slide(steps, columns)
    :move_to(sample) => @timeline.move_to(sample, columns)
    :zoom(zoom) => @timeline.zoom(zoom, columns)
    :mark(phase) => @mark(phase)
    :erase => @erase_nearest()
    :toggle_answer => @is_revealed = not @is_revealed
    :next_quake => self = App(quake.after(@number))
  }
}

fn App.mark(edit self, phase: Phase) {
  station = @quake.stations[@selected]
  others = @fit.picks.filter(pick => not pick.is_for(station, phase))
  @fit = Fit(others + [Pick { station, phase, sample: @timeline.cursor }])
}

fn App.erase_nearest(edit self) {
  here = Phase.all.filter_map(phase => @pick(@selected, phase))
  nearest = here.min_by(pick => (pick.sample - @timeline.cursor).abs()) else return
  @fit = Fit(@fit.picks.filter(pick => pick != nearest))
}
