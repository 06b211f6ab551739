// The exercise in progress, and what the student can do to it. The screen sees the quake only
// through this module.
import ./circle { Circle, has_lag }
import ./doubt
import ./doubt { Assessment }
import ./earth { Phase, Place, travel_ms }
import ./locate { Fit, Pick, Source }
import ./network { Network, StationIndex, station_count }
import ./quake
import ./quake { Quake, QuakeNumber }
import ./record { Sample }
import ./timeline { Columns, Timeline, Zoom }
import ./waveform { Trace }

part app_proofs

pub type Action =
  | select(StationIndex)
  | next_station
  | previous_station
  | slide(i8)
  | move_to(Sample)
  | zoom(Zoom)
  | mark(Phase)
  | erase
  | step_grade
  | toggle_aside
  | toggle_station
  | toggle_answer
  | toggle_circles
  | next_quake

pub type App {
  pub readonly number: QuakeNumber,
  pub readonly selected: StationIndex = 0,
  pub readonly timeline: Timeline = Timeline(),
  // All of them, in use or aside. The fit has just those that are in use.
  pub readonly picks: List<Pick> = [],
  pub readonly fit: Fit,
  // It's kept, since it can take several more searches, and only the picks change it.
  pub readonly assessment: Assessment,
  pub readonly is_revealed: Bool = false,
  pub readonly shows_circles: Bool = false,
  quake: Quake,
}
  // The fit is what a search that's given nothing but the picks in use finds.
  claim identical(@fit, Fit(in_use(@picks)))
  claim doubt.assess(@fit) returns _ and @assessment == doubt.assess(@fit)
  // No arrival is picked twice, which would give it twice the weight and count as two picks.
  claim every place: Place, phase: Phase {
    @picks.count(pick => pick.station == place and pick.phase == phase) <= 1
  }

fn in_use(picks: [Pick]) -> List<Pick> { picks.filter(pick => not pick.is_aside) }

pub fn App.new(number: QuakeNumber) -> App {
  claim result.picks.is_empty() and not result.is_revealed and result.timeline.cursor == 0
  claim not result.shows_circles

  fit = Fit([])
  App { number, fit, assessment: doubt.assess(fit), quake: Quake(number) }
}

pub fn App.stations(self) -> Network { @quake.stations }

pub fn App.trace(self, station: StationIndex) -> read Trace { @quake.traces[station] }

// The only way that the true location and origin time leave this module.
pub fn App.answer(self) -> Source? {
  claim (result is not none) == @is_revealed
  claim if result is some(source) { source == @quake.source }

  if @is_revealed { @quake.source } else { none }
}

pub fn App.true_ms(self, station: StationIndex, phase: Phase) -> Int? {
  claim (result is not none) == @is_revealed
  claim if result is some(ms) {
    ms == @quake.source.origin_ms + travel_ms(@quake.source.epicenter, @stations()[station], phase)
  }

  answer = try @answer()
  answer.arrival_ms(@quake.stations[station], phase)
}

pub fn App.pick(self, station: StationIndex, phase: Phase) -> Pick? {
  claim every pick: Pick {
    (result == pick)
      == (@picks.has(pick) and pick.station == @stations()[station] and pick.phase == phase)
  }

  place = @quake.stations[station]
  @picks.first_where(pick => pick.is_for(place, phase))
}

// Whether any of the station's picks is in use.
pub fn App.is_in_use(self, station: StationIndex) -> Bool {
  @picks.any(pick => pick.station == @quake.stations[station] and not pick.is_aside)
}

pub fn App.circle(self, station: StationIndex) -> Circle? {
  // A station has a circle just when both its picks are in use, and S is after P. The station's
  // place and those two times then settle all of it.
  claim if @pick(station, :p) is some(p)
      and @pick(station, :s) is some(s)
      and not p.is_aside
      and not s.is_aside
      and s.sample > p.sample {
    result is some(circle)
      and circle.center == @stations()[station]
      and has_lag(circle, s.sample - p.sample)
  } else {
    result is none
  }

  Circle.of_picks(try @pick(station, :p), try @pick(station, :s))
}

pub fn App.predicted_ms(self, station: StationIndex, phase: Phase) -> Int? {
  // From the second pick in use on, every station has the arrivals of the best fit.
  claim (result is not none) == (@fit.picks.size >= 2)
  claim if result is some(ms) {
    ms == @fit.best.origin_ms + travel_ms(@fit.best.epicenter, @stations()[station], phase)
  }

  estimate = try @fit.estimate()
  estimate.arrival_ms(@quake.stations[station], phase)
}

pub fn App.has_unfinished_work(self) -> Bool { not @picks.is_empty() and not @is_revealed }

// `columns` is the width of the traces on the screen.
pub fn App.apply(edit self, action: Action, columns: Columns) {
  // Only an action on the picks, or leaving the quake, changes a pick or the estimate.
  claim if action is not :mark(_)
      | :erase
      | :step_grade
      | :toggle_aside
      | :toggle_station
      | :next_quake {
    @picks == old @picks and identical(@fit, old @fit)
  }

  // The cursor goes only where the student sends it, so nothing can nudge it toward an arrival.
  claim @timeline.cursor == match action {
    :slide(steps) =>
      (old @timeline.cursor + Int(steps) * (old @timeline).window(columns).scale).clamp(0, 3999)
    :move_to(sample) => sample
    :next_quake => 0
    else => old @timeline.cursor
  }

  // The station changes only when the student switches it, so a pick can't go to another one.
  claim match action {
    :select(station) => @selected == station
    :next_station | :previous_station | :next_quake => true
    else => @selected == old @selected
  }

  // A pick lands on the cursor, is as wide as a column is just then, is good and in use, and
  // replaces only that station's pick of that phase.
  claim if action is :mark(phase) {
    every pick: Pick {
      @picks.has(pick)
        == if pick.station == @stations()[@selected] and pick.phase == phase {
          pick.sample == old @timeline.cursor
            and pick.width == (old @timeline).window(columns).scale
            and pick.grade == :good
            and not pick.is_aside
        } else {
          (old @picks).has(pick)
        }
    }
  }

  // Erasing takes just the pick that `nearest_pick` promises, and leaves the view as it was.
  spec target = (old self).nearest_pick(columns)
  claim if action is :erase {
    @picks == (old @picks).filter(pick => pick != target) and @timeline == old @timeline
  }

  // Grading takes the pick that erasing would, and changes nothing but its grade.
  claim if action is :step_grade {
    @picks == (old @picks).map(pick => if pick == target {
      Pick { ..pick, grade: pick.grade.next() }
    } else {
      pick
    })
  }

  // So does setting aside, which changes nothing but whether it's aside.
  claim if action is :toggle_aside { @picks == toggled(old @picks, target) }

  // All of the selected station's picks go aside, or come back if none of them was in use.
  spec here = (old self).stations()[old @selected]
  claim if action is :toggle_station {
    @picks == (old @picks).map(pick => if pick.station == here {
      Pick {
        ..pick,
        is_aside: (old @picks).any(other => other.station == here and not other.is_aside),
      }
    } else {
      pick
    })
  }

  // The quake stays the same until the next is asked for, and that one starts afresh.
  claim if action is :next_quake {
    @picks.is_empty() and not @is_revealed
  } else {
    identical(@quake, old @quake)
  }

  // The answer shows only when it's asked for.
  claim if @is_revealed and not old @is_revealed { action is :toggle_answer }

  // Showing or hiding the circles changes nothing else, and nothing else shows or hides them, not
  // even going on to the next quake.
  claim if action is :toggle_circles {
    identical(self, App { ..old self, shows_circles: not old @shows_circles })
  } else {
    @shows_circles == old @shows_circles
  }

  match action {
    :select(station) => @selected = station
    :next_station => @selected = (@selected + 1) % station_count
    :previous_station => @selected = (@selected + station_count - 1) % station_count
    :slide(steps) => @timeline.slide(steps, columns)
    :move_to(sample) => @timeline.move_to(sample, columns)
    :zoom(zoom) => @timeline.zoom(zoom, columns)
    :mark(phase) => @mark(phase, columns)
    :erase => @erase_nearest(columns)
    :step_grade => @change_nearest(columns, pick => Pick { ..pick, grade: pick.grade.next() })
    :toggle_aside => @change_nearest(columns, pick => Pick { ..pick, is_aside: not pick.is_aside })
    :toggle_station => @toggle_station()
    :toggle_answer => @is_revealed = not @is_revealed
    :toggle_circles => @shows_circles = not @shows_circles
    :next_quake => self = App { ..App(quake.after(@number)), shows_circles: @shows_circles }
  }
}

fn App.mark(edit self, phase: Phase, columns: Columns) {
  station = @quake.stations[@selected]
  width = @timeline.window(columns).scale
  others = @picks.filter(pick => not pick.is_for(station, phase))
  @set_picks(others + [Pick { station, phase, sample: @timeline.cursor, width }])
}

fn App.erase_nearest(edit self, columns: Columns) {
  nearest = @nearest_pick(columns) else return
  @set_picks(@picks.filter(pick => pick != nearest))
}

fn App.change_nearest(edit self, columns: Columns, change: pure fn(Pick) -> Pick) {
  proved require every pick: Pick { change(pick).is_for(pick.station, pick.phase) }

  spec target = (old self).nearest_pick(columns)
  claim @picks == (old @picks).map(pick => if pick == target { change(pick) } else { pick })

  nearest = @nearest_pick(columns) else return
  @set_picks(@picks.map(pick => if pick == nearest { change(pick) } else { pick }))
}

fn App.toggle_station(edit self) {
  (station, is_aside) = (@quake.stations[@selected], @is_in_use(@selected))
  @set_picks(@picks.map(pick => if pick.station == station {
    Pick { ..pick, is_aside }
  } else {
    pick
  }))
}

fn App.set_picks(edit self, take picks: List<Pick>) {
  proved require every place: Place, phase: Phase {
    picks.count(pick => pick.station == place and pick.phase == phase) <= 1
  }

  claim @picks == old picks

  @fit = Fit(in_use(picks))
  @assessment = doubt.assess(@fit)
  @picks = picks
}

// Of the selected station's picks. The student goes by columns, so time only settles a tie.
fn App.nearest_pick(self, columns: Columns) -> Pick? {
  claim if result is some(nearest) {
    @picks.has(nearest) and nearest.station == @stations()[@selected]
  }

  claim every pick in @picks {
    if pick.station == @stations()[@selected] {
      result is some(nearest)
        and columns_away(nearest, @timeline, columns) <= columns_away(pick, @timeline, columns)
    }
  }

  // Nothing but their times and phases settles a tie, so grading or setting aside can't change it.
  claim every pick in @picks {
    if pick.station == @stations()[@selected]
        and result is some(nearest)
        and columns_away(nearest, @timeline, columns) == columns_away(pick, @timeline, columns) {
      ((nearest.sample - @timeline.cursor).abs(), Int(nearest.phase))
        <= ((pick.sample - @timeline.cursor).abs(), Int(pick.phase))
    }
  }

  (window, cursor) = (@timeline.window(columns), @timeline.cursor)
  here = @picks.filter(pick => pick.station == @quake.stations[@selected])
  here.min_by(
    pick => (
      window.columns_between(pick.sample, cursor),
      (pick.sample - cursor).abs(),
      Int(pick.phase),
    )
  )
}

// How far from the cursor the student sees a pick, or would if the screen were wide enough.
spec fn columns_away(pick: Pick, timeline: Timeline, columns: Columns) -> Int {
  scale = timeline.window(columns).scale
  (pick.sample / scale - timeline.cursor / scale).abs()
}

spec fn toggled(picks: [Pick], target: Pick?) -> [Pick] {
  picks.map(pick => if pick == target {
    Pick { ..pick, is_aside: not pick.is_aside }
  } else {
    pick
  })
}
