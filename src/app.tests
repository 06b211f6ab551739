import ./locate { Grade }
import ./scene { Scene, trace_columns }

type Actions = List<Action> where it.size <= 12

fn App.mark_at(edit self, station: StationIndex, phase: Phase, sample: Sample) {
  for action in [Action.select(station), :move_to(sample), :mark(phase)] {
    @apply(action, trace_columns)
  }
}

test "a new pick replaces the old one, which no longer counts" {
  var app = App(1), fresh = App(1)
  app.mark_at(0, :p, 3000)
  app.mark_at(1, :p, 700)
  app.mark_at(0, :p, 600)
  fresh.mark_at(0, :p, 600)
  fresh.mark_at(1, :p, 700)
  expect app.fit.picks.size == 2 and app.fit.best == fresh.fit.best
}

test "erasing takes the selected station's pick that's nearest the cursor" {
  var app = App(1)
  app.mark_at(0, :p, 500)
  app.mark_at(0, :s, 900)
  app.mark_at(1, :p, 800)
  for action in [Action.select(0), :erase] { app.apply(action, trace_columns) }
  expect app.pick(0, :s) is none and app.pick(0, :p)?.sample == 500

  for _ in 0..2 { app.apply(:erase, trace_columns) }
  expect app.fit.picks.size == 1 and app.pick(1, :p)?.sample == 800
  expect app.predicted_ms(1, :p) is none
}

test "of two picks in one column, erasing takes the one that's nearer in time" {
  (cursor, kept) = each((520, Phase.s), (570, Phase.p))
  var app = App(1)
  app.mark_at(0, :p, 510)
  app.mark_at(0, :s, 590)
  for action in [Action.move_to(cursor), :erase] { app.apply(action, trace_columns) }
  expect app.fit.picks.map(pick => pick.phase) == [kept]
}

test "the picks are a plain model's, and the fit has just those in use" (
  scene: Scene,
  actions: Actions,
) {
  var app = with_picks(App(scene.number), scene.picks().first_items(each(0, 10)))
  var model = Map<(Int, Phase), Pick>()
  for pick in app.picks {
    model[(app.stations().find(pick.station) else panic("it's at a station"), pick.phase)] = pick
  }

  for action in actions {
    (station, cursor) = (app.selected, app.timeline.cursor)
    scale = app.timeline.window(trace_columns).scale
    app.apply(action, trace_columns)
    if action is :mark(phase) {
      model[(station, phase)] = Pick {
        station: app.stations()[station],
        phase,
        sample: cursor,
        width: scale,
      }
    }

    if action is :next_quake { model.clear() }
    here = model.entry_list().filter(entry => entry.key.0 == station)
    if action is :toggle_station {
      is_aside = not here.all(entry => entry.value.is_aside)
      for entry in here { model[entry.key] = Pick { ..entry.value, is_aside } }
    }

    if action is :erase | :step_grade | :toggle_aside {
      nearest = here.min_by(
        entry => (
          (entry.value.sample / scale - cursor / scale).abs(),
          (entry.value.sample - cursor).abs(),
          Int(entry.key.1),
        )
      )
      if nearest is some(entry) {
        if action is :erase { _ = model.swap_remove(entry.key) }
        if action is :toggle_aside {
          model[entry.key] = Pick { ..entry.value, is_aside: not entry.value.is_aside }
        }

        if action is :step_grade {
          model[entry.key] = Pick {
            ..entry.value,
            grade: Grade.all[(Int(entry.value.grade) + 1) % 3],
          }
        }
      }
    }

    expect app.picks.size == model.size
    expect app.fit.picks.size == model.count((_, pick) => not pick.is_aside)
    for _, pick in model {
      expect app.picks.has(pick) and app.fit.picks.has(pick) == not pick.is_aside
    }
  }
}

// The same exercise, with another source behind it.
pub fn with_source(app: App, source: Source) -> App {
  App { ..app, quake: Quake { ..app.quake, source } }
}

// The same exercise with these picks. It takes one search, where marking them takes one each.
pub fn with_picks(app: App, picks: [Pick]) -> App {
  fit = Fit(picks.filter(pick => not pick.is_aside))
  App { ..app, picks, fit, assessment: doubt.assess(fit) }
}
