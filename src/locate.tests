import ./perfect

type FewPicks = List<Pick> where it.size <= 10

const quake = Source { epicenter: Place { east: 83, north: 121 }, origin_ms: 6400 }

const stations = [
  Place { east: 30, north: 40 },
  Place { east: 170, north: 90 },
  Place { east: 70, north: 175 },
]

// A plain model in seconds and floats, which shares no arithmetic with the search.
fn root_misfit(picks: [Pick], east: Int, north: Int) -> F64 {
  origins = picks.map(pick => {
    across = F64(east - pick.station.east).hypot(F64(north - pick.station.north))
    travel = across.hypot(10.0) / if pick.phase is :p { 6.0 } else { 3.5 }
    (F64(pick.sample) / 50.0 - travel, [1.0, 2.0, 4.0][Int(pick.grade)])
  })

  mean = origins.sum(((origin, factor)) => origin / factor.powi(2))
    / origins.sum(((_, factor)) => 1.0 / factor.powi(2))
  origins.sum(((origin, factor)) => ((origin - mean) / factor).powi(2)).sqrt()
}

test "good picks find the epicenter and the origin time" {
  best = Fit(perfect.picks(quake, stations)).best
  expect best.epicenter == quake.epicenter
  expect 0 <= best.origin_ms - quake.origin_ms < sample_ms
}

test "the search reaches every corner of the map" {
  source = Source { epicenter: Place { east: each(0, 199), north: each(0, 199) }, origin_ms: 100 }
  expect Fit(perfect.picks(source, stations)).best.epicenter == source.epicenter
}

test "picks that are all late move the origin time, and not the epicenter" {
  picks = perfect.picks(quake, stations)
  best = Fit(picks).best
  late = Fit(picks.map(pick => Pick { ..pick, sample: pick.sample + 250 })).best
  expect late == Source { ..best, origin_ms: best.origin_ms + 5000 }
}

test "there's no estimate until the second pick" {
  picks = perfect.picks(quake, stations)
  expect Fit([]).estimate() is none
  expect Fit(picks[..1]).estimate() is none and Fit(picks[..1]).misfits.all(misfit => misfit == 0)
  expect Fit(picks[..2]).estimate() is not none
}

test "the order of the picks doesn't matter" {
  picks = perfect.picks(quake, stations)[..each(2, 3, 6)]
  expect Fit(picks).best == Fit(picks.reversed()).best
}

test "the widths of the picks make no difference to the estimate or the sums" (picks: FewPicks) {
  (fit, narrow) = (Fit(picks), Fit(picks.map(pick => Pick { ..pick, width: 1 })))
  expect fit.best == narrow.best and fit.misfits == narrow.misfits
}

test "a place matches the widths up to the last sample of them, early or late, at any grade" {
  // The P wave takes exactly 5 s to go 30 km, which is 10 km down and 20 km each way.
  (place, grade) = (Place { east: 100, north: 100 }, each(Grade.all))
  (late, is_match) = each((-34, false), (-33, true), (33, true), (34, false))
  fit = Fit([
    Pick { station: Place { east: 80, north: 80 }, phase: :p, sample: 500, width: 30 },
    Pick {
      station: Place { east: 120, north: 80 },
      phase: :p,
      sample: 500 + late,
      width: 3,
      grade,
    },
  ])
  expect fit.matches_widths(place) == is_match
}

test "no place fits better in a plain model" (picks: FewPicks) {
  best = Fit(picks).estimate() else return
  least = root_misfit(picks, best.epicenter.east, best.epicenter.north)

  // The search rounds each of up to ten times by about a millisecond.
  for north in 0..200 by 3 {
    for east in 0..200 by 3 { expect least <= root_misfit(picks, east, north) + 0.01 }
  }
}

test "the worse a late pick's grade, the less it drags the estimate" {
  var picks = perfect.picks(quake, stations)
  picks[3].sample += 150
  residuals = Grade.all.map(grade => {
    picks[3].grade = grade
    Fit(picks).best.residual_ms(picks[3])
  })

  expect 0 < residuals[0] < residuals[1] < residuals[2] <= 3020
}

test "picks that all have one grade give the same estimate, whichever it is" (picks: FewPicks) {
  fits = Grade.all.map(grade => Fit(picks.map(pick => Pick { ..pick, grade })))
  expect fits.all(fit => fit.best == fits[0].best)
  expect fits[0].misfits == fits[1].misfits.map(misfit => 4 * misfit)
  expect fits[0].misfits == fits[2].misfits.map(misfit => 16 * misfit)
}
