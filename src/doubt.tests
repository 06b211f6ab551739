import ./earth { Phase, travel_ms }
import ./locate { Grade, Pick, Source }
import ./perfect
import ./quake as quakes { Quake, QuakeNumber }
import ./scene { Scene }

const quake = Source { epicenter: Place { east: 90, north: 130 }, origin_ms: 5000 }

const ring = [
  Place { east: 30, north: 100 },
  Place { east: 160, north: 110 },
  Place { east: 95, north: 180 },
  Place { east: 100, north: 50 },
]

fn verdict_of(picks: [Pick]) -> Verdict { assess(Fit(picks)).verdict }

test "good picks all around the quake locate it" {
  fit = Fit(perfect.picks(quake, ring[..each(3, 4)]))
  expect assess(fit).verdict == :located
  expect fit.best.epicenter == quake.epicenter and 1 <= assess(fit).reach_km <= 5
}

test "it takes four picks, from three stations" {
  expect verdict_of(perfect.picks(quake, ring)[..each(0..=4)]) == :too_few

  p_picks = ring.map(station => perfect.pick(quake, station, :p))
  expect verdict_of(p_picks[..3]) == :too_few
  expect verdict_of(p_picks) == :located
}

test "one pick leaves every place plausible" {
  fit = Fit([perfect.pick(quake, ring[0], :s)])
  expect is_plausible(fit, Place { east: each(0, 77, 199), north: each(0, 199) })
}

test "P and S at one station leave a ring around it" {
  fit = Fit(perfect.picks(quake, [Place { east: 90, north: 90 }]))
  expect is_plausible(fit, Place { east: each(50, 130), north: 90 })
  expect is_plausible(fit, Place { east: 90, north: each(50, 130) })
  expect not is_plausible(fit, Place { east: 90, north: each(90, 160) })
}

test "stations in a line can't tell a quake from its mirror image" {
  line = [30, 70, 120, 170].map(east => Place { east, north: 100 })
  fit = Fit(perfect.picks(quake, line))
  expect assess(fit).verdict == :ambiguous
  expect is_plausible(fit, quake.epicenter) and is_plausible(fit, Place { east: 90, north: 70 })
  expect assess(fit).reach_km > 60

  expect verdict_of(fit.picks + [perfect.pick(quake, ring[2], :p)]) == :located
}

test "P alone, from a huddle of far stations, gives a direction but no distance" {
  huddle = [(20, 20), (45, 25), (25, 45), (40, 40)].map(((east, north)) => Place { east, north })
  expect verdict_of(huddle.map(station => perfect.pick(quake, station, :p))) == :ambiguous
}

test "a pick that's seconds off is a conflict, and widens the plausible area" {
  var picks = perfect.picks(quake, ring)
  clean = tolerance(Fit(picks))
  picks[each(0..8)].sample += 200
  expect verdict_of(picks) == :conflicting and tolerance(Fit(picks)) > clean
}

test "a pick is good to 0.3 s, or to half of the greatest width if that's more" {
  (width, error_ms) = each((1, 300), (30, 300), (31, 310), (100, 1000))
  var picks = perfect.picks(quake, ring)
  picks[each(0, 7)].width = width
  picks[3].width = width.ceil_div(2)
  expect tolerance(Fit(picks)) == 6 * 16 * error_ms * error_ms
}

test "each width is divided by its own pick's factor before the greatest is taken" {
  (grade, other_width, error_ms) =
    each((Grade.fair, 1, 650.0), (Grade.poor, 1, 325.0), (Grade.poor, 40, 400.0))

  var picks = perfect.picks(quake, ring)
  picks[0] = Pick { ..picks[0], width: 130, grade }
  picks[3].width = other_width
  expect F64(tolerance(Fit(picks))) == 6.0 * 16.0 * error_ms * error_ms
}

test "a poor pick still counts as one" {
  picks = ring.map(station => Pick { ..perfect.pick(quake, station, :p), grade: :poor })
  expect verdict_of(picks[..3]) == :too_few and verdict_of(picks) == :ambiguous
}

// The origin time and the sum of the squared residuals at a place, with no notion of a grade.
fn ungraded(picks: [Pick], place: Place) -> (Int, Int) {
  origins = picks.map(pick => 20 * pick.sample - travel_ms(place, pick.station, pick.phase))
  mean = (2 * origins.sum() + origins.size).floor_div(2 * origins.size)
  (mean, origins.sum(origin => (origin - mean) * (origin - mean)))
}

test "with every pick good, the answers are exactly those of a search without grades" (
  scene: Scene,
) {
  picks = scene.picks().map(pick => Pick { ..pick, grade: :good, is_aside: false })
  widest_ms = picks.map(pick => 20 * pick.width).max() else return
  places = List.filled_by(200 * 200, at => Place { east: at % 200, north: at / 200 })
  sums = places.map(place => ungraded(picks, place).1)
  best = sums.find_min_by(sum => sum) else panic("the map has places")
  variance = sums[best] / max(picks.size - 3, 1)
  limit = 6 * max(variance, max(300, widest_ms / 2).pow(2))

  fit = Fit(picks)
  expect fit.best == Source { epicenter: places[best], origin_ms: ungraded(picks, places[best]).0 }
  expect scatter(fit) == variance and tolerance(fit) == 16 * limit
  for at, place in places { expect fit.misfit(place) == 16 * sums[at] }
}

test "picks that scatter by over 0.6 s disagree, however wide they are" {
  var picks = perfect.picks(quake, ring).map(pick => Pick { ..pick, width: 100 })
  picks[0].sample += 100
  expect 600 * 600 < scatter(Fit(picks)) < 1000 * 1000 and verdict_of(picks) == :conflicting
}

test "a best fit at the map's edge isn't trusted, since a better one may lie beyond" {
  source = Source { ..quake, epicenter: Place { east: 90, north: 199 } }
  expect verdict_of(perfect.picks(source, ring)) == :at_edge
}

test "one lone pick on the wrong wave, among right ones, is never located over 10 km off" (
  number: QuakeNumber,
  is_marked: [Bool; 10],
) {
  Quake { source, stations, .. } = Quake(number)
  var right = List<Pick>()
  for at, pick in perfect.picks(source, stations) {
    if is_marked[at] { right.push(pick) }
  }

  for station in stations {
    for (wave, taken_for) in [(Phase.p, Phase.s), (:s, :p)] {
      mistake = Pick { ..perfect.pick(source, station, wave), phase: taken_for }
      fit = Fit(right.filter(pick => pick.station != station) + [mistake])
      if assess(fit).verdict is :located {
        expect fit.best.epicenter.distance_km(source.epicenter) <= 10.0
      }
    }
  }
}
