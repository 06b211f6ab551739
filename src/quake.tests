import ./doubt
import ./earth { Phase }
import ./locate { Fit }
import ./perfect
import ./record { sample_count, sample_ms }

fn loudest(samples: [Int]) -> Int {
  samples.map(sample => sample.abs()).max() else panic("empty")
}

test "a number always gives the same quake, and the next gives another" {
  expect Quake(7) == Quake(7) and Quake(7).source != Quake(8).source
}

expect after(7) == 8 and after(Int.max_value()) == 1

test "the latest possible S wave is well within the record" {
  source = Source {
    epicenter: Place { east: margin_km, north: margin_km },
    origin_ms: latest_origin_ms,
  }

  farthest_station = Place { east: 184, north: 184 }
  expect source.arrival_ms(farthest_station, :s) + 5000 < sample_count * sample_ms
}

test "each wave breaks out of the noise just after its true arrival" (number: QuakeNumber) {
  quake = Quake(number)
  for index, station in quake.stations {
    trace = quake.traces[index]
    onset = perfect.pick(quake.source, station, each(Phase.all)).sample
    before = loudest(trace[onset - 25..onset])
    expect before > 0
    expect 2 * loudest(trace[onset..onset + 8]) >= 3 * before
  }
}

test "picks on the true arrivals find the quake" (number: QuakeNumber) {
  quake = Quake(number)
  fit = Fit(perfect.picks(quake.source, quake.stations))
  expect fit.best.epicenter.distance_km(quake.source.epicenter) <= 1.5
  expect (fit.best.origin_ms - quake.source.origin_ms).abs() <= 250
  expect doubt.assess(fit).verdict == :located
}

test "the true epicenter stays plausible after each good pick" (number: QuakeNumber) {
  quake = Quake(number)
  picks = perfect.picks(quake.source, quake.stations)
  for count in 0..=picks.size {
    expect doubt.is_plausible(Fit(picks[..count]), quake.source.epicenter)
  }
}
