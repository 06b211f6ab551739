import ./earth { Phase }
import ./record { Sample }

const station = Place { east: 74, north: 104 }

fn pick_at(phase: Phase, sample: Sample) -> Pick { Pick { station, phase, sample, width: 1 } }

test "every S minus P time has the radius of a plain model" {
  for lag in 1..4000 {
    circle = Circle.of_picks(pick_at(:p, 0), pick_at(:s, lag)) else panic("S is after P")
    path_km = 8.4 * 0.02 * F64(lag)
    radius_km = if path_km <= 10.0 { 0.0 } else { (path_km * path_km - 100.0).sqrt() }
    expect circle.center == station and circle.lag_ms == 20 * lag
    expect (F64(circle.radius_m) / 1000.0 - radius_km).abs() < 0.001
    expect F64(circle.radius_km()) == radius_km.round()
  }
}

test "there's no circle unless both picks are in use, and S is after P" {
  (p, s) = (pick_at(:p, 500), pick_at(:s, 900))
  expect Circle.of_picks(Pick { ..p, is_aside: true }, s) is none
  expect Circle.of_picks(p, Pick { ..s, is_aside: true }) is none
  expect Circle.of_picks(p, pick_at(:s, each(0, 499, 500))) is none
}
