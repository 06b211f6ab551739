import math { tau }
import ./earth { Phase }
import ./record { Sample }

const station = Place { east: 74, north: 104 }

fn pick_at(phase: Phase, sample: Sample) -> Pick { Pick { station, phase, sample, width: 1 } }

test "every S minus P time has the radius of a plain model" {
  for lag in 1..4000 {
    circle = Circle.of_picks(pick_at(:p, 0), pick_at(:s, lag)) else panic("S is after P")
    path_km = 8.4 * 0.02 * F64(lag)
    radius_km = if path_km <= 10.0 { 0.0 } else { (path_km * path_km - 100.0).sqrt() }
    expect circle.center == station and circle.lag_ms == 20 * lag
    expect (F64(circle.radius_m) / 1000.0 - radius_km).abs() < 0.001
    expect F64(circle.radius_km()) == radius_km.round()
  }
}

test "there's no circle unless both picks are in use, and S is after P" {
  (p, s) = (pick_at(:p, 500), pick_at(:s, 900))
  expect Circle.of_picks(Pick { ..p, is_aside: true }, s) is none
  expect Circle.of_picks(p, Pick { ..s, is_aside: true }) is none
  expect Circle.of_picks(p, pick_at(:s, each(0, 499, 500))) is none
}

// From the smallest terminal's map to that of one that's 1000 by 300.
type Side = Int where 56 <= it <= 796

// As far as a circle can reach and still be on the map, and a little more.
type Radius = Int where 1 <= it <= 290_000

// A circle's center and radius in dots, for a plain model to measure from.
data Outline { x: F64, y: F64, radius: F64 }

fn Outline.new(circle: Circle, side: Side) -> Outline {
  per_km = F64(side) / 200.0
  Outline {
    x: F64(circle.center.east) * per_km,
    y: F64(circle.center.north) * per_km,
    radius: F64(circle.radius_m) / 1000.0 * per_km,
  }
}

fn neighbors(dot: Dot) -> List<Dot> {
  [(-1, -1), (-1, 0), (-1, 1), (0, -1), (0, 1), (1, -1), (1, 0), (1, 1)].map(
    ((east, north)) => Dot { x: dot.x + east, y: dot.y + north }
  )
}

test "each dot is on the map, and within half a dot of the circle" (
  center: Place,
  radius_m: Radius,
  side: Side,
) {
  circle = Circle { center, lag_ms: 0, radius_m }
  exact = Outline(circle, side)
  for dot in circle.dots(side) {
    expect 0 <= dot.x < side and 0 <= dot.y < side
    distance = (F64(dot.x) + 0.5 - exact.x).hypot(F64(dot.y) + 0.5 - exact.y)
    expect (distance - exact.radius).abs() < 0.51
  }
}

test "all of a circle that's on the map has a dot in or next to it" (
  center: Place,
  radius_m: Radius,
  side: Side,
) {
  circle = Circle { center, lag_ms: 0, radius_m }
  (exact, dots) = (Outline(circle, side), Set.of(circle.dots(side)))

  // One that's less than a dot across can fall between the rows and between the columns.
  if exact.radius < 0.51 { return }
  for step in 0..2000 {
    angle = tau * F64(step) / 2000.0
    (x, y) = (exact.x + exact.radius * angle.cos(), exact.y + exact.radius * angle.sin())

    // The outermost half of a dot is beyond the middle of any row or column.
    if min(x, y) < 0.5 or max(x, y) > F64(side) - 0.5 { continue }
    here = Dot { x: x.floor().to_int_clamped(0, side), y: y.floor().to_int_clamped(0, side) }
    expect dots.has(here) or neighbors(here).any(dot => dots.has(dot))
  }
}

test "the line is thin, and has no loose end but at the map's edge" (
  center: Place,
  radius_m: Radius,
  side: Side,
) {
  circle = Circle { center, lag_ms: 0, radius_m }
  dots = Set.of(circle.dots(side))

  // A smaller one is just a spot.
  if Outline(circle, side).radius < 2.0 { return }
  for dot in dots {
    is_at_edge = min(dot.x, dot.y) == 0 or max(dot.x, dot.y) == side - 1
    expect is_at_edge or neighbors(dot).count(next => dots.has(next)) >= 2
    expect not [(1, 0), (0, 1), (1, 1)].all(((x, y)) => dots.has(Dot {
      x: dot.x + x,
      y: dot.y + y,
    }))
  }
}

test "a circle that's wholly on the map shuts its center off from the edge" {
  circle = Circle { center: station, lag_ms: 0, radius_m: 5000 + 997 * each(0..64) }
  side = each(56, 57, 124)
  var seen = Set.of(circle.dots(side))
  var open: List<Dot> = [Dot { x: 74 * side / 200, y: 104 * side / 200 }]
  while open.pop() is some(dot) {
    if seen.has(dot) { continue }
    seen.add(dot)
    expect 0 < min(dot.x, dot.y) and max(dot.x, dot.y) < side - 1
    for (x, y) in [(-1, 0), (1, 0), (0, -1), (0, 1)] {
      open.push(Dot { x: dot.x + x, y: dot.y + y })
    }
  }
}

// With 100 dots to a side, the middle of a row and of a column go through this center.
test "a radius of 0 has no dots, and nor has a circle that's off the map" {
  circle = Circle { center: Place { east: 75, north: 75 }, lag_ms: 0, radius_m: each(0, 671_757) }
  expect circle.dots(100).is_empty()
}
