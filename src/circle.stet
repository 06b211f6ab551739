// How far away a station's S minus P time puts the quake. It's given that station's two picks, and
// knows nothing of the other picks, the estimate or the answer.
import ./earth { Place, depth_km, map_km }
import ./locate { Pick }

// How far away the quake is for each second that S lags behind P, at 6 and 3.5 km/s.
const meters_per_lag_second = 8400

const map_m = map_km * 1000

// `lag_ms` is S minus P. The radius is along the ground, and is rounded down to a meter.
pub data Circle { center: Place, lag_ms: Int, radius_m: Int }

pub fn Circle.of_picks(p: Pick, s: Pick) -> Circle? {
  if p.is_aside or s.is_aside or s.sample <= p.sample { return none }
  lag_ms = s.time_ms() - p.time_ms()
  (path_m, depth_m) = (lag_ms * meters_per_lag_second / 1000, depth_km * 1000)
  radius_m = if path_m > depth_m { (path_m * path_m - depth_m * depth_m).isqrt() } else { 0 }
  Circle { center: p.station, lag_ms, radius_m }
}

pub fn Circle.radius_km(self) -> Int {
  // It's the nearest kilometer to any distance that rounds down to this many meters.
  claim if @radius_m >= 0 {
    1000 * result - 500 <= @radius_m and @radius_m + 1 <= 1000 * result + 500
  }

  (@radius_m + 500) / 1000
}

// Whether the circle is right for an S that's this many samples after the P. A sample is 20 ms, and
// so 168 m of path. The figures are written out, so that a slip in a constant can't pass.
pub spec fn has_lag(circle: Circle, samples: Int) -> Bool {
  squared_m = max(168 * samples * 168 * samples - 10_000 * 10_000, 0)
  circle.lag_ms == 20 * samples
    and circle.radius_m >= 0
    and circle.radius_m * circle.radius_m
      <= squared_m
      < (circle.radius_m + 1) * (circle.radius_m + 1)
}

// A dot of the map, counted from its southwest corner.
pub data Dot { x: Int, y: Int }

// The part of the circle that's on a map with `side` dots to a side. There's a dot wherever the
// circle crosses the middle of a row or a column of them, which makes a thin line with no gaps. A
// dot may be listed more than once.
pub fn Circle.dots(self, side: Size) -> List<Dot> {
  claim if @radius_m == 0 { result.is_empty() }
  claim every dot in result { 0 <= dot.x < side and 0 <= dot.y < side }

  var dots = List<Dot>()
  if @radius_m == 0 { return dots }
  (east_m, north_m) = (@center.east * 1000, @center.north * 1000)
  for line in 0..side {
    middle_m = (2 * line + 1) * map_m / (2 * side)
    dots += @crossings(middle_m - east_m, north_m, side).map(y => Dot { x: line, y })
    dots += @crossings(middle_m - north_m, east_m, side).map(x => Dot { x, y: line })
  }

  dots
}

// Which dots of a line the circle crosses it at. The line passes `offset_m` from the center, and is
// nearest to it at `nearest_m` along its length.
fn Circle.crossings(self, offset_m: Int, nearest_m: Int, side: Size) -> List<Int> {
  claim if side > 0 {
    every at in result { 0 <= at < side }
  }

  if offset_m.abs() > @radius_m { return [] }
  half_chord_m = (@radius_m * @radius_m - offset_m * offset_m).isqrt()
  [nearest_m - half_chord_m, nearest_m + half_chord_m]
    .filter(along_m => 0 <= along_m < map_m)
    .map(along_m => along_m * side / map_m)
}
