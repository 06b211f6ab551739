// How far away a station's S minus P time puts the quake. It's given that station's two picks, and
// knows nothing of the other picks, the estimate or the answer.
import ./earth { Place, depth_km }
import ./locate { Pick }

// How far away the quake is for each second that S lags behind P, at 6 and 3.5 km/s.
const meters_per_lag_second = 8400

// `lag_ms` is S minus P. The radius is along the ground, and is rounded down to a meter.
pub data Circle { center: Place, lag_ms: Int, radius_m: Int }

pub fn Circle.of_picks(p: Pick, s: Pick) -> Circle? {
  if p.is_aside or s.is_aside or s.sample <= p.sample { return none }
  lag_ms = s.time_ms() - p.time_ms()
  (path_m, depth_m) = (lag_ms * meters_per_lag_second / 1000, depth_km * 1000)
  radius_m = if path_m > depth_m { (path_m * path_m - depth_m * depth_m).isqrt() } else { 0 }
  Circle { center: p.station, lag_ms, radius_m }
}

pub fn Circle.radius_km(self) -> Int { (@radius_m + 500) / 1000 }
