// The map, and how long a wave takes to cross it. The crust is flat and uniform, so waves travel
// in straight lines at a constant speed.

pub const map_km = 200
pub const depth_km = 10

pub type Km = Int where 0 <= it < map_km

// A point of the 1 km grid, measured from the map's southwest corner.
pub data Place { east: Km, north: Km }

pub table Phase | letter: Str | meters_per_second: Int {
  p             | "P"         | 6000
  s             | "S"         | 3500
}

// In square kilometers, so that distances can be compared exactly.
pub fn Place.squared_distance(self, other: Place) -> Int {
  east = @east - other.east
  north = @north - other.north
  east * east + north * north
}

pub fn Place.distance_km(self, other: Place) -> F64 { F64(@squared_distance(other)).sqrt() }

pub fn Place.is_on_edge(self) -> Bool {
  min(@east, @north) == 0 or max(@east, @north) == map_km - 1
}

// The time from a quake below `epicenter` to a station on the surface.
pub fn travel_ms(epicenter: Place, station: Place, phase: Phase) -> Int {
  meters = ((epicenter.squared_distance(station) + depth_km * depth_km) * 1_000_000).isqrt()
  meters * 1000 / phase.meters_per_second
}
