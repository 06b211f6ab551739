// The map, and how long a wave takes to cross it. The crust is flat and uniform, so waves travel
// in straight lines at a constant speed.

pub const map_km = 200
pub const depth_km = 10

pub type Km = Int where 0 <= it < map_km

// A point of the 1 km grid, measured from the map's southwest corner.
pub data Place { east: Km, north: Km }

pub table Phase | letter: Str | meters_per_second: Int {
  p             | "P"         | 6000
  s             | "S"         | 3500
}

pub table Phase.other(self) -> Phase {
  :p => :s
  :s => :p
}

// In square kilometers, so that distances can be compared exactly.
pub fn Place.squared_distance(self, other: Place) -> Int {
  east = @east - other.east
  north = @north - other.north
  east * east + north * north
}

pub fn Place.distance_km(self, other: Place) -> F64 { F64(@squared_distance(other)).sqrt() }

pub fn Place.is_on_edge(self) -> Bool {
  min(@east, @north) == 0 or max(@east, @north) == map_km - 1
}

// The time from a quake below `epicenter` to a station on the surface.
pub fn travel_ms(epicenter: Place, station: Place, phase: Phase) -> Int {
  meters = ((epicenter.squared_distance(station) + depth_km * depth_km) * 1_000_000).isqrt()
  meters * 1000 / phase.meters_per_second
}

// A travel time is the straight path from 10 km down, at 6 or 3.5 km/s. Rounding only ever shortens
// it, and by less than 2 ms. As claims of `travel_ms`, these would slow the proofs of the search.
pub proof fn travel_is_straight(epicenter: Place, station: Place, phase: Phase) {
  claim travel_ms(epicenter, station, phase) >= 0
  claim squared_reach(travel_ms(epicenter, station, phase), phase)
    <= squared_path(epicenter, station)
    < squared_reach(travel_ms(epicenter, station, phase) + 2, phase)
}

// These two are in square millimeters, which keeps them whole.
spec fn squared_path(epicenter: Place, station: Place) -> Int {
  (east, north) = (epicenter.east - station.east, epicenter.north - station.north)
  (east * east + north * north + 10 * 10) * 1_000_000 * 1_000_000
}

spec fn squared_reach(ms: Int, phase: Phase) -> Int {
  millimeters = ms * if phase is :p { 6000 } else { 3500 }
  millimeters * millimeters
}
