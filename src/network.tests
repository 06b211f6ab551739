import random

test "stations stand well apart, and away from the map's edge" {
  for seed in 0..500 {
    var rng = random.new(seed)
    stations = invent(edit rng)
    for index, station in stations {
      expect 15 <= station.east <= 184 and 15 <= station.north <= 184
      expect stations[..index].all(other => station.distance_km(other) >= 25.0)
    }
  }
}
