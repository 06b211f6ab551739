// Where the stations stand. An arrangement is chosen without regard to the quake, so it's no clue
// to it.
import random { Rng }
import ./earth { Place, map_km }

pub const station_count = 5

pub type StationIndex = Int where 0 <= it < station_count
pub type Network = List<Place> where it.size == station_count

// Each teaches something. A ring locates most quakes well, a coast or a huddle leaves many outside
// the network, and a line can't tell a quake from its mirror image until the odd station is picked.
table Arrangement | jitter_km: Int | sites: [(Int, Int); station_count] {
  ring            | 10             | [(100, 170), (167, 122), (141, 43), (59, 43), (33, 122)]
  spread          | 10             | [(35, 160), (110, 125), (170, 165), (150, 40), (55, 70)]
  coast           | 8              | [(30, 170), (70, 135), (35, 100), (75, 60), (30, 28)]
  huddle          | 6              | [(30, 35), (85, 25), (68, 68), (28, 95), (110, 100)]
  line            | 1              | [(25, 95), (75, 95), (125, 95), (175, 95), (105, 160)]
}

pub fn invent(edit rng: Rng) -> Network {
  claim every station in result { 15 <= station.east <= 184 and 15 <= station.north <= 184 }

  arrangement = Arrangement.all[rng.below(Arrangement.all.size)]
  quarter_turns = rng.below(4)
  arrangement.sites.map(((east, north)) => {
    var place = Place {
      east: east + rng.between(-arrangement.jitter_km, arrangement.jitter_km),
      north: north + rng.between(-arrangement.jitter_km, arrangement.jitter_km),
    }

    for _ in 0..quarter_turns {
      place = Place { east: map_km - 1 - place.north, north: place.east }
    }

    place
  })
}
