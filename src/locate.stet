// The grid search. It's given the student's picks, and knows nothing else about the quake.
import ./earth { Phase, Place, map_km, travel_ms }
import ./record { Sample, sample_ms }

const place_count = map_km * map_km

pub data Pick { station: Place, phase: Phase, sample: Sample }

pub fn Pick.time_ms(self) -> Int { @sample * sample_ms }

// Where and when a quake began.
pub data Source { epicenter: Place, origin_ms: Int }

pub fn Source.arrival_ms(self, station: Place, phase: Phase) -> Int {
  @origin_ms + travel_ms(@epicenter, station, phase)
}

// How much later the pick is than the arrival that this source predicts.
pub fn Source.residual_ms(self, pick: Pick) -> Int {
  pick.time_ms() - @arrival_ms(pick.station, pick.phase)
}

// How well each place on the map explains some picks.
pub type Fit {
  pub readonly picks: List<Pick>,
  // If several places tie, this is one of them.
  pub readonly best: Source,
  misfits: List<Int>,
}

pub fn Fit.new(take picks: List<Pick>) -> Fit uses nothing {
  misfits = List.filled_by(place_count, index => try_place(picks, place_at(index)).misfit)
  best_index = misfits.find_min_by(misfit => misfit) else panic("the map has places")
  epicenter = place_at(best_index)
  best = Source { epicenter, origin_ms: try_place(picks, epicenter).origin_ms }
  Fit { picks, best, misfits }
}

// The sum of the squared residuals, in square milliseconds, at the origin time that suits this
// place best.
pub fn Fit.misfit(self, place: Place) -> Int { @misfits[place.north * map_km + place.east] }

pub fn Fit.least_misfit(self) -> Int { @misfit(@best.epicenter) }

// A single pick fits every place exactly, so it takes two to prefer one.
pub fn Fit.estimate(self) -> Source? {
  if @picks.size >= 2 { @best } else { none }
}

fn place_at(index: Int) -> Place { Place { east: index % map_km, north: index / map_km } }

data Trial { origin_ms: Int, misfit: Int }

// Each pick implies an origin time for a quake at `place`, and their mean fits them best. So the
// search needn't try origin times one by one.
fn try_place(picks: [Pick], place: Place) -> Trial {
  if picks.is_empty() { return Trial { origin_ms: 0, misfit: 0 } }

  var sum = 0, sum_of_squares = 0
  for pick in picks {
    implied_ms = pick.time_ms() - travel_ms(place, pick.station, pick.phase)
    sum += implied_ms
    sum_of_squares += implied_ms * implied_ms
  }

  count = picks.size
  origin_ms = (2 * sum + count).floor_div(2 * count)  // The mean, to the nearest millisecond.
  Trial { origin_ms, misfit: sum_of_squares - 2 * origin_ms * sum + count * origin_ms * origin_ms }
}
