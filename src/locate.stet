// The grid search. It's given the student's picks, and knows nothing else about the quake.
import ./earth { Phase, Place, map_km, travel_ms }
import ./record { Sample, Scale, sample_ms }

const place_count = map_km * map_km

// `factor` is how many times as uncertain as a good pick it is.
pub table Grade | factor: Int {
  good          | 1
  fair          | 2
  poor          | 4
}

pub table Grade.next(self) -> Grade {
  :good => :fair
  :fair => :poor
  :poor => :good
}

// A time that's divided by a factor is kept in quarters of a millisecond, so that nothing is
// rounded. Its square, and so a misfit, is then in sixteenths of a square millisecond.
pub const quarters_per_ms = 4

fn Grade.discounted(self, ms: Int) -> Int { ms * (quarters_per_ms / @factor) }

// `width` is what a column covered when the pick was marked. It has no part in a misfit.
// The search doesn't look at `is_aside`, since App doesn't give it a pick that's aside.
pub data Pick {
  station: Place,
  phase: Phase,
  sample: Sample,
  width: Scale,
  grade: Grade = :good,
  is_aside: Bool = false,
}

pub fn Pick.time_ms(self) -> Int { @sample * sample_ms }

pub fn Pick.is_for(self, station: Place, phase: Phase) -> Bool {
  @station == station and @phase == phase
}

// Where and when a quake began.
pub data Source { epicenter: Place, origin_ms: Int }

pub fn Source.arrival_ms(self, station: Place, phase: Phase) -> Int {
  @origin_ms + travel_ms(@epicenter, station, phase)
}

// How much later the pick is than the arrival that this source predicts.
pub fn Source.residual_ms(self, pick: Pick) -> Int {
  pick.time_ms() - @arrival_ms(pick.station, pick.phase)
}

// What "fits" means: the sum of the squared residuals, for a quake at this place and time, with
// each divided by its pick's factor first. It's in sixteenths of a square millisecond.
pub spec fn squared_error(picks: [Pick], epicenter: Place, origin_ms: Int) -> Int {
  picks.sum(
    pick => sixteenths(pick.grade) * (implied_origin(pick, epicenter) - origin_ms)
      * (implied_origin(pick, epicenter) - origin_ms)
  )
}

// One over the square of the factor. These are written out, so that a slip in Grade can't pass.
spec fn sixteenths(grade: Grade) -> Int {
  match grade {
    :good => 16
    :fair => 4
    :poor => 1
  }
}

// Half of the pick's width, divided by its factor, in quarters of a millisecond.
pub spec fn half_width(pick: Pick) -> Int {
  match pick.grade {
    :good => 40 * pick.width
    :fair => 20 * pick.width
    :poor => 10 * pick.width
  }
}

// Whether each pick is at most its own width from its arrival, for a quake at this place and time.
pub spec fn is_within_widths(picks: [Pick], epicenter: Place, origin_ms: Int) -> Bool {
  every pick in picks {
    (implied_origin(pick, epicenter) - origin_ms).abs() <= 20 * pick.width
  }
}

spec fn implied_origin(pick: Pick, epicenter: Place) -> Int {
  pick.sample * sample_ms - travel_ms(epicenter, pick.station, pick.phase)
}

// How well each place on the map explains some picks.
pub type Fit {
  pub readonly picks: List<Pick>,
  // If several places tie, this is one of them.
  pub readonly best: Source,
  // Of any pick, or 0 if there are none. It's kept, since judging each place on the map needs it.
  pub readonly greatest_half_width: Int,
  misfits: List<Int>,
  width_matches: List<Bool>,
}
  claim @greatest_half_width == (@picks.map(pick => half_width(pick)).max() else 0)
  claim @misfits.size == place_count and @width_matches.size == place_count
  // The best source has the least misfit of any place.
  claim @misfits[index_of(@best.epicenter)]
    == squared_error(@picks, @best.epicenter, @best.origin_ms)
  claim every misfit in @misfits { @misfits[index_of(@best.epicenter)] <= misfit }
  // No origin time makes a place fit better than its misfit says.
  claim every place: Place, origin_ms: Int {
    @misfits[index_of(place)] <= squared_error(@picks, place, origin_ms)
  }
  // Some origin time makes it fit just that well, so no place seems better than it is.
  claim every place: Place {
    any origin_ms: Int {
      @misfits[index_of(place)] == squared_error(@picks, place, origin_ms)
    }
  }
  claim every place: Place {
    @width_matches[index_of(place)]
      == any origin_ms: Int { is_within_widths(@picks, place, origin_ms) }
  }

pub fn Fit.new(take picks: List<Pick>) -> Fit uses nothing {
  claim result.picks == old picks

  misfits = List.filled_by(place_count, index => try_place(picks, place_at(index)).misfit)
  best_index = misfits.find_min_by(misfit => misfit) else panic("the map has places")
  epicenter = place_at(best_index)
  best = Source { epicenter, origin_ms: try_place(picks, epicenter).origin_ms }
  half_widths = picks.map(pick => pick.grade.discounted(pick.width * sample_ms / 2))
  width_matches = List.filled_by(place_count, index => has_common_origin(picks, place_at(index)))
  Fit { picks, best, greatest_half_width: half_widths.max() else 0, misfits, width_matches }
}

// The squared error at the origin time that suits this place best.
pub fn Fit.misfit(self, place: Place) -> Int { @misfits[index_of(place)] }

pub fn Fit.least_misfit(self) -> Int { @misfit(@best.epicenter) }

// Whether some one origin time puts every pick within its width of the arrival from this place.
pub fn Fit.matches_widths(self, place: Place) -> Bool { @width_matches[index_of(place)] }

// A single pick fits every place exactly, so it takes two to prefer one.
pub fn Fit.estimate(self) -> Source? {
  if @picks.size >= 2 { @best } else { none }
}

// How much later any pick, even one that's aside, is than the estimate predicts.
pub fn Fit.residual_ms(self, pick: Pick) -> Int? { @estimate()?.residual_ms(pick) }

// No place, at any origin time, fits the picks better than the estimate does.
pub proof fn estimate_is_best(fit: Fit, place: Place, origin_ms: Int) {
  claim if fit.estimate() is some(best) {
    squared_error(fit.picks, best.epicenter, best.origin_ms)
      <= squared_error(fit.picks, place, origin_ms)
  }
}

// With every pick good, it's the plain sum of the squared residuals that's least.
pub proof fn good_picks_weigh_alike(picks: [Pick], place: Place, origin_ms: Int) {
  require every pick in picks { pick.grade == :good }

  claim squared_error(picks, place, origin_ms)
    == 16 * picks.sum(
      pick => (implied_origin(pick, place) - origin_ms) * (implied_origin(pick, place) - origin_ms)
    )
}

fn index_of(place: Place) -> Int { place.north * map_km + place.east }

fn place_at(index: Int) -> Place { Place { east: index % map_km, north: index / map_km } }

// Each pick allows the origin times within its width of the one that it implies. This is whether
// they all allow the same one.
fn has_common_origin(picks: [Pick], place: Place) -> Bool {
  claim result == any origin_ms: Int { is_within_widths(picks, place, origin_ms) }
  claim never panics

  var earliest_ms = Int.min_value(), latest_ms = Int.max_value()
  for at, pick in picks {
    invariant every seen in picks[..at] {
      implied_origin(seen, place) - 20 * seen.width <= earliest_ms
        and latest_ms <= implied_origin(seen, place) + 20 * seen.width
    }

    invariant every ms: Int {
      if is_within_widths(picks, place, ms) { earliest_ms <= ms <= latest_ms }
    }

    implied_ms = pick.time_ms() - travel_ms(place, pick.station, pick.phase)
    earliest_ms = max(earliest_ms, implied_ms - pick.width * sample_ms)
    latest_ms = min(latest_ms, implied_ms + pick.width * sample_ms)
    if earliest_ms > latest_ms { return false }
  }

  prove is_within_widths(picks, place, earliest_ms)
  true
}

data Trial { origin_ms: Int, misfit: Int }

// Each pick implies an origin time for a quake at `place`, and their weighted mean fits them best.
// So the search needn't try origin times one by one.
fn try_place(picks: [Pick], place: Place) -> Trial {
  claim result.misfit == squared_error(picks, place, result.origin_ms)
  claim every other_ms: Int { result.misfit <= squared_error(picks, place, other_ms) }

  if picks.is_empty() { return Trial { origin_ms: 0, misfit: 0 } }

  var total = 0, sum = 0, sum_of_squares = 0
  for at, pick in picks {
    invariant total >= at
    invariant every ms: Int {
      squared_error(picks[..at], place, ms) == sum_of_squares - 2 * ms * sum + total * ms * ms
    }

    implied_ms = pick.time_ms() - travel_ms(place, pick.station, pick.phase)
    weight = pick.grade.discounted(1) * pick.grade.discounted(1)
    total += weight
    sum += weight * implied_ms
    sum_of_squares += weight * implied_ms * implied_ms
  }

  origin_ms = (2 * sum + total).floor_div(2 * total)  // The mean, to the nearest millisecond.
  prove every ms: Int { parabola(total, sum, origin_ms) <= parabola(total, sum, ms) } by {
    mean_is_least(total, sum, origin_ms, ms)
  }

  Trial { origin_ms, misfit: sum_of_squares - 2 * origin_ms * sum + total * origin_ms * origin_ms }
}

// The part of the squared error that depends on the origin time.
spec fn parabola(total: Int, sum: Int, ms: Int) -> Int { total * ms * ms - 2 * ms * sum }

proof fn mean_is_least(total: Int, sum: Int, mean: Int, other: Int) {
  require total > 0 and -total <= 2 * (total * mean - sum) <= total

  claim parabola(total, sum, mean) <= parabola(total, sum, other)

  spec step = other - mean
  spec slope = total * step + 2 * (total * mean - sum)

  // What another origin time adds to the error is a product.
  prove parabola(total, sum, other) - parabola(total, sum, mean) == step * slope

  // The two factors never differ in sign, so their product isn't negative.
  prove if step > 0 { slope >= 0 }
  prove if step < 0 { slope <= 0 }  // The same, for an earlier time.
}
