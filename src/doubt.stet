// How far a fit can be trusted. Like the fit, this follows from the picks alone.
import ./earth { Place, map_km, travel_ms }
import ./locate { Fit, Pick, Source, half_width, is_within_widths, quarters_per_ms, squared_error }
import ./record { sample_ms }

pub const min_picks = 4
pub const min_stations = 3
pub const distant_km = 10

// However well the picks agree, a good one is taken to be uncertain by this much.
pub const pick_error_ms = 300

// Picks that scatter by more than this can't all be on their arrivals.
const max_scatter_ms = 2 * pick_error_ms

// East, north and origin time.
const unknowns = 3

// Chi-squared for 95% confidence in two coordinates.
const confidence_factor = 6

const misfit_per_square_ms = quarters_per_ms * quarters_per_ms

pub type Verdict = out_of_order | too_few | conflicting | ambiguous | at_edge | p_or_s | located

pub data Assessment {
  verdict: Verdict,
  // How far from the best place the farthest one that fits is, rounded up.
  reach_km: Int,
  // For `p_or_s`, the lone picks that could be the other wave, in no particular order.
  either_wave_picks: List<Pick>,
}

pub fn assess(fit: Fit) -> Assessment uses nothing {
  // The main promise: the quake is called located just when the picks pin it down.
  claim (result.verdict is :located) == is_pinned_down(fit)

  // Any doubt that's reported is real.
  claim match result.verdict {
    :out_of_order => not every_s_follows_p(fit)
    :too_few => not has_enough_picks(fit)
    :conflicting => not picks_agree(fit)
    :ambiguous => not fits_only_within(fit, 10)
    :at_edge => not is_clear_of_edge(fit)
    :p_or_s => is_pinned_down_as_marked(fit) and not result.either_wave_picks.is_empty()
    :located => true
  }

  // An impossible pair of picks comes before every other doubt.
  claim every_s_follows_p(fit) or result.verdict is :out_of_order

  // The question of P or S is asked just when nothing else is in doubt, and of just the right
  // picks.
  claim (result.verdict is :p_or_s) == (is_pinned_down_as_marked(fit) and not is_pinned_down(fit))
  claim every pick: Pick {
    result.either_wave_picks.has(pick)
      == (result.verdict is :p_or_s and fit.picks.has(pick) and is_wave_in_doubt(fit, pick))
  }

  // No place that fits is beyond the reach, and a kilometer less would leave one out.
  claim result.reach_km >= 0 and fits_only_within(fit, result.reach_km)
  claim result.reach_km == 0 or not fits_only_within(fit, result.reach_km - 1)

  spread = spread_of(fit)
  reach_km = root_rounded_up(spread.farthest.squared_distance(fit.best.epicenter))
  if doubt_as_marked(fit, spread) is some(verdict) {
    return Assessment { verdict, reach_km, either_wave_picks: [] }
  }

  // This comes last, since each lone pick takes another search.
  either_wave_picks = fit.picks.filter(pick => could_be_other_wave(fit, pick))
  verdict: Verdict = if either_wave_picks.is_empty() { :located } else { :p_or_s }
  Assessment { verdict, reach_km, either_wave_picks }
}

// Of the places that fit, which is farthest from the best, and whether any is on the map's edge.
data Spread { farthest: Place, touches_edge: Bool }

fn spread_of(fit: Fit) -> Spread {
  claim fits(fit, result.farthest)
  claim every place: Place {
    if fits(fit, place) {
      place.squared_distance(fit.best.epicenter)
        <= result.farthest.squared_distance(fit.best.epicenter)
    }
  }

  claim result.touches_edge == not is_clear_of_edge(fit)

  best = fit.best.epicenter
  var farthest = best, touches_edge = false
  for north in 0..map_km {
    invariant touches_edge == any seen: Place {
      seen.north < north and fits(fit, seen) and not is_inland(seen)
    }

    for east in 0..map_km {
      invariant every seen: Place {
        if (seen.north < north or (seen.north == north and seen.east < east)) and fits(fit, seen) {
          seen.squared_distance(best) <= farthest.squared_distance(best)
        }
      }

      invariant touches_edge == any seen: Place {
        (seen.north < north or (seen.north == north and seen.east < east))
          and fits(fit, seen)
          and not is_inland(seen)
      }

      place = Place { east, north }
      if not is_plausible(fit, place) { continue }
      if place.squared_distance(best) > farthest.squared_distance(best) { farthest = place }
      if place.is_on_edge() { touches_edge = true }
    }
  }

  Spread { farthest, touches_edge }
}

// The first doubt that there is with each pick taken for the wave that it's marked as.
fn doubt_as_marked(fit: Fit, spread: Spread) -> Verdict? {
  if fit.picks.any(pick => is_out_of_order(fit, pick.station)) { return :out_of_order }
  if fit.picks.size < min_picks or picked_station_count(fit) < min_stations { return :too_few }
  if scatter(fit) > max_scatter_ms * max_scatter_ms { return :conflicting }
  if is_distant(fit, spread.farthest) { return :ambiguous }
  if spread.touches_edge { return :at_edge }
  none
}

// The variance that the best fit leaves unexplained, in square milliseconds.
pub fn scatter(fit: Fit) -> Int {
  fit.least_misfit() / (misfit_per_square_ms * max(fit.picks.size - unknowns, 1))
}

// How far over the best a place's sum of squares may be, and still be low enough to fit.
pub fn tolerance(fit: Fit) -> Int {
  error = max(quarters_per_ms * pick_error_ms, fit.greatest_half_width)
  confidence_factor * max(misfit_per_square_ms * scatter(fit), error * error)
}

// The greatest sum of squares that's low enough to fit.
fn max_misfit(fit: Fit) -> Int {
  claim result == sum_limit(fit)

  fit.least_misfit() + tolerance(fit)
}

// The sum of squares alone isn't enough. Picks that are each nearly a width off, some early and
// some late, can agree closely on the wrong place.
pub fn is_plausible(fit: Fit, place: Place) -> Bool {
  claim result == fits(fit, place)

  fit.misfit(place) <= max_misfit(fit) or fit.matches_widths(place)
}

// Whether the pick is so wide that it's less sure than a good pick is taken to be.
pub fn is_coarse(pick: Pick) -> Bool {
  claim result == (20 * pick.width > 600)

  pick.width * sample_ms > 2 * pick_error_ms
}

// Whether the station's S pick is at or before its P pick, which no quake could cause.
pub fn is_out_of_order(fit: Fit, station: Place) -> Bool {
  fit.picks.any(
    p => p.is_for(station, :p)
      and fit.picks.any(s => s.is_for(station, :s) and s.sample <= p.sample)
  )
}

// Whether the pick is its station's only one, and a distant place would fit by its sum if it were
// read as the other wave. The limit stays that of the picks as they were marked.
fn could_be_other_wave(fit: Fit, pick: Pick) -> Bool {
  claim result == is_wave_in_doubt(fit, pick)

  if fit.picks.count(other => other.station == pick.station) != 1 { return false }

  swapped = Pick { ..pick, phase: pick.phase.other() }
  refit = Fit(fit.picks.map(other => if other == pick { swapped } else { other }))
  limit = max_misfit(fit)
  prove refit.picks == reread(fit.picks, pick)
  for north in 0..map_km {
    invariant every seen: Place {
      if seen.north < north and is_distant(fit, seen) { refit.misfit(seen) > limit }
    }

    for east in 0..map_km {
      invariant every seen: Place {
        if (seen.north < north or (seen.north == north and seen.east < east))
            and is_distant(fit, seen) {
          refit.misfit(seen) > limit
        }
      }

      place = Place { east, north }
      if is_distant(fit, place) and refit.misfit(place) <= limit { return true }
    }
  }

  false
}

fn is_distant(fit: Fit, place: Place) -> Bool {
  place.squared_distance(fit.best.epicenter) > distant_km * distant_km
}

pub fn picked_station_count(fit: Fit) -> Int { Set.of(fit.picks.map(pick => pick.station)).size }

fn root_rounded_up(square: Int) -> Int {
  root = square.isqrt()
  if root * root < square { root + 1 } else { root }
}

// The rules in README.md, for claims to use. Their limits are written out, so that a slip in a
// constant can't loosen them. A misfit is in sixteenths of a square millisecond.
spec fn variance(fit: Fit) -> Int { fit.least_misfit() / (16 * max(fit.picks.size - 3, 1)) }

spec fn widest(fit: Fit) -> Int { fit.picks.map(pick => half_width(pick)).max() else 0 }

spec fn sum_limit(fit: Fit) -> Int {
  fit.least_misfit() + 6 * max(16 * max(variance(fit), 300 * 300), widest(fit) * widest(fit))
}

pub spec fn fits(fit: Fit, place: Place) -> Bool {
  fit.misfit(place) <= sum_limit(fit)
    or any origin_ms: Int { is_within_widths(fit.picks, place, origin_ms) }
}

spec fn has_enough_picks(fit: Fit) -> Bool {
  fit.picks.size >= 4 and Set.of(fit.picks.map(pick => pick.station)).size >= 3
}

spec fn picks_agree(fit: Fit) -> Bool { variance(fit) <= 600 * 600 }

pub spec fn fits_only_within(fit: Fit, km: Int) -> Bool {
  every place: Place {
    if fits(fit, place) { place.squared_distance(fit.best.epicenter) <= km * km }
  }
}

spec fn is_inland(place: Place) -> Bool { 0 < place.east < 199 and 0 < place.north < 199 }

spec fn is_clear_of_edge(fit: Fit) -> Bool {
  every place: Place {
    if fits(fit, place) { is_inland(place) }
  }
}

pub spec fn every_s_follows_p(fit: Fit) -> Bool {
  every p in fit.picks {
    every s in fit.picks {
      if p.station == s.station and p.phase == :p and s.phase == :s { p.sample < s.sample }
    }
  }
}

spec fn is_lone(picks: [Pick], pick: Pick) -> Bool {
  picks.count(other => other.station == pick.station) == 1
}

spec fn reread(picks: [Pick], lone: Pick) -> [Pick] {
  picks.map(pick => if pick == lone {
    Pick { ..pick, phase: if pick.phase is :p { :s } else { :p } }
  } else {
    pick
  })
}

spec fn is_wave_in_doubt(fit: Fit, pick: Pick) -> Bool {
  is_lone(fit.picks, pick) and any place: Place, origin_ms: Int {
    place.squared_distance(fit.best.epicenter) > 10 * 10
      and squared_error(reread(fit.picks, pick), place, origin_ms) <= sum_limit(fit)
  }
}

// This takes each pick for the wave that it's marked as. So it leaves out one doubt, which
// `is_pinned_down` adds: that a lone pick could be the other wave.
pub spec fn is_pinned_down_as_marked(fit: Fit) -> Bool {
  every_s_follows_p(fit)
    and has_enough_picks(fit)
    and picks_agree(fit)
    and fits_only_within(fit, 10)
    and is_clear_of_edge(fit)
}

// What LOCATED means.
pub spec fn is_pinned_down(fit: Fit) -> Bool {
  is_pinned_down_as_marked(fit) and every pick in fit.picks { not is_wave_in_doubt(fit, pick) }
}

// The quake is never pinned down while a distant place is nearly as good as the estimate: to within
// 0.3 s, or to within half of any one pick's width, divided by its factor. This doesn't go by
// `fits` or `sum_limit`, so that a slip in those can't pass.
pub proof fn distant_places_are_worse(fit: Fit, place: Place, origin_ms: Int) {
  require is_pinned_down(fit) and place.squared_distance(fit.best.epicenter) > 10 * 10

  spec excess = squared_error(fit.picks, place, origin_ms)
    - squared_error(fit.picks, fit.best.epicenter, fit.best.origin_ms)
  claim excess > 6 * 16 * 300 * 300
  claim every pick in fit.picks { excess > 6 * half_width(pick) * half_width(pick) }

  // The limit allows for the widest pick, and so for each of them.
  prove every pick in fit.picks {
    half_width(pick) * half_width(pick) <= widest(fit) * widest(fit)
  }
}

// A place that would fit if the picks had no width still does. So widths can take LOCATED away,
// but never grant it.
pub proof fn widths_only_add_doubt(fit: Fit, place: Place) {
  require fit.misfit(place) <= fit.least_misfit() + 6 * 16 * max(variance(fit), 300 * 300)

  claim fits(fit, place)
  claim if is_pinned_down(fit) {
    place.squared_distance(fit.best.epicenter) <= 10 * 10 and is_inland(place)
  }
}

// Nor can they grant it by quieting the doubt about a lone pick.
pub proof fn widths_keep_wave_in_doubt(fit: Fit, pick: Pick, place: Place, origin_ms: Int) {
  require fit.picks.has(pick) and is_lone(fit.picks, pick)
  require squared_error(reread(fit.picks, pick), place, origin_ms)
    <= fit.least_misfit() + 6 * 16 * max(variance(fit), 300 * 300)

  claim if is_pinned_down(fit) { place.squared_distance(fit.best.epicenter) <= 10 * 10 }
}

// A student who marks each arrival to within the pick's width never has the true place ruled out,
// wherever and whenever the quake was.
pub proof fn truth_fits(fit: Fit, truth: Source) {
  require every pick in fit.picks {
    (
      20 * pick.sample - truth.origin_ms - travel_ms(truth.epicenter, pick.station, pick.phase)
    ).abs() <= 20 * pick.width
  }

  claim fits(fit, truth.epicenter)
  claim if is_pinned_down(fit) {
    truth.epicenter.squared_distance(fit.best.epicenter) <= 10 * 10
  }

  prove is_within_widths(fit.picks, truth.epicenter, truth.origin_ms)
}
