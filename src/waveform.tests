import random

type Onset = Int where 100 <= it <= 1000
type Lag = Int where 250 <= it <= 900

// The first half of a record without its noise. The same seed gives the same noise, so that's
// what is left when a record whose waves come 40 s later is taken away.
fn waves_alone(seed: Int, p_ms: Int, s_ms: Int) -> List<Int> {
  var rng = random.new(seed), twin = random.new(seed)
  trace = invent(edit rng, p_ms, s_ms)
  noise = invent(edit twin, p_ms + 40_000, s_ms + 40_000)
  List.filled_by(2000, sample => (trace[sample] - noise[sample]).abs())
}

test "each wave begins on the first sample after its onset" (seed: Int, p: Onset, lag: Lag) {
  s = p + lag
  waves = waves_alone(seed, 20 * p + 1, 20 * s + 1)
  expect waves[..=p].all(size => size == 0) and waves[p + 1] >= 200

  // The P wave's tail has nearly died away by then.
  expect waves[s - 25..=s].all(size => size <= 40) and waves[s + 1] >= 150
}
