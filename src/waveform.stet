// Invents what a station records: noise, a sharp P wave, and then a larger and slower S wave.
import math { tau }
import random { Rng }
import ./record { sample_count, sample_ms }

pub const full_scale = 1000

// As a share of full scale. It's under half a dot in the shortest lane that the screen draws, so a
// P wave stands out even there.
const max_noise = 0.16

pub type Amplitude = Int where -full_scale <= it <= full_scale

// A whole record, scaled so that its largest swing is near `full_scale`.
pub type Trace = List<Amplitude> where it.size == sample_count

// One arrival: a pulse that soon rings down, and a long, weak tail of scattered waves.
data Wave {
  onset_ms: Int,
  // Negative if the ground first moves down.
  strength: F64,
  hertz: F64,
  ring_seconds: F64,
  tail_seconds: F64,
}

fn Wave.motion(self, time_ms: Int) -> F64 {
  if time_ms < @onset_ms { return 0.0 }
  seconds = F64(time_ms - @onset_ms) / 1000.0
  angle = tau * @hertz * seconds
  pulse = angle.sin() * (-seconds / @ring_seconds).exp()

  // Frequencies that don't divide one another beat irregularly, as scattered waves do.
  scattered = (0.83 * angle).sin() + (1.19 * angle).sin() + (0.47 * angle).sin()
  @strength * (pulse + 0.11 * scattered * (-seconds / @tail_seconds).exp())
}

fn uniform(edit rng: Rng, low: F64, high: F64) -> F64 { low + (high - low) * rng.float() }

fn polarity(edit rng: Rng) -> F64 {
  if rng.chance(0.5) { 1.0 } else { -1.0 }
}

// From -1 to 1: a hiss that comes in gusts, on the slow swell that oceans raise in the ground.
fn background_noise(edit rng: Rng) -> List<F64> {
  gust_hertz = uniform(edit rng, 0.25, 0.45)
  swell_hertz = uniform(edit rng, 0.12, 0.2)
  start_seconds = uniform(edit rng, 0.0, 100.0)
  var hiss = 0.0
  List.filled_by(sample_count, sample => {
    seconds = start_seconds + F64(sample * sample_ms) / 1000.0
    hiss = 0.2 * hiss + 0.8 * uniform(edit rng, -1.0, 1.0)
    gust = 0.75 + 0.25 * (tau * gust_hertz * seconds).sin()
    0.75 * gust * hiss + 0.25 * (tau * swell_hertz * seconds).sin()
  })
}

pub fn invent(edit rng: Rng, p_onset_ms: Int, s_onset_ms: Int) -> Trace {
  // A longer path stretches the waves out, and leaves them weaker against the noise.
  lag_seconds = F64(s_onset_ms - p_onset_ms) / 1000.0
  p = Wave {
    onset_ms: p_onset_ms,
    strength: polarity(edit rng) * uniform(edit rng, 0.62, 0.75),
    hertz: uniform(edit rng, 4.5, 6.0),
    ring_seconds: 0.3 + 0.04 * lag_seconds,
    tail_seconds: 0.45 * lag_seconds,
  }

  s = Wave {
    onset_ms: s_onset_ms,
    strength: polarity(edit rng),
    hertz: uniform(edit rng, 2.0, 3.0),
    ring_seconds: 1.2 + 0.08 * lag_seconds,
    tail_seconds: 5.0 + 0.2 * lag_seconds,
  }

  waves = List.filled_by(
    sample_count,
    sample => p.motion(sample * sample_ms) + s.motion(sample * sample_ms),
  )
  peak = waves.map(motion => motion.abs()).max() else panic("a record has samples")
  noise_level = max_noise * (0.8 + 0.2 * lag_seconds / (lag_seconds + 5.0))

  noise = background_noise(edit rng)
  List.filled_by(sample_count, sample => {
    total = (1.0 - max_noise) * waves[sample] / peak + noise_level * noise[sample]
    (total * F64(full_scale)).round().to_int(-full_scale, full_scale)
      else panic("the waves leave room for the noise")
  })
}
