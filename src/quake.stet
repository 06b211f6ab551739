// Invents a quake, and what the stations record of it.
import random { Rng }
import ./earth { Phase, Place, map_km, travel_ms }
import ./locate { Source }
import ./network { Network }
import ./waveform { Trace }

// These keep the last S wave within the record, and leave some noise before the first P wave.
const margin_km = 25
const earliest_origin_ms = 2000
const latest_origin_ms = 10_000

pub type QuakeNumber = Int where it >= 1

pub fn after(number: QuakeNumber) -> QuakeNumber {
  if number == Int.max_value() { 1 } else { number + 1 }
}

pub data Quake { source: Source, stations: Network, traces: List<Trace> }
  where traces.size == network.station_count

// The same number always gives the same quake.
pub fn Quake.new(number: QuakeNumber) -> Quake {
  // Every arrival is on its trace, with 2 s of the record before it and 5 s after.
  claim every station in result.stations {
    every phase: Phase { 2000 <= result.source.arrival_ms(station, phase) <= 75_000 }
  }

  var rng = random.new(number)
  stations = network.invent(edit rng)
  source = Source {
    epicenter: Place {
      east: rng.between(margin_km, map_km - 1 - margin_km),
      north: rng.between(margin_km, map_km - 1 - margin_km),
    },
    origin_ms: rng.between(earliest_origin_ms, latest_origin_ms),
  }

  Quake { source, stations, traces: stations.map(station => trace_at(edit rng, source, station)) }
}

fn trace_at(edit rng: Rng, source: Source, station: Place) -> Trace {
  // The waves are made for the times that the reveal gives.
  claim before waveform.invent(_, p_ms, s_ms) {
    p_ms == source.origin_ms + travel_ms(source.epicenter, station, :p)
      and s_ms == source.origin_ms + travel_ms(source.epicenter, station, :s)
  }

  waveform.invent(edit rng, source.arrival_ms(station, :p), source.arrival_ms(station, :s))
}
