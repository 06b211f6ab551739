// The picks of a student who zooms all the way in and makes no mistakes, for other tests to use.
import ./earth { Phase, Place }
import ./locate { Pick, Source }
import ./record { sample_ms }

pub fn pick(source: Source, station: Place, phase: Phase) -> Pick {
  Pick { station, phase, sample: source.arrival_ms(station, phase).ceil_div(sample_ms), width: 1 }
}

// P and then S at each station in turn.
pub fn picks(source: Source, stations: [Place]) -> List<Pick> {
  stations.flat_map(station => Phase.all.map(phase => pick(source, station, phase)))
}
