// What the library marks in a station's motion.

// P is the first wave, which mostly moves the ground up and down. S is the slower, sideways one.
pub type Phase = p | s

// The arrival of a wave at a station.
pub data Pick {
  // The station's position in the list that the picker was made with.
  station: Int,
  phase: Phase,
  // The wave's first sample. A station's samples are numbered from 0, in the order they were
  // accepted, so a gap uses up no numbers.
  sample: Int,
  // That sample's time, in microseconds since 1970.
  time_us: Int,
  // The largest high-passed motion of the wave, in whole counts: vertical for a P, and the two
  // horizontals together for an S. It covers `peak_window_s` from the pick on, and stops short of
  // the station's next pick or a gap.
  peak: Int = 0,
}

// The pick as it's made, grouped and located. It's only given its peak on its way out.
pub fn Pick.without_peak(self) -> Pick { Pick { ..self, peak: 0 } }

pub spec fn Pick.repeats(self, other: Pick) -> Bool {
  @station == other.station and @phase == other.phase
}

// Negative if the other pick is the later one.
pub fn Pick.seconds_after(self, other: Pick) -> F64 { F64(@time_us - other.time_us) / 1e6 }

pub fn of_phase(picks: [Pick], phase: Phase) -> List<Pick> {
  picks.filter(pick => pick.phase == phase)
}
