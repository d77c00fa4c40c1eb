// Tells a wave that's still growing from a new one. A build-up is one wave's growth since its own
// onset. A surge is a slow earthquake's, which goes on through many onsets.

import ./history { Energy, History, Mark }
import ./tuning { Tuning }

// A wave that grows steadily has at most about 7 times the energy that it had just before. This
// leaves room for noise, and still lets a large earthquake be picked just behind a small one.
const steepest_build_up = 16.0

// Whether an onset is only the wave of the last one, which had the same phase. A new wave comes
// once the last one has begun to fade, or comes with a jump. No wave is taken to grow for longer
// than the history goes back.
pub fn is_build_up(history: History, tuning: Tuning, last_onset: Int, onset: Int) -> Bool {
  if last_onset < history.first { return false }

  middle = last_onset + (onset - last_onset) / 2
  early = history.energy(last_onset, middle).total()
  late = history.energy(middle, onset).total()
  next = history.energy(onset, onset + tuning.short).total()
  early < late and next < steepest_build_up * late
}

// The motion since an onset, and the vertical energy of its first short window.
pub type Shaking { start: Mark, first_energy: F64 }

pub fn Shaking.new(history: History, tuning: Tuning, onset: Int) -> Shaking {
  first_energy = history.energy(onset, onset + tuning.short).vertical
  Shaking { start: history.mark(onset), first_energy }
}

// Whether the vertical has grown past its own start, as a sharp wave's doesn't.
pub fn Shaking.has_grown(self, lately: Energy) -> Bool { lately.vertical > @first_energy }

// This covers a slow earthquake's P and S at the default range. Without it, a machine that starts
// up slowly and keeps running would dull its station for good.
const longest_surge_s = 60

// After its first long window, a surge grows slowly, and wavers by less than this in energy. A
// higher bar would lose sharp aftershocks in it.
const steepest_wavering = 6.25

// Whether an onset is only the wavering of a surge. That's shaking which has grown, and hasn't yet
// faded.
pub fn Shaking.surges_at(self, history: History, tuning: Tuning, onset: Int) -> Bool {
  age = onset - @start.sample
  if age > longest_surge_s * tuning.rate_hz { return false }

  mean = history.energy_since(@start, onset)
  late = history.energy(max(onset - age / 2, history.first), onset)
  next = history.energy(onset, onset + tuning.short).vertical

  // At a far station, the P has faded by the time that the S starts to grow.
  is_strong = late.vertical > mean.vertical / 2.0 or late.horizontal > mean.horizontal
  steepest = if age > tuning.long { steepest_wavering } else { steepest_build_up }
  @has_grown(late) and is_strong and next < steepest * late.vertical
}
