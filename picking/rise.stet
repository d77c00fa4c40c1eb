// Compares short-term with long-term energy, to say whether a wave may have begun.

import ../station { fewest_short_samples }
import ./history { Direction, Energy, History }
import ./onset { rounding_noise }
import ./surprise { surprise }
import ./tuning { Tuning }

// The long window is `from..split`, and the short one goes on from there to the newest sample.
pub type Windows {
  history: read History,
  from: Int,
  pub readonly split: Int,
  pub readonly long_term: Energy,
  short_term: Energy,
  // How many times the ratio a rise has to be.
  caution: F64,
}

// The long window never reaches back past the latest onset. It's none until that leaves it as long
// as the short one.
pub fn latest_windows(history: History, tuning: Tuning, last_onset: Int) -> Windows? {
  split = history.end() - tuning.short
  from = max(last_onset, split - tuning.long)
  if split - from < tuning.short { return none }

  // A long window that an onset has cut short is a rougher measure, so it asks for up to twice the
  // rise.
  caution = if from == last_onset { 1.0 + F64(tuning.short) / F64(split - from) } else { 1.0 }
  (long_term, short_term) = (history.energy(from, split), history.energy(split, history.end()))
  Windows { history, from, split, long_term, short_term, caution }
}

// Steady noise hardly ever rises by this many times the ratio, even in a narrow band. So a clear
// wave is picked however easy its motion was to foresee.
const surest_rise = 4.0

// A rise that's over the ratio, and no surer than that, also has to be a surprise, unless a gentle
// one will do.
pub fn Windows.show_rise(
  self,
  direction: Direction,
  ratio: F64,
  may_be_gentle: Bool = false,
) -> Bool {
  short_term = @short_term.along(direction)
  bar = @caution * ratio * (@long_term.along(direction) + rounding_noise)
  short_term > bar
    and (may_be_gentle or short_term > surest_rise * bar or @show_surprise(direction, ratio))
}

// More samples waver less by chance, but only down to this share, since two that are close together
// foresee less of a slow swing.
const least_wavering = 2.0 / 3.0

// Whether the unforeseen part of the motion has risen too. In the shortest window that's allowed,
// it takes the whole ratio.
fn Windows.show_surprise(self, direction: Direction, ratio: F64) -> Bool {
  wavering = max((fewest_short_samples / F64(@history.end() - @split)).sqrt(), least_wavering)
  surprise(@history, @from, @split, direction) > 1.0 + (ratio - 1.0) * wavering
}
