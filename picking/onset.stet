// Finds the exact sample at which a wave began, and which kind of wave it is.

import ../pick { Phase }
import ./history { Energy, History }

// Rounding to whole counts adds this much energy to any signal. It keeps a dead channel's logarithm
// finite, and a flicker of one count from looking like an infinite rise.
pub const rounding_noise = 1.0 / 12.0

// Returns the sample in `earliest..=latest` that best splits `from..to` into two stretches of
// steady energy, by Akaike's information criterion.
pub fn refine(history: History, from: Int, earliest: Int, latest: Int, to: Int) -> Int {
  require from < earliest <= latest < to
  claim earliest <= result <= latest

  var best = earliest, lowest = F64.infinity()
  for split in earliest..=latest {
    criterion = misfit(history, from, split) + misfit(history, split, to)
    if criterion < lowest { (best, lowest) = (split, criterion) }
  }

  best
}

// Twice the negative log-likelihood of a stretch as steady noise on three channels, less a
// constant.
fn misfit(history: History, from: Int, to: Int) -> F64 {
  energy = history.energy(from, to)
  vertical = (energy.vertical + rounding_noise).ln()
  horizontal = (energy.horizontal + rounding_noise).ln()
  F64(to - from) * (vertical + 2.0 * horizontal)
}

// Goes by the energy that the wave added, since an earlier wave may still be shaking the ground.
pub fn phase_of(before: Energy, after: Energy) -> Phase {
  if after.horizontal - before.horizontal > after.vertical - before.vertical { :s } else { :p }
}

// Whether horizontal energy grows by over 4 times as large a factor as vertical. A P doesn't do
// that, however it grows. But its S can add less energy sideways than the vertical gains, if the
// two are in step there or the P is still growing.
pub fn turns_sideways(before: Energy, after: Energy) -> Bool {
  vertical = (after.vertical + rounding_noise) / (before.vertical + rounding_noise)
  horizontal = (after.horizontal + rounding_noise) / (before.horizontal + rounding_noise)
  horizontal > 4.0 * vertical
}
