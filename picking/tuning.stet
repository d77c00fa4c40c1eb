// The settings for one station, with spans of time counted in its samples.

import ../settings { Settings, ticks }

pub data Tuning {
  station: Int,
  rate_hz: Int where it > 0,
  settings: Settings,
  short: Size,
  long: Size,
  flat: Size,
  longest_lag: Size,
  peak_window: Size,
}

// Live channels do repeat a value now and then, so fewer equal samples than this say nothing.
const fewest_flat_samples = 8

pub fn Tuning.new(station: Int, rate_hz: Int, settings: Settings) -> Tuning {
  Tuning {
    station,
    rate_hz,
    settings,
    short: ticks(settings.short_window_s, rate_hz),
    long: ticks(settings.long_window_s, rate_hz),
    flat: max(ticks(settings.flat_s, rate_hz), fewest_flat_samples),
    longest_lag: ticks(settings.longest_lag_s(), rate_hz),
    peak_window: ticks(settings.peak_window_s, rate_hz),
  }
}

// How long a trigger waits before it's picked. That shows enough of the wave to place its onset,
// and shows whether it was only the step into a flat stretch.
pub fn Tuning.confirmation(self) -> Int { max(@short, @flat) }

// How far before its trigger an onset may be.
pub fn Tuning.reach(self) -> Int { 2 * @short }

// No pick or flat stretch that's still to be found starts more than this many samples back.
pub fn Tuning.hindsight(self) -> Int { @reach() + @confirmation() }

// The samples that have to be kept, for the two windows and for refining an onset.
pub fn Tuning.memory(self) -> Int { max(@long + @short, 2 * @reach() + @confirmation() + 1) }
