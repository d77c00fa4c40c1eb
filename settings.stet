// The numbers that a network's operator may tune, and the values that each may have.

import ./pick { Phase }

pub data Settings {
  // Motion slower than this is filtered out.
  high_pass_hz: F64 = 2.0,
  // The window for short-term energy. It has to hold at least 12 samples of every station.
  short_window_s: F64 = 0.3,
  // The window for long-term energy. After a start or a gap, nothing is picked for this long.
  long_window_s: F64 = 5.0,
  // How many times its long-term energy the vertical motion has to reach for a pick.
  vertical_ratio: F64 = 4.0,
  // The same for horizontal motion, which is watched while an S wave may follow a P.
  horizontal_ratio: F64 = 3.0,
  // A channel that holds one value for this long has stopped recording, as in a gap full of zeros.
  flat_s: F64 = 0.2,
  p_speed_km_s: F64 = 6.0,
  s_speed_km_s: F64 = 3.5,
  // The farthest that a station can be from an earthquake, in a straight line, and be in its event.
  max_range_km: F64 = 150.0,
  // How far a pick may be from the time that a source predicts for it.
  tolerance_s: F64 = 0.5,
  // The fraction by which the real speeds may differ. It widens the tolerance for later picks.
  speed_error: F64 = 0.03,
  // An event needs a P pick from this many sites. It can't be less than 2.
  min_stations: Int = 3,
  // An event needs this many sites where one station has both a P and an S pick.
  min_pairs: Int = 2,
  // An event needs this many picks, counting at most one P and one S from each site. Some source
  // can be found for almost any four.
  min_picks: Int = 6,
  // How long to wait for a slow or silent station. Picks that come later are left unmatched.
  max_delay_s: F64 = 60.0,
  // How far a station's clock may be ahead of the caller's before its blocks are refused.
  max_lead_s: F64 = 60.0,
  // Stations at most this far apart on the map share a site, as do those in a chain of such steps.
  same_site_m: F64 = 100.0,
  // The rms by which picks are taken to be off, unless an event's residuals show more. It only sets
  // the size of a location's errors.
  pick_error_s: F64 = 0.1,
  // How long after its pick a wave is measured for its peak, from 0.1 to 10.
  peak_window_s: F64 = 2.0,
}

// Says which setting, or which of a station's or a layer's numbers, is wrong, and what it may be.
pub data BadSetting { message: Text }

// About 11 days. It keeps every span of time far inside what an Int can count in microseconds.
const longest_s = 1e6

pub fn Settings.check(self) fails BadSetting {
  check_range("high_pass_hz", @high_pass_hz, 0.01, 10_000.0)
  check_range("short_window_s", @short_window_s, 0.0001, longest_s)
  check_range("long_window_s", @long_window_s, 2.0 * @short_window_s, longest_s)
  check_range("vertical_ratio", @vertical_ratio, 1.1, 1e12)
  check_range("horizontal_ratio", @horizontal_ratio, 1.1, 1e12)
  check_range("flat_s", @flat_s, 0.0, @long_window_s)
  check_speeds("", @p_speed_km_s, @s_speed_km_s)
  check_range("max_range_km", @max_range_km, 0.001, 20_000.0)
  check_range("tolerance_s", @tolerance_s, 0.001, longest_s)
  check_range("speed_error", @speed_error, 0.0, 0.5)
  check_count("min_stations", @min_stations, 2)
  check_count("min_pairs", @min_pairs, 0)
  check_count("min_picks", @min_picks, 2)
  check_range("max_delay_s", @max_delay_s, 0.0, longest_s)
  check_range("max_lead_s", @max_lead_s, 0.0, longest_s)
  check_range("same_site_m", @same_site_m, 0.0, 10_000.0)
  check_range("pick_error_s", @pick_error_s, 0.001, 10.0)
  check_range("peak_window_s", @peak_window_s, 0.1, 10.0)
}

// `whose` goes before each speed's name in the message.
pub fn check_speeds(whose: Str, p_speed_km_s: F64, s_speed_km_s: F64) fails BadSetting {
  check_range("{whose}p_speed_km_s", p_speed_km_s, 0.1, 100.0)

  // The product is rounded, so 0.95 times 6 is a little under 5.7.
  fastest_km_s = 0.95 * p_speed_km_s
  if not (0.05 <= s_speed_km_s <= fastest_km_s + 1e-12) {
    as_written = (fastest_km_s * 1e12).round() / 1e12
    fail out_of_range("{whose}s_speed_km_s", s_speed_km_s, 0.05, as_written)
  }
}

fn check_count(name: Str, value: Int, low: Int) fails BadSetting {
  if value < low {
    fail BadSetting { message: "{name} is {value}, and has to be at least {low}" }
  }
}

pub fn check_range(name: Str, value: F64, low: F64, high: F64) fails BadSetting {
  if not (low <= value <= high) { fail out_of_range(name, value, low, high) }
}

fn out_of_range(name: Str, value: F64, low: F64, high: F64) -> BadSetting {
  BadSetting { message: "{name} is {value}, and has to be from {low} to {high}" }
}

pub fn Settings.speed_km_s(self, phase: Phase) -> F64 {
  match phase {
    :p => @p_speed_km_s
    :s => @s_speed_km_s
  }
}

// About 36,000 years. Any two times within this of 1970 can be added or subtracted.
pub const farthest_us = 1 << 60

// A sample from before this time is late if it hasn't been pushed yet. Every wait for data goes by
// it. No sample is earlier than `-farthest_us`, so it needn't go back any further.
pub fn Settings.overdue_us(self, now_us: Int) -> Int {
  delay_us = microseconds(@max_delay_s)
  max(now_us, delay_us - farthest_us) - delay_us
}

// How far the S wave is behind the P wave at the greatest range.
pub fn Settings.longest_lag_s(self) -> F64 {
  @max_range_km / @s_speed_km_s - @max_range_km / @p_speed_km_s
}

// The count is how many ticks the span has, to the nearest one.
pub spec fn is_tick_count(count: Size, span_s: F64, rate_hz: Int) -> Bool {
  F64(count) == (span_s * F64(rate_hz)).round()
}

// Counts the ticks of a clock in a span of time that comes from checked settings.
pub fn ticks(span_s: F64, rate_hz: Int) -> Size {
  claim is_tick_count(result, span_s, rate_hz)

  count = (span_s * F64(rate_hz)).round().to_int(0, 1 << 50)
  count else panic("the settings were checked")
}

pub fn microseconds(span_s: F64) -> Size { ticks(span_s, 1_000_000) }
