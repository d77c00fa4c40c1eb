// A seismometer in the network.

import ./settings { BadSetting, Settings, check_range }

pub data Station {
  // Degrees north and east, so both are negative in Chile.
  latitude_deg: F64,
  longitude_deg: F64,
  elevation_m: F64,
  // Samples per second, on each of its channels.
  rate_hz: Int,
}

// Above this, times in whole microseconds would be too coarse to show one missing sample.
const highest_rate_hz = 100_000.0

// With fewer samples than this in the short window, plain noise is often loud enough to be picked.
pub const fewest_short_samples = 12.0

// `number` is for the message, and the settings have to have been checked.
pub fn Station.check(self, number: Int, settings: Settings) fails BadSetting {
  check_range("station {number}'s latitude_deg", @latitude_deg, -90.0, 90.0)
  check_range("station {number}'s longitude_deg", @longitude_deg, -180.0, 360.0)
  check_range("station {number}'s elevation_m", @elevation_m, -15_000.0, 9000.0)

  // A window of 12.0 / 47.0 seconds mustn't ask for 48 Hz, just because the division was rounded.
  window_rate_hz = fewest_short_samples / settings.short_window_s - 1e-9

  // The filter also has to leave a band to listen in.
  lowest_rate_hz = max(4.0 * settings.high_pass_hz, window_rate_hz).ceil()
  check_range("station {number}'s rate_hz", F64(@rate_hz), lowest_rate_hz, highest_rate_hz)
}
