expect Settings {}.check() succeeds

expect Settings { long_window_s: 0.5 }.check() fails BadSetting {
  message: "long_window_s is 0.5, and has to be from 0.6 to 1000000",
}

expect Settings { s_speed_km_s: 6.0 }.check() fails BadSetting { .. }

expect Settings { min_stations: 1 }.check() fails BadSetting {
  message: "min_stations is 1, and has to be at least 2",
}

test "an S speed may be 0.95 times the P speed, and no more" {
  (p_speed_km_s, s_speed_km_s) = each((6.0, 5.7), (7.0, 6.65), (3.0, 2.85))
  expect Settings { p_speed_km_s, s_speed_km_s }.check() succeeds
  expect Settings { s_speed_km_s: 5.701 }.check() fails BadSetting {
    message: "s_speed_km_s is 5.701, and has to be from 0.05 to 5.7",
  }
}

// The number that an operator gets by writing this many millionths as a decimal.
fn written(millionths: Int) -> F64 { F64(millionths) / 1e6 }

test "a limit that depends on another setting is taken as it's written, and nothing past it" {
  for step in 1000..=1_000_000 by 7 {
    p_speed_km_s = written(100 * step)
    for s_speed_km_s in [written(95 * step), 0.95 * p_speed_km_s] {
      expect Settings { p_speed_km_s, s_speed_km_s }.check() succeeds
    }

    too_fast = written(95 * step + 1)
    expect Settings { p_speed_km_s, s_speed_km_s: too_fast }.check() fails BadSetting {
      message: "s_speed_km_s is {too_fast}, and has to be from 0.05 to {written(95 * step)}",
    }

    (short_window_s, long_window_s) = (written(step), written(2 * step))
    expect Settings { short_window_s, long_window_s, flat_s: long_window_s }.check() succeeds
  }
}

test "same_site_m is from 0 to 10,000" {
  expect Settings { same_site_m: each(0.0, 10_000.0) }.check() succeeds

  bad = each(-1.0, 10_001.0, F64.nan())
  expect Settings { same_site_m: bad }.check() fails BadSetting {
    message: "same_site_m is {bad}, and has to be from 0 to 10000",
  }
}

test "pick_error_s is from 0.001 to 10" {
  expect Settings { pick_error_s: each(0.001, 10.0) }.check() succeeds

  bad = each(0.0, 10.1, F64.nan())
  expect Settings { pick_error_s: bad }.check() fails BadSetting {
    message: "pick_error_s is {bad}, and has to be from 0.001 to 10",
  }
}

test "peak_window_s is from 0.1 to 10" {
  expect Settings { peak_window_s: each(0.1, 10.0) }.check() succeeds

  bad = each(0.0, 0.09, 10.1, F64.nan())
  expect Settings { peak_window_s: bad }.check() fails BadSetting {
    message: "peak_window_s is {bad}, and has to be from 0.1 to 10",
  }
}

test "a setting has to be a finite number that isn't negative" {
  bad = each(F64.nan(), F64.infinity(), -1.0)
  settings = each(
    Settings { high_pass_hz: bad },
    Settings { short_window_s: bad },
    Settings { long_window_s: bad },
    Settings { vertical_ratio: bad },
    Settings { horizontal_ratio: bad },
    Settings { flat_s: bad },
    Settings { p_speed_km_s: bad },
    Settings { s_speed_km_s: bad },
    Settings { max_range_km: bad },
    Settings { tolerance_s: bad },
    Settings { speed_error: bad },
    Settings { max_delay_s: bad },
    Settings { max_lead_s: bad },
    Settings { same_site_m: bad },
    Settings { pick_error_s: bad },
    Settings { peak_window_s: bad },
  )
  expect settings.check() fails BadSetting { .. }
}

test "a sample is overdue once it's more than max_delay_s old, whatever the clock says" {
  expect Settings {}.overdue_us(100_000_000) == 40_000_000
  expect Settings {}.overdue_us(Int.min_value()) == -farthest_us
}
