// Makes up waves whose sizes are known, and works out peaks slowly from the recording itself.

import math { pi, tau }
import random
import ../pick { Pick }
import ./networks { four }
import ./synthetic { Recording, whole }

// A sine that grows evenly to its tops, and then falls evenly to nothing in 3 s.
pub data Sine {
  time_s: F64,
  vertical: F64 = 0.0,
  north: F64 = 0.0,
  east: F64 = 0.0,
  rise_s: F64 = 0.5,
  hz: F64 = 10.0,
}

pub fn usual_p(time_s: F64, times: F64 = 1.0) -> Sine { Sine { time_s, vertical: times * 1e4 } }

pub fn usual_s(time_s: F64, times: F64 = 1.0) -> Sine {
  Sine { time_s, vertical: times * 2e4, north: times * 3e4, east: times * 4e4 }
}

pub const slow_p = Sine { time_s: 20.0, vertical: 400_000.0, rise_s: 4.0 }

fn Sine.share_at(self, time_s: F64) -> F64 {
  age_s = time_s - @time_s
  size = min(age_s / @rise_s, 1.0 - (age_s - @rise_s) / 3.0)
  if size > 0.0 { size * (tau * @hz * age_s).sin() } else { 0.0 }
}

// At 100 samples a second, in 20 counts of noise. The swell is at 0.1 Hz.
pub fn record_sines(
  sines: [Sine],
  seed: Int = 0,
  offset: F64 = 0.0,
  swell: F64 = 0.0,
  length_s: Int = 60,
) -> Recording {
  var rng = random.new(seed), recording = Recording { vertical: [], north: [], east: [] }
  for sample in 0..100 * length_s {
    time_s = F64(sample) / 100.0
    ground = offset + swell * (tau * 0.1 * time_s).sin()
    vertical = ground + sines.sum(sine => sine.vertical * sine.share_at(time_s))
    north = ground + sines.sum(sine => sine.north * sine.share_at(time_s))
    east = ground + sines.sum(sine => sine.east * sine.share_at(time_s))
    recording.vertical.push(i32(whole(vertical + 20.0 * rng.normal())))
    recording.north.push(i32(whole(north + 20.0 * rng.normal())))
    recording.east.push(i32(whole(east + 20.0 * rng.normal())))
  }

  recording
}

// From 30 km under (-31.6, -71.2), straight through a round Earth. A flat one would move the sines
// by part of a sample, which changes their largest samples by up to 5%.
fn range_km(station: Int) -> F64 {
  (from, to) = (F64(-31.6).to_radians(), four[station].latitude_deg.to_radians())
  across = (four[station].longitude_deg + 71.2).to_radians()
  cos = from.sin() * to.sin() + from.cos() * to.cos() * across.cos()
  (6371.0 * 6371.0 + 6341.0 * 6341.0 - 2.0 * 6371.0 * 6341.0 * cos).sqrt()
}

// An earthquake at 20 s, as the four record it. The waves are the usual ones at station 0, and 2, 3
// and 4 times as large at the others.
pub fn sine_quake(seed: Int = 0) -> List<Recording> {
  List.filled_by(4, station => {
    p = usual_p(20.0 + range_km(station) / 6.0, F64(station + 1))
    s = usual_s(20.0 + range_km(station) / 3.5, F64(station + 1))
    record_sines([p, s], 4 * seed + station)
  })
}

// Each peak has to be within 3% of its number.
pub fn expect_peaks(picks: [Pick], peaks: [Int]) {
  expect picks.size == peaks.size
  for at, pick in picks {
    expect F64(pick.peak).is_near(F64(peaks[at]), 0.03 * F64(peaks[at]))
  }
}

// A Butterworth high-pass at 2 Hz, in the Audio EQ Cookbook's form and not the library's.
fn high_passed(counts: [i32], rate_hz: Int) -> List<F64> {
  angle = 2.0 * pi * 2.0 / F64(rate_hz)
  (cos, alpha) = (angle.cos(), angle.sin() / F64(2).sqrt())
  inputs = [0.0, 0.0] + counts.map(count => F64(count) - F64(counts[0]))
  var outputs: List<F64> = [0.0, 0.0]
  for at in 2..inputs.size {
    fed = (1.0 + cos) / 2.0 * (inputs[at] - 2.0 * inputs[at - 1] + inputs[at - 2])
    fed_back = 2.0 * cos * outputs[at - 1] - (1.0 - alpha) * outputs[at - 2]
    outputs.push((fed + fed_back) / (1.0 + alpha))
  }

  outputs.split_off(2)
}

// Checks the peaks of all the picks in a recording with no gap, against the rule as it's worded.
pub fn expect_true_peaks(picks: [Pick], recording: Recording, window_s: F64) {
  rate_hz = recording.rate_hz
  vertical = high_passed(recording.vertical, rate_hz)
  (north, east) = (high_passed(recording.north, rate_hz), high_passed(recording.east, rate_hz))
  for pick in picks {
    var peak = 0.0
    for sample in pick.sample..=pick.sample + whole((window_s * F64(rate_hz)).round()) {
      if sample == vertical.size { break }
      if sample > pick.sample and picks.any(other => other.sample == sample) { break }

      motion = if pick.phase == :p {
        vertical[sample].abs()
      } else {
        north[sample].hypot(east[sample])
      }

      peak = max(peak, motion)
    }

    // The library keeps each channel to a sixteenth of a count, and then rounds.
    expect F64(pick.peak).is_near(peak, 0.6)
  }
}
