// Makes up ground motion whose arrivals are known.

import math { tau }
import random
import ../pick { Phase }
import ../quakepick { Block }

// A wave's time counts from the start of its recording. It takes `rise_s` to build up to its
// amplitude, which is in counts.
pub data Wave { phase: Phase, time_s: F64, amplitude: F64, rise_s: F64 = 0.0 }

// In microseconds.
pub const second = 1_000_000

// One station's motion, from time 0 on.
pub data Recording { rate_hz: Int = 100, vertical: List<i32>, north: List<i32>, east: List<i32> }

pub fn Recording.size(self) -> Int { @vertical.size }

pub fn Recording.time_us(self, sample: Int) -> Int { sample * second / @rate_hz }

// The samples in `from..to`. They have their own times, unless they're given another start.
pub fn Recording.block(self, station: Int, from: Int, to: Int, start_us: Int? = none) -> Block {
  Block {
    station,
    start_us: start_us else @time_us(from),
    vertical: @vertical[from..to],
    north: @north[from..to],
    east: @east[from..to],
  }
}

// Noise of 10 counts, on an offset and an ocean swell that are far larger, with the waves added.
pub fn record(seed: Int, rate_hz: Int, length_s: Int, waves: [Wave]) -> Recording {
  var rng = random.new(seed)
  size = length_s * rate_hz
  Recording {
    rate_hz,
    vertical: channel(edit rng, rate_hz, size, waves, 1.0, 0.35),
    north: channel(edit rng, rate_hz, size, waves, 0.4, 1.0),
    east: channel(edit rng, rate_hz, size, waves, 0.3, 0.8),
  }
}

fn channel(
  edit rng: random.Rng,
  rate_hz: Int,
  size: Int,
  waves: [Wave],
  p_share: F64,
  s_share: F64,
) -> List<i32> {
  offset = 20_000.0 * rng.normal()
  swell_phase = tau * rng.float()
  var values = List.filled_by(size, index => {
    swell = 300.0 * (swell_phase + tau * 0.15 * F64(index) / F64(rate_hz)).sin()
    offset + swell + 10.0 * rng.normal()
  })

  // A wave is a burst of noise that builds up and then dies away.
  for wave in waves {
    (share, decay_s) = if wave.phase == :p { (p_share, 1.0) } else { (s_share, 1.5) }
    fading = (-1.0 / (decay_s * F64(rate_hz))).exp()
    var amplitude = wave.amplitude * share, index = whole((wave.time_s * F64(rate_hz)).round())
    rising = whole((wave.rise_s * F64(rate_hz)).round())
    for step in 0..min(rising, size - index) {
      values[index] += amplitude * F64(step + 1) / F64(rising) * rng.normal()
      index += 1
    }

    while index < size and amplitude > 1.0 {
      values[index] += amplitude * rng.normal()
      amplitude *= fading
      index += 1
    }
  }

  values.map(value => i32(whole(value)))
}

pub fn whole(value: F64) -> Int { value.to_int() else panic("made-up values are finite") }

pub fn p_wave(time_s: F64, amplitude: F64) -> Wave { Wave { phase: :p, time_s, amplitude } }
pub fn s_wave(time_s: F64, amplitude: F64) -> Wave { Wave { phase: :s, time_s, amplitude } }
