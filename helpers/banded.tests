// Makes up recordings whose waves keep to a band of frequencies, as real ones do. Their energy
// wavers far more than that of the plain noise in synthetic.tests.

import math { pi, tau }
import random
import ../pick { Phase }
import ../report { Report }
import ../settings { Settings }
import ../station { Station }
import ./quake { Quake }
import ./replay { replayed }
import ./synthetic { Recording, whole }
import ./truth { Source, uniform }

const rate_hz = 100

// How an earthquake's waves come and go. The rise is the P wave's, and the S takes twice as long.
pub data Shape { rise_s: F64, decay_s: F64, size: F64 = 1.0 }

pub const sharp = Shape { rise_s: 0.03, decay_s: 2.0 }

// One wave at one station.
pub data Burst { station: Int, phase: Phase, time_s: F64, shape: Shape }

// Each channel's own steady noise, in counts. The first two are the rms of white noise and of a
// band. The swell is the top of each of two sines, at 0.18 and 0.22 Hz.
pub data Noise {
  white: F64 = 20.0,
  banded: F64 = 0.0,
  middle_hz: F64 = 3.0,
  width_hz: F64 = 3.0,
  swell: F64 = 0.0,
}

pub fn Noise.drawn(self, edit rng: random.Rng, length_s: Int, at_hz: Int = rate_hz) -> List<F64> {
  var values = List.filled_by(length_s * at_hz, _ => @white * rng.normal())
  if @banded > 0.0 {
    var band = Band(@middle_hz, @width_hz, at_hz)
    for edit value in values { value += @banded * band.next(edit rng) }
  }

  if @swell > 0.0 {
    for swell_hz in [0.18, 0.22] {
      (start, step) = (tau * rng.float(), tau * swell_hz / F64(at_hz))
      for at, edit value in values { value += @swell * (start + step * F64(at)).sin() }
    }
  }

  values
}

// The sharp waves of an earthquake at every station, this many times the usual size.
pub fn source_bursts(stations: [Station], source: Source, size: F64 = 1.0) -> List<Burst> {
  var bursts = List<Burst>()
  for station, to in stations {
    for phase in Phase.all {
      time_s = source.time_s + source.travel_s(to, phase, uniform)
      bursts.push(Burst { station, phase, time_s, shape: Shape { ..sharp, size } })
    }
  }

  bursts
}

// The waves of an earthquake that's 25 km under (-31.6, -71.2), at every station.
pub fn quake_bursts(network: [Station], time_s: F64, shape: Shape) -> List<Burst> {
  quake = Quake { time_s, latitude: -31.6, longitude: -71.2, depth_km: 25.0 }
  var bursts = List<Burst>()
  for station in 0..network.size {
    for phase in Phase.all {
      bursts.push(Burst { station, phase, time_s: quake.arrival_s(station, phase, network), shape })
    }
  }

  bursts
}

// What the picker makes of these waves, in 20 counts of noise.
pub fn bursts_report(
  network: [Station],
  bursts: [Burst],
  settings: Settings = Settings {},
  seed: Int = 0,
  length_s: Int = 240,
) -> Report {
  replayed(network, recorded(network.size, bursts, seed, length_s), settings)
}

// One recording for each station.
pub fn recorded(
  station_count: Int,
  bursts: [Burst],
  seed: Int,
  length_s: Int,
  noise: Noise = Noise {},
) -> List<Recording> {
  var rng = random.new(seed)
  List.filled_by(station_count, station => {
    own = bursts.filter(burst => burst.station == station)
    Recording {
      vertical: channel(edit rng, length_s, noise, own, 4000.0, 4000.0),
      north: channel(edit rng, length_s, noise, own, 1600.0, 12_000.0),
      east: channel(edit rng, length_s, noise, own, 1600.0, 12_000.0),
    }
  })
}

fn channel(
  edit rng: random.Rng,
  length_s: Int,
  noise: Noise,
  bursts: [Burst],
  p_counts: F64,
  s_counts: F64,
) -> List<i32> {
  var values = noise.drawn(edit rng, length_s)
  for burst in bursts {
    Shape { rise_s, decay_s, size } = burst.shape
    var (band, counts, full_s) = match burst.phase {
      :p => (Band(10.0, 8.0), size * p_counts, rise_s)
      :s => (Band(6.0, 5.0), size * s_counts, 2.0 * rise_s)
    }

    for index in whole((burst.time_s * F64(rate_hz)).ceil())..values.size {
      age_s = F64(index) / F64(rate_hz) - burst.time_s
      faded = counts * (-age_s / decay_s).exp()
      if faded < 1.0 { break }
      values[index] += faded * min(age_s / full_s, 1.0) * band.next(edit rng)
    }
  }

  values.map(value => i32(whole(value.round())))
}

// A resonator that's driven by noise. Its motion has an rms of 1.
type Band { gain: F64, feedback: (F64, F64), last: (F64, F64) = (0.0, 0.0) }

fn Band.new(middle_hz: F64, width_hz: F64, at_hz: Int = rate_hz) -> Band {
  radius = (-pi * width_hz / F64(at_hz)).exp()
  (near, far) = (2.0 * radius * (tau * middle_hz / F64(at_hz)).cos(), -radius * radius)
  gain = ((1.0 + far) * ((1.0 - far).powi(2) - near * near) / (1.0 - far)).sqrt()
  Band { gain, feedback: (near, far) }
}

fn Band.next(edit self, edit rng: random.Rng) -> F64 {
  motion = @gain * rng.normal() + @feedback.0 * @last.0 + @feedback.1 * @last.1
  @last = (motion, @last.0)
  motion
}
