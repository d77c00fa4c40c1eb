import math { tau }
import random
import ../helpers/banded { Noise }
import ../helpers/synthetic { Recording, Wave, p_wave, record, s_wave, whole }
import ../settings { Settings }

fn picks_in(recording: Recording) -> List<Pick> {
  counts = List.filled_by(recording.size(), at => {
    Counts {
      vertical: recording.vertical[at],
      north: recording.north[at],
      east: recording.east[at],
    }
  })

  tuning = Tuning(0, recording.rate_hz, Settings {})
  var detector = Detector(tuning, 0, counts[0]), picks = List<Pick>()
  for at, sample in counts {
    if detector.step(recording.time_us(at), sample) is some(pick) { picks.push(pick) }
  }

  picks
}

// Expects one pick for each wave, of its phase and within 50 ms, and no others.
fn expect_picked(waves: [Wave], seed: Int, rate_hz: Int = 100) {
  picks = picks_in(record(seed, rate_hz, 30, waves))
  expect picks.map(pick => pick.phase) == waves.map(wave => wave.phase)
  for at, pick in picks {
    expect (F64(pick.time_us) / 1e6).is_near(waves[at].time_s, 0.0501)
  }
}

test "noise and swell give no picks" { expect picks_in(record(1, 100, 300, [])) == [] }

test "a sharp P and S are picked at their first samples" {
  expect picks_in(record(1, 100, 30, [p_wave(10.0, 2000.0), s_wave(16.37, 6000.0)])) == [
    Pick { station: 0, phase: :p, sample: 1000, time_us: 10_000_000 },
    Pick { station: 0, phase: :s, sample: 1637, time_us: 16_370_000 },
  ]
}

test "small and huge earthquakes are picked at the usual sample rates" {
  amplitude = each(80.0, 1e3, 1e8)
  waves = [p_wave(10.0, amplitude), s_wave(14.0, 3.0 * amplitude)]
  expect_picked(waves, each(0..3), each(40, 100, 250))
}

test "an S wave is found less than a second behind its P" {
  expect_picked([p_wave(10.0, 500.0), s_wave(10.8, 1500.0)], each(0..5))
}

test "a second earthquake is picked between the first one's waves, and a third in their coda" {
  waves = [
    p_wave(8.0, 300.0),
    p_wave(10.0, 400.0),
    s_wave(12.0, 900.0),
    s_wave(15.0, 1200.0),
    p_wave(21.0, 900.0),
    s_wave(25.0, 2700.0),
  ]
  expect_picked(waves, each(0..5))
}

test "a wave that builds up is picked once, near its start" {
  rise_s = each(0.5, 1.0, 2.0)
  waves = [Wave { ..p_wave(10.0, 3000.0), rise_s }, Wave { ..s_wave(18.0, 9000.0), rise_s }]
  picks = picks_in(record(each(0..5), 100, 30, waves))
  expect picks.map(pick => pick.phase) == [Phase.p, :s]
  for at, pick in picks {
    expect (F64(pick.time_us) / 1e6).is_near(waves[at].time_s, 0.15)
  }
}

test "a large earthquake is picked just behind a small one that's still building up" {
  waves = [Wave { ..p_wave(10.0, 300.0), rise_s: 1.0 }, p_wave(each(11.3, 12.0), 5000.0)]
  picks = picks_in(record(each(0..5), 100, 30, waves))
  expect picks.size == 2 and (F64(picks[1].time_us) / 1e6).is_near(waves[1].time_s, 0.05)
}

// Whether a burst is picked in a P wave that grows steadily from 10 s on. It's this many times as
// large as that wave is by then. At such a high rate, the energies hardly waver by chance.
fn is_picked_in_surge(phase: Phase, age_s: Int, times: F64) -> Bool {
  surge = Wave { ..p_wave(10.0, 100_000.0), rise_s: 100.0 }
  burst = Wave { phase, time_s: 10.0 + F64(age_s), amplitude: times * 1000.0 * F64(age_s) }
  picks = picks_in(record(1, 2000, 12 + age_s, [surge, burst]))
  picks.any(pick => pick.phase == phase and (F64(pick.time_us) / 1e6).is_near(burst.time_s, 0.1))
}

test "a P has to be larger to be picked in a surge, and most of all at its start" {
  expect not is_picked_in_surge(:p, 4, 2.5) and is_picked_in_surge(:p, 4, 4.0)
  expect not is_picked_in_surge(:p, 30, 2.1) and is_picked_in_surge(:p, 30, 2.7)
}

test "an S is picked in a surge as it is anywhere" { expect is_picked_in_surge(:s, 4, 1.0) }

test "shaking that never fades stops being a surge after a minute" {
  expect not is_picked_in_surge(:p, 58, 2.2) and is_picked_in_surge(:p, 62, 2.2)
}

test "faint sideways motion is only picked while an S wave may be on its way" {
  expect_picked([p_wave(6.0, 100.0), s_wave(20.0, 35.0)], 1)
  expect picks_in(record(1, 100, 30, [s_wave(20.0, 35.0)])) == []
  expect picks_in(record(1, 100, 30, [p_wave(6.0, 100.0), s_wave(26.0, 35.0)])).size == 1
}

test "a wave that began in the warm-up isn't picked when that ends" {
  expect picks_in(record(1, 100, 30, [p_wave(each(0.0, 1.0, 4.0, 4.9), 2000.0)])) == []
}

// The picks of a 3 Hz tone that starts at 10 s, in 20 counts of noise around 8 Hz.
fn picks_of_tone(top: F64, seed: Int) -> List<Pick> {
  var rng = random.new(seed)
  noise = Noise { white: 3.0, banded: 20.0, middle_hz: 8.0, width_hz: 8.0 }.drawn(edit rng, 12, 250)
  vertical = List.filled_by(noise.size, at => {
    i32(whole(noise[at] + top * (tau * 3.0 * F64(max(at - 2500, 0)) / 250.0).sin()))
  })

  zeros = List.filled(noise.size, i32(0))
  picks_in(Recording { rate_hz: 250, vertical, north: zeros, east: zeros })
}

test "motion that's easy to foresee is only picked if it's well over the ratio" {
  seed = each(0..5)
  expect picks_of_tone(70.0, seed) == [] and picks_of_tone(160.0, seed).size == 1
}
