import random
import ../helpers/replay { feed }
import ../helpers/sines { expect_peaks, expect_true_peaks, record_sines, slow_p, usual_p, usual_s }
import ../helpers/synthetic { Recording, Wave, record }
import ../settings { Settings }
import ./stream { Stream }
import ./tuning { Tuning }

// Pushes the samples up to `stop`, and those from `resume` on after a gap.
fn measured(
  recording: Recording,
  stop: Int,
  resume: Int? = none,
  settings: Settings = Settings {},
) -> List<Pick> {
  var stream = Stream(Tuning(0, recording.rate_hz, settings))
  var picks = feed(edit stream, recording.block(0, 0, stop))
  if resume is some(from) {
    picks.extend(feed(edit stream, recording.block(0, from, recording.size())))
  }

  var sized = stream.take_measured()
  if stream.half_measured() is some(pick) { sized.push(pick) }
  expect sized.map(pick => pick.without_peak()) == picks and stream.take_measured() == []
  sized
}

test "each peak is the largest motion in its window, before the next pick" (seed: Int) {
  var rng = random.new(seed), time_s = 6.0
  rate_hz = [40, 67, 100, 250][rng.below(4)]
  peak_window_s = [0.1, 10.0, 0.1 + 3.0 * rng.float()][rng.below(3)]
  var waves = List<Wave>()
  for at in 0..6 {
    phase = if rng.chance(0.5) { Phase.p } else { :s }
    rise_s = [0.0, 3.0 * rng.float()][rng.below(2)]
    waves.push(Wave { phase, time_s, amplitude: 200.0 * F64(8).powi(at), rise_s })
    time_s += 0.3 + 3.0 * rng.float()
  }

  recording = record(seed, rate_hz, 32, waves)
  picks = measured(recording, 32 * rate_hz, settings: Settings { peak_window_s })
  expect picks.size >= 2
  expect_true_peaks(picks, recording, peak_window_s)
}

test "the window ends at the nearest sample, and takes that one in" {
  var recording = record_sines([usual_p(10.0)], length_s: 15)
  sample = measured(recording, 1500)[0].sample

  // This is larger than the wave, and too brief to be picked.
  recording.vertical[sample + 200] = 15_000
  (peak_window_s, is_in) = each((1.994, false), (1.996, true), (2.0, true))
  [pick] = measured(recording, 1500, settings: Settings { peak_window_s }) else panic("one wave")
  expect (pick.peak > 12_000) == is_in
}

test "a wave is measured up to the end or a gap, and not across it" {
  recording = record_sines([slow_p], length_s: 30)
  expect_peaks(measured(recording, 2100, each(none, 2101, 2150)), [96_400])
}

test "the step into a gap that was filled with one value isn't measured" {
  var recording = record_sines([usual_p(20.0)], offset: each(2e4, 1e6), length_s: 30)
  settings = Settings { flat_s: each(0.0, 0.2, 1.0) }
  from = each(2120, 2195, 2201)
  recording.vertical[from..from + 120].fill(0)
  expect_peaks(measured(recording, 3000, settings: settings), [9900])
}

test "a flat stretch stops a wave at its first sample, even on another channel" {
  whole = record_sines([slow_p], length_s: 30)
  var recording = copy whole
  from = each(2100..2105)
  recording.east[from..from + 20].fill(1)
  expect measured(recording, 3000) == measured(whole, from)
}

test "a P isn't given the size of an S that the samples stop too soon to pick" {
  recording = record_sines([usual_p(20.0), usual_s(21.2, 10.0)], length_s: 30)
  expect_peaks(measured(recording, each(2125, 2135, 2145), each(none, 2200)), [9900])
}
