// How large the picks of made-up waves are said to be.

import random
import ../grouping/grouper { Report }
import ../helpers/networks { four }
import ../helpers/sines { Sine, expect_peaks, record_sines, slow_p, usual_p, usual_s }
import ../helpers/synthetic { Recording }
import ../pick { Phase }
import ../quakepick { Block, Picker }
import ../settings { Settings }

// From 30 km under (-31.6, -71.2), straight through a round Earth. A flat one would move the sines
// by part of a sample, which changes their largest samples by up to 5%.
fn range_km(station: Int) -> F64 {
  (from, to) = (F64(-31.6).to_radians(), four[station].latitude_deg.to_radians())
  across = (four[station].longitude_deg + 71.2).to_radians()
  cos = from.sin() * to.sin() + from.cos() * to.cos() * across.cos()
  (6371.0 * 6371.0 + 6341.0 * 6341.0 - 2.0 * 6371.0 * 6341.0 * cos).sqrt()
}

// The waves are the usual ones at station 0, and 2, 3 and 4 times as large at the others.
pub fn earthquake(seed: Int = 0) -> List<Recording> {
  List.filled_by(4, station => {
    p = usual_p(20.0 + range_km(station) / 6.0, F64(station + 1))
    s = usual_s(20.0 + range_km(station) / 3.5, F64(station + 1))
    record_sines([p, s], 4 * seed + station)
  })
}

pub fn report_of(recordings: [Recording], settings: Settings = Settings {}) -> Report {
  var picker = Picker(four[..recordings.size], settings)
  for station, recording in recordings {
    Recording { vertical, north, east } = recording
    _ = picker.push(Block { station, start_us: 0, vertical, north, east }, 60_000_000)
  }

  picker.finish()
}

fn expect_p_and_s(recording: Recording, peaks: [Int]) {
  picks = report_of([recording]).unmatched
  expect picks.map(pick => pick.phase) == [Phase.p, :s]
  expect_peaks(picks, peaks)
}

test "a P's peak is the top of its vertical motion" {
  picks = report_of([record_sines([usual_p(20.0)], each(0..5))]).unmatched
  expect picks.map(pick => pick.phase) == [Phase.p]
  expect_peaks(picks, [9900])
}

test "an S's peak is that of its two horizontals together" {
  expect_p_and_s(record_sines([usual_p(20.0), usual_s(26.0)], each(0..5)), [9900, 49_500])
}

test "an offset and the swell don't count" {
  recording = record_sines([usual_p(20.0), usual_s(26.0)], each(0..5), 1e6, 5000.0)
  expect_p_and_s(recording, [9900, 49_500])
}

test "a near station's P isn't given the size of its S" {
  expect_p_and_s(record_sines([usual_p(20.0), usual_s(21.2)], each(0..5)), [9900, 49_500])
}

test "an S that comes as its P tops out is picked at its start, and the P has its own peak" {
  sample = each(2055..=2120)
  s = usual_s(F64(sample) / 100.0, each(1.0, 0.5))
  picks = report_of([record_sines([usual_p(20.0), s], sample)]).unmatched
  expect picks.map(pick => pick.phase) == [Phase.p, :s]
  expect (picks[0].peak - 9900).abs() <= 495 and (picks[1].sample - sample).abs() <= 5
}

test "however a P and its S line up, the S is picked at its start and isn't in the P's peak" {
  seed = each(0..300)
  var rng = random.new(seed)
  (hz, rise_s) = (5.0 + 10.0 * rng.float(), 0.1 + 0.9 * rng.float())
  p = Sine { ..usual_p(20.0), rise_s, hz }
  s = Sine { ..usual_s(20.35 + 1.65 * rng.float(), 0.5 * F64(8).pow(rng.float())), rise_s, hz }
  picks = report_of([record_sines([p, s], seed, length_s: 30)]).unmatched
  expect picks.map(pick => pick.phase) == [Phase.p, :s]
  expect F64(picks[1].sample).is_near(100.0 * s.time_s, 5.0)

  // The filter can overshoot a little.
  expect F64(picks[0].peak) < 1.05 * p.vertical
}

test "a slow wave is measured for as long as the window lasts" {
  recording = record_sines([slow_p], each(0..5))
  picks = [2.0, 1.0, 10.0].flat_map(peak_window_s => {
    report_of([recording], Settings { peak_window_s }).unmatched
  })

  expect_peaks(picks, [196_000, 96_400, 397_000])
  expect picks.all(pick => pick.without_peak() == picks[0].without_peak())
}

test "a peak can be more than a 32-bit count holds" {
  sines = [Sine { time_s: 20.0, vertical: 2e9 }, Sine { time_s: 26.0, north: 2e9, east: 2e9 }]
  expect_p_and_s(record_sines(sines, each(0..5)), [1_980_000_000, 2_800_000_000])
}

test "each pick of an event has its own station's peak" {
  report = report_of(earthquake(each(0..5)))
  expect report.events.size == 1 and report.unmatched == []
  expect_peaks(report.events[0].picks.sorted_by(pick => (Int(pick.phase), pick.station)), [
    9900, 19_800, 29_500, 39_100, 49_400, 97_600, 147_300, 194_900,
  ])
}

test "a station that stops in the middle of a wave gives the peak so far" {
  expect_peaks(report_of([record_sines([slow_p], length_s: 21)]).unmatched, [96_400])
}
