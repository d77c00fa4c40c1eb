// When picks come out, and with what peaks, as links lag, stall and drop.

import random
import ./grouping/grouper { Grouper }
import ./helpers/networks { four, sensors_of }
import ./helpers/replay { Run, feed, replayed }
import ./helpers/sines {
  expect_peaks, expect_true_peaks, record_sines, sine_quake, slow_p, usual_p, usual_s,
}
import ./helpers/synthetic { Recording }
import ./picking/tuning { Tuning }
import ./quakepick { Picker }
import ./settings { Settings }

// Times here are counted in samples, of which there are 100 a second.
const sample_us = 10_000

// Picks are decided about a second after their time, so they do have to wait for their peaks.
const hasty = Settings { max_range_km: 0.1 }

// A station's samples come `lag` late. Those from `stall` on are held up for `stalled_for` more.
data Link { recording: Recording, lag: Int = 0, stall: Int = 0, stalled_for: Int = 0 }

fn Link.sent_by(self, now: Int) -> Int {
  recorded = (now - @lag).clamp(0, @recording.size())
  if now - @lag < @stall + @stalled_for { min(recorded, @stall) } else { recorded }
}

// The picks of each event and each unmatched pick, with the time of the poll that gave them.
data Timeline { events: List<(Int, List<Pick>)> = [], unmatched: List<(Int, Pick)> = [] }

fn Timeline.add(edit self, now: Int, report: Report) {
  for event in report.events { @events.push((now, event.picks)) }
  for pick in report.unmatched { @unmatched.push((now, pick)) }
}

fn Timeline.picks(self) -> List<Pick> {
  @events.flat_map(((_, picks)) => picks) + @unmatched.map(((_, pick)) => pick)
}

// Pushes and polls ten times a second. The second timeline is from picking and grouping alone, with
// the default window, and shows what would come out if there were no peaks.
fn live(links: [Link], settings: Settings) -> (Timeline, Timeline) {
  plain = Settings { ..settings, peak_window_s: 2.0 }
  stations = four[..links.size]
  var streams = List.filled_by(links.size, station => Stream(Tuning(station, 100, plain)))
  var picker = Picker(stations, settings), grouper = Grouper(plain, sensors_of(stations))
  var timeline = Timeline {}, unmeasured = Timeline {}
  for now in 10..30_000 by 10 {
    now_us = now * sample_us
    for station, link in links {
      block = link.recording.block(station, streams[station].size, link.sent_by(now))
      if block.vertical.is_empty() { continue }

      _ = picker.push(block, now_us)
      grouper.add(feed(edit streams[station], block))
    }

    // A station is only given up on once its next sample is late.
    overdue_us = now_us - microseconds(plain.max_delay_s)
    settled_us = streams.map(stream => {
      is_late = stream.size * sample_us < overdue_us
      if is_late { overdue_us } else { stream.settled_us() else overdue_us }
    })

    timeline.add(now, picker.poll(now_us))
    unmeasured.add(now, grouper.decide(settled_us.min() else overdue_us))
  }

  expect picker.finish() == Report {}
  (timeline, unmeasured)
}

// The same things come out in the same order, and each is at most this much later.
fn Timeline.expect_within(self, most: Int, unmeasured: Timeline) {
  expect @events.map(((_, picks)) => picks.size)
    == unmeasured.events.map(((_, picks)) => picks.size)
  expect @picks().map(pick => pick.without_peak()) == unmeasured.picks()
  for at, (now, _) in @events { expect 0 <= now - unmeasured.events[at].0 <= most }
  for at, (now, _) in @unmatched { expect 0 <= now - unmeasured.unmatched[at].0 <= most }
}

test "however late a link is, peaks are whole, change no event and delay by about the window" {
  (peak_window_s, window) = each((0.1, 10), (2.0, 200), (10.0, 1000))
  (max_delay_s, lag) = each((60.0, 0), (60.0, 5900), (60.0, 6100), (60.0, 9000), (0.5, 0), (0.0, 0))
  settings = Settings { max_range_km: each(0.1, 60.0), max_delay_s, peak_window_s }
  recordings = sine_quake()
  links =
    List.filled_by(4, at => Link { recording: recordings[at], lag: if at == 1 { lag } else { 0 } })
  (timeline, unmeasured) = live(links, settings)
  timeline.expect_within(window + 60, unmeasured)
  expect timeline.picks().size == 8
  for station, recording in recordings {
    own = timeline.picks().filter(pick => pick.station == station)
    expect_true_peaks(own, recording, peak_window_s)
  }
}

test "an event waits for its last wave" {
  // With waves this fast, an event is decided about 2 s after its first pick.
  settings = Settings {
    max_range_km: 50.0,
    p_speed_km_s: 100.0,
    s_speed_km_s: 90.0,
    min_stations: 2,
    min_pairs: 0,
    min_picks: 2,
    peak_window_s: 10.0,
  }

  links = [0, 1].map(seed => Link { recording: record_sines([slow_p], seed) })
  (timeline, unmeasured) = live(links, settings)
  timeline.expect_within(1000, unmeasured)
  expect timeline.events.size == 1 and timeline.events[0].0 > unmeasured.events[0].0
  expect_peaks(timeline.picks(), [397_000, 397_000])
}

test "a station that dies in a wave keeps its pick in the event, with the peak so far" {
  var links = sine_quake().map(recording => Link { recording })

  // Its S comes at sample 3379, and is still growing when the samples stop.
  edit dead = links[3].recording
  dead.vertical.truncate(3420)
  dead.north.truncate(3420)
  dead.east.truncate(3420)
  peak_window_s = each(2.0, 10.0)
  (timeline, unmeasured) = live(links, Settings { peak_window_s })
  timeline.expect_within(0, unmeasured)
  expect timeline.events.size == 1 and timeline.unmatched == []
  own = timeline.picks().filter(pick => pick.station == 3)
  expect own.size == 2
  expect_true_peaks(own, links[3].recording, peak_window_s)
}

test "a late station that dies in a wave is waited for about as long as the window" {
  link = Link { recording: record_sines([slow_p], length_s: 21), lag: 9000 }
  (timeline, unmeasured) = live([link], Settings {})
  timeline.expect_within(290, unmeasured)
  expect_peaks(timeline.picks(), [96_400])
}

test "a stalled link is waited for while the rest of the wave can come on time" {
  (stalled_for, peak) = each((5800, 397_000), (9000, 196_000))
  link = Link { recording: record_sines([slow_p]), stall: 2202, stalled_for }
  (timeline, _) = live([link], Settings { ..hasty, peak_window_s: 10.0 })
  expect_peaks(timeline.picks(), [peak])
  expect timeline.unmatched[0].0 <= timeline.unmatched[0].1.sample + 6000 + 1100
}

test "a wave's last samples are waited for, though its station's clock stretches them out" {
  recording = record_sines([slow_p], length_s: 30)
  settings = Settings { ..hasty, peak_window_s: 3.0 }
  var picker = Picker(four[..1], settings), picks = List<Pick>()
  for sample in 0..3000 {
    // Each sample is half a sample behind the one before, and only just on time.
    start_us = sample * 15_000
    picks.extend(picker.poll(start_us + 60_000_000).unmatched)
    _ = picker.push(recording.block(0, sample, sample + 1, start_us), start_us)
  }

  expect picks.size == 1
  expect_true_peaks(picks, recording, 3.0)
}

test "a P isn't given the size of an S that's only picked after a long stall" {
  recording = record_sines([usual_p(20.0), usual_s(21.2)])
  link = Link { recording, stall: each(2110, 2125, 2145, 2160), stalled_for: 20_000 }
  picks = live([link], Settings {}).0.picks()
  expect picks.size == 2
  expect_peaks(picks[..1], [9900])
}

test "one poll is enough for a station that has long been silent" {
  var picker = Picker(four[..1], Settings {})
  _ = picker.push(record_sines([slow_p]).block(0, 0, 2100), 21_000_000)
  expect_peaks(picker.poll(each(160_000_000, Int.max_value())).unmatched, [96_400])
}

test "a wild clock reading in a push holds nothing back for good" {
  var picker = Picker(four[..1], Settings {})
  _ = picker.push(record_sines([slow_p]).block(0, 0, 2100), Int.max_value())
  expect picker.poll(160_000_000) == Report {}
  expect_peaks(picker.poll(163_000_000).unmatched, [96_400])
}

test "the window changes no event, range or location" {
  usual = replayed(four, sine_quake()).events
  [event] = replayed(four, sine_quake(), Settings { peak_window_s: each(0.1, 10.0) }).events else {
    panic("it has one event")
  }

  expect event.location is not none and [Event { ..event, picks: usual[0].picks }] == usual
  expect event.picks.map(pick => pick.without_peak())
    == usual[0].picks.map(pick => pick.without_peak())
}

test "blocks, their order and the polls change no peak, while picks wait for them" (seed: Int) {
  var rng = random.new(seed)
  settings = Settings { ..hasty, peak_window_s: 0.1 + 9.9 * rng.float() }
  recordings = sine_quake()
  var run = Run(four, recordings, settings), sent = [0; 4]
  while sent.any(count => count < 6000) {
    station = rng.below(4)
    to = min(sent[station] + rng.below(200), 6000)
    run.push(station, sent[station], to, 60_000_000)
    sent[station] = to
    if rng.chance(0.5) { run.poll(60_000_000) }
  }

  expect run.finish().unmatched == replayed(four, recordings, settings).unmatched
}

test "nothing is kept of a pick that has come out, even if the rest of its wave comes later" {
  recording = record_sines([usual_p(10.0), slow_p])
  var streams = [Stream(Tuning(0, 100, Settings {}))], outbox = Outbox()
  for (from, to) in [(0, 2100), (2100, 6000)] {
    unmatched = feed(edit streams[0], recording.block(0, from, to))
    outbox.note(unmatched, streams[0].take_measured(), 0)
    var report = Report { unmatched }
    outbox.release(edit report, streams, Int.max_value())
    outbox.add_peaks(edit report, streams)
    expect report.unmatched.size == if from == 0 { 2 } else { 0 }
    expect outbox.held == Report {} and outbox.measuring.is_empty() and outbox.measured.is_empty()
  }
}
