// Gives each decided pick its peak, and holds it back until that's known.
//
// Picks go to grouping as soon as they're made, since one that waited for its peak could be too
// late for its event. This comes last and tells the other stages nothing.

import ./grouping/event { Event }
import ./grouping/grouper { Report }
import ./pick { Pick }
import ./picking/stream { Stream }
import ./settings { microseconds }

pub type Outbox {
  // What has been decided and not yet reported. It goes out in order, so that the order doesn't
  // depend on the polls.
  pub readonly held: Report = Report {},
  // Each pick that hasn't been reported is in one of these two. The first has the caller's time
  // when the pick was made, and the second has its peak.
  measuring: Map<Pick, Int> = Map(),
  measured: Map<Pick, Int> = Map(),
}

pub fn Outbox.new() -> Outbox { Outbox {} }

// Takes what a push has led to: new picks, and picks whose waves have ended, with their peaks.
pub fn Outbox.note(edit self, made: [Pick], measured: [Pick], now_us: Int) {
  for pick in made { @measuring[pick] = now_us }
  for pick in measured {
    // It's gone if it was reported without the rest of its wave.
    if @measuring.swap_remove(pick.without_peak()) is not none {
      @measured[pick.without_peak()] = pick.peak
    }
  }
}

// Takes what has just been decided, and returns all that needn't wait any longer.
pub fn Outbox.release(edit self, decided: Report, streams: [Stream], now_us: Int) -> Report {
  // Otherwise one wild clock reading in a push could hold everything back for good.
  for _, edit made_us in @measuring { made_us = min(made_us, now_us) }

  events = @held.events + decided.events
  unmatched = @held.unmatched + decided.unmatched
  event_count = events.find_where(event => event.picks.any(pick => @waits(pick, streams, now_us)))
    else events.size
  pick_count = unmatched.find_where(pick => @waits(pick, streams, now_us)) else unmatched.size
  @held = Report { events: events[event_count..], unmatched: unmatched[pick_count..] }
  @with_peaks(Report { events: events[..event_count], unmatched: unmatched[..pick_count] }, streams)
}

// Returns all that's held or has just been decided, for when no more samples will come.
pub fn Outbox.finish(take self, decided: Report, streams: [Stream]) -> Report {
  all = Report {
    events: @held.events + decided.events,
    unmatched: @held.unmatched + decided.unmatched,
  }

  @with_peaks(all, streams)
}

// The rest of a wave is waited for while it can still come on time. A station that's already later
// than that gets as long as the samples take to record.
fn Outbox.waits(self, pick: Pick, streams: [Stream], now_us: Int) -> Bool {
  made_us = @measuring.get(pick) else return false
  stream = streams[pick.station]
  from_us = max(pick.time_us + microseconds(stream.tuning.settings.max_delay_s), made_us)
  i128(now_us) - from_us < stream.measuring_us()
}

fn Outbox.with_peaks(edit self, take report: Report, streams: [Stream]) -> Report {
  for edit event in report.events { @fill_in(edit event.picks, streams) }
  @fill_in(edit report.unmatched, streams)
  report
}

fn Outbox.fill_in(edit self, edit picks: List<Pick>, streams: [Stream]) {
  for edit pick in picks { pick.peak = @take_peak(pick, streams) }
}

fn Outbox.take_peak(edit self, pick: Pick, streams: [Stream]) -> Int {
  if @measured.swap_remove(pick) is some(peak) { return peak }

  @measuring.swap_remove(pick)
  so_far = streams[pick.station].half_measured()
  if so_far is some(own) and own.without_peak() == pick { return own.peak }

  panic("a station's latest pick is the only one that can lack a peak")
}
