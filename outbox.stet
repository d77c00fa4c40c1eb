// Gives each decided pick its peak, and holds it back until that's known.
//
// Picks go to grouping as soon as they're made, since one that waited for its peak could be too
// late for its event. This comes last and tells the other stages nothing.

import ./grouping/event { Event }
import ./pick { Pick }
import ./picking/stream { Stream }
import ./report { Report, copies }
import ./settings { microseconds }

pub type Outbox {
  // What has been decided and not yet reported. It goes out in order, so that the order doesn't
  // depend on the polls.
  pub readonly held: Report = Report {},
  // Each pick that hasn't been reported is in one of these two. The first has the caller's time
  // when the pick was made, and the second has its peak.
  pub readonly measuring: Map<Pick, Int> = Map(),
  measured: Map<Pick, Int> = Map(),
}
  claim every pick, _ in @measured { pick.peak == 0 }

pub fn Outbox.new() -> Outbox { Outbox {} }

pub spec fn without_peaks(picks: [Pick]) -> [Pick] { picks.map(pick => pick.without_peak()) }

// Counts a pick among those that are reported, whatever peak it has been given.
pub spec fn measured_copies(report: Report, pick: Pick) -> Int {
  claim result >= 0

  copies(without_peaks(report.unmatched), pick)
    + report.events.sum(event => copies(without_peaks(event.picks), pick))
}

// The two differ in nothing but their picks' peaks.
pub spec fn adds_only_peaks(after: Report, before: Report) -> Bool {
  without_peaks(after.unmatched) == before.unmatched
    and after.events.size == before.events.size
    and every at, event in after.events {
      without_peaks(event.picks) == before.events[at].picks
        and identical(event, Event { ..before.events[at], picks: event.picks })
    }
}

// The pick's wave isn't all in, and the time that the rest of it is given hasn't run out.
pub spec fn Outbox.may_wait(self, pick: Pick, streams: [Stream], now_us: Int) -> Bool {
  made_us = @measuring.get(pick) else return false
  stream = streams.get(pick.station) else return false
  on_time_us = pick.time_us + microseconds(stream.tuning.settings.max_delay_s)
  stream.is_awaited(now_us)
    or now_us < max(on_time_us, min(made_us, now_us)) + stream.measuring_us()
}

// Takes what a push has led to: new picks, and picks whose waves have ended, with their peaks.
pub fn Outbox.note(edit self, made: [Pick], measured: [Pick], now_us: Int) {
  claim identical(@held, old @held)

  for pick in made { @measuring[pick] = now_us }
  for pick in measured {
    // It's gone if it was reported without the rest of its wave.
    if @measuring.swap_remove(pick.without_peak()) is not none {
      @measured[pick.without_peak()] = pick.peak
    }
  }
}

// Takes what has just been decided, and leaves in the report all that needn't wait any longer.
// `now_us` is none if no more data will come, and then nothing waits.
pub fn Outbox.release(edit self, edit report: Report, streams: [Stream], now_us: Int?) {
  // Nothing is lost, made up, changed or moved out of its turn.
  claim identical(report.events + @held.events, old @held.events + (old report).events)
  claim report.unmatched + @held.unmatched == old @held.unmatched + (old report).unmatched
  claim every pick: Pick {
    report.copies_of(pick) + @held.copies_of(pick)
      == (old @held).copies_of(pick) + (old report).copies_of(pick)
  }

  claim if @held.events.first() is some(event) {
    now_us is some(time_us)
      and any pick in event.picks { (old self).may_wait(pick, streams, time_us) }
  }

  claim if @held.unmatched.first() is some(pick) {
    now_us is some(time_us) and (old self).may_wait(pick, streams, time_us)
  }

  @held.events.extend(report.events)
  @held.unmatched.extend(report.unmatched)
  report = replace(edit @held, Report {})
  if now_us is some(time_us) { @hold_back(edit report, streams, time_us) }
}

// Takes back the first event and the first unmatched pick that have to wait, and all behind them.
fn Outbox.hold_back(edit self, edit report: Report, streams: [Stream], now_us: Int) {
  // Otherwise one wild clock reading in a push could hold everything back for good.
  for _, edit made_us in @measuring { made_us = min(made_us, now_us) }

  if report.events.find_where(event => event.picks.any(pick => @waits(pick, streams, now_us)))
      is some(at) {
    @held.events = report.events.split_off(at)
  }

  if report.unmatched.find_where(pick => @waits(pick, streams, now_us)) is some(at) {
    @held.unmatched = report.unmatched.split_off(at)
  }
}

// The rest of a wave is waited for while it can still come on time. A station that's already later
// than that gets as long as the samples take to record.
fn Outbox.waits(self, pick: Pick, streams: [Stream], now_us: Int) -> Bool {
  made_us = @measuring.get(pick) else return false
  stream = streams[pick.station]
  stream.is_awaited(now_us)
    or pick.time_us + stream.measuring_us() > stream.tuning.settings.overdue_us(now_us)
    or i128(now_us) - made_us < stream.measuring_us()
}

// Gives the released picks their peaks, and forgets them.
pub fn Outbox.add_peaks(edit self, edit report: Report, streams: [Stream]) {
  claim identical(@held, old @held) and adds_only_peaks(report, old report)
  claim every pick: Pick {
    measured_copies(report, pick) == (old report).copies_of(pick)
  }

  for edit event in report.events { @fill_in(edit event.picks, streams) }
  @fill_in(edit report.unmatched, streams)
}

fn Outbox.fill_in(edit self, edit picks: List<Pick>, streams: [Stream]) {
  claim identical(@held, old @held) and without_peaks(picks) == old picks

  for at, edit pick in picks {
    invariant every done in 0..at { picks[done].without_peak() == (old picks)[done] }

    pick.peak = @take_peak(pick, streams)
  }
}

fn Outbox.take_peak(edit self, pick: Pick, streams: [Stream]) -> Int {
  claim identical(@held, old @held) and pick.peak == 0

  if @measured.swap_remove(pick) is some(peak) { return peak }

  @measuring.swap_remove(pick)
  so_far = streams[pick.station].half_measured()
  if so_far is some(own) and own.without_peak() == pick { return own.peak }

  panic("a station's latest pick is the only one that can lack a peak")
}
