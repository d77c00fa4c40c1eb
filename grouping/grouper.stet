// Keeps the window of undecided picks, and sorts them into events and leftovers, from the oldest to
// the newest. Which picks make an event is up to judge.stet.

import ../pick { Pick }
import ../report { Report, copies }
import ../settings { Settings, microseconds }
import ./event {
  Event, accounts_for, has_no_repeat, is_in_order, meets_minimums, minimums_take_two_sites,
  order_keeps_minimums,
}
import ./geometry { Sensor }
import ./judge { Judge }
import ./wake { Wake }

pub type Grouper {
  pub readonly settings: Settings,
  pub readonly sensors: List<Sensor>,
  // Picks that haven't entered the window, since a slower station may still add earlier ones.
  waiting: List<Pick> = [],
  // The undecided picks, in order of time. None is more than the lookahead after the first, so each
  // decision sees the same picks however the data came in.
  pub readonly window: List<Pick> = [],
  // The earthquakes whose far or missed arrivals may be in the window, or still to come.
  pub readonly wakes: List<Wake> = [],
  // All the picks before this time are taken to have come.
  complete_us: Int = Int.min_value(),
}
  claim @settings.min_stations >= 2
  claim is_in_order(@window) and every pick in @window { pick.time_us <= @complete_us }
  claim every method {
    identical(@settings, old @settings) and identical(@sensors, old @sensors)
  }

pub fn Grouper.new(settings: Settings, take sensors: List<Sensor>) -> Grouper {
  proved require settings.min_stations >= 2

  Grouper { settings, sensors }
}

// Counts a pick among those that have been added and not yet reported.
pub spec fn Grouper.copies_of(self, pick: Pick) -> Int {
  copies(@waiting, pick) + copies(@window, pick)
}

// How long a pick waits for the others of its earthquake. That depends only on the settings.
pub spec fn Grouper.wait_us(self) -> Int { lookahead_us(@settings) }

pub spec fn Grouper.undecided(self) -> [Pick] { @waiting + @window }

pub fn Grouper.add(edit self, picks: [Pick]) {
  claim every pick: Pick {
    @copies_of(pick) == (old self).copies_of(pick) + copies(picks, pick)
  }

  @waiting.extend(picks)
}

// Decides all that can be decided, given that every pick before `until_us` has been added.
pub fn Grouper.decide(edit self, until_us: Int) -> Report {
  claim result.has_no_lone_site(@sensors) and result.meets_minimums(@settings, @sensors)
  claim result.fits_distances((old self).undecided(), @settings, @sensors)

  // No pick is lost, made up or put in two places.
  claim every pick: Pick {
    result.copies_of(pick) + @copies_of(pick) == (old self).copies_of(pick)
  }

  // No pick is kept waiting for longer than the lookahead.
  claim every pick in @undecided() { pick.time_us + @wait_us() >= until_us }

  var ready = @waiting.filter(pick => pick.time_us < until_us), report = Report {}
  @waiting.retain(pick => pick.time_us >= until_us)
  ready.sort_by(pick => (pick.time_us, pick.station))

  spec known = (old self).undecided()
  for at, pick in ready {
    invariant every other: Pick {
      report.copies_of(other) + @copies_of(other) + copies(ready[at..], other)
        == (old self).copies_of(other)
    }

    if pick.time_us < @complete_us {
      // Its earthquake may have been reported already, and late picks could report it again.
      report.unmatched.push(pick)
    } else {
      @advance(pick.time_us, edit report, proof_only(known))
      @complete_us = pick.time_us
      @window.push(pick)
      for edit wake in @wakes { wake.offer(pick) }
    }
  }

  // Time may go back once the window is empty, or one wild clock reading would make all picks late.
  if until_us > @complete_us or @window.is_empty() { @complete_us = until_us }
  @advance(@complete_us, edit report, proof_only(known))
  report
}

// Long enough for a P wave to reach the greatest range, and then for a rival's S wave to do so.
pub fn lookahead_us(settings: Settings) -> Int {
  travel_s =
    settings.max_range_km / settings.p_speed_km_s + settings.max_range_km / settings.s_speed_km_s
  microseconds(travel_s * (1.0 + settings.speed_error) + 2.0 * settings.tolerance_s)
}

fn Grouper.advance(edit self, until_us: Int, edit report: Report, known: ProofOnly<List<Pick>>) {
  proved require every pick in @window { known.has(pick) }
  proved require report.fits_distances(known, @settings, @sensors)

  claim report.fits_distances(known, @settings, @sensors)
    and every pick in @window { known.has(pick) }
  claim if (old report).has_no_lone_site(@sensors) { report.has_no_lone_site(@sensors) }
  claim if (old report).meets_minimums(@settings, @sensors) {
    report.meets_minimums(@settings, @sensors)
  }

  claim every pick: Pick {
    report.copies_of(pick) + copies(@window, pick)
      == (old report).copies_of(pick) + copies(old @window, pick)
  }

  claim @complete_us == old @complete_us and @waiting == old @waiting
  claim every pick in @window { pick.time_us + @wait_us() >= until_us }

  while not @window.is_empty() and @window[0].time_us + lookahead_us(@settings) < until_us {
    decreases @window.size
    invariant report.fits_distances(known, @settings, @sensors)
      and every pick in @window { known.has(pick) }

    @wakes.retain(wake => not wake.has_passed(@window[0].time_us))
    judge = Judge { settings: @settings, sensors: @sensors, picks: @window }
    if judge.next_event(edit @wakes) is some(fit) {
      picks = extract(edit @window, fit.members)
      proof order_keeps_minimums(fit.picks, picks, @settings, @sensors)
      proof minimums_take_two_sites(picks, @settings, @sensors)
      prove accounts_for(fit.origin_us, picks, fit.anchor, fit.source, @settings, @sensors)
      event = Event(@settings, fit.origin_us, picks)
      prove event.fits_distances(known, @settings, @sensors)
      report.events.push(event)
    } else {
      report.unmatched.push(@window.remove(0))
    }
  }
}

// No two of the picks at these positions are of one station and phase.
spec fn names_no_repeat(positions: [Int], picks: [Pick]) -> Bool {
  every later in 0..picks.size {
    every earlier in 0..later {
      if positions.has(earlier) and positions.has(later) {
        not picks[earlier].repeats(picks[later])
      }
    }
  }
}

// Moves out the picks at these positions, and keeps the order of both parts.
fn extract(edit picks: List<Pick>, positions: [Int]) -> List<Pick> {
  claim if names_no_repeat(positions, old picks) { has_no_repeat(result) }
  claim every pick in result {
    any at in positions { 0 <= at < (old picks).size and (old picks)[at] == pick }
  }

  claim if is_in_order(old picks) { is_in_order(picks) }
  claim picks.size + result.size == (old picks).size
  claim every at in positions {
    if 0 <= at < (old picks).size { result.has((old picks)[at]) }
  }

  claim every pick: Pick {
    copies(result, pick) + copies(picks, pick) == copies(old picks, pick)
  }

  var taken = List<Pick>(), kept = List<Pick>()
  for position, pick in picks {
    invariant if names_no_repeat(positions, picks) {
      has_no_repeat(taken) and every later in position..picks.size {
        if positions.has(later) {
          every other in taken { not other.repeats(picks[later]) }
        }
      }
    }

    if positions.has(position) { taken.push(pick) } else { kept.push(pick) }
  }

  picks = kept
  taken
}
