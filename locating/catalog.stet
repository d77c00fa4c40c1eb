// Keeps out an event that's only an earlier one's earthquake again.
//
// Grouping times each wave by one speed. In a layered crust, no one source then suits both the near
// stations and the far ones, and the picks that an event leaves can make another. This comes after
// grouping and tells it nothing, so the layers can't add, change or delay an event.

import ../grouping/event { Event }
import ../grouping/geometry { Sensor }
import ../grouping/grouper { lookahead_us }
import ../grouping/share { Share, half }
import ../grouping/shock { reach_factor }
import ../grouping/sites { share_of_waves, wave_of }
import ../hypocenter { Hypocenter }
import ../pick { Phase, Pick, of_phase }
import ../report { Report, copies }
import ../settings { Settings, microseconds }
import ./locator { Locator }

pub type Catalog {
  // The reported events whose waves may be in one that's still to come.
  recent: List<Event> = [],
  // The repeats' picks. Each waits its turn among the unmatched, so that the order of those doesn't
  // depend on the polls.
  pub readonly held: List<Pick> = [],
}

pub fn Catalog.new() -> Catalog { Catalog {} }

pub spec fn Catalog.copies_of(self, pick: Pick) -> Int { copies(@held, pick) }

// The report's events have to have been located.
pub fn Catalog.drop_repeats(
  edit self,
  edit report: Report,
  locator: Locator,
  settings: Settings,
  sensors: [Sensor],
) {
  // No pick is lost, made up or put in two places.
  claim every pick: Pick {
    report.copies_of(pick) + @copies_of(pick)
      == (old report).copies_of(pick) + (old self).copies_of(pick)
  }

  // No event is added or changed, and with no layers none is dropped.
  claim every event in report.events {
    any found in (old report).events { identical(event, found) }
  }

  claim if not locator.has_layers { identical(report, old report) and identical(self, old self) }

  // Two events can't each be dropped for the other, which would lose their earthquake.
  claim every earlier in @recent {
    any known in old @recent + report.events { identical(earlier, known) }
  }

  claim if (old @recent).is_empty() and not (old report).events.is_empty() {
    not report.events.is_empty() and identical(report.events[0], (old report).events[0])
  }

  // With no layers, grouping has already timed the waves in the very same crust.
  if not locator.has_layers { return }

  var kept = List<Event>()
  for event in report.events {
    @recent.retain(earlier => (event.origin_us - earlier.origin_us).abs() < memory_us(settings))
    if @recent.any(earlier => Pair { earlier, later: event, locator, settings, sensors }.is_one()) {
      @held.extend(event.picks)
    } else {
      @recent.push(event)
      kept.push(event)
    }
  }

  report.events = kept
}

// Makes unmatched the held picks that grouping would have decided by `until_us`.
pub fn Catalog.release(edit self, edit report: Report, settings: Settings, until_us: Int) {
  claim identical(report.events, (old report).events)
  claim every pick: Pick {
    report.copies_of(pick) + @copies_of(pick)
      == (old report).copies_of(pick) + (old self).copies_of(pick)
  }

  claim every pick in @held { pick.time_us + lookahead_us(settings) >= until_us }

  wait_us = lookahead_us(settings)
  due = @held.filter(pick => pick.time_us + wait_us < until_us)
  if due.is_empty() { return }

  @held.retain(pick => pick.time_us + wait_us >= until_us)
  report.unmatched.extend(due)
  report.unmatched.sort_by(pick => (pick.time_us, pick.station))
}

// As long as waves are followed, and then as long as events can be out of order.
fn memory_us(settings: Settings) -> Int {
  microseconds(reach_factor * settings.max_range_km / settings.s_speed_km_s)
    + lookahead_us(settings)
}

// How much of each event one source has to suit, for the two to be one earthquake.
const later_share = Share { part: 2, of: 3 }
const earlier_share = Share { part: 5, of: 6 }

// Two events, in the order that they were decided.
data Pair {
  earlier: read Event,
  later: read Event,
  locator: read Locator,
  settings: Settings,
  sensors: [Sensor],
}

// Whether they're one earthquake. The earlier one's own location can't be bent by a stray in the
// later one. But if the crust is slightly wrong, it may only suit the stations that gave it.
fn Pair.is_one(self) -> Bool {
  (@earlier.location is some(own) and @is_explained_by(own))
    or (@joint_source() is some(joint) and @is_explained_by(joint))
}

// Locates the two as one. That's slow, so it's none if they plainly aren't.
fn Pair.joint_source(self) -> Hypocenter? {
  added = @later.picks.filter(pick => not @has_wave(@earlier, pick))
  adds_enough = share_of_waves(added, @later.picks, @sensors).is_at_least(later_share)
  if not (adds_enough and @are_close()) { return none }

  @locator.locate((@earlier.picks + added).sorted_by(pick => pick.time_us), @sensors)
}

// Whether both first stations could be in range of one source, and the origin times agree. Each of
// those may be off by as much as the slowest wave is.
fn Pair.are_close(self) -> Bool {
  Settings { max_range_km, s_speed_km_s, tolerance_s, speed_error, .. } = @settings
  apart = @sensors[@earlier.picks[0].station].offset_to(@sensors[@later.picks[0].station])
  apart_s = F64(best_origin_us(@earlier) - best_origin_us(@later)) / 1e6
  apart.length() <= 2.0 * max_range_km
    and apart_s.abs() <= 2.0 * (tolerance_s + speed_error * max_range_km / s_speed_km_s)
}

fn best_origin_us(event: Event) -> Int { event.location?.origin_us else event.origin_us }

// The later event may have made up its numbers with a few strays. But a source that misses much of
// the earlier one is a blend of two earthquakes, and one that suits only the later one's P picks,
// or only its S picks, is just passing when another strikes.
fn Pair.is_explained_by(self, source: Hypocenter) -> Bool {
  explained = @later.picks.filter(pick => @is_missed_wave(source, pick))
  suited = @earlier.picks.filter(pick => @is_on_time(source, pick))
  share_of_waves(explained, @later.picks, @sensors).is_at_least(later_share)
    and Phase.all.all(phase => {
      (part, all) = (of_phase(explained, phase), of_phase(@later.picks, phase))
      share_of_waves(part, all, @sensors).is_at_least(half)
    })
    and share_of_waves(suited, @earlier.picks, @sensors).is_at_least(earlier_share)
}

// Whether one of the later event's picks is a wave of the source that the earlier has no pick for.
fn Pair.is_missed_wave(self, source: Hypocenter, pick: Pick) -> Bool {
  if not @has_wave(@earlier, pick) and @is_on_time(source, pick) { return true }

  // At a station with no horizontal channels, the S wave is picked as a P.
  as_s = Pick { ..pick, phase: :s }
  not @has_wave(@earlier, as_s) and not @has_wave(@later, as_s) and @is_on_time(source, as_s)
}

fn Pair.has_wave(self, event: Event, pick: Pick) -> Bool {
  event.picks.any(other => wave_of(other, @sensors) == wave_of(pick, @sensors))
}

// As in grouping, the tolerance grows with the time since the first pick. If it grew with the
// travel time, a source that's far enough away would suit any picks.
fn Pair.is_on_time(self, source: Hypocenter, pick: Pick) -> Bool {
  delay_s = max(pick.seconds_after(@earlier.picks[0]), pick.seconds_after(@later.picks[0]))
  (range_km, travel_s) = @locator.path(source, pick, @sensors)
  residual_s = F64(pick.time_us - source.origin_us) / 1e6 - travel_s
  range_km <= reach_factor * @settings.max_range_km
    and residual_s.abs() < @settings.tolerance_s + @settings.speed_error * delay_s
}
