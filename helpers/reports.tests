// Groups picks with no recordings in between, and reads what a report holds.

import ../grouping/event { Event }
import ../grouping/grouper { Grouper }
import ../pick { Pick }
import ../report { Report }
import ../settings { Settings }
import ../station { Station }
import ./networks { sensors_of }
import ./quake { in_order }

// Decides all of the picks at once. Each station is a site of its own.
pub fn grouped(network: [Station], picks: [Pick], settings: Settings = Settings {}) -> Report {
  var grouper = Grouper(settings, sensors_of(network))
  grouper.add(picks)
  grouper.decide(Int.max_value())
}

// The picks of each event, in the order that they were reported.
pub fn groups(report: Report) -> List<List<Pick>> { report.events.map(event => event.picks) }

// Those in events and those that are unmatched, in order of time.
pub fn all_picks(report: Report) -> List<Pick> {
  in_order(report.unmatched + report.events.flat_map(event => event.picks))
}

// Whether the event's rough origin is within half a second of this time.
pub fn is_at(event: Event, time_s: F64) -> Bool {
  (F64(event.origin_us) / 1e6).is_near(time_s, 0.5)
}
