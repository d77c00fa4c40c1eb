// What a poll returns. Grouping starts it, and each later stage fills in more or holds some back.

import ./grouping/event { Event, meets_minimums, spans_two_sites }
import ./grouping/geometry { Sensor }
import ./pick { Pick }
import ./settings { Settings }

// What has been decided since the last report. No pick is ever reported twice.
pub data Report { events: List<Event> = [], unmatched: List<Pick> = [] }

pub spec fn Report.copies_of(self, pick: Pick) -> Int {
  claim result >= 0

  copies(@unmatched, pick) + @events.sum(event => copies(event.picks, pick))
}

pub spec fn Report.has_no_lone_site(self, sensors: [Sensor]) -> Bool {
  every event in @events { spans_two_sites(event.picks, sensors) }
}

pub spec fn Report.meets_minimums(self, settings: Settings, sensors: [Sensor]) -> Bool {
  every event in @events { meets_minimums(event.picks, settings, sensors) }
}

pub spec fn Report.fits_distances(
  self,
  known: [Pick],
  settings: Settings,
  sensors: [Sensor],
) -> Bool {
  every event in @events { event.fits_distances(known, settings, sensors) }
}

pub spec fn copies(picks: [Pick], pick: Pick) -> Int { picks.count(other => other == pick) }
