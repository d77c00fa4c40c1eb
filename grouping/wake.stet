// What an earthquake leaves behind it: the arrivals that aren't in its event. Those past the
// greatest range mustn't bend its event or make another, and nor must those in range that its event
// missed.

import ../pick { Phase, Pick }
import ../settings { Settings }
import ./arrival { Arrival }
import ./geometry { Sensor }
import ./likeness { Likeness }
import ./search { Fit }
import ./shock { Shock, reach_factor }
import ./sites { Wave, waves_of }

// An event's source suits the stations that are in it, so its times may be off by the whole
// `speed_error` one way, while a station that was left out is off by as much the other way.
const missed_error_factor = 2.0

// At a station with no horizontal channels, the S wave is picked as a P.
type Arrivals { site: Int, p: Arrival, s: Arrival, s_may_be_p: Bool }

fn Arrivals.new(
  settings: Settings,
  site: Int,
  origin_us: Int,
  range_km: F64,
  s_may_be_p: Bool,
) -> Arrivals {
  Arrivals {
    site,
    p: Arrival(settings, origin_us, range_km, :p),
    s: Arrival(settings, origin_us, range_km, :s),
    s_may_be_p,
  }
}

// For when the event has this arrival's pick. It then holds no other.
fn Arrivals.close(edit self, phase: Phase) {
  edit arrival = if phase == :p { @p } else { @s }
  arrival.tolerance_us = 0
}

// Arrivals at far stations can come long after the event has been reported.
pub type Wake {
  stations: Map<Int, Arrivals>,
  owns_lone_picks: Bool = false,
  // These two are empty until the earthquake has an event.
  event_waves: Set<Wave> = Set(),
  likeness: Likeness? = none,
}

// Starts with the arrivals at far stations.
pub fn Wake.new(shock: Shock) -> Wake {
  Shock { settings, sensors, picks, fit, wide } = shock
  var wake = Wake { stations: Map() }
  for station, sensor in sensors {
    range_km = shock.range_km(station)
    if settings.max_range_km < range_km <= reach_factor * settings.max_range_km {
      wake.stations[station] =
        Arrivals(settings, sensor.site, wide.origin_us, range_km, fit.has_no_s())
    }
  }

  for pick in picks { wake.offer(pick) }
  wake
}

// For when the shock's fit has become an event. It adds the arrivals in range that it missed.
pub fn Wake.add_event(edit self, shock: Shock) {
  Shock { settings, sensors, picks, fit, wide } = shock
  @event_waves = waves_of(fit.picks, sensors)
  @likeness = Likeness(shock)
  loose = Settings { ..settings, speed_error: missed_error_factor * settings.speed_error }
  for station, sensor in sensors {
    range_km = shock.range_km(station)
    if range_km > settings.max_range_km { continue }

    // S waves that were picked as P can only make an event if it needs no pairs.
    var arrivals = Arrivals(loose, sensor.site, wide.origin_us, range_km, settings.min_pairs == 0)
    for pick in fit.picks {
      if pick.station == station { arrivals.close(pick.phase) }
    }

    @stations[station] = arrivals
  }

  for pick in picks { @offer(pick) }
}

// The picks that show a fit to be this earthquake's event again, if any.
pub fn Wake.repeated_in(self, settings: Settings, sensors: [Sensor], fit: Fit) -> List<Pick> {
  claim every pick in result { fit.picks.has(pick) }

  if @likeness is some(likeness) { likeness.repeated_in(settings, sensors, fit) } else { [] }
}

pub fn Wake.offer(edit self, pick: Pick) {
  edit arrivals = @stations.get(pick.station) else return
  if pick.phase == :p { arrivals.p.offer(pick) }
  if pick.phase == :s or arrivals.s_may_be_p { arrivals.s.offer(pick) }
}

// Whether the pick is the best match for one of the arrivals.
pub fn Wake.explains(self, pick: Pick) -> Bool {
  @stations.get(pick.station) is some(due) and (due.p.pick == pick or due.s.pick == pick)
}

// The picks that no event may have. Most earthquakes are too weak to reach every station, so a lone
// pick, a site's P without its S or its S without its P, may well be from another one. That's not
// so if the event has the same wave from another of the site's sensors.
pub fn Wake.owned(self) -> List<Pick> {
  claim if @owns_lone_picks {
    every pick: Pick {
      if @explains(pick) { result.has(pick) }
    }
  }

  dues = @stations.values()
  with_p = Set.of(dues.filter(due => due.p.pick is not none).map(due => due.site))
  with_s = Set.of(dues.filter(due => due.s.pick is not none).map(due => due.site))
  dues.flat_map(due => {
    owns_both = @owns_lone_picks or (with_p.has(due.site) and with_s.has(due.site))
    p = if owns_both or @event_waves.has((due.site, :p)) { due.p.pick } else { none }
    s = if owns_both or @event_waves.has((due.site, :s)) { due.s.pick } else { none }
    [p, s].filter_map(pick => pick)
  })
}

// For when the lone picks have turned out to be this earthquake's after all. Returns all that it
// then owns.
pub fn Wake.own_lone_picks(edit self) -> List<Pick> {
  claim every pick: Pick {
    if (old self).explains(pick) { result.has(pick) }
  }

  @owns_lone_picks = true
  @owned()
}

pub fn Wake.has_passed(self, time_us: Int) -> Bool {
  @stations.all((_, due) => due.p.has_passed(time_us) and due.s.has_passed(time_us))
    and (@likeness?.has_passed(time_us) else true)
}
