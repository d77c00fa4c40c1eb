// Locates an event from its picks.

import math { pi }
import ../grouping/event { Event, site_count }
import ../grouping/geometry { Place, Point, Sensor, earth_radius_km }
import ../grouping/sites { count_sites, count_waves }
import ../hypocenter { Hypocenter }
import ../layer { Layer }
import ../pick { Pick }
import ../report { Report }
import ../settings { Settings }
import ../station { Station }
import ./crust { Crust }
import ./descent { Bounds }
import ./errors { Errors, Rival, errors_of, misfit_ceiling }
import ./misfit { Spot, Survey, readings_of }
import ./search { Candidate, search }

// It never changes, so a location depends on nothing but the event's picks.
pub type Locator {
  crust: Crust,
  pub readonly has_layers: Bool,
  stations: List<Station>,
  farthest_km: F64,
  pick_error_s: F64,
}

// All three have to have been checked.
pub fn Locator.new(stations: [Station], settings: Settings, layers: [Layer]) -> Locator {
  plain = Layer {
    top_km: 0.0,
    p_speed_km_s: settings.p_speed_km_s,
    s_speed_km_s: settings.s_speed_km_s,
  }

  Locator {
    crust: if layers.is_empty() { Crust([plain]) } else { Crust(layers) },
    has_layers: not layers.is_empty(),
    stations,
    farthest_km: 2.0 * settings.max_range_km,
    pick_error_s: settings.pick_error_s,
  }
}

// Picks from three sites, and four picks as `min_picks` counts them.
pub spec fn are_enough(picks: [Pick], sensors: [Sensor]) -> Bool {
  with_p = site_count(picks.filter(pick => pick.phase == :p), sensors)
  with_s = site_count(picks.filter(pick => pick.phase == :s), sensors)
  site_count(picks, sensors) >= 3 and with_p + with_s >= 4
}

// Just the events with enough picks are located, and those have a residual for each pick.
pub spec fn is_located(report: Report, sensors: [Sensor]) -> Bool {
  every event in report.events {
    (event.location is not none) == are_enough(event.picks, sensors)
      and if event.location is some(location) { location.residuals_s.size == event.picks.size }
  }
}

pub fn Locator.locate_events(self, edit report: Report, sensors: [Sensor]) {
  claim is_located(report, sensors)

  // Nothing but the locations changes.
  claim report.unmatched == (old report).unmatched
    and report.events.size == (old report).events.size
  claim every at, event in report.events {
    identical(event, Event { ..(old report).events[at], location: event.location })
  }

  claim every pick: Pick { report.copies_of(pick) == (old report).copies_of(pick) }

  for edit event in report.events { event.location = @locate(event.picks, sensors) }
}

// A source has four unknowns, and two sites can't say which way it lies from the line between them.
const fewest_sites = 3
const fewest_picks = 4

// The picks have to be in order of time. Returns none if there are too few.
pub fn Locator.locate(self, picks: [Pick], sensors: [Sensor]) -> Hypocenter? {
  claim (result is not none) == are_enough(picks, sensors)
  claim if result is some(location) { location.residuals_s.size == picks.size }

  counted = count_waves(picks, sensors)
  if count_sites(picks, sensors) < fewest_sites or counted < fewest_picks { return none }

  readings = readings_of(picks, @stations, sensors)
  from_first = Survey(@crust, readings, readings[0].place)
  found = search(from_first, @crust.tops_km, @farthest_km)
  best = found[0].probe.spot
  (latitude_deg, longitude_deg) = from_first.degrees_at(best)

  // The rest is worked out afresh, from the very numbers that are reported.
  from_epicenter = Survey(@crust, readings, Place(latitude_deg, longitude_deg))
  origins_s =
    from_epicenter.origins_s(Spot { range_km: 0.0, bearing: 0.0, depth_km: best.depth_km })
  delay_us =
    (1e6 * from_epicenter.mean(origins_s)).round().to_int() else panic("travel times are finite")
  residuals_s = origins_s.map(origin_s => origin_s - F64(delay_us) / 1e6)
  rms_s = from_epicenter.mean(residuals_s.map(residual_s => residual_s * residual_s)).sqrt()
  errors = @errors(found, counted, from_first, from_epicenter)
  Hypocenter {
    latitude_deg,
    longitude_deg,
    depth_km: best.depth_km,
    origin_us: picks[0].time_us + delay_us,
    residuals_s,
    rms_s,
    gap_deg: gap_deg(from_epicenter.zeniths),
    horizontal_error_km: errors.horizontal_km,
    depth_error_km: errors.depth_km,
  }
}

// How far a pick's station is from a source in a straight line, and how long its wave takes.
pub fn Locator.path(self, source: Hypocenter, pick: Pick, sensors: [Sensor]) -> (F64, F64) {
  epicenter = Place(source.latitude_deg, source.longitude_deg)
  Point { x, y, z } = epicenter.zenith_of(sensors[pick.station].place)
  across_km = earth_radius_km * x.hypot(y).atan2(z)
  station_km = -@stations[pick.station].elevation_m / 1000.0
  (
    across_km.hypot(source.depth_km - station_km),
    @crust.ray(pick.phase, across_km, source.depth_km, station_km).time_s,
  )
}

fn Locator.errors(
  self,
  found: [Candidate],
  counted: Int,
  from_first: Survey,
  from_epicenter: Survey,
) -> Errors {
  best = found[0].probe
  ceiling = misfit_ceiling(best.misfit, counted, @pick_error_s)

  // No part of the region is farther than this from the epicenter.
  farthest_km = min(best.spot.range_km + @farthest_km, pi * earth_radius_km)
  rivals = found.filter(candidate => candidate.probe.misfit <= ceiling).map(candidate => {
    (latitude_deg, longitude_deg) = from_first.degrees_at(candidate.probe.spot)
    above = Place(latitude_deg, longitude_deg)
    Rival {
      spot: from_epicenter.spot_under(above, candidate.probe.spot.depth_km),
      slab: Bounds { ..candidate.slab, farthest_km },
    }
  })

  errors_of(from_epicenter, ceiling, rivals)
}

// About 6 mm on the ground. A station that's this close to the epicenter lies in no direction.
const overhead = 1e-9

fn gap_deg(zeniths: [Point]) -> F64 {
  bearings_deg = zeniths
    .filter(zenith => zenith.x.hypot(zenith.y) > overhead)
    .map(zenith => zenith.x.atan2(zenith.y).to_degrees())
    .sorted_by(bearing_deg => bearing_deg)
  if bearings_deg.is_empty() { return 360.0 }

  var widest_deg = 360.0 - (bearings_deg[bearings_deg.size - 1] - bearings_deg[0])
  for at in 1..bearings_deg.size {
    widest_deg = max(widest_deg, bearings_deg[at] - bearings_deg[at - 1])
  }

  widest_deg
}
