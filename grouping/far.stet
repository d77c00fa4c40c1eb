// Follows an earthquake's waves past the greatest range, so that the picks they cause there neither
// bend its event nor make another. The same goes for the arrivals in range that its event missed.

import ../pick { Phase, Pick }
import ../settings { Settings, microseconds }
import ./geometry { Sensor }
import ./search { Fit, best_fit }
import ./sites { Wave, count_waves, wave_of, waves_of }

// Waves are followed to this many times the greatest range. Ranges are rough, so it takes more than
// 2 to be sure of every station at twice that range.
pub const reach_factor = 2.5

// An event's source suits the stations that are in it, so its times may be off by the whole
// `speed_error` one way, while a station that was left out is off by as much the other way.
const missed_error_factor = 2.0

// An event is rough if its picks score less than this on average. That's a miss of about a third of
// their tolerance, which a sharp earthquake's seldom reach.
const rough_score = 0.9

// A rough event's own P picks may be off by this many times `tolerance_s`.
const scatter_factor = 4.0

// A wave that's due at a station. It holds just one pick, the closest in time so far.
type Arrival { due_us: Int, tolerance_us: Int, pick: Pick? = none }

fn Arrival.new(settings: Settings, origin_us: Int, range_km: F64, phase: Phase) -> Arrival {
  travel_s = range_km / settings.speed_km_s(phase)
  Arrival {
    due_us: origin_us + microseconds(travel_s),
    tolerance_us: microseconds(settings.tolerance_s + settings.speed_error * travel_s),
  }
}

fn Arrival.offer(edit self, pick: Pick) {
  to_beat_us = if @pick is some(held) { (held.time_us - @due_us).abs() } else { @tolerance_us }
  if (pick.time_us - @due_us).abs() < to_beat_us { @pick = pick }
}

fn Arrival.has_passed(self, time_us: Int) -> Bool { @due_us + @tolerance_us < time_us }

// At a station with no horizontal channels, the S wave is picked as a P.
type Arrivals { site: Int, p: Arrival, s: Arrival, s_may_be_p: Bool }

fn Arrivals.new(
  settings: Settings,
  site: Int,
  origin_us: Int,
  range_km: F64,
  s_may_be_p: Bool,
) -> Arrivals {
  Arrivals {
    site,
    p: Arrival(settings, origin_us, range_km, :p),
    s: Arrival(settings, origin_us, range_km, :s),
    s_may_be_p,
  }
}

// For when the event has this arrival's pick. It then holds no other.
fn Arrivals.close(edit self, phase: Phase) {
  edit arrival = if phase == :p { @p } else { @s }
  arrival.tolerance_us = 0
}

// One earthquake's arrivals that aren't in its event. Those at far stations can come long after it
// has been reported.
pub type Wake {
  stations: Map<Int, Arrivals>,
  owns_lone_picks: Bool = false,
  // For a rough event, the times around its P wave at each station that it may have reached.
  scatter: Map<Int, Arrival> = Map(),
  // The event's own fit, once it has become one.
  event: Fit? = none,
  event_waves: Set<Wave> = Set(),
}

// `wide` is what `widened` made of `fit`, and `picks` are those that have come so far.
pub fn Wake.new(settings: Settings, sensors: [Sensor], picks: [Pick], fit: Fit, wide: Fit) -> Wake {
  var wake = Wake { stations: Map() }
  for station in 0..sensors.size {
    range_km = wide.range_km(sensors, station)
    if settings.max_range_km < range_km <= reach_factor * settings.max_range_km {
      site = sensors[station].site
      wake.stations[station] = Arrivals(settings, site, wide.origin_us, range_km, has_no_s(fit))
    }
  }

  for pick in picks { wake.offer(pick) }
  wake
}

// Adds the arrivals in range that the event has no pick for, once `fit` has become one.
pub fn Wake.add_missed(
  edit self,
  settings: Settings,
  sensors: [Sensor],
  picks: [Pick],
  fit: Fit,
  wide: Fit,
) {
  @event = fit
  @event_waves = waves_of(fit.picks, sensors)
  loose = Settings { ..settings, speed_error: missed_error_factor * settings.speed_error }
  for station in 0..sensors.size {
    range_km = wide.range_km(sensors, station)
    if range_km > settings.max_range_km { continue }

    // S waves that were picked as P can only make an event if it needs no pairs.
    site = sensors[station].site
    var arrivals = Arrivals(loose, site, wide.origin_us, range_km, settings.min_pairs == 0)
    for pick in fit.picks {
      if pick.station == station { arrivals.close(pick.phase) }
    }

    @stations[station] = arrivals
  }

  for pick in picks { @offer(pick) }
}

// A slow earthquake's picks are late by different amounts, so no one source fits them all. Its
// event is then rough, and the picks that it left out could fit another source.
pub fn Wake.add_scatter(edit self, settings: Settings, sensors: [Sensor], fit: Fit, wide: Fit) {
  if fit.score >= rough_score * F64(count_waves(fit.picks, sensors)) { return }

  // Its waves are followed past its farthest station, as any are past the greatest range.
  farthest_km = fit.picks.map(pick => wide.range_km(sensors, pick.station)).max() else return
  for station in 0..sensors.size {
    range_km = wide.range_km(sensors, station)
    if range_km > reach_factor * farthest_km { continue }

    @scatter[station] = Arrival {
      ..Arrival(settings, wide.origin_us, range_km, :p),
      tolerance_us: microseconds(scatter_factor * settings.tolerance_s),
    }
  }
}

// The picks that show a fit to be this earthquake again. There are none unless it's a twin of the
// event, or most of its P picks are in the event's scatter.
pub fn Wake.repeated_in(self, settings: Settings, sensors: [Sensor], fit: Fit) -> List<Pick> {
  claim every pick in result { fit.picks.has(pick) }

  if @is_twin(settings, sensors, fit) { return fit.picks }

  p_picks = fit.picks.filter(pick => pick.phase == :p)
  scattered = p_picks.filter(pick => {
    @scatter.get(pick.station) is some(wave)
      and (pick.time_us - wave.due_us).abs() < wave.tolerance_us
  })

  is_most = 2 * count_waves(scattered, sensors) > count_waves(p_picks, sensors)
  if is_most { scattered } else { [] }
}

// A small network can hardly say which way a deep source lies. So when speeds differ, some stations
// can fit one source and the rest another, with the same origin time and much the same ranges.
fn Wake.is_twin(self, settings: Settings, sensors: [Sensor], fit: Fit) -> Bool {
  event = @event else return false
  first_wave = Arrival(settings, fit.origin_us, fit.source.length(), fit.anchor.phase)
  (fit.origin_us - event.origin_us).abs() < first_wave.tolerance_us and fit.picks.all(pick => {
    range_km = event.range_km(sensors, pick.station)
    (fit.range_km(sensors, pick.station) - range_km).abs() < 0.25 * range_km
  })
}

// A search that stops at the greatest range moves the source, to bring far stations inside it. This
// finds the same earthquake's source again, with the far stations free to be where they are.
pub fn widened(settings: Settings, sensors: [Sensor], picks: [Pick], fit: Fit) -> Fit {
  own = fit.picks.sorted_by(pick => pick.time_us)

  // To stay with this earthquake, the search may add to its picks but not swap them for others.
  filled = waves_of(own, sensors)
  var candidates = own + picks.filter(pick => not filled.has(wave_of(pick, sensors)))

  // P picks alone hardly fix the origin time, and so can't say when the S waves are due.
  if has_no_s(fit) {
    others = picks.filter(pick => pick.phase == :p and not own.has(pick))
    candidates.extend(others.map(pick => Pick { ..pick, phase: :s }))
  }

  wide_settings = Settings { ..settings, max_range_km: reach_factor * settings.max_range_km }

  // It's tried from the first P and the last, since either could be a stray.
  anchors = own.filter(pick => pick.phase == :p)
  var best = copy fit
  for at in [0, anchors.size - 1] {
    wide = best_fit(wide_settings, sensors, candidates, anchors[at], best.score) else continue
    kept = wide.picks.filter(pick => own.has(pick))
    if 3 * count_waves(kept, sensors) >= 2 * count_waves(own, sensors) { best = wide }
  }

  best
}

// Then the network may have no horizontal channels at all.
fn has_no_s(fit: Fit) -> Bool { fit.picks.all(pick => pick.phase == :p) }

pub fn Wake.offer(edit self, pick: Pick) {
  edit arrivals = @stations.get(pick.station) else return
  if pick.phase == :p { arrivals.p.offer(pick) }
  if pick.phase == :s or arrivals.s_may_be_p { arrivals.s.offer(pick) }
}

// Whether the pick is the best match for one of the arrivals.
pub fn Wake.explains(self, pick: Pick) -> Bool {
  @stations.get(pick.station) is some(due) and (due.p.pick == pick or due.s.pick == pick)
}

// The picks that no event may have. Most earthquakes are too weak to reach every station, so a lone
// pick, a site's P without its S or its S without its P, may well be from another one. That's not
// so if the event has the same wave from another of the site's sensors.
pub fn Wake.owned(self) -> List<Pick> {
  claim if @owns_lone_picks {
    every pick: Pick {
      if @explains(pick) { result.has(pick) }
    }
  }

  dues = @stations.values()
  with_p = Set.of(dues.filter(due => due.p.pick is not none).map(due => due.site))
  with_s = Set.of(dues.filter(due => due.s.pick is not none).map(due => due.site))
  dues.flat_map(due => {
    owns_both = @owns_lone_picks or (with_p.has(due.site) and with_s.has(due.site))
    p = if owns_both or @event_waves.has((due.site, :p)) { due.p.pick } else { none }
    s = if owns_both or @event_waves.has((due.site, :s)) { due.s.pick } else { none }
    [p, s].filter_map(pick => pick)
  })
}

// For when the lone picks have turned out to be this earthquake's after all. Returns all that it
// then owns.
pub fn Wake.own_lone_picks(edit self) -> List<Pick> {
  claim every pick: Pick {
    if (old self).explains(pick) { result.has(pick) }
  }

  @owns_lone_picks = true
  @owned()
}

pub fn Wake.has_passed(self, time_us: Int) -> Bool {
  @stations.all((_, due) => due.p.has_passed(time_us) and due.s.has_passed(time_us))
    and @scatter.all((_, wave) => wave.has_passed(time_us))
}
