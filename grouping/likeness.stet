// Knows an event's earthquake when the picks that it left out fit another source. That fit is
// either the event's twin, or is made from the scatter of a rough event.

import ../pick { Pick, of_phase }
import ../settings { Settings, microseconds }
import ./arrival { Arrival }
import ./geometry { Sensor }
import ./search { Fit }
import ./share { half }
import ./shock { Shock, reach_factor }
import ./sites { count_waves, share_of_waves }

pub type Likeness {
  event: Fit,
  // For a rough event, the times around its P wave at each station that it may have reached.
  scatter: Map<Int, Arrival>,
}

pub fn Likeness.new(shock: Shock) -> Likeness {
  Likeness { event: shock.fit, scatter: if is_rough(shock) { scatter_of(shock) } else { Map() } }
}

// An event is rough if its picks score less than this on average. That's a miss of about a third of
// their tolerance, which a sharp earthquake's seldom reach.
const rough_score = 0.9

// A slow earthquake's picks are late by different amounts, so no one source fits them all.
fn is_rough(shock: Shock) -> Bool {
  shock.fit.score < rough_score * F64(count_waves(shock.fit.picks, shock.sensors))
}

// A rough event's own P picks may be off by this many times `tolerance_s`.
const scatter_factor = 4.0

// Its waves are followed past its farthest station, as any are past the greatest range.
fn scatter_of(shock: Shock) -> Map<Int, Arrival> {
  var scatter = Map<Int, Arrival>()
  farthest_km = shock.fit.picks.map(pick => shock.range_km(pick.station)).max() else return scatter
  for station in 0..shock.sensors.size {
    range_km = shock.range_km(station)
    if range_km > reach_factor * farthest_km { continue }

    scatter[station] = Arrival {
      ..Arrival(shock.settings, shock.wide.origin_us, range_km, :p),
      tolerance_us: microseconds(scatter_factor * shock.settings.tolerance_s),
    }
  }

  scatter
}

// The picks that show a fit to be this earthquake again. There are none unless it's a twin of the
// event, or most of its P picks are in the event's scatter.
pub fn Likeness.repeated_in(self, settings: Settings, sensors: [Sensor], fit: Fit) -> List<Pick> {
  claim every pick in result { fit.picks.has(pick) }

  if @is_twin(settings, sensors, fit) { return fit.picks }

  p_picks = of_phase(fit.picks, :p)
  scattered = p_picks.filter(pick => @scatter.get(pick.station) is some(wave) and wave.suits(pick))
  if share_of_waves(scattered, p_picks, sensors).is_over(half) { scattered } else { [] }
}

// A twin's ranges differ from the event's by less than this share of them.
const twin_range_share = 0.25

// A small network can hardly say which way a deep source lies. So when speeds differ, some stations
// can fit one source and the rest another, with the same origin time and much the same ranges.
fn Likeness.is_twin(self, settings: Settings, sensors: [Sensor], fit: Fit) -> Bool {
  first_wave = Arrival(settings, fit.origin_us, fit.source.length(), fit.anchor.phase)
  (fit.origin_us - @event.origin_us).abs() < first_wave.tolerance_us and fit.picks.all(pick => {
    range_km = @event.range_km(sensors, pick.station)
    (fit.range_km(sensors, pick.station) - range_km).abs() < twin_range_share * range_km
  })
}

pub fn Likeness.has_passed(self, time_us: Int) -> Bool {
  @scatter.all((_, wave) => wave.has_passed(time_us))
}
