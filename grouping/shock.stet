// The earthquake that a fit stands for, placed again as if no station were out of range.

import ../pick { Pick, of_phase }
import ../settings { Settings }
import ./geometry { Sensor }
import ./search { Fit, best_fit }
import ./share { Share }
import ./sites { share_of_waves, wave_of, waves_of }

// Waves are followed to this many times the greatest range. Ranges are rough, so it takes more than
// 2 to be sure of every station at twice that range.
pub const reach_factor = 2.5

pub data Shock {
  settings: Settings,
  sensors: [Sensor],
  // The undecided picks that have come so far.
  picks: [Pick],
  fit: read Fit,
  // The same earthquake's fit, out to where waves are followed. It says when they're due.
  wide: Fit,
}

pub fn Shock.new(settings: Settings, sensors: [Sensor], picks: [Pick], fit: Fit) -> Shock {
  Shock { settings, sensors, picks, fit, wide: widened(settings, sensors, picks, fit) }
}

pub fn Shock.range_km(self, station: Int) -> F64 { @wide.range_km(@sensors, station) }

pub fn Shock.is_felt_nearby(self) -> Bool { @fit.is_felt_nearby or @wide.is_felt_nearby }

// A wider fit that keeps less than this of the first one's picks is of some other earthquake.
const kept_share = Share { part: 2, of: 3 }

// A search that stops at the greatest range moves the source, to bring far stations inside it. This
// finds the same earthquake's source again, with the far stations free to be where they are.
fn widened(settings: Settings, sensors: [Sensor], picks: [Pick], fit: Fit) -> Fit {
  own = fit.picks.sorted_by(pick => pick.time_us)

  // To stay with this earthquake, the search may add to its picks but not swap them for others.
  filled = waves_of(own, sensors)
  var candidates = own + picks.filter(pick => not filled.has(wave_of(pick, sensors)))

  // P picks alone hardly fix the origin time, and so can't say when the S waves are due.
  if fit.has_no_s() {
    others = picks.filter(pick => pick.phase == :p and not own.has(pick))
    candidates.extend(others.map(pick => Pick { ..pick, phase: :s }))
  }

  wide_settings = Settings { ..settings, max_range_km: reach_factor * settings.max_range_km }

  // It's tried from the first P and the last, since either could be a stray.
  anchors = of_phase(own, :p)
  var best = copy fit
  for at in [0, anchors.size - 1] {
    wide = best_fit(wide_settings, sensors, candidates, anchors[at], best.score) else continue
    kept = wide.picks.filter(pick => own.has(pick))
    if share_of_waves(kept, own, sensors).is_at_least(kept_share) { best = wide }
  }

  best
}
