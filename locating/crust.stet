// How long a wave takes to go through flat layers, by the quickest path.

import ../layer { Layer }
import ../pick { Phase }

// A wave's travel time, and how it grows for each km that the source is farther across or deeper.
pub data Ray { time_s: F64, across_s_km: F64, down_s_km: F64 }

// A layer, as one phase meets it. Slowness is in seconds a km.
data Stratum {
  top_km: F64,
  bottom_km: F64,
  slowness: F64,
  // For a wave that runs along this one's top, a leg for each stratum above.
  legs: List<Leg> = [],
}

// The way down to a faster stratum's top, at the angle that then runs along it. Each km of depth in
// the leg's own stratum adds `per_km`, and those below it add `rest`.
data Leg { per_km: Detour, rest: Detour }

// How far across a slanting path goes, and how much longer it takes than running that far would.
data Detour { across_km: F64, delay_s: F64 }

// One phase's strata, each faster than the one above.
type Profile { strata: List<Stratum> }

pub type Crust { pub readonly tops_km: List<F64>, p: Profile, s: Profile }

// The layers have to have been checked, and there has to be one.
pub fn Crust.new(layers: [Layer]) -> Crust {
  Crust {
    tops_km: layers.map(layer => layer.top_km),
    p: Profile(layers.map(layer => (layer.top_km, 1.0 / layer.p_speed_km_s))),
    s: Profile(layers.map(layer => (layer.top_km, 1.0 / layer.s_speed_km_s))),
  }
}

// Both depths are below sea level, so most stations' are negative.
pub fn Crust.ray(self, phase: Phase, across_km: F64, source_km: F64, station_km: F64) -> Ray {
  match phase {
    :p => @p.ray(across_km, source_km, station_km)
    :s => @s.ray(across_km, source_km, station_km)
  }
}

fn Profile.new(tops_and_slownesses: [(F64, F64)]) -> Profile {
  var strata = List<Stratum>()
  for (top_km, slowness) in tops_and_slownesses {
    if strata.is_empty() {
      strata.push(Stratum { top_km: -F64.infinity(), bottom_km: F64.infinity(), slowness })
    } else if slowness < strata[strata.size - 1].slowness {
      strata[strata.size - 1].bottom_km = top_km
      legs = legs_down(strata, slowness)
      strata.push(Stratum { top_km, bottom_km: F64.infinity(), slowness, legs })
    }
  }

  Profile { strata }
}

fn legs_down(above: [Stratum], slowness: F64) -> List<Leg> {
  var legs = List<Leg>(), rest = Detour { across_km: 0.0, delay_s: 0.0 }
  for _, stratum in reverse above {
    vertical = ((stratum.slowness - slowness) * (stratum.slowness + slowness)).sqrt()
    leg = Leg { per_km: Detour { across_km: slowness / vertical, delay_s: vertical }, rest }
    legs.push(leg)
    rest = leg.from_height(stratum.bottom_km - stratum.top_km)
  }

  legs.reversed()
}

// The whole detour, from this far above the bottom of the leg's stratum.
fn Leg.from_height(self, height_km: F64) -> Detour {
  Detour {
    across_km: @rest.across_km + height_km * @per_km.across_km,
    delay_s: @rest.delay_s + height_km * @per_km.delay_s,
  }
}

// A depth that's right on a top counts as in the stratum above.
fn Profile.stratum_at(self, depth_km: F64) -> Int {
  @strata.count(stratum => stratum.bottom_km < depth_km)
}

fn Profile.ray(self, across_km: F64, source_km: F64, station_km: F64) -> Ray {
  (source, station) = (@stratum_at(source_km), @stratum_at(station_km))
  crossed = @strata[min(source, station)..max(source, station) + 1]
  var quickest = direct_ray(crossed, across_km, source_km, station_km)
  for deeper in @strata[max(source, station) + 1..] {
    down = deeper.legs[source].from_height(@strata[source].bottom_km - source_km)
    up = deeper.legs[station].from_height(@strata[station].bottom_km - station_km)
    time_s = across_km * deeper.slowness + down.delay_s + up.delay_s
    if across_km >= down.across_km + up.across_km and time_s < quickest.time_s {
      down_s_km = -deeper.legs[source].per_km.delay_s
      quickest = Ray { time_s, across_s_km: deeper.slowness, down_s_km }
    }
  }

  quickest
}

// A ray with this many km across for each km down is as good as level.
const flattest_slope = 1e9

// The ray that only bends where it crosses a top. It's found by its slope in the deepest stratum.
fn direct_ray(crossed: [Stratum], across_km: F64, source_km: F64, station_km: F64) -> Ray {
  (upper_km, lower_km) = (min(source_km, station_km), max(source_km, station_km))
  fastest = crossed[crossed.size - 1].slowness
  height_km = lower_km - upper_km
  if across_km >= flattest_slope * height_km {
    return Ray { time_s: across_km * fastest, across_s_km: fastest, down_s_km: 0.0 }
  }

  // A straight line's slope is too low, and from there Newton's method never overshoots.
  var slope = across_km / height_km
  for _ in 0..if crossed.size > 1 { 50 } else { 0 } {
    var reached_km = 0.0, growth_km = 0.0
    for stratum in crossed {
      ratio = fastest / stratum.slowness
      steepening = 1.0 / (1.0 + (1.0 - ratio * ratio) * slope * slope)
      share_km = stratum.km_between(upper_km, lower_km) * ratio * steepening.sqrt()
      reached_km += share_km * slope
      growth_km += share_km * steepening
    }

    // The time is least at the true slope, so it's exact long before the slope is.
    rise = (across_km - reached_km) / growth_km
    slope = min(slope + rise, flattest_slope)
    if rise <= 1e-3 * slope or slope == flattest_slope { break }
  }

  upright = fastest / (1.0 + slope * slope).sqrt()
  across_s_km = upright * slope
  var time_s = across_km * across_s_km
  for stratum in crossed {
    time_s += stratum.km_between(upper_km, lower_km) * stratum.vertical_slowness(fastest, upright)
  }

  down_s_km = if source_km > station_km {
    upright
  } else {
    -crossed[0].vertical_slowness(fastest, upright)
  }

  Ray { time_s, across_s_km, down_s_km }
}

fn Stratum.km_between(self, upper_km: F64, lower_km: F64) -> F64 {
  min(@bottom_km, lower_km) - max(@top_km, upper_km)
}

// Snell's law, for a ray whose vertical slowness is `upright` where the slowness is `fastest`.
fn Stratum.vertical_slowness(self, fastest: F64, upright: F64) -> F64 {
  ((@slowness - fastest) * (@slowness + fastest) + upright * upright).sqrt()
}
