// How far from a location the true source may be.
//
// The errors reach to the farthest places that fit about as well as the location does. Those are
// found by walking there, since the misfit's curvature knows nothing of a second hollow, a long
// curved valley or a layer's top.

import math { tau }
import ./descent { Bounds, descend }
import ./misfit { Spot, Survey }
import ./search { rough }

// A spot that fits about as well as the location, and the slab that it's in. Its range and bearing
// are from the epicenter.
pub data Rival { spot: Spot, slab: Bounds }

pub data Errors { horizontal_km: F64, depth_km: F64 }

// How often the true epicenter may fit worse than the ceiling.
const miss_rate = 0.05

// The greatest misfit that's about as good as the least. `counted` is the sum of the weights.
pub fn misfit_ceiling(least: F64, counted: Int, pick_error_s: F64) -> F64 {
  // A source has four unknowns, and only the picks beyond those show how far off picks are.
  spare = F64(max(counted - 4, 1))
  expected = pick_error_s * pick_error_s
  excess = max(least / spare - expected, 0.0)

  // An epicenter has two unknowns. The setting is taken as known, so its factor is chi-squared's.
  // The excess is only estimated, so its factor is Fisher's, which is larger with few picks.
  least - 2.0 * miss_rate.ln() * expected + spare * (miss_rate.pow(-2.0 / spare) - 1.0) * excess
}

type Way = outward | down | up

// The survey's center is the epicenter, and the first rival is the location itself.
pub fn errors_of(survey: Survey, ceiling: F64, rivals: [Rival]) -> Errors {
  best = rivals[0]
  walk = Walk { survey, ceiling, depth_km: best.spot.depth_km }
  around = List.filled_by(4, quarter => {
    Rival { ..best, spot: Spot { ..best.spot, bearing: tau * F64(quarter) / 4.0 } }
  })

  Errors {
    horizontal_km: walk.reach_km(:outward, around + rivals),
    depth_km: max(walk.reach_km(:down, rivals), walk.reach_km(:up, rivals)),
  }
}

// `depth_km` is the location's.
data Walk { survey: read Survey, ceiling: F64, depth_km: F64 }

// Nothing that fits is known to be this far from the location, in that way.
fn Walk.reach_km(self, way: Way, rivals: [Rival]) -> F64 {
  var known_km = 0.0
  for rival in rivals.sorted_by(rival => -@distance_km(way, rival.spot)) {
    known_km = @farthest_km(way, rival, max(known_km, @distance_km(way, rival.spot)))
  }

  known_km + finest_stride_km(known_km)
}

const most_strides = 100

fn finest_stride_km(known_km: F64) -> F64 { 0.02 * known_km + 1e-4 }

// How far beyond `start_km` the places that fit go on, from one rival and within its slab.
fn Walk.farthest_km(self, way: Way, rival: Rival, start_km: F64) -> F64 {
  var spot = rival.spot, known_km = start_km, stride_km = 0.0
  for _ in 0..most_strides {
    finest_km = finest_stride_km(known_km)
    stride_km = max(stride_km, finest_km)
    if @fitting_beyond(way, spot, rival.slab, known_km + stride_km) is some(farther) {
      (spot, known_km) = (farther, @distance_km(way, farther))
      stride_km *= 2.0
    } else if stride_km > finest_km {
      stride_km /= 4.0
    } else {
      break
    }
  }

  known_km
}

// A spot in the slab that's at least `km` from the location and fits, if one is found near `from`.
fn Walk.fitting_beyond(self, way: Way, from: Spot, slab: Bounds, km: F64) -> Spot? {
  bounds = match way {
    :outward => Bounds { ..slab, nearest_km: km }
    :down => Bounds { ..slab, top_km: max(slab.top_km, @depth_km + km) }
    :up => Bounds { ..slab, bottom_km: min(slab.bottom_km, @depth_km - km) }
  }

  if bounds.nearest_km > bounds.farthest_km or bounds.top_km > bounds.bottom_km { return none }
  probe = descend(@survey, from, bounds, rough)
  if probe.misfit <= @ceiling { probe.spot } else { none }
}

fn Walk.distance_km(self, way: Way, spot: Spot) -> F64 {
  match way {
    :outward => spot.range_km
    :down => spot.depth_km - @depth_km
    :up => @depth_km - spot.depth_km
  }
}
