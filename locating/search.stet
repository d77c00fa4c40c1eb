// Looks for the best fit in the whole region, and keeps the other good ones that it meets.
//
// The misfit can have many hollows: one on each side of a line of stations, and others wherever
// some wave takes a different path. So the depths are cut into slabs, none of which crosses a
// layer's top, and each slab is searched from all sides. Those that fit at all well are searched
// again in thin slices. Last come hops from the best fits, which find the narrow hollows.

import math { tau }
import random
import ../layer { deepest_km }
import ./descent { Bounds, descend }
import ./misfit { Probe, Spot, Survey }

// The best fit in some part of a slab.
pub data Candidate { probe: Probe, slab: Bounds }

// The work for an event with many picks. One with few has more hollows, and is quicker to fit, so
// it gets several times as much.
const starts_per_slab = 6
const most_sliced = 16
const hops = 40

const slices_per_slab = 6
const most_polished = 8

// How far a descent goes, as a share of the misfit.
pub const rough = 1e-4
const fine = 1e-9

type Search {
  slabs: List<Bounds>,
  // The seed is fixed, so that the same picks always give the same location.
  rng: random.Rng = random.new(1),
  // In order of misfit.
  found: List<Candidate> = [],
}

// Returns at least one candidate, with the best first. All are within `farthest_km` of the center.
pub fn search(survey: Survey, tops_km: [F64], farthest_km: F64) -> List<Candidate> {
  effort = 1 + 40 / survey.readings.size
  var state = Search { slabs: slabs(tops_km, farthest_km) }
  for slab in copy state.slabs { state.explore(survey, slab, effort * starts_per_slab) }

  hopeless = 2.0 * state.found[0].probe.misfit + 0.25
  for candidate in copy state.found.first_items(effort * most_sliced) {
    if candidate.probe.misfit <= hopeless { state.slice(survey, candidate) }
  }

  for _ in 0..effort * hops { state.hop(survey) }

  for Candidate { probe, slab } in copy state.found.first_items(most_polished) {
    state.keep(descend(survey, probe.spot, slab, fine), slab)
  }

  state.found
}

// Slabs are cut at each layer's top, and at half the greatest depth, half of that and so on.
fn slabs(tops_km: [F64], farthest_km: F64) -> List<Bounds> {
  var cuts_km = List.filled_by(8, halvings => deepest_km / F64(1 << halvings)) + tops_km
  cuts_km.sort_by(km => km)
  cuts_km.dedup()
  List.filled_by(cuts_km.size - 1, at => {
    Bounds { farthest_km, top_km: cuts_km[at], bottom_km: cuts_km[at + 1] }
  })
}

fn Search.explore(edit self, survey: Survey, slab: Bounds, starts: Int) {
  for number in 0..starts {
    start = Spot {
      range_km: min(slab.farthest_km, 300.0) * @rng.float().powi(3),
      bearing: tau * (F64(number) + @rng.float()) / F64(starts),
      depth_km: slab.depth_at(@rng.float()),
    }

    @keep(descend(survey, start, slab, rough), slab)
  }
}

fn Search.slice(edit self, survey: Survey, candidate: Candidate) {
  Candidate { probe, slab } = candidate
  for number in 0..slices_per_slab {
    slice = Bounds {
      ..slab,
      top_km: slab.depth_at(F64(number) / F64(slices_per_slab)),
      bottom_km: slab.depth_at(F64(number + 1) / F64(slices_per_slab)),
    }

    @keep(descend(survey, Spot { ..probe.spot, depth_km: slice.depth_at(0.5) }, slice, rough), slab)
  }
}

// Jumps 0.2 to 100 km from one of the better fits, and descends at about the depth where it lands.
fn Search.hop(edit self, survey: Survey) {
  from = @found[@rng.below(1 + @rng.below(min(@found.size, 40)))].probe.spot
  size_km = 0.2 * F64(500).pow(@rng.float())
  range_km = from.range_km + size_km * @rng.normal()
  aside_km = 0.3 * size_km * @rng.normal()
  turn = if @rng.chance(0.2) { tau * @rng.float() } else { aside_km.atan2(range_km) }
  depth_km = min((from.depth_km + 0.5 * size_km * @rng.normal()).abs(), deepest_km)

  slab = @slabs[@slabs.count(above => above.bottom_km < depth_km)]
  slice = Bounds {
    ..slab,
    top_km: max(slab.top_km, depth_km - 0.2 * size_km),
    bottom_km: min(slab.bottom_km, depth_km + 0.2 * size_km),
  }

  start = Spot { range_km: range_km.abs(), bearing: from.bearing + turn, depth_km }
  @keep(descend(survey, start, slice, rough), slab)
}

// Keeps only the better of two fits at one spot, or a hollow that's easy to find would crowd out
// the others.
fn Search.keep(edit self, probe: Probe, slab: Bounds) {
  if @found.find_where(other => other.slab == slab and is_beside(other.probe, probe)) is some(at) {
    if @found[at].probe.misfit <= probe.misfit { return }
    @found.remove(at)
  }

  @found.insert(@found.count(other => other.probe.misfit <= probe.misfit), Candidate {
    probe,
    slab,
  })
}

fn is_beside(first: Probe, second: Probe) -> Bool {
  (a, b) = (first.spot, second.spot)
  near_km = 0.01 * (a.range_km + a.depth_km)
  (a.depth_km - b.depth_km).abs() <= near_km
    and (a.range_km - b.range_km).abs() <= near_km
    and a.range_km * ((a.bearing - b.bearing) / 2.0).sin().abs() <= near_km
}
