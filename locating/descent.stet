// Goes downhill from one spot to the best fit near it, by Levenberg and Marquardt's method.

import ./misfit { Matrix, Probe, Spot, Survey, Vector }

// The ranges and the depths that a descent may go to.
pub data Bounds { nearest_km: F64 = 0.0, farthest_km: F64, top_km: F64, bottom_km: F64 }

// The depth that's this share of the way from the top to the bottom.
pub fn Bounds.depth_at(self, share: F64) -> F64 {
  min(@top_km + share * (@bottom_km - @top_km), @bottom_km)
}

const most_steps = 100

// Stops when a step would gain less than `precision` of the misfit.
pub fn descend(survey: Survey, start: Spot, bounds: Bounds, precision: F64) -> Probe {
  var probe = survey.probe_at(bounds.nearest_to(start)), damping = 1e-5, learned = [[0.0; 3]; 3]
  for _ in 0..most_steps {
    stiffness = stiffened(probe.stiffness, learned, damping)
    step = bounds.best_step(probe.spot, probe.pull, stiffness)
    expected = 2.0 * dot(probe.pull, step) - dot(step, times(stiffness, step))
    if not (expected > precision * (probe.misfit + 1e-6)) { break }

    trial = survey.probe_at(bounds.nearest_to(moved(probe.spot, step)))
    gained = probe.misfit - trial.misfit
    if gained > 0.25 * expected {
      damping = max(damping / 5.0, 1e-12)
      for edit row in learned {
        for edit value in row { value /= 3.0 }
      }
    } else {
      damping *= 4.0
      learn(edit learned, excess_pull(probe, trial, stiffness, step), step, expected - gained)
    }

    if gained > 0.0 { probe = trial }
  }

  probe
}

fn stiffened(stiffness: Matrix, learned: Matrix, damping: F64) -> Matrix {
  var sum = stiffness
  for i in 0..3 {
    for j in 0..3 { sum[i][j] += learned[i][j] }
  }

  added = damping * (sum[0][0] + sum[1][1] + sum[2][2] + 1e-12)
  for i in 0..3 { sum[i][i] += added }
  sum
}

// How much more the pull changed in a step than the stiffness said it would.
fn excess_pull(probe: Probe, trial: Probe, stiffness: Matrix, step: Vector) -> Vector {
  var change = times(stiffness, step)
  for i in 0..3 { change[i] = probe.pull[i] - trial.pull[i] - change[i] }
  change
}

// The misfit has a crease wherever one path overtakes another, and damping alone would stall there.
// This stiffens only the way across the crease, so that the next step goes along it.
fn learn(edit learned: Matrix, across: Vector, step: Vector, shortfall: F64) {
  overshoot = dot(across, step)
  if overshoot <= 0.0 { return }

  for i in 0..3 {
    for j in 0..3 {
      learned[i][j] += across[i] * across[j] / max(overshoot, shortfall)
    }
  }
}

// The step that should gain the most without leaving the bounds.
fn Bounds.best_step(self, from: Spot, pull: Vector, stiffness: Matrix) -> Vector {
  // The clockwise part is free, so it's solved for first.
  [out_turn, turn, down_turn] = stiffness[1]
  out_pull = pull[0] - out_turn * pull[1] / turn
  down_pull = pull[2] - down_turn * pull[1] / turn
  out_out = stiffness[0][0] - out_turn * out_turn / turn
  out_down = stiffness[0][2] - out_turn * down_turn / turn
  down_down = stiffness[2][2] - down_turn * down_turn / turn

  // Rays are level at a layer's top, so nothing would pull a spot that landed there down again.
  (highest, lowest) = (0.9 * (@top_km - from.depth_km), @bottom_km - from.depth_km)

  // With no nearest range, a step may go through the center and out on the other side.
  inmost = if @nearest_km > 0.0 { @nearest_km } else { -@farthest_km }
  free_down =
    (down_pull - out_down * out_pull / out_out) / (down_down - out_down * out_down / out_out)
  outward = ((out_pull - out_down * free_down.clamp(highest, lowest)) / out_out).clamp(
    inmost - from.range_km,
    @farthest_km - from.range_km,
  )
  down = ((down_pull - out_down * outward) / down_down).clamp(highest, lowest)
  [outward, (pull[1] - out_turn * outward - down_turn * down) / turn, down]
}

fn Bounds.nearest_to(self, spot: Spot) -> Spot {
  Spot {
    range_km: spot.range_km.clamp(@nearest_km, @farthest_km),
    bearing: spot.bearing,
    depth_km: spot.depth_km.clamp(@top_km, @bottom_km),
  }
}

// A small network knows the range far better than the bearing, so a step goes around the center.
// One that's too long for that goes straight.
fn moved(spot: Spot, step: Vector) -> Spot {
  (ahead_km, aside_km) = (spot.range_km + step[0], step[1])
  Spot {
    range_km: if aside_km.abs() < ahead_km { ahead_km } else { ahead_km.hypot(aside_km) },
    bearing: spot.bearing + aside_km.atan2(ahead_km),
    depth_km: spot.depth_km + step[2],
  }
}

fn dot(a: Vector, b: Vector) -> F64 { a[0] * b[0] + a[1] * b[1] + a[2] * b[2] }

fn times(matrix: Matrix, vector: Vector) -> Vector {
  [dot(matrix[0], vector), dot(matrix[1], vector), dot(matrix[2], vector)]
}
