import math { tau }
import random
import ../helpers/banded { Noise }
import ./history { Motion }

// The vertical surprise of the last second, at 100 samples a second.
fn surprise_in(values: [F64]) -> F64 {
  var history = History(0, values.size)
  for at, vertical in values { history.push(at, Motion { vertical, north: 0.0, east: 0.0 }) }
  expect surprise(history, 0, values.size - 100, :horizontal) == 0.0
  surprise(history, 0, values.size - 100, :vertical)
}

test "in white noise, it's about the rise in energy" {
  var rng = random.new(each(0..10))
  values = Noise {}.drawn(edit rng, 5) + Noise { white: 60.0 }.drawn(edit rng, 1)
  rise = 5.0 * values[500..].sum(x => x * x) / values[..500].sum(x => x * x)
  expect surprise_in(values).is_near(rise, 0.05 * rise)
}

test "a tone that swells smoothly is no surprise, and noise on top of it is" {
  var rng = random.new(each(0..10))
  values = List.filled_by(600, at => {
    (1000.0 + 10.0 * F64(max(at - 450, 0))) * (tau * F64(at) / 30.0).sin() + 5.0 * rng.normal()
  })

  expect surprise_in(values) < 2.0
  noisy = List.filled_by(600, at => values[at] + if at < 500 { 0.0 } else { 25.0 * rng.normal() })
  expect surprise_in(noisy) > 10.0
}

test "it's a finite number for full-scale tones and steady levels" {
  step = each(0.0, 1e-4, 0.6, tau / 2.0)
  result = surprise_in(List.filled_by(600, at => 4e9 * (step * F64(at)).cos()))
  expect result.is_finite() and result >= 0.0
}
