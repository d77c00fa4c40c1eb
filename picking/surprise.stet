// Measures the part of the motion that doesn't follow from the two samples before it.
//
// Noise in a narrow band swells and fades by chance, so its energy often rises as a wave's does.
// But it goes on ringing as it did, and what's new in each sample is as steady as white noise.

import ./history { Direction, History }
import ./onset { rounding_noise }

// How many times as much unforeseen energy the samples from `split` on have as those in
// `from..split`. Both are foreseen in the way that best suits the earlier stretch.
pub fn surprise(history: History, from: Int, split: Int, direction: Direction) -> F64 {
  before = Moments(history, from + 2, split, direction)
  after = Moments(history, split, history.end(), direction)
  weights = before.best_weights()
  after.missed(weights) / (before.missed(weights) + rounding_noise)
}

// The mean products, over a stretch, of a sample's motion (0) and that of the two before it (1, 2).
data Moments { m00: F64, m01: F64, m02: F64, m11: F64, m12: F64, m22: F64 }

inline fn Moments.new(history: History, from: Int, to: Int, direction: Direction) -> Moments {
  Moments {
    m00: history.product(direction, 0, from, to),
    m01: history.product(direction, 1, from, to),
    m02: history.product(direction, 2, from, to),
    m11: history.product(direction, 0, from - 1, to - 1),
    m12: history.product(direction, 1, from - 1, to - 1),
    m22: history.product(direction, 0, from - 2, to - 2),
  }
}

// The weights of the two earlier samples that foresee the next with the least squared error.
fn Moments.best_weights(self) -> (F64, F64) {
  // Without this, a dead channel or a huge, slow swing would have us divide by zero.
  noise = rounding_noise + 1e-12 * @m11
  (m11, m22) = (@m11 + noise, @m22 + noise)
  determinant = m11 * m22 - @m12 * @m12
  ((@m01 * m22 - @m02 * @m12) / determinant, (@m02 * m11 - @m01 * @m12) / determinant)
}

// The mean squared error of those weights.
fn Moments.missed(self, weights: (F64, F64)) -> F64 {
  (one_back, two_back) = weights
  foreseen =
    one_back * one_back * @m11 + 2.0 * one_back * two_back * @m12 + two_back * two_back * @m22

  // Rounding can leave this under 0 for a huge, pure tone.
  max(@m00 - 2.0 * (one_back * @m01 + two_back * @m02) + foreseen, 0.0)
}
