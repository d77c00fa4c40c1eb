// Takes the sensor's offset and the slow ocean swell out of one channel.

import math { pi }

// A second-order Butterworth high-pass filter. It's causal, so no energy shows before its onset.
pub type HighPass {
  gain: F64,
  feedback: (F64, F64),
  // The channel's first value. Taking it off every sample keeps the start from looking like a step.
  offset: F64,
  delayed: (F64, F64) = (0.0, 0.0),
}

// The corner has to be below half of the sample rate.
pub fn HighPass.new(corner_hz: F64, rate_hz: Int, first: i32) -> HighPass {
  warped = (pi * corner_hz / F64(rate_hz)).tan()
  damping = F64(2).sqrt() * warped
  square = warped * warped
  gain = 1.0 / (1.0 + damping + square)
  feedback = (2.0 * (square - 1.0) * gain, (1.0 - damping + square) * gain)
  HighPass { gain, feedback, offset: F64(first) }
}

pub fn HighPass.apply(edit self, count: i32) -> F64 {
  input = @gain * (F64(count) - @offset)
  output = input + @delayed.0
  @delayed = (@delayed.1 - 2.0 * input - @feedback.0 * output, input - @feedback.1 * output)
  output
}
