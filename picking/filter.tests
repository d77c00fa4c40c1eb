// How much of a sine wave's amplitude gets through a 2 Hz filter, once that has settled.
fn response(frequency_hz: F64) -> F64 {
  var filter = HighPass(2.0, 100, 0), energy = 0.0
  for index in 0..2000 {
    wave = 1e6 * (2.0 * pi * frequency_hz * F64(index) / 100.0).sin()
    output = filter.apply(i32(wave.to_int() else panic("a sine is finite")))
    if index >= 1000 { energy += output * output }
  }

  (energy / 500.0).sqrt() / 1e6
}

expect response(0.2) < 0.011
expect response(2.0).is_near(0.707, 0.001)
expect response(15.0).is_near(1.0, 0.001)

test "an offset gives no output, even at the start" (offset: i32) {
  var filter = HighPass(2.0, 100, offset)
  for _ in 0..10 { expect filter.apply(offset) == 0.0 }
}
