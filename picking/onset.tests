import ./history { Motion }

// A hundred samples of steady motion, which changes at the sample `onset`.
fn stepping(onset: Int, before: Motion, after: Motion) -> History {
  var history = History(0, 100)
  for sample in 0..100 {
    history.push(sample, if sample < onset { before } else { after })
  }

  history
}

test "a rise on any one channel is placed at its first sample" {
  onset = each(40, 41, 57, 80)
  after = each(
    Motion { vertical: 9.0, north: 2.0, east: 2.0 },
    Motion { vertical: 2.0, north: 9.0, east: 2.0 },
    Motion { vertical: 2.0, north: 2.0, east: 9.0 },
  )
  history = stepping(onset, Motion { vertical: 2.0, north: 2.0, east: 2.0 }, after)
  expect refine(history, 0, 40, 80, 100) == onset
}

test "dead horizontal channels don't spoil the onset" {
  still = Motion { vertical: 0.0, north: 0.0, east: 0.0 }
  expect refine(stepping(63, still, Motion { ..still, vertical: 5.0 }), 0, 40, 80, 100) == 63
}

test "the phase goes by what was added, and not by what was there" {
  sideways = Energy { vertical: 10.0, horizontal: 500.0 }
  upright = Energy { vertical: 500.0, horizontal: 10.0 }
  expect phase_of(sideways, Energy { vertical: 200.0, horizontal: 520.0 }) == :p
  expect phase_of(upright, Energy { vertical: 520.0, horizontal: 200.0 }) == :s
}
