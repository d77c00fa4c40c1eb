test "the energy of a stretch is its plain mean" (values: List<(i16, i16, i16)>, skipped: u8) {
  var history = History(100, 8)
  for index, (vertical, north, east) in values {
    history.push(index * 10, Motion { vertical: F64(vertical), north: F64(north), east: F64(east) })
  }

  expect history.end() == 100 + values.size
  expect history.first == 100 + max(0, values.size - 8)
  if values.is_empty() { return }

  from = history.first + Int(skipped) % min(values.size, 8)
  stretch = values[from - 100..]
  vertical = stretch.sum(value => F64(value.0).powi(2)) / F64(stretch.size)
  horizontal = stretch.sum(value => F64(value.1).powi(2) + F64(value.2).powi(2)) / F64(stretch.size)
  energy = history.energy(from, history.end())
  expect energy.vertical.is_near(vertical, 1e-5)
  expect energy.horizontal.is_near(horizontal / 2.0, 1e-5)
  lag = each(1, 2)
  if from - 100 >= lag {
    earlier = values[from - 100 - lag..]
    products = List.filled_by(stretch.size, at => F64(stretch[at].0) * F64(earlier[at].0))
    expect history.product(:vertical, lag, from, history.end())
      .is_near(products.sum() / F64(stretch.size), 1e-5)
  }

  expect history.time_of(from) == (from - 100) * 10
}

test "full-scale shaking doesn't blur the quiet that follows" {
  var history = History(0, 2000)
  for index in 0..1000 {
    history.push(index, Motion { vertical: 4e9, north: 4e9, east: 4e9 })
  }

  history.push(1000, Motion { vertical: 0.5, north: 1.0, east: 0.0 })
  expect history.energy(1000, 1001) == Energy { vertical: 0.25, horizontal: 0.5 }
}
