test "a share that's just equal to another is at least that, and not over it" {
  expect Share { part: 3, of: 6 }.is_at_least(half) and not Share { part: 3, of: 6 }.is_over(half)
  expect Share { part: 4, of: 7 }.is_over(half) and not Share { part: 3, of: 7 }.is_at_least(half)
  expect Share { part: 0, of: 0 }.is_at_least(half) and not Share { part: 0, of: 0 }.is_over(half)
}
