fn at(top_km: F64, p_speed_km_s: F64 = 6.0, s_speed_km_s: F64 = 3.5) -> Layer {
  Layer { top_km, p_speed_km_s, s_speed_km_s }
}

fn refusal(layers: [Layer]) -> Text {
  check_layers(layers) catch bad { return bad.message }
  "taken"
}

test "tops start at 0 and go strictly deeper, to 700 at most" {
  expect refusal([at(0.0), at(10.0), at(700.0)]) == "taken"
  expect refusal([at(1.0)]) == "layer 0's top_km is 1, and has to be 0"
  expect refusal([at(0.0), at(10.0), at(10.0)])
    == "layer 2's top_km is 10, and has to be over 10 and at most 700"
  expect refusal([at(0.0), at(701.0)])
    == "layer 1's top_km is 701, and has to be over 0 and at most 700"
}

test "neither speed may fall with depth" {
  expect refusal([at(0.0, 6.3), at(10.0, 5.5)])
    == "layer 1's p_speed_km_s is 5.5, and has to be at least the 6.3 of the layer above"
  expect refusal([at(0.0), at(10.0, 7.0, 3.4)])
    == "layer 1's s_speed_km_s is 3.4, and has to be at least the 3.5 of the layer above"
}

test "a layer's speeds have the same limits as the settings'" {
  expect refusal([at(0.0, 0.1, 0.05), at(10.0, 100.0, 95.0)]) == "taken"
  expect refusal([at(0.0, 6.0, 6.0)]).starts_with("layer 0's s_speed_km_s is 6, ")
  expect refusal([at(0.0, 6.0, 0.04)]).starts_with("layer 0's s_speed_km_s is 0.04, ")
  expect refusal([at(0.0), at(10.0, 101.0)])
    == "layer 1's p_speed_km_s is 101, and has to be from 0.1 to 100"
}

test "a layer's S speed may be 0.95 times its P speed, and no more" {
  expect refusal([each(at(0.0, 6.0, 5.7), at(0.0, 7.0, 6.65), at(0.0, 3.0, 2.85))]) == "taken"
  expect refusal([at(0.0, 6.0, 5.701)])
    == "layer 0's s_speed_km_s is 5.701, and has to be from 0.05 to 5.7"
}

test "each of a layer's numbers has to be finite, and not negative" {
  bad = each(F64.nan(), F64.infinity(), -1.0)
  expect refusal([each(at(bad), at(0.0, bad), at(0.0, 6.0, bad))]).starts_with("layer 0's ")
  expect refusal([at(0.0), each(at(bad), at(9.0, bad), at(9.0, 6.0, bad))])
    .starts_with("layer 1's ")
}

test "there can be up to 20 layers" {
  layers = List.filled_by(21, number => at(F64(number)))
  expect refusal(layers[..each(0, 1, 20)]) == "taken"
  expect refusal(layers) == "there are too many layers: 21, and the most is 20"
}
