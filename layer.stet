// The flat layers that an operator describes the crust with.

import ./settings { BadSetting, check_speeds }

// The first layer reaches up to the highest stations, and the last has no bottom.
pub data Layer {
  // Below sea level. It's 0 for the first layer, and each of the others is deeper, to 700 at most.
  top_km: F64,
  // These have the same limits as the settings' speeds, and neither may fall with depth.
  p_speed_km_s: F64,
  s_speed_km_s: F64,
}

const most_layers = 20

// No layer starts below this, and no earthquake is located there.
pub const deepest_km = 700.0

pub spec fn is_allowed(layers: [Layer]) -> Bool {
  layers.size <= 20 and every at, layer in layers {
    0.1 <= layer.p_speed_km_s <= 100.0
      and 0.05 <= layer.s_speed_km_s <= 0.95 * layer.p_speed_km_s + 1e-12  // That's for rounding.
      and if at == 0 { layer.top_km == 0.0 } else { layer.can_lie_under(layers[at - 1]) }
  }
}

spec fn Layer.can_lie_under(self, above: Layer) -> Bool {
  above.top_km < @top_km <= 700.0
    and @p_speed_km_s >= above.p_speed_km_s
    and @s_speed_km_s >= above.s_speed_km_s
}

pub fn check_layers(layers: [Layer]) fails BadSetting {
  claim succeeds == is_allowed(layers)

  if layers.size > most_layers {
    fail BadSetting {
      message: "there are too many layers: {layers.size}, and the most is {most_layers}",
    }
  }

  for number, layer in layers {
    whose = "layer {number}'s "
    check_speeds(whose, layer.p_speed_km_s, layer.s_speed_km_s)
    if number > 0 {
      layer.check_below(layers[number - 1], whose)
    } else if layer.top_km != 0.0 {
      fail BadSetting { message: "{whose}top_km is {layer.top_km}, and has to be 0" }
    }
  }
}

fn Layer.check_below(self, above: Layer, whose: Str) fails BadSetting {
  if not (above.top_km < @top_km <= deepest_km) {
    limits = "over {above.top_km} and at most {deepest_km}"
    fail BadSetting { message: "{whose}top_km is {@top_km}, and has to be {limits}" }
  }

  check_no_fall("{whose}p_speed_km_s", @p_speed_km_s, above.p_speed_km_s)
  check_no_fall("{whose}s_speed_km_s", @s_speed_km_s, above.s_speed_km_s)
}

fn check_no_fall(name: Str, speed_km_s: F64, above_km_s: F64) fails BadSetting {
  if speed_km_s < above_km_s {
    fail BadSetting {
      message: "{name} is {speed_km_s}, and has to be at least the {above_km_s} of the layer above",
    }
  }
}
