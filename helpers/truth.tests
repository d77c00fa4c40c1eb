// When an earthquake's waves really arrive: by the quickest path through flat layers, worked out
// slowly. It shares no code with the library, so that it shares no mistake.

import random
import ../layer { Layer }
import ../pick { Phase }
import ../station { Station }

pub fn layer_at(top_km: F64, p_speed_km_s: F64, s_speed_km_s: F64) -> Layer {
  Layer { top_km, p_speed_km_s, s_speed_km_s }
}

pub const uniform: List<Layer> = [layer_at(0.0, 6.0, 3.5)]

pub const layered: List<Layer> = [
  layer_at(0.0, 5.5, 3.2),
  layer_at(10.0, 6.3, 3.6),
  layer_at(30.0, 7.0, 4.0),
  layer_at(45.0, 8.0, 4.5),
]

// Up to six layers, where a speed is sometimes the same as the one above.
pub fn drawn_layers(edit rng: random.Rng) -> List<Layer> {
  var layers: List<Layer> = [layer_at(0.0, 4.0 + 2.0 * rng.float(), 2.0 + 1.2 * rng.float())]
  for at in 0..rng.below(6) {
    above = layers[at]
    p = above.p_speed_km_s + max(1.2 * rng.float() - 0.2, 0.0)
    s = min(above.s_speed_km_s + max(0.7 * rng.float() - 0.1, 0.0), 0.8 * p)
    layers.push(layer_at(above.top_km + 0.5 + 20.0 * rng.float(), p, s))
  }

  layers
}

pub data Source { latitude_deg: F64, longitude_deg: F64, depth_km: F64, time_s: F64 = 20.0 }

pub const inland = Source { latitude_deg: -31.6, longitude_deg: -70.8, depth_km: 20.0 }
pub const offshore = Source { ..inland, longitude_deg: -71.6 }

// The haversine formula.
pub fn Source.km_to(self, latitude_deg: F64, longitude_deg: F64) -> F64 {
  north = ((latitude_deg - @latitude_deg).to_radians() / 2.0).sin()
  east = ((longitude_deg - @longitude_deg).to_radians() / 2.0).sin()
  narrowing = latitude_deg.to_radians().cos() * @latitude_deg.to_radians().cos()
  2.0 * 6371.0 * min(north * north + narrowing * east * east, 1.0).sqrt().asin()
}

// The widest turn from any station's bearing to the next one clockwise.
pub fn Source.gap_deg(self, stations: [Station]) -> F64 {
  from = @latitude_deg.to_radians()
  apart = stations.filter(to => @km_to(to.latitude_deg, to.longitude_deg) > 1e-5)
  bearings = apart.map(to => {
    (north, east) = (to.latitude_deg.to_radians(), (to.longitude_deg - @longitude_deg).to_radians())
    (east.sin() * north.cos()).atan2(
      from.cos() * north.sin() - from.sin() * north.cos() * east.cos()
    ).to_degrees()
  })

  turns = bearings.map(bearing => {
    others = bearings.filter(other => other != bearing)
    others.map(other => (other - bearing).floor_mod(360.0)).min() else 360.0
  })

  turns.max() else 360.0
}

pub fn Source.travel_s(self, to: Station, phase: Phase, layers: [Layer]) -> F64 {
  across_km = @km_to(to.latitude_deg, to.longitude_deg)
  quickest_s(layers, phase, across_km, @depth_km, -to.elevation_m / 1000.0)
}

pub fn quickest_s(layers: [Layer], phase: Phase, across_km: F64, from_km: F64, to_km: F64) -> F64 {
  // The wave goes down to the deeper end, or on to some top below that.
  lowest_km = max(from_km, to_km)
  floors = [lowest_km] + layers.map(each => each.top_km).filter(top_km => top_km > lowest_km)
  times = floors.map(floor_km => {
    legs =
      legs_between(layers, phase, from_km, floor_km) + legs_between(layers, phase, to_km, floor_km)
    at_floor = layers.last_where(each => each.top_km <= floor_km) else layers[0]
    path_s(legs, speed(at_floor, phase), across_km)
  })

  times.min() else panic("there's always one floor")
}

fn speed(of: Layer, phase: Phase) -> F64 {
  if phase == :p { of.p_speed_km_s } else { of.s_speed_km_s }
}

// The thickness and the speed of each layer between two depths.
fn legs_between(layers: [Layer], phase: Phase, upper_km: F64, lower_km: F64) -> List<(F64, F64)> {
  var legs = List<(F64, F64)>()
  for at, each in layers {
    top_km = if at == 0 { upper_km } else { max(each.top_km, upper_km) }
    bottom_km = min(layers.get(at + 1)?.top_km else lower_km, lower_km)
    if bottom_km > top_km { legs.push((bottom_km - top_km, speed(each, phase))) }
  }

  legs
}

// Aims a ray through the legs, and runs along the floor for any distance that they can't cover.
fn path_s(legs: [(F64, F64)], floor_km_s: F64, across_km: F64) -> F64 {
  var low = 0.0, high = 1.0
  for _ in 0..40 {
    sine = (low + high) / 2.0
    if shot(legs, sine / floor_km_s).0 < across_km { low = sine } else { high = sine }
  }

  (reached_km, time_s) = shot(legs, low / floor_km_s)
  time_s + (across_km - reached_km) * low / floor_km_s
}

// How far across a ray gets, and how long it takes.
fn shot(legs: [(F64, F64)], sine_over_speed: F64) -> (F64, F64) {
  var across_km = 0.0, time_s = 0.0
  for (thickness_km, km_s) in legs {
    sine = sine_over_speed * km_s
    length_km = thickness_km / (1.0 - sine * sine).sqrt()
    across_km += length_km * sine
    time_s += length_km / km_s
  }

  (across_km, time_s)
}
