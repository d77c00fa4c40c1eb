import random
import ../helpers/networks { station_at }
import ../helpers/truth {
  Source, drawn_layers, inland, layer_at, layered, offshore, quickest_s, uniform,
}

test "waves take their known times, in the library and in the slow model" {
  high = station_at(-31.0, -70.5, 3000.0)
  (source, to, p_s, s_s) = each(
    (offshore, station_at(-31.6, -71.1), 8.653, 15.038),
    (offshore, station_at(-31.0, -70.5), 20.642, 36.006),
    (Source { ..inland, depth_km: 100.0 }, high, 17.727, 31.186),
    (Source { ..inland, depth_km: 5.0 }, high, 13.112, 22.730),
  )
  (phase, expected_s) = each((Phase.p, p_s), (Phase.s, s_s))
  across_km = source.km_to(to.latitude_deg, to.longitude_deg)
  ray = Crust(layered).ray(phase, across_km, source.depth_km, -to.elevation_m / 1000.0)
  expect ray.time_s.is_near(expected_s, 0.0005)
  expect source.travel_s(to, phase, layered).is_near(expected_s, 0.0005)
}

test "in one layer, or two that are alike, a wave goes straight" {
  crust = Crust(each(uniform, uniform + [layer_at(10.0, 6.0, 3.5)]))
  expect crust.ray(:p, 48.0, 33.0, -3.0).time_s.is_near(10.0, 1e-12)
  expect crust.ray(:s, 35.0, 0.0, 0.0).time_s.is_near(10.0, 1e-12)
  expect crust.ray(:p, 0.0, 0.0, 12.0).time_s.is_near(2.0, 1e-12)
  expect crust.ray(:p, 0.0, 5.0, 5.0).time_s == 0.0
}

test "travel times agree with the slow model, from any depth to any other" (seed: Int) {
  var rng = random.new(seed)
  layers = drawn_layers(edit rng)
  crust = Crust(layers)
  for _ in 0..20 {
    top_km = layers[rng.below(layers.size)].top_km
    source_km = [top_km, top_km + 1e-9, top_km + 0.01, 700.0 * rng.float().powi(3)][rng.below(4)]
    station_km = [0.0, min(top_km, 15.0), 24.0 * rng.float() - 9.0][rng.below(3)]
    across_km = [0.0, 30.0 * rng.float(), 600.0 * rng.float()][rng.below(3)]
    for phase in Phase.all {
      expect crust.ray(phase, across_km, source_km, station_km).time_s
        .is_near(quickest_s(layers, phase, across_km, source_km, station_km), 1e-6)
    }
  }
}

test "a ray says how its time grows as the source moves" {
  crust = Crust(layered)
  (across_km, source_km, station_km) = (each(3.0, 60.0, 250.0), each(4.0, 31.0), each(-2.0, 12.0))
  ray = crust.ray(:s, across_km, source_km, station_km)
  farther_s = crust.ray(:s, across_km + 0.001, source_km, station_km).time_s
  deeper_s = crust.ray(:s, across_km, source_km + 0.001, station_km).time_s
  expect ray.across_s_km.is_near(1000.0 * (farther_s - ray.time_s), 1e-4)
  expect ray.down_s_km.is_near(1000.0 * (deeper_s - ray.time_s), 1e-4)
}

test "the thinnest layers, and the least and greatest changes of speed, give finite rays" {
  (top_km, station_km) = (each(5e-324, 1e-300, 1e-9, 700.0), each(-9.0, 0.0, 15.0))
  lower = each(layer_at(top_km, F64(0.1).nextafter(1.0), 0.05), layer_at(top_km, 100.0, 95.0))
  crust = Crust([layer_at(0.0, 0.1, 0.05), lower])
  for source_km in [0.0, top_km, top_km.nextafter(800.0), 2.0 * top_km] {
    for across_km in [0.0, 1e-300, 1.0, 20_000.0] {
      ray = crust.ray(:p, across_km, source_km, station_km)
      expect ray.time_s.is_finite() and ray.across_s_km.is_finite() and ray.down_s_km.is_finite()
    }
  }
}
