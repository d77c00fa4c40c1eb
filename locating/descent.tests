import ../helpers/networks { station_at }
import ../helpers/scene { Scene }
import ../helpers/truth { Source, offshore, uniform }
import ./crust { Crust }
import ./misfit { readings_of }

// Where a descent ends, with ranges from the scene's first station.
fn Scene.descended(self, start: Spot, bounds: Bounds) -> Source {
  (sensors, crust) = (@sensors(), Crust(@layers))
  readings = readings_of(@picks(), @stations, sensors)
  survey = Survey(crust, readings, sensors[0].place)
  spot = descend(survey, start, bounds, 1e-9).spot
  (latitude_deg, longitude_deg) = survey.degrees_at(spot)
  Source { latitude_deg, longitude_deg, depth_km: spot.depth_km }
}

const second_layer = Bounds { farthest_km: 300.0, top_km: 10.0, bottom_km: 30.0 }

test "exact picks lead to their source, from any side" {
  start = Spot { range_km: each(0.0, 20.0, 250.0), bearing: each(0.0, 2.0, 4.0), depth_km: 12.0 }
  found = Scene {}.descended(start, second_layer)
  expect found.km_to(-31.6, -70.8) < 0.001 and found.depth_km.is_near(20.0, 0.001)
}

test "a descent follows the ring of good fits around a tiny network" {
  stations = [station_at(-31.6, -71.1), station_at(-31.603, -71.1), station_at(-31.6, -71.103)]
  scene = Scene { stations, layers: uniform, source: offshore }
  found = scene.descended(Spot { range_km: 40.0, bearing: 1.0, depth_km: 25.0 }, second_layer)
  expect found.km_to(-31.6, -71.6) < 0.1 and found.depth_km.is_near(20.0, 0.1)
}

test "a descent stops at its bounds" {
  start = Spot { range_km: 20.0, bearing: 0.0, depth_km: 12.0 }
  expect Scene {}.descended(start, Bounds { ..second_layer, bottom_km: 15.0 }).depth_km == 15.0

  // A top is only ever approached.
  below_km = Scene {}.descended(start, Bounds { ..second_layer, top_km: 25.0 }).depth_km - 25.0
  expect 0.0 <= below_km < 1e-6

  (bounds, range_km) = each(
    (Bounds { ..second_layer, farthest_km: 60.0 }, 60.0),
    (Bounds { ..second_layer, nearest_km: 90.0 }, 90.0),
  )
  expect Scene {}.descended(start, bounds).km_to(-32.2, -71.1).is_near(range_km, 1e-6)
}
