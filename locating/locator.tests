import ../helpers/networks { grid, station_at }
import ../helpers/scene { Scene, drawn_scene, source_of }
import ../helpers/truth { Source, inland, layer_at, uniform }

fn Scene.located(self, picks: [Pick], settings: Settings = Settings {}) -> Hypocenter? {
  Locator(@stations, settings, @layers).locate(picks, @sensors())
}

fn Scene.location(self, settings: Settings = Settings {}) -> Hypocenter {
  picks = @picks()
  location = @located(picks, settings) else panic("it wasn't located")
  @expect_consistent(picks, location)
  location
}

test "the residuals, rms and gap belong to the location, and the truth fits no better" (seed: Int) {
  drawn = drawn_scene(seed)

  // The first site gets a second sensor, down a borehole.
  first = drawn.stations[0]
  scene = Scene {
    ..drawn,
    stations: drawn.stations + [Station { ..first, elevation_m: first.elevation_m - 200.0 }],
  }

  picks = scene.picks()
  if Set.of(scene.sensors().map(sensor => sensor.site)).size >= 3 {
    expect scene.misfit(picks, source_of(scene.location())) <= scene.misfit(picks, scene.source)
  }
}

test "it takes three sites and four picks, where a site has at most one P and one S" {
  // Stations 0 and 3 share a site.
  scene = Scene { stations: [grid[0], grid[7], grid[17], grid[0], grid[10]] }
  (with_p, with_s, is_located) = each(
    ("012", "0", true),
    ("01", "02", true),
    ("0124", "", true),
    ("012", "", false),
    ("0123", "", false),
    ("013", "013", false),
    ("", "", false),
  )
  picks = scene.picks().filter(pick => {
    (if pick.phase == :p { with_p } else { with_s }).contains("{pick.station}")
  })

  expect (scene.located(picks) is not none) == is_located
}

test "with no layers, the crust has the settings' two speeds" {
  scene = Scene { layers: [layer_at(0.0, 5.0, 3.0)] }
  settings = Settings { p_speed_km_s: 5.0, s_speed_km_s: 3.0 }
  expect Scene { ..scene, layers: [] }.located(scene.picks(), settings) == scene.location()
}

test "a network can straddle the date line or a pole" {
  (latitude_deg, longitude_deg, places) = each(
    (-17.0, -179.95, [(-17.2, 179.8), (-16.7, 179.9), (-17.1, -179.6), (-16.8, 180.3)]),
    (-90.0, 0.0, [(-89.7, 0.0), (-89.6, 100.0), (-89.8, 200.0), (-89.5, -70.0)]),
    (89.9, 135.0, [(90.0, 0.0), (89.6, 100.0), (89.8, 200.0), (89.5, -70.0)]),
  )
  stations = places.map(((north, east)) => station_at(north, east))
  source = Source { latitude_deg, longitude_deg, depth_km: 15.0 }
  found = source_of(Scene { stations, source }.location())
  expect found.km_to(latitude_deg, longitude_deg) < 0.01 and found.depth_km.is_near(15.0, 0.01)
}

test "a location is within twice max_range_km of the station with the first pick" {
  scene = Scene { source: Source { ..inland, longitude_deg: -73.0 } }
  found = source_of(scene.location(Settings { max_range_km: 50.0 }))
  expect found.km_to(-31.6, -71.1).is_near(100.0, 1e-6)
}

test "a station that's right at the epicenter doesn't narrow the gap" {
  above = Point { x: 0.0, y: 0.0, z: 1.0 }
  (east, west) = (Point { ..above, x: 0.01 }, Point { ..above, x: -0.01 })
  south = Point { ..above, y: -0.01 }
  expect gap_deg([above, east, south, west]).is_near(180.0, 1e-9)
  expect gap_deg([above, east]) == 360.0 and gap_deg([above]) == 360.0
}

test "the errors hold the truth on sparse networks, even if picks are worse than the setting says" {
  set_time_limit(120s)
  error_s = each(0.1, 0.3)
  var within = 0, within_depth = 0
  for seed in 0..100 {
    scene = Scene { ..drawn_scene(seed), error_s }
    location = scene.location()
    off_km = scene.source.km_to(location.latitude_deg, location.longitude_deg)
    within += Int(off_km <= location.horizontal_error_km)
    within_depth += Int(
      (location.depth_km - scene.source.depth_km).abs() <= location.depth_error_km
    )
  }

  expect within >= 95 and within_depth >= 95
}

test "the errors cover the whole ring that a tiny network leaves open" {
  stations = [station_at(-31.6, -71.1), station_at(-31.602, -71.1), station_at(-31.6, -71.102)]
  location = Scene { stations, layers: uniform }.location()

  // The source could be anywhere that's 34.7 km from the network.
  expect 63.0 <= location.horizontal_error_km <= 67.0 and 20.0 <= location.depth_error_km <= 21.0
}

test "where the misfit is a plain bowl, the errors grow in step with pick_error_s" {
  scene = Scene { layers: uniform }
  (small, large) = (scene.location(Settings { pick_error_s: 0.01 }), scene.location())
  expect (large.horizontal_error_km / small.horizontal_error_km).is_near(10.0, 0.5)
  expect (large.depth_error_km / small.depth_error_km).is_near(10.0, 0.5)
}

test "more sensors at a site don't make the errors smaller" {
  (single, double) = (Scene {}.location(), Scene { stations: grid + grid }.location())
  expect (double.horizontal_error_km / single.horizontal_error_km).is_near(1.0, 0.03)
  expect (double.depth_error_km / single.depth_error_km).is_near(1.0, 0.03)
}
