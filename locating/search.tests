import ../helpers/networks { coast }
import ../helpers/scene { Scene, drawn_scene }
import ../helpers/truth { Source, inland, offshore }
import ./crust { Crust }
import ./misfit { readings_of }

// What a search finds, with the best first.
fn Scene.searched(self, farthest_km: F64 = 300.0) -> List<Source> {
  crust = Crust(@layers)
  readings = readings_of(@picks(), @stations, @sensors())
  survey = Survey(crust, readings, readings[0].place)
  search(survey, crust.tops_km, farthest_km).map(candidate => {
    (latitude_deg, longitude_deg) = survey.degrees_at(candidate.probe.spot)
    Source { latitude_deg, longitude_deg, depth_km: candidate.probe.spot.depth_km }
  })
}

test "exact picks give their source, at any depth, and even right on a layer's top" {
  depth_km = each(0.0, 0.7, 9.8, 10.0, 10.3, 29.0, 45.0, 130.0, 700.0)
  source = Source { ..each(inland, offshore), depth_km }
  best = Scene { source }.searched()[0]
  expect best.km_to(source.latitude_deg, source.longitude_deg) < 0.01
  expect best.depth_km.is_near(depth_km, 0.05)
}

test "both sides of a line of stations are found" {
  found = Scene { stations: coast, source: offshore }.searched()
  expect found.any(source => source.km_to(-31.6, -71.6) < 0.1)
  expect found.any(source => source.km_to(-31.6, -70.6) < 0.1)
}

test "a source outside the region is put on its edge" {
  expect Scene { source: Source { ..inland, depth_km: 800.0 } }.searched()[0].depth_km == 700.0
  expect Scene { source: offshore }.searched(30.0)[0].km_to(-31.6, -71.1).is_near(30.0, 1e-6)
}

test "the slow model finds no better fit: not the true source, and none close by" {
  scene = drawn_scene(each(0..60))
  (picks, best) = (scene.picks(), scene.searched()[0])
  var rivals: List<Source> = [scene.source]
  for km in [0.1, 2.0] {
    for way in 0..27 {
      rivals.push(Source {
        latitude_deg: best.latitude_deg + km * F64(way % 3 - 1) / 111.0,
        longitude_deg: best.longitude_deg + km * F64(way / 3 % 3 - 1) / 95.0,
        depth_km: max(best.depth_km + km * F64(way / 9 - 1), 0.0),
      })
    }
  }

  least = scene.misfit(picks, best)
  expect rivals.all(rival => scene.misfit(picks, rival) >= least - 1e-6)
}
