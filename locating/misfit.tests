import ../helpers/networks { grid, station_at }
import ../helpers/scene { Scene }
import ../helpers/truth { Source }

// The grid, with two more sensors at its first site and one station on a mountain.
const crowded = Scene {
  stations: grid + [
    station_at(-32.2001, -71.1, -300.0),
    station_at(-32.2002, -71.1),
    station_at(-31.5, -70.2, 4000.0),
  ],
  error_s: 0.2,
}

test "a site's sensors share the weight of each phase" {
  picks = crowded.picks().filter(pick => pick.station != 20 or pick.phase == :p)
  for at, reading in readings_of(picks, crowded.stations, crowded.sensors()) {
    sharing = if picks[at].station is not (0 | 20 | 21) {
      1.0
    } else if reading.phase == :p {
      3.0
    } else {
      2.0
    }

    expect reading.weight == 1.0 / sharing
  }
}

test "the misfit is the slow model's, from any center" {
  (picks, sensors, crust) = (crowded.picks(), crowded.sensors(), Crust(crowded.layers))
  readings = readings_of(picks, crowded.stations, sensors)
  survey = Survey(crust, readings, sensors[each(0, 9)].place)
  spot = Spot { range_km: each(0.0, 45.0, 9000.0), bearing: -2.0, depth_km: each(0.0, 33.0) }
  (latitude_deg, longitude_deg) = survey.degrees_at(spot)
  expected = crowded.misfit(picks, Source { latitude_deg, longitude_deg, depth_km: spot.depth_km })
  expect survey.probe_at(spot).misfit.is_near(expected, 1e-6 * expected)

  again = survey.spot_under(Place(latitude_deg, longitude_deg), spot.depth_km)
  expect survey.probe_at(again).misfit.is_near(expected, 1e-6 * expected)
}

test "the pull says how fast the misfit falls" {
  (sensors, crust) = (crowded.sensors(), Crust(crowded.layers))
  readings = readings_of(crowded.picks(), crowded.stations, sensors)
  survey = Survey(crust, readings, sensors[0].place)
  spot = Spot { range_km: each(45.0, 3000.0), bearing: 0.5, depth_km: 17.0 }
  (way, moved) = each(
    (0, Spot { ..spot, range_km: spot.range_km + 1e-4 }),
    (1, Spot { ..spot, bearing: spot.bearing + 1e-4 / spot.range_km }),
    (2, Spot { ..spot, depth_km: spot.depth_km + 1e-4 }),
  )
  probe = survey.probe_at(spot)
  expect ((probe.misfit - survey.probe_at(moved).misfit) / 2e-4).is_near(probe.pull[way], 0.001)
}
