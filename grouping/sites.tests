import random
import ../helpers/networks { four, sensors_of }
import ../helpers/quake { pick_at }

// So many meters from one spot.
fn nearby(north_m: F64, east_m: F64 = 0.0, elevation_m: F64 = 0.0) -> Station {
  Station {
    latitude_deg: -31.5 + north_m / 111_194.93,
    longitude_deg: -71.1 + east_m / 94_809.26,
    elevation_m,
    rate_hz: 100,
  }
}

fn sites_among(stations: [Station], same_site_m: F64 = 100.0) -> Int {
  Set.of(site_numbers(stations, same_site_m)).size
}

expect sites_among([]) == 0
expect sites_among([nearby(0.0), nearby(99.99)]) == 1
expect sites_among([nearby(0.0), nearby(100.01)]) == 2
expect sites_among([nearby(0.0), nearby(0.0, 9999.0)], 10_000.0) == 1
expect sites_among([nearby(0.0), nearby(0.0, 10_001.0)], 10_000.0) == 2

test "elevation makes no difference" {
  expect sites_among([nearby(0.0, 0.0, -3000.0), nearby(99.99, 0.0, 9000.0)]) == 1
}

test "a station between two sites joins them" {
  expect sites_among([0.0, 320.0, 80.0, 240.0].map(north_m => nearby(north_m))) == 2
  expect sites_among([0.0, 320.0, 80.0, 240.0, 160.0].map(north_m => nearby(north_m))) == 1
}

test "with same_site_m at 0, only stations at one spot share a site, however it's written" {
  here = nearby(0.0)
  expect sites_among([here, here, Station { ..here, longitude_deg: 288.9 }], 0.0) == 1
  expect sites_among([here, nearby(0.01)], 0.0) == 2
}

test "two stations share a site just when a chain of short steps joins them" (seed: Int) {
  var rng = random.new(seed)

  // On this grid, no two points are within a meter of 100 m apart.
  spots = List.filled_by(1 + rng.below(20), _ => (30 * rng.below(15), 30 * rng.below(15)))
  sites = site_numbers(spots.map(((north, east)) => nearby(F64(north), F64(east))), 100.0)

  var reached: List<(Int, Int)> = [spots[0]]
  for _ in spots {
    reached = spots.filter(spot => {
      reached.any(other => (spot.0 - other.0).pow(2) + (spot.1 - other.1).pow(2) <= 100 * 100)
    })
  }

  for at, spot in spots { expect (sites[at] == sites[0]) == reached.has(spot) }
}

test "a site counts once for each phase, whichever of its sensors picked it" {
  sensors = sensors_of(four, [0, 0, 2, 3])
  arrivals = [(0, Phase.p), (1, :p), (1, :s), (2, :p), (3, :s)]
  picks = arrivals.map(((station, phase)) => pick_at(station, phase, 10.0))
  expect count_sites(picks, sensors) == 3 and count_waves(picks, sensors) == 4
  expect count_paired_sites(picks, sensors) == 1
}

test "a tally has each site once, with its best weight" {
  var tally = Tally()
  for (site, weight) in [(0, 0.25), (0, 0.5), (3, 1.0), (3, 0.75)] { tally.add(site, weight) }
  expect tally.count == 2 and tally.weight() == 1.5
}
