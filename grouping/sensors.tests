// A site has no more say with several sensors than with one. So if more sensors are listed, and
// pick just what the first one there does, every event has to be as it was.

import random
import ../helpers/networks { sensors_of, station_at }
import ../helpers/quake { pick_at }
import ../helpers/scene { Scene }
import ../helpers/truth { Source, layered, uniform }
import ../layer { Layer }
import ../locating/catalog { Catalog }
import ../locating/locator { Locator }
import ../pick { Phase, Pick }
import ../settings { Settings }
import ../station { Station }
import ./grouper { Grouper }

// The picks have the numbers of their sites.
data Muddle { sites: List<Station>, layers: List<Layer>, settings: Settings, picks: List<Pick> }

// Up to three earthquakes that overlap, with rough and missed picks, among strays. The network may
// be long enough for far arrivals and repeats.
fn Muddle.new(edit rng: random.Rng) -> Muddle {
  length_deg = [1.0, 4.0][rng.below(2)]
  sites = List.filled_by(4 + rng.below(12), _ => {
    station_at(-31.6 + length_deg * (rng.float() - 0.5), -71.5 + rng.float())
  })

  layers = if rng.chance(0.5) { layered } else { uniform }
  var picks = List.filled_by(rng.below(8), _ => {
    pick_at(rng.below(sites.size), Phase.all[rng.below(2)], 20.0 + 50.0 * rng.float())
  })

  for _ in 0..1 + rng.below(3) {
    source = Source {
      latitude_deg: -32.2 + 1.2 * rng.float(),
      longitude_deg: -71.6 + 1.2 * rng.float(),
      depth_km: 100.0 * rng.float(),
      time_s: 20.0 + 15.0 * rng.float(),
    }

    scene = Scene { stations: sites, layers, source, error_s: 0.4 * rng.float(), seed: picks.size }
    picks.extend(scene.picks().filter(_ => rng.chance(0.85)))
  }

  Muddle { sites, layers, settings: Settings { min_pairs: rng.below(3) }, picks }
}

// Each event's origin and its sites' picks, when each site has this many sensors.
fn Muddle.events(self, counts: [Int]) -> List<(Int, Set<Pick>)> {
  var stations = List<Station>(), sites = List<Int>(), picks = List<Pick>()
  for site, place in @sites {
    for _ in 0..counts[site] {
      own = @picks.filter(pick => pick.station == site)
      picks.extend(own.map(pick => Pick { ..pick, station: stations.size }))
      stations.push(place)
      sites.push(site)
    }
  }

  sensors = sensors_of(stations, sites)
  var grouper = Grouper(@settings, sensors), catalog = Catalog()
  grouper.add(picks)
  var report = grouper.decide(Int.max_value())
  locator = Locator(stations, @settings, @layers)
  locator.locate_events(edit report, sensors)
  catalog.drop_repeats(edit report, locator, @settings, sensors)
  report.events.map(event => {
    by_site = event.picks.map(pick => Pick { ..pick, station: sites[pick.station] })
    (event.origin_us, Set.of(by_site))
  })
}

test "more sensors at some sites change no event" {
  set_time_limit(600s)
  var rng = random.new(each(0..300))
  muddle = Muddle(edit rng)
  counts = muddle.sites.map(_ => if rng.chance(0.3) { 2 + rng.below(4) } else { 1 })
  expect muddle.events(counts) == muddle.events(counts.map(_ => 1))
}
