// Times locating events of 80 picks in four layers, and fails if it takes 0.1 s or more.

import random
import ../grouping/event { Event }
import ../grouping/geometry { Place, Sensor }
import ../layer { Layer }
import ../locating/crust { Crust }
import ../locating/locator { Locator }
import ../pick { Phase, Pick }
import ../report { Report }
import ../settings { Settings, microseconds }
import ../station { Station }

const layers: List<Layer> = [
  Layer { top_km: 0.0, p_speed_km_s: 5.5, s_speed_km_s: 3.2 },
  Layer { top_km: 10.0, p_speed_km_s: 6.3, s_speed_km_s: 3.6 },
  Layer { top_km: 30.0, p_speed_km_s: 7.0, s_speed_km_s: 4.0 },
  Layer { top_km: 45.0, p_speed_km_s: 8.0, s_speed_km_s: 4.5 },
]

// The less a network can tell, the more places there are to try.
table Network | length_deg: F64 | width_deg: F64 {
  wide        | 1.5             | 1.0
  line        | 1.5             | 0.0
  small       | 0.03            | 0.03
}

const events_each = 10

fn time_to_locate(network: Network, seed: Int) -> Duration {
  var rng = random.new(seed)
  stations = List.filled_by(40, _ => Station {
    latitude_deg: -31.6 + network.length_deg * (rng.float() - 0.5),
    longitude_deg: -71.0 + network.width_deg * (rng.float() - 0.5),
    elevation_m: 0.0,
    rate_hz: 100,
  })

  sensors = List.filled_by(stations.size, at => {
    Sensor { site: at, place: Place(stations[at].latitude_deg, stations[at].longitude_deg) }
  })

  epicenter = Place(-32.2 + 1.2 * rng.float(), -71.8 + 1.2 * rng.float())
  (crust, depth_km) = (Crust(layers), 60.0 * rng.float())
  var picks = List<Pick>()
  for number, sensor in sensors {
    for phase in Phase.all {
      across_km = epicenter.offset_to(sensor.place).length()
      travel_s = crust.ray(phase, across_km, depth_km, 0.0).time_s
      time_us = microseconds(20.0 + travel_s + 0.1 * rng.normal())
      picks.push(Pick { station: number, phase, sample: 0, time_us })
    }
  }

  picks.sort_by(pick => pick.time_us)
  var report = Report { events: [Event(Settings {}, 20_000_000, picks)] }
  locator = Locator(stations, Settings {}, layers)
  start = Clock.monotonic()
  locator.locate_events(edit report, sensors)
  took = Clock.monotonic() - start
  if report.events[0].location is none { panic("it has enough picks") }
  took
}

fn main() -> u8 {
  var is_quick = true
  for network in Network.all {
    var slowest = 0s
    for seed in 0..events_each {
      // Other work on the machine can slow any one try.
      tries = List.filled_by(3, _ => time_to_locate(network, seed))
      slowest = max(slowest, min(tries[0], min(tries[1], tries[2])))
    }

    Console.print("{network.name} network: the slowest event took {slowest.ms()} ms")
    is_quick = is_quick and slowest < 100ms
  }

  if is_quick { 0 } else { 1 }
}
