// Recordings of an earthquake that's strong enough to be picked beyond the greatest range.

import ../grouping/event { Event }
import ../helpers/networks { far, near, station_at }
import ../helpers/quake { Quake, big }
import ../helpers/replay { replayed }
import ../helpers/reports { is_at }
import ../helpers/synthetic { Wave, p_wave, record, s_wave }
import ../report { Report }
import ../settings { Settings }
import ../station { Station }

// An earthquake, as the stations in `from..to` record it.
data Shaking { quake: Quake, from: Int = 0, to: Int = 10 }

fn report_of(network: [Station], shakings: [Shaking], settings: Settings = Settings {}) -> Report {
  recordings = List.filled_by(network.size, station => {
    var waves = List<Wave>()
    for shaking in shakings {
      if not (shaking.from <= station < shaking.to) { continue }
      waves.push(p_wave(shaking.quake.arrival_s(station, :p, network), 900.0))
      waves.push(s_wave(shaking.quake.arrival_s(station, :s, network), 2700.0))
    }

    record(station, 100, 80, waves)
  })

  replayed(network, recordings, settings)
}

fn Event.near_picks(self) -> Int { @picks.count(pick => pick.station < near.size) }

test "stations just out of range don't report an earthquake a second time" {
  report = report_of(near + far, [Shaking { quake: big }])
  expect report.events.size == 1

  event = report.events[0]
  expect is_at(event, 20.0) and event.near_picks() == 8
  expect event.picks.size + report.unmatched.size == 20
}

test "stations just out of range don't move an event, or cost it near picks" {
  network =
    near + [station_at(-30.21, -71.2), station_at(-30.21, -71.0), station_at(-30.22, -71.45)]
  report = report_of(network, [Shaking { quake: big }])
  expect report.events.size == 1
  expect report.events[0].near_picks() == 8 and is_at(report.events[0], 20.0)
}

test "a small earthquake at the far stations is found while a big one's waves are on their way" {
  small = Quake { time_s: 28.0, latitude: -30.3, longitude: -71.2, depth_km: 10.0 }
  report = report_of(near + far, [Shaking { quake: big }, Shaking { quake: small, from: 4, to: 7 }])
  expect report.events.size == 2
  expect is_at(report.events[0], 20.0) and is_at(report.events[1], 28.0)

  picks = report.events[1].picks
  expect picks.size == 6
  for pick in picks {
    arrival_s = small.arrival_s(pick.station, pick.phase, near + far)
    expect (F64(pick.time_us) / 1e6).is_near(arrival_s, 0.1)
  }
}

test "two strong earthquakes at one place give two events" {
  again = Quake { ..big, time_s: 32.0 }
  report = report_of(near + far, [Shaking { quake: big }, Shaking { quake: again }])
  expect report.events.size == 2
  expect is_at(report.events[0], 20.0) and is_at(report.events[1], 32.0)
}

test "a greater range takes the far stations in" {
  report = report_of(near + far, [Shaking { quake: big }], Settings { max_range_km: 200.0 })
  expect report.events.map(event => event.picks.size) == [20]
}

test "the picks of stations well out of range are unmatched" {
  network =
    near + [station_at(-30.05, -71.2), station_at(-30.1, -70.95), station_at(-29.98, -71.35)]
  report = report_of(network, [Shaking { quake: big }])
  expect report.events.map(event => (event.picks.size, event.near_picks())) == [(8, 8)]
  expect report.unmatched.size == 6
}
