// One earthquake has to give one event, however it shows on the stations' recordings.

import random
import ../grouping/event { Event }
import ../helpers/networks { at_rate, eight, station_at }
import ../helpers/quake { Quake }
import ../helpers/replay { replayed }
import ../helpers/reports { is_at }
import ../helpers/synthetic { Recording, Wave, record }
import ../pick { Phase }
import ../settings { Settings }
import ../station { Station }

const length_s = 50

// An earthquake that every station records.
data Scene {
  quake: Quake = Quake { time_s: 6.0 },
  network: List<Station> = eight,
  rate_hz: Int = 100,
  // The P wave's. The S wave is three times as large.
  amplitude: F64 = 900.0,
  rise_s: F64 = 0.0,
  noise_seed: Int = 0,
  // This many stations have no horizontal channels, and push zeros for them.
  vertical_only: Int = 0,
  settings: Settings = Settings {},
}

// Eight to twelve stations and a source, anywhere in an area 80 km wide.
fn Scene.new(seed: Int) -> Scene {
  var rng = random.new(seed)
  Station { latitude_deg: latitude, longitude_deg: longitude, .. } = somewhere(edit rng)
  Scene {
    quake: Quake { time_s: 6.0, latitude, longitude, depth_km: 15.0 + 25.0 * rng.float() },
    network: List.filled_by(8 + rng.below(5), _ => somewhere(edit rng)),
    rate_hz: [50, 100, 200][rng.below(3)],
    amplitude: 300.0 * F64(1000).pow(rng.float()),
    rise_s: 2.0 * rng.float(),
    noise_seed: rng.below(1_000_000),
  }
}

fn somewhere(edit rng: random.Rng) -> Station {
  station_at(-32.0 + 0.72 * rng.float(), -71.6 + 0.85 * rng.float())
}

fn Scene.recording(self, station: Int) -> Recording {
  waves = Phase.all.map(phase => Wave {
    phase,
    time_s: @quake.arrival_s(station, phase, @network),
    amplitude: if phase == :p { @amplitude } else { 3.0 * @amplitude },
    rise_s: @rise_s,
  })

  var recording = record(@noise_seed + station, @rate_hz, length_s, waves)
  if station < @vertical_only {
    recording.north.fill(0)
    recording.east.fill(0)
  }

  recording
}

fn Scene.only_event(self) -> Event {
  recordings = List.filled_by(@network.size, station => @recording(station))
  events = replayed(at_rate(@network, @rate_hz), recordings, @settings).events
  expect events.size == 1
  events[0]
}

test "an earthquake whose waves take a second to build up is reported once" {
  event = Scene { amplitude: 3000.0, rise_s: 1.0 }.only_event()
  expect event.picks.size == 16 and is_at(event, 6.0)
}

test "a network with no horizontal channels doesn't report the S waves as a second earthquake" {
  quake = Quake { time_s: 6.0, depth_km: 40.0 }
  event = Scene { quake, vertical_only: 8, settings: Settings { min_pairs: 0 } }.only_event()
  expect event.picks.size == 8
  for pick in event.picks {
    expect (F64(pick.time_us) / 1e6).is_near(quake.arrival_s(pick.station, :p), 0.05)
  }
}

test "one earthquake gives one event, whatever its size and however fast it builds up" (seed: Int) {
  _ = Scene(seed).only_event()
}

test "one earthquake gives one event, however many stations lack horizontal channels" (seed: Int) {
  scene = Scene(seed)
  vertical_only = scene.network.size - each(0, 1, 3)
  _ = Scene {
    ..scene,
    rise_s: 0.0,
    vertical_only,
    settings: Settings { min_pairs: 0 },
  }.only_event()
}
