// Several sensors at one site are listed as several stations, but they're only one witness.

import math { tau }
import random
import ../helpers/banded { Burst, bursts_report, quake_bursts, recorded, sharp, source_bursts }
import ../helpers/networks { four, near, north_of, station_at }
import ../helpers/replay { Run, runs_right }
import ../helpers/scene { is_near_truth, under_four }
import ../helpers/synthetic { second }
import ../pick { Phase }
import ../settings { Settings }
import ../station { Station }

const x = near[0]
const y = near[1]
const z = near[2]

const loosest = Settings { min_stations: 2, min_pairs: 0, min_picks: 2 }

// Only the first three stations feel it.
fn disturbance() -> List<Burst> {
  [0, 1, 2].flat_map(station => [
    Burst { station, phase: :p, time_s: 40.0, shape: sharp },
    Burst { station, phase: :s, time_s: 43.0, shape: sharp },
  ])
}

test "a disturbance at three sensors on one site isn't an event" {
  report = bursts_report([x, north_of(x, 10.0), north_of(x, 20.0), y, z], disturbance())
  expect report.events.size == 0
  expect report.unmatched.map(pick => pick.station).sorted() == [0, 0, 1, 1, 2, 2]
}

test "a chain of short steps is one site, until same_site_m is lowered" {
  network = [x, north_of(x, 80.0), north_of(x, 160.0), y, z]
  expect bursts_report(network, disturbance(), loosest).events.size == 0

  array = Settings { ..loosest, same_site_m: 50.0 }
  expect bursts_report(network, disturbance(), array).events.map(event => event.picks.size) == [6]
}

test "two sites are too few for an event, though each has two sensors" {
  network = [x, y, north_of(x, 10.0), north_of(y, 10.0)]
  report = bursts_report(network, quake_bursts(network, 20.0, sharp))
  expect report.events.size == 0 and report.unmatched.size == 8
}

test "an event has the picks and the range of every sensor at its sites" {
  network = [x, y, north_of(x, 10.0), north_of(y, 10.0), z, north_of(z, 10.0)]
  report = bursts_report(network, quake_bursts(network, 20.0, sharp))
  expect report.events.map(event => (event.picks.size, event.ranges.size)) == [(12, 6)]
}

test "no disturbance at one site is an event, however its sensors are laid out" (seed: Int) {
  var rng = random.new(seed)
  var sensors: List<Station> = [x]
  for _ in 0..1 + rng.below(8) {
    // Each is up to 95 m from one of the others, in any direction.
    Station { latitude_deg, longitude_deg, .. } = sensors[rng.below(sensors.size)]
    (degrees, bearing) = (0.00085 * rng.float(), tau * rng.float())
    sensors.push(
      station_at(latitude_deg + degrees * bearing.cos(), longitude_deg + degrees * bearing.sin())
    )
  }

  rng.shuffle(edit sensors)
  var bursts = List<Burst>()
  for _ in 0..1 + rng.below(4) {
    (phase, time_s) = (Phase.all[rng.below(2)], 6.0 + 12.0 * rng.float())
    for station in 0..sensors.size {
      bursts.push(Burst { station, phase, time_s: time_s + 0.2 * rng.float(), shape: sharp })
    }
  }

  report = bursts_report(sensors + [y, z], bursts, loosest, seed, 20)
  expect report.events.size == 0 and report.unmatched.size >= sensors.size
}

// One more site, beside the four stations. It doesn't record their earthquake, and has a P of its
// own, and an S 4 s later.
data Bystander { place: Station, begins_s: Int, shaken_s: F64 }

// Whether the earthquake gives the only event, near the truth.
fn Bystander.is_harmless(self, sensors: Int, seed: Int) -> Bool {
  var stations = copy four, bursts = source_bursts(four, under_four)
  for sensor in 0..sensors {
    station = stations.size
    bursts.push(Burst { station, phase: :p, time_s: @shaken_s, shape: sharp })
    bursts.push(Burst { station, phase: :s, time_s: @shaken_s + 4.0, shape: sharp })
    stations.push(north_of(@place, 10.0 * F64(sensor)))
  }

  var run = Run(stations, recorded(stations.size, bursts, seed, 120))
  for station in 0..stations.size {
    from = if station < four.size { 0 } else { 100 * @begins_s }
    run.push(station, from, 12_000, 120 * second)
  }

  events = run.finish().events
  events.size == 1 and is_near_truth(events[0], under_four)
}

test "shaking at a site with several sensors neither hides an earthquake nor moves it" {
  set_time_limit(600s)
  bystander = each(
    Bystander { place: station_at(-31.6, -71.1), begins_s: 35, shaken_s: 60.0 },
    Bystander { place: station_at(-31.0, -71.0), begins_s: 0, shaken_s: 26.0 },
  )
  sensors = each(1, 2, 3)
  expect runs_right(seed => bystander.is_harmless(sensors, seed)) >= 97
}
