// Several sensors at one site are listed as several stations, but they're only one witness.

import math { tau }
import random
import ./banded { Burst, quake_bursts, replayed, sharp }
import ./pick { Phase }
import ./settings { Settings }

const x = (-31.5, -71.1)
const y = (-31.75, -71.05)
const z = (-31.6, -70.9)

fn north_of(place: (F64, F64), meters: F64) -> (F64, F64) {
  (place.0 + meters / 111_195.0, place.1)
}

const loosest = Settings { min_stations: 2, min_pairs: 0, min_picks: 2 }

// Only the first three stations feel it.
fn disturbance() -> List<Burst> {
  [0, 1, 2].flat_map(station => [
    Burst { station, phase: :p, time_s: 40.0, shape: sharp },
    Burst { station, phase: :s, time_s: 43.0, shape: sharp },
  ])
}

test "a disturbance at three sensors on one site isn't an event" {
  report = replayed([x, north_of(x, 10.0), north_of(x, 20.0), y, z], disturbance())
  expect report.events.size == 0
  expect report.unmatched.map(pick => pick.station).sorted() == [0, 0, 1, 1, 2, 2]
}

test "a chain of short steps is one site, until same_site_m is lowered" {
  network = [x, north_of(x, 80.0), north_of(x, 160.0), y, z]
  expect replayed(network, disturbance(), loosest).events.size == 0

  array = Settings { ..loosest, same_site_m: 50.0 }
  expect replayed(network, disturbance(), array).events.map(event => event.picks.size) == [6]
}

test "two sites are too few for an event, though each has two sensors" {
  network = [x, y, north_of(x, 10.0), north_of(y, 10.0)]
  report = replayed(network, quake_bursts(network, 20.0, sharp))
  expect report.events.size == 0 and report.unmatched.size == 8
}

test "an event has the picks and the range of every sensor at its sites" {
  network = [x, y, north_of(x, 10.0), north_of(y, 10.0), z, north_of(z, 10.0)]
  report = replayed(network, quake_bursts(network, 20.0, sharp))
  expect report.events.map(event => (event.picks.size, event.ranges.size)) == [(12, 6)]
}

test "no disturbance at one site is an event, however its sensors are laid out" (seed: Int) {
  var rng = random.new(seed)
  var sensors: List<(F64, F64)> = [x]
  for _ in 0..1 + rng.below(8) {
    // Each is up to 95 m from one of the others, in any direction.
    (latitude, longitude) = sensors[rng.below(sensors.size)]
    (degrees, bearing) = (0.00085 * rng.float(), tau * rng.float())
    sensors.push((latitude + degrees * bearing.cos(), longitude + degrees * bearing.sin()))
  }

  rng.shuffle(edit sensors)
  var bursts = List<Burst>()
  for _ in 0..1 + rng.below(4) {
    (phase, time_s) = (Phase.all[rng.below(2)], 6.0 + 12.0 * rng.float())
    for station in 0..sensors.size {
      bursts.push(Burst { station, phase, time_s: time_s + 0.2 * rng.float(), shape: sharp })
    }
  }

  report = replayed(sensors + [y, z], bursts, loosest, seed, 20)
  expect report.events.size == 0 and report.unmatched.size >= sensors.size
}
