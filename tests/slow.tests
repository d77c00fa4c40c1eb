// Large earthquakes build up over seconds and fade slowly. A recording can't always tell a growing
// wave from a new one, so these tests count how often it comes out right.

import random
import ../grouping/event { Event }
import ../helpers/banded { Shape, bursts_report, quake_bursts, sharp }
import ../helpers/networks { grid, station_at }
import ../helpers/replay { runs_right }
import ../helpers/reports { is_at }
import ../settings { Settings }

const slow = Shape { rise_s: 6.0, decay_s: 12.0 }

// The grid's events, for earthquakes of these times and shapes.
fn events_of(quakes: [(F64, Shape)], seed: Int) -> List<Event> {
  bursts = quakes.flat_map(((time_s, shape)) => quake_bursts(grid, time_s, shape))
  bursts_report(grid, bursts, Settings {}, seed).events.sorted_by(event => event.origin_us)
}

test "a slow earthquake is reported once" {
  set_time_limit(300s)
  expect runs_right(seed => events_of([(20.0, slow)], seed).size == 1) >= 95
}

test "a slow earthquake's origin is under 0.8 s off, on average" {
  set_time_limit(300s)
  origins_us = List.filled_by(60, seed => events_of([(20.0, slow)], seed)[0].origin_us)
  expect origins_us.sum(origin_us => (origin_us - 20_000_000).abs()) < 60 * 800_000
}

test "an earthquake with half that build-up is reported once" {
  set_time_limit(300s)
  expect runs_right(seed => events_of([(20.0, Shape { ..slow, rise_s: 3.0 })], seed).size == 1)
    >= 95
}

test "a slow earthquake and a later sharp one give two events" {
  set_time_limit(300s)
  right = runs_right(seed => {
    events = events_of([(20.0, slow), (100.0, sharp)], seed)
    events.size == 2 and is_at(events[1], 100.0)
  })

  expect right >= 95
}

// Four to thirty stations, and an earthquake of 6 to 20,000 times the noise.
fn drawn_event_count(seed: Int) -> Int {
  var rng = random.new(seed)
  network = List.filled_by(4 + rng.below(27), _ => {
    station_at(-32.2 + 1.2 * rng.float(), -71.7 + 1.2 * rng.float())
  })

  shape = Shape {
    rise_s: 2.0 + 4.0 * rng.float(),
    decay_s: 6.0 + 18.0 * rng.float(),
    size: F64(10).pow(-1.5 + 3.5 * rng.float()),
  }

  bursts_report(network, quake_bursts(network, 20.0, shape), Settings {}, seed).events.size
}

test "a slow earthquake gives one event, whatever its shape, its size and the network" {
  set_time_limit(300s)
  expect runs_right(seed => drawn_event_count(seed) == 1) >= 97
}

test "a slow earthquake gives one event on a network that's 550 km long" {
  set_time_limit(300s)
  right = runs_right(seed => {
    var rng = random.new(seed)
    network =
      List.filled_by(30, _ => station_at(-34.1 + 5.0 * rng.float(), -71.7 + 1.2 * rng.float()))
    bursts_report(network, quake_bursts(network, 20.0, slow), Settings {}, seed).events.size == 1
  })

  expect right >= 95
}

test "a sharp earthquake is found in a slow one's coda" {
  time_s = each(35.0, 45.0, 60.0)
  expect events_of([(20.0, slow), (time_s, sharp)], each(0..5)).any(event => is_at(event, time_s))
}

test "two sharp earthquakes 12 s apart give two events" {
  events = events_of([(20.0, sharp), (32.0, sharp)], each(0..5))
  expect events.size == 2 and is_at(events[1], 32.0)
}
