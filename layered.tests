// In a layered crust, one earthquake has to give one event, and two have to give two. The first
// tests are the cases of the ticket that asked for that, with its numbers.

import random
import ./banded { Burst, replayed_through, sharp }
import ./grouping/event { Event }
import ./grouping/grouper { Report }
import ./layer { Layer }
import ./locating/scene { source_of }
import ./locating/truth { Source, layered, station_at }
import ./pick { Phase }
import ./quakepick { Picker }
import ./station { Station }
import ./settings { Settings }

fn rows(first_deg: F64, step_deg: F64, count: Int, longitudes: [F64]) -> List<Station> {
  List
    .filled_by(count, row => first_deg + step_deg * F64(row))
    .flat_map(latitude => { longitudes.map(longitude => station_at(latitude, longitude)) })
}

const wide = rows(-33.1, 0.3, 11, [-71.1, -70.5])
const triple = rows(-33.6, 0.5, 9, [-71.1, -70.8, -70.5])
const narrow = rows(-33.0, 0.2, 15, [-71.1, -70.9])

fn under(latitude_deg: F64, longitude_deg: F64, depth_km: F64, time_s: F64 = 20.0) -> Source {
  Source { latitude_deg, longitude_deg, depth_km, time_s }
}

const deep = under(-31.9, -71.0, 110.0)
const shallow = under(-31.6, -71.3, 1.0)
const deep_offshore = under(-31.9, -71.4, 90.0)

// Some earthquakes, in order of time, and what the picker is told about the crust.
data Trial {
  stations: List<Station>,
  sources: List<Source>,
  given: List<Layer> = layered,
  // Every travel time is this many times what the given crust says.
  slowness: F64 = 1.0,
  // Waves only reach the stations that are this close on the map.
  reach_km: F64 = F64.infinity(),
}

fn Trial.bursts(self) -> List<Burst> {
  var bursts = List<Burst>()
  for source in @sources {
    for station, to in @stations {
      if source.km_to(to.latitude_deg, to.longitude_deg) > @reach_km { continue }
      for phase in Phase.all {
        time_s = source.time_s + @slowness * source.travel_s(to, phase, @given)
        bursts.push(Burst { station, phase, time_s, shape: sharp })
      }
    }
  }

  bursts
}

fn Trial.report(self, seed: Int) -> Report {
  picker = Picker.with_crust(@stations, Settings {}, @given)
  replayed_through(picker, @stations.size, @bursts(), seed, 180)
}

fn Event.is_near(self, source: Source) -> Bool {
  found = source_of(@location else return false)
  source.km_to(found.latitude_deg, found.longitude_deg) <= 3.0
    and found.depth_km.is_near(source.depth_km, 5.0)
    and found.time_s.is_near(source.time_s, 0.5)
}

// In how many of 100 runs each earthquake gives just one event, near the truth.
fn Trial.right_runs(self) -> Int {
  List.filled_by(100, seed => @report(seed).events).count(events => {
    events.size == @sources.size and @sources.all(source => events.any(one => one.is_near(source)))
  })
}

test "a deep earthquake under the wide network gives one event" {
  set_time_limit(600s)
  expect Trial { stations: wide, sources: [deep] }.right_runs() >= 97
}

test "a shallow earthquake beside the wide network gives one event" {
  set_time_limit(600s)
  expect Trial { stations: wide, sources: [shallow] }.right_runs() >= 97
}

test "a deep earthquake beside the triple network gives one event" {
  set_time_limit(600s)
  expect Trial { stations: triple, sources: [deep_offshore] }.right_runs() >= 97
}

test "a deep earthquake beside the narrow network gives one event" {
  set_time_limit(600s)
  expect Trial { stations: narrow, sources: [under(-31.6, -71.4, 70.0)] }.right_runs() >= 97
}

test "an earthquake gives one event though its waves are 1% quicker than the crust says" {
  set_time_limit(600s)
  expect Trial { stations: triple, sources: [deep_offshore], slowness: 0.99 }.right_runs() >= 97
}

test "two deep earthquakes at one place give two events" {
  set_time_limit(600s)
  expect Trial { stations: wide, sources: [deep, Source { ..deep, time_s: 70.0 }] }.right_runs()
    >= 97
}

test "two small earthquakes at one place, 12 s apart, give two events" {
  set_time_limit(600s)
  sources = [under(-31.6, -70.8, 20.0), under(-31.6, -70.8, 20.0, 32.0)]
  expect Trial { stations: wide, sources, reach_km: 80.0 }.right_runs() >= 97
}

test "two small earthquakes at one time give two events" {
  set_time_limit(600s)
  sources = [under(-32.5, -70.8, 20.0), under(-30.7, -70.8, 20.0)]
  expect Trial { stations: wide, sources, reach_km: 80.0 }.right_runs() >= 97
}

fn drawn_source(edit rng: random.Rng) -> Source {
  under(-32.2 + 1.2 * rng.float(), -71.5 + 1.2 * rng.float(), 120.0 * rng.float())
}

test "of 300 earthquakes on the three networks, each gives an event and at most 2 give more" {
  set_time_limit(900s)
  var rng = random.new(8), repeated = 0
  for seed in 0..300 {
    stations = [wide, triple, narrow][seed % 3]
    events = Trial { stations, sources: [drawn_source(edit rng)] }.report(seed).events
    expect events.size >= 1
    if events.size > 1 { repeated += 1 }
  }

  expect repeated <= 2
}
