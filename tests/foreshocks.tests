// Two earthquakes at one place, a few seconds apart. The first one's S waves are often buried under
// the second one's P, so its P picks can be paired with the wrong S.

import random
import ../grouping/event { Event }
import ../helpers/banded { recorded, source_bursts }
import ../helpers/networks { four, grid, station_at }
import ../helpers/replay { replayed, runs_right }
import ../helpers/scene { is_near_truth, under_four }
import ../helpers/truth { Source, offshore }
import ../station { Station }

// The sizes are so many times the usual one.
data Pair { stations: List<Station>, first: Source, lag_s: F64, sizes: (F64, F64) }

fn Pair.second(self) -> Source { Source { ..@first, time_s: @first.time_s + @lag_s } }

fn Pair.events(self, seed: Int) -> List<Event> {
  bursts =
    source_bursts(@stations, @first, @sizes.0) + source_bursts(@stations, @second(), @sizes.1)
  replayed(@stations, recorded(@stations.size, bursts, seed, 120)).events
}

// Of 100 runs, how many have an event near the second one's truth, and at most one other.
fn Pair.right_runs(self) -> Int {
  runs_right(seed => {
    events = @events(seed)
    events.size <= 2 and events.any(event => is_near_truth(event, @second()))
  })
}

test "a foreshock doesn't hide an earthquake from four stations" {
  set_time_limit(600s)
  (size, lag_s) = (each(0.1, 0.02), each(2.0, 3.0, 4.0, 5.0))
  expect Pair { stations: four, first: under_four, lag_s, sizes: (size, 1.0) }.right_runs() >= 95
}

test "a foreshock doesn't hide an earthquake that's offshore of the grid" {
  set_time_limit(600s)
  lag_s = each(2.0, 7.0)
  expect Pair { stations: grid, first: offshore, lag_s, sizes: (0.02, 1.0) }.right_runs() >= 95
}

// Four to twelve stations over 90 km, and a source that's under them or beside them.
fn drawn_pair(seed: Int, sizes: (F64, F64)) -> Pair {
  var rng = random.new(seed)
  stations = List.filled_by(4 + rng.below(9), _ => {
    station_at(-32.0 + 0.8 * rng.float(), -71.6 + 0.9 * rng.float())
  })

  first = Source {
    latitude_deg: -32.0 + 0.8 * rng.float(),
    longitude_deg: -71.8 + 1.1 * rng.float(),
    depth_km: 10.0 + 50.0 * rng.float(),
  }

  Pair { stations, first, lag_s: 1.0 + 9.0 * rng.float(), sizes }
}

// Of 200 drawn pairs, how many lose the large earthquake, which is near the truth when it's alone.
fn hidden_count(sizes: (F64, F64)) -> Int {
  List
    .filled_by(200, seed => {
      pair = drawn_pair(seed, sizes)
      (large, alone) = if sizes.0 > sizes.1 {
        (pair.first, Pair { ..pair, sizes: (sizes.0, 0.0) })
      } else {
        (pair.second(), Pair { ..pair, sizes: (0.0, sizes.1) })
      }

      not pair.events(seed).any(event => is_near_truth(event, large))
        and alone.events(seed).any(event => is_near_truth(event, large))
    })
    .count(is_hidden => is_hidden)
}

test "whatever the network and the lag, a small earthquake seldom hides a large one" {
  set_time_limit(600s)
  expect hidden_count(each((0.1, 1.0), (0.02, 1.0), (1.0, 0.3))) <= 6
}
