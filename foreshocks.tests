// Two earthquakes at one place, a few seconds apart. The first one's S waves are often buried under
// the second one's P, so its P picks can be paired with the wrong S.

import ./banded { replayed_through, source_bursts }
import ./grouping/event { Event }
import ./locating/scene { four, grid, is_near_truth, under_four }
import ./locating/truth { Source, offshore }
import ./quakepick { Picker }
import ./settings { Settings }
import ./station { Station }

// The sizes are so many times the usual one.
data Pair { stations: List<Station>, first: Source, lag_s: F64, sizes: (F64, F64) }

fn Pair.second(self) -> Source { Source { ..@first, time_s: @first.time_s + @lag_s } }

fn Pair.events(self, seed: Int) -> List<Event> {
  bursts =
    source_bursts(@stations, @first, @sizes.0) + source_bursts(@stations, @second(), @sizes.1)
  replayed_through(Picker(@stations, Settings {}), @stations.size, bursts, seed, 120).events
}

// Of 100 runs, how many have an event near the second one's truth, and at most one other.
fn Pair.right_runs(self) -> Int {
  List.filled_by(100, seed => @events(seed)).count(events => {
    events.size <= 2 and events.any(event => is_near_truth(event, @second()))
  })
}

test "a foreshock doesn't hide an earthquake from four stations" {
  set_time_limit(600s)
  (size, lag_s) = (each(0.1, 0.02), each(2.0, 3.0, 4.0, 5.0))
  expect Pair { stations: four, first: under_four, lag_s, sizes: (size, 1.0) }.right_runs() >= 95
}

test "a foreshock doesn't hide an earthquake that's offshore of the grid" {
  set_time_limit(600s)
  lag_s = each(2.0, 7.0)
  expect Pair { stations: grid, first: offshore, lag_s, sizes: (0.02, 1.0) }.right_runs() >= 95
}
