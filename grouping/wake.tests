import ../helpers/networks { far, near, sensors_of, station_at }
import ../helpers/quake { Quake, big, in_order, pick_at }
import ../helpers/reports { grouped, groups }
import ../report { Report }
import ./grouper { Grouper }
import ./search { best_fit }

const stations = near + far

// With this, the far stations are too far out for the big earthquake's event to take them in.
const short_range = Settings { max_range_km: 120.0 }

fn near_picks() -> List<Pick> { big.picks(4, stations) }
fn far_picks() -> List<Pick> { big.picks(10, stations).filter(pick => pick.station >= 4) }
fn far_p_picks() -> List<Pick> { far_picks().filter(pick => pick.phase == :p) }

// At the three northern stations, its P waves take 2 to 3.8 s. The big one's come at about 45.5 s.
fn small_picks(time_s: F64) -> List<Pick> {
  small = Quake { time_s, latitude: -30.3, longitude: -71.2, depth_km: 10.0 }
  small.picks(7, stations).filter(pick => pick.station >= 4)
}

test "a pick that suits two earthquakes goes to the one that's reported first" {
  // Both P waves reach station 4 together, and give one pick.
  small = small_picks(43.4)
  others = far_picks().filter(pick => (pick.station, pick.phase) != (4, Phase.p))
  report = grouped(stations, near_picks() + others + small)
  expect groups(report) == [near_picks()] and report.unmatched == in_order(others + small)
}

test "a far arrival takes only the closest pick" {
  small = small_picks(42.6)
  report = grouped(stations, near_picks() + far_picks() + small)
  expect groups(report) == [near_picks(), small] and report.unmatched == far_picks()
}

test "an earthquake that never reached the far stations doesn't take their picks" {
  small = small_picks(each(41.5, 42.6, 43.4, 58.0, 60.0))
  expect groups(grouped(stations, near_picks() + small, short_range)) == [near_picks(), small]
}

test "far P arrivals make no event, alone or with two stray S picks" {
  strays = [pick_at(4, :s, 47.0), pick_at(each(5, 6), :s, each(47.2, 49.0))]
  p_only = near_picks() + far_p_picks()
  loose = Settings { min_pairs: 0, min_picks: 3 }
  expect groups(grouped(stations, p_only, loose)) == [near_picks()]
  expect groups(grouped(stations, p_only + strays, Settings { min_picks: 5 })) == [near_picks()]
}

test "far P arrivals don't pair up with a small earthquake's S picks" {
  small = small_picks(each(46.0, 48.0, 50.0, 55.0))
  expect groups(grouped(stations, near_picks() + far_p_picks() + small, short_range))
    == [near_picks(), small]
}

test "stations right at the limit make no second event, on whichever side of it they're put" {
  settings = Settings { max_range_km: 150.0 + 0.25 * F64(each(0..20)) }
  expect grouped(stations, near_picks() + far_picks(), settings).events.size == 1
}

test "an event doesn't wait for its far arrivals, which are still known when they come" {
  // These are 290 km away, so the S waves come at 103 s, where they'd suit the stray P picks.
  distant = near + [station_at(-29.0, -71.2), station_at(-29.0, -71.0), station_at(-29.01, -71.4)]
  strays = [pick_at(4, :p, 91.0), pick_at(5, :p, 91.2), pick_at(6, :p, 90.9)]
  picks = in_order(big.picks(7, distant) + strays)
  var grouper = Grouper(Settings {}, sensors_of(distant))
  grouper.add(picks.filter(pick => pick.time_us < 95_100_000))
  expect groups(grouper.decide(95_100_000)) == [near_picks()]

  grouper.add(picks.filter(pick => pick.time_us >= 95_100_000))
  expect grouper.decide(Int.max_value()) == Report { unmatched: picks[8..] }
}

// How many of these arrivals no other event may have. Station 10 is in the same place as another,
// and the event has no pick from it.
fn owned_count(beside: Int, is_one_site: Bool, arrivals: [(Int, Phase)]) -> Int {
  network = stations + [stations[beside]]
  var sensors = sensors_of(network)
  if is_one_site { sensors[10] = sensors[beside] }

  picks = big.picks(11, network).filter(pick => arrivals.has((pick.station, pick.phase)))
  fit = best_fit(short_range, sensors, near_picks(), near_picks()[0], 0.0) else panic("it fits")
  shock = Shock { settings: short_range, sensors, picks, fit, wide: fit }
  var wake = Wake(shock)
  wake.add_event(shock)
  wake.owned().size
}

test "a P and an S at a far site are a pair, though two sensors picked them" {
  expect owned_count(4, true, [(4, :p), (10, :s)]) == 2
  expect owned_count(4, false, [(4, :p), (10, :s)]) == 0
}

test "a wave that's in an event can't go in another, as a second sensor picked it" {
  expect owned_count(0, true, [(10, :p)]) == 1
  expect owned_count(0, false, [(10, :p)]) == 0
}
