import ../helpers/networks { station_at }
import ../helpers/quake { in_order }
import ../helpers/scene { Scene }
import ../helpers/truth { Source, inland, layer_at }

// Two rows of stations, 670 km long. Their numbers rise to the north, and 16 to 23 are within 80 km
// of the inland source.
const long = Scene {
  stations: List.filled_by(42, at => {
    station_at(-34.45 + 0.3 * F64(at / 2), if at % 2 == 0 { -71.1 } else { -70.5 })
  }),
}

// The P and S picks at the stations in `from..to`.
fn Scene.picks_at(self, from: Int, to: Int) -> List<Pick> {
  @picks().filter(pick => from <= pick.station < to)
}

// Whether the last of these events is dropped. The others mustn't be.
fn is_repeat(groups: [List<Pick>], settings: Settings = Settings {}) -> Bool {
  (locator, sensors) = (Locator(long.stations, settings, long.layers), long.sensors())
  var catalog = Catalog()
  var report = Report {
    events: groups.map(picks => Event(settings, picks[0].time_us - 3_000_000, picks)),
  }

  locator.locate_events(edit report, sensors)
  before = copy report.events
  catalog.drop_repeats(edit report, locator, settings, sensors)
  catalog.release(edit report, settings, Int.max_value())
  expect report == Report { events: before }
    or report == Report { events: before[..groups.size - 1], unmatched: groups[groups.size - 1] }
  not report.unmatched.is_empty()
}

fn near() -> List<Pick> { long.picks_at(16, 24) }

test "an earthquake's other arrivals are a repeat, as far out as waves are followed" {
  expect is_repeat([near(), long.picks_at(each(24, 30, 38), 42)])
  expect is_repeat([long.picks_at(24, 42), near()])

  // These are over 250 km away.
  expect not is_repeat([near(), long.picks_at(36, 42)], Settings { max_range_km: 100.0 })
}

test "far P waves alone are a repeat, and so are S waves that were picked as P" {
  expect is_repeat([near(), of_phase(long.picks_at(30, 38), :p)])

  as_p = of_phase(near(), :s).map(pick => Pick { ..pick, phase: :p })
  expect is_repeat([of_phase(near(), :p), as_p])
  expect not is_repeat([near(), as_p])
}

test "a repeat may have a few strays, and may come after other earthquakes" {
  far = long.picks_at(36, 39)
  late = far.map(pick => Pick { ..pick, time_us: pick.time_us + 9_000_000 })
  expect is_repeat([near(), in_order(late[..1] + far[1..5] + late[5..])])
  expect not is_repeat([near(), in_order(late[..1] + far[1..4] + late[4..])])

  between = Scene { ..long, source: Source { ..inland, time_s: 50.0 } }.picks_at(16, 24)
  expect is_repeat([near(), between, far])
}

test "a second pick of the same waves is another earthquake, however soon it comes" {
  again = Scene { ..long, source: Source { ..inland, time_s: each(20.3, 21.0, 32.0) } }
  expect not is_repeat([near(), again.picks_at(16, 24)])
}

test "a small earthquake isn't a repeat, whenever it strikes as another's waves pass" {
  time_s = 40.0 + F64(each(0..50))
  small = Source { latitude_deg: -29.8, longitude_deg: -70.8, depth_km: 5.0, time_s }
  picks = Scene { ..long, source: small }.picks_at(32, 36)
  expect not is_repeat([near(), picks])

  // Then its P picks alone are two thirds of it.
  expect not is_repeat([near(), picks.filter(pick => pick.phase == :p or pick.station < 34)])
}

test "two earthquakes' P picks aren't put down to one source that's far below them" {
  south = Source { ..inland, latitude_deg: each(-32.65, -32.35), depth_km: each(20.0, 60.0) }
  north = Source { ..south, latitude_deg: -30.85 }
  south_picks = of_phase(Scene { ..long, source: south }.picks_at(10, 16), :p)
  expect not is_repeat([
    south_picks,
    of_phase(Scene { ..long, source: north }.picks_at(22, 28), :p),
  ])
}

test "an event that's a blend of two earthquakes hides no other" {
  blend = near().map(pick => {
    Pick { ..pick, time_us: pick.time_us + [-1_500_000, 1_500_000][(pick.station + 1) / 2 % 2] }
  })

  expect not is_repeat([in_order(blend), long.picks_at(30, 38)])
}

test "in a slightly wrong crust, far stations misjudge the depth, and near ones are still a repeat" {
  (p, s) = (each(0.98, 1.02), each(0.98, 1.02))
  layers = long.layers.map(one => layer_at(one.top_km, p * one.p_speed_km_s, s * one.s_speed_km_s))
  shallow = Scene { ..long, layers, source: Source { ..inland, depth_km: 1.0 } }
  far = in_order(shallow.picks_at(10, 16) + shallow.picks_at(24, 30))
  expect is_repeat([far, shallow.picks_at(18, 22)])
}

test "picks that an unlocated event left are still a repeat" {
  expect is_repeat([long.picks_at(18, 20), long.picks_at(20, 26)])
}

test "it forgets an event once no other could repeat it" {
  (locator, sensors) = (Locator(long.stations, Settings {}, long.layers), long.sensors())
  var catalog = Catalog()
  for minute in 0..10 {
    source = Source { ..inland, time_s: 60.0 * F64(minute) }
    picks = Scene { ..long, source }.picks_at(16, 24)
    var report = Report { events: [Event(Settings {}, minute * 60_000_000, picks)] }
    catalog.drop_repeats(edit report, locator, Settings {}, sensors)
    expect report.events.size == 1 and catalog.recent.size <= 3
  }
}
