// Lemmas about the minimums that an event has to meet.

part of event

pub spec fn has_arrival(picks: [Pick], station: Int, phase: Phase) -> Bool {
  any pick in picks { pick.station == station and pick.phase == phase }
}

// What one more station's P, S or both add to the picks.
pub proof fn station_adds(before: [Pick], own: [Pick], station: Int, has_p: Bool, has_s: Bool) {
  require own.size == Int(has_p) + Int(has_s)
  require if has_p { own[0].phase == :p and own[0].station == station }
  require if has_s {
    own[own.size - 1].phase == :s and own[own.size - 1].station == station
  }

  require has_no_repeat(before), every pick in before { pick.station != station }

  spec after = before + own

  claim has_no_repeat(after) and every pick in own { pick.station == station }
  claim if has_p { has_arrival(after, station, :p) }
  claim if has_s { has_arrival(after, station, :s) }
}

// A list has no more different sites than one that has all of its sites.
pub proof fn no_more_sites(some_sites: [Int], all: [Int]) {
  require every site in some_sites { all.has(site) }

  claim different(some_sites).size <= different(all).size
  claim if some_sites.all_distinct(site => site) { some_sites.size <= different(all).size }

  pigeonhole(different(some_sites), site => site, different(all))
  if some_sites.all_distinct(site => site) { pigeonhole(some_sites, site => site, different(all)) }
}

// If each item that counts has a pick that counts at its site, the picks are from as many sites.
pub proof fn picks_cover_sites<T: Exact>(
  items: [T],
  counts: fn(T) -> Bool,
  site: fn(T) -> Int,
  picks: [Pick],
  is_counted: fn(Pick) -> Bool,
  sensors: [Sensor],
) {
  require every item in items {
    if counts(item) {
      any pick in picks { is_counted(pick) and site_of(pick, sensors) == site(item) }
    }
  }

  claim different(items.filter(counts).map(site)).size
    <= site_count(picks.filter(is_counted), sensors)

  spec counted = picks.filter(is_counted)

  no_more_sites(items.filter(counts).map(site), counted.map(pick => site_of(pick, sensors)))
}

proof fn more_picks_keep_sites(before: [Pick], after: [Pick], sensors: [Sensor]) {
  require every pick in before { after.has(pick) }

  claim site_count(before, sensors) <= site_count(after, sensors)

  no_more_sites(
    before.map(pick => site_of(pick, sensors)),
    after.map(pick => site_of(pick, sensors)),
  )
}

pub proof fn order_keeps_minimums(
  before: [Pick],
  after: [Pick],
  settings: Settings,
  sensors: [Sensor],
) {
  require meets_minimums(before, settings, sensors),
    has_no_repeat(after),
    every pick in before { after.has(pick) }

  claim meets_minimums(after, settings, sensors)

  more_picks_keep_sites(
    before.filter(pick => pick.phase == :p),
    after.filter(pick => pick.phase == :p),
    sensors,
  )
  more_picks_keep_sites(
    before.filter(pick => pick.phase == :s),
    after.filter(pick => pick.phase == :s),
    sensors,
  )
  more_picks_keep_sites(
    before.filter(pick => completes_pair(before, pick)),
    after.filter(pick => completes_pair(after, pick)),
    sensors,
  )
}

pub proof fn minimums_take_two_sites(picks: [Pick], settings: Settings, sensors: [Sensor]) {
  require meets_minimums(picks, settings, sensors), settings.min_stations >= 2

  claim spans_two_sites(picks, sensors)

  spec with_p = picks.filter(pick => pick.phase == :p)
  spec sites = with_p.map(pick => site_of(pick, sensors))
  if not spans_two_sites(picks, sensors) {
    prove with_p.size > 0
    prove every pick in with_p { site_of(pick, sensors) == sites[0] }
    pigeonhole(different(sites), site => site, [sites[0]])
  }
}
