// An earthquake, as the picks that agree on it.

part proofs/event

import ../hypocenter { Hypocenter }
import ../pick { Phase, Pick }
import ../settings { Settings, is_tick_count }
import ./geometry { Point, Sensor }

// What a range was worked out from. The lag from P to S is the better guide, where there's both.
pub type Basis = s_minus_p | travel_time

// Roughly how far a station is from the source, in a straight line.
pub data Range { station: Int, km: F64, basis: Basis }

pub data Event {
  // Roughly when the earthquake began, in microseconds since 1970.
  origin_us: Int,
  // In order of time, with at most one P and one S from each station.
  picks: List<Pick>,
  // One for each station that has a pick, in the order that they were reached.
  ranges: List<Range>,
  // None if it isn't located. That takes picks from three sites, and four picks, counting at most
  // one P and one S from each site.
  location: Hypocenter? = none,
}

pub spec fn site_of(pick: Pick, sensors: [Sensor]) -> Int {
  sensors.get(pick.station)?.site else -1
}

pub spec fn spans_two_sites(picks: [Pick], sensors: [Sensor]) -> Bool {
  any first in picks {
    any second in picks { site_of(first, sensors) != site_of(second, sensors) }
  }
}

pub spec fn is_in_order(picks: [Pick]) -> Bool {
  every later in 0..picks.size {
    every earlier in 0..later { picks[earlier].time_us <= picks[later].time_us }
  }
}

// No station has two picks of one phase.
pub spec fn has_no_repeat(picks: [Pick]) -> Bool {
  picks.all_distinct(pick => (pick.station, pick.phase))
}

// The pick is an S, and its station's P is among the picks.
pub spec fn completes_pair(picks: [Pick], pick: Pick) -> Bool {
  pick.phase == :s and any other in picks { other.phase == :p and other.station == pick.station }
}

// Each of the sites, just once.
pub spec fn different(sites: [Int]) -> [Int] {
  claim result.all_distinct(site => site)
  claim every site: Int { result.has(site) == sites.has(site) }

  last = sites.last() else return []
  earlier = different(sites[..sites.size - 1])
  if earlier.has(last) { earlier } else { earlier + [last] }
}

// How many different sites the picks are from.
pub spec fn site_count(picks: [Pick], sensors: [Sensor]) -> Int {
  different(picks.map(pick => site_of(pick, sensors))).size
}

// The minimums count sites, and a pair has to be from one station.
pub spec fn meets_minimums(picks: [Pick], settings: Settings, sensors: [Sensor]) -> Bool {
  with_p = site_count(picks.filter(pick => pick.phase == :p), sensors)
  with_s = site_count(picks.filter(pick => pick.phase == :s), sensors)
  with_pair = site_count(picks.filter(pick => completes_pair(picks, pick)), sensors)
  has_no_repeat(picks)
    and with_p >= settings.min_stations
    and with_pair >= settings.min_pairs
    and with_p + with_s >= settings.min_picks
}

// One source accounts for the event's origin and all of its picks. Times are counted from one of
// the `known` picks, the anchor, and the source is placed as seen from the anchor's station.
pub spec fn Event.fits_distances(
  self,
  known: [Pick],
  settings: Settings,
  sensors: [Sensor],
) -> Bool {
  any anchor in known {
    any source: Point {
      accounts_for(@origin_us, @picks, anchor, source, settings, sensors)
    }
  }
}

pub spec fn accounts_for(
  origin_us: Int,
  picks: [Pick],
  anchor: Pick,
  source: Point,
  settings: Settings,
  sensors: [Sensor],
) -> Bool {
  travel_us = Size.of(anchor.time_us - origin_us) else return false
  source.length() <= settings.max_range_km
    and is_tick_count(
      travel_us,
      source.length() * (1.0 / settings.speed_km_s(anchor.phase)),
      1_000_000,
    )
    and every pick in picks { is_on_time(pick, anchor, source, settings, sensors) }
}

// The pick's station is in range of that source, and the pick comes when the source's wave is due.
pub spec fn is_on_time(
  pick: Pick,
  anchor: Pick,
  source: Point,
  settings: Settings,
  sensors: [Sensor],
) -> Bool {
  from = sensors.get(anchor.station) else return false
  to = sensors.get(pick.station) else return false
  apart_us = Int.of(pick.time_us - anchor.time_us) else return false
  range_km = from.offset_to(to).minus(source).length()
  delay_s = F64(apart_us) / 1e6
  due_s = range_km * (1.0 / settings.speed_km_s(pick.phase))
    - source.length() * (1.0 / settings.speed_km_s(anchor.phase))
  range_km <= settings.max_range_km
    and (delay_s - due_s).abs() < settings.tolerance_s + settings.speed_error * delay_s.abs()
}

pub fn Event.new(settings: Settings, origin_us: Int, take picks: List<Pick>) -> Event {
  claim result.picks == old picks and result.origin_us == origin_us

  var ranges = List<Range>()
  for station, arrivals in picks.group_by(pick => pick.station) {
    first = arrivals[0]
    ranges.push(
      if arrivals.get(1) is some(second) {
        lag_per_km = 1.0 / settings.s_speed_km_s - 1.0 / settings.p_speed_km_s
        Range { station, km: second.seconds_after(first) / lag_per_km, basis: :s_minus_p }
      } else {
        // Right above a shallow source, a pick that's a little early can come before the origin.
        travel_s = max(F64(first.time_us - origin_us) / 1e6, 0.0)
        Range { station, km: travel_s * settings.speed_km_s(first.phase), basis: :travel_time }
      }
    )
  }

  Event { origin_us, picks, ranges }
}
