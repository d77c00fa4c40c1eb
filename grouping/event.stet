// An earthquake, as the picks that agree on it.

part proofs/event

import ../pick { Pick }
import ../settings { Settings }

// What a range was worked out from. The lag from P to S is the better guide, where there's both.
pub type Basis = s_minus_p | travel_time

// Roughly how far a station is from the source, in a straight line.
pub data Range { station: Int, km: F64, basis: Basis }

pub data Event {
  // Roughly when the earthquake began, in microseconds since 1970.
  origin_us: Int,
  // In order of time, with at most one P and one S from each station.
  picks: List<Pick>,
  // One for each station that has a pick, in the order that they were reached.
  ranges: List<Range>,
}

pub spec fn spans_two_stations(picks: [Pick]) -> Bool {
  any first in picks {
    any second in picks { first.station != second.station }
  }
}

// No station has two picks of one phase.
pub spec fn has_no_repeat(picks: [Pick]) -> Bool {
  picks.all_distinct(pick => (pick.station, pick.phase))
}

// The pick is an S, and its station's P is among the picks.
pub spec fn completes_pair(picks: [Pick], pick: Pick) -> Bool {
  pick.phase == :s and any other in picks { other.phase == :p and other.station == pick.station }
}

// Since none is repeated, counting P picks or pairs is counting stations.
pub spec fn meets_minimums(picks: [Pick], settings: Settings) -> Bool {
  has_no_repeat(picks)
    and picks.size >= settings.min_picks
    and picks.count(pick => pick.phase == :p) >= settings.min_stations
    and picks.count(pick => completes_pair(picks, pick)) >= settings.min_pairs
}

pub fn Event.new(settings: Settings, origin_us: Int, take picks: List<Pick>) -> Event {
  claim result.picks == old picks

  var ranges = List<Range>()
  for station, arrivals in picks.group_by(pick => pick.station) {
    first = arrivals[0]
    ranges.push(
      if arrivals.get(1) is some(second) {
        lag_per_km = 1.0 / settings.s_speed_km_s - 1.0 / settings.p_speed_km_s
        Range { station, km: second.seconds_after(first) / lag_per_km, basis: :s_minus_p }
      } else {
        // Right above a shallow source, a pick that's a little early can come before the origin.
        travel_s = max(F64(first.time_us - origin_us) / 1e6, 0.0)
        Range { station, km: travel_s * settings.speed_km_s(first.phase), basis: :travel_time }
      }
    )
  }

  Event { origin_us, picks, ranges }
}
