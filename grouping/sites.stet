// Works out which stations share a site, and counts picks by site. A truck shakes all of a site's
// sensors, so however many there are, they're only one witness to an earthquake.

import ../pick { Phase, Pick, of_phase }
import ../station { Station }
import ./event { different, site_count, site_of }
import ./geometry { Point, Sensor, on_map }
import ./share { Share }

// Two ways to write one longitude, such as -71 and 289, give points that differ by rounding.
const rounding_m = 1e-6

fn are_close(first: Point, second: Point, same_site_m: F64) -> Bool {
  1000.0 * first.minus(second).length() <= same_site_m + rounding_m
}

pub spec fn are_neighbors(first: Station, second: Station, same_site_m: F64) -> Bool {
  are_close(
    on_map(first.latitude_deg, first.longitude_deg),
    on_map(second.latitude_deg, second.longitude_deg),
    same_site_m,
  )
}

// Returns a site number for each station. Neighbors have the same one, and so do stations that are
// joined by a chain of neighbors.
pub fn site_numbers(stations: [Station], same_site_m: F64) -> List<Int> {
  claim result.size == stations.size
  claim every later in 0..stations.size {
    every earlier in 0..later {
      if are_neighbors(stations[earlier], stations[later], same_site_m) {
        result[earlier] == result[later]
      }
    }
  }

  points = stations.map(station => on_map(station.latitude_deg, station.longitude_deg))
  var sites = List<Int>()
  for number, point in points {
    invariant sites.size == number and every later in 0..number {
      every earlier in 0..later {
        if are_close(points[earlier], points[later], same_site_m) { sites[earlier] == sites[later] }
      }
    }

    // Each station starts a site, which takes in those of its neighbors.
    var joined = Set<Int>()
    for earlier, site in sites {
      invariant every other in 0..earlier {
        if are_close(points[other], point, same_site_m) { joined.has(sites[other]) }
      }

      if are_close(points[earlier], point, same_site_m) { joined.add(site) }
    }

    sites = sites.map(site => if joined.has(site) { number } else { site })
    sites.push(number)
  }

  sites
}

// A site and a phase. All of the site's sensors may pick it, and it's still one wave.
pub type Wave = (Int, Phase)

pub fn wave_of(pick: Pick, sensors: [Sensor]) -> Wave { (sensors[pick.station].site, pick.phase) }

pub fn waves_of(picks: [Pick], sensors: [Sensor]) -> Set<Wave> {
  Set.of(picks.map(pick => wave_of(pick, sensors)))
}

pub fn count_sites(picks: [Pick], sensors: [Sensor]) -> Int {
  claim result == site_count(picks, sensors)

  var sites = List<Int>()
  for at, pick in picks {
    invariant sites == different(picks[..at].map(earlier => site_of(earlier, sensors)))

    sites.push_unique(sensors[pick.station].site)
  }

  sites.size
}

// How much the picks weigh in any rule that counts them. A site has at most one P and one S.
pub fn count_waves(picks: [Pick], sensors: [Sensor]) -> Int {
  count_sites(of_phase(picks, :p), sensors) + count_sites(of_phase(picks, :s), sensors)
}

pub fn share_of_waves(part: [Pick], all: [Pick], sensors: [Sensor]) -> Share {
  Share { part: count_waves(part, sensors), of: count_waves(all, sensors) }
}

// The sites that have both a P and an S. Each has two waves, and any other site has one.
pub fn count_paired_sites(picks: [Pick], sensors: [Sensor]) -> Int {
  count_waves(picks, sensors) - count_sites(picks, sensors)
}

// Counts different sites, and adds up the best weight that each has. It doesn't allocate, since a
// search does this for every source that it tries. Sites have to be added in rising order.
pub type Tally {
  pub readonly count: Int = 0,
  // The latest site, its best weight so far, and the sum for the sites before it.
  highest: Int = -1,
  best: F64 = 0.0,
  earlier: F64 = 0.0,
  // The sites that were counted. They're for proofs, and take no memory.
  pub readonly sites: ProofOnly<List<Int>> = proof_only([]),
}
  claim @count == @sites.size and @sites.all_distinct(site => site)
  claim every site in @sites { site <= @highest }

pub fn Tally.new() -> Tally { Tally {} }

pub fn Tally.add(edit self, site: Int, weight: F64 = 0.0) {
  claim every other in @sites { other == site or (old @sites).has(other) }

  if site > @highest {
    @earlier += @best
    @best = 0.0
    @count += 1
    @highest = site
    @sites = proof_only(@sites + [site])
  }

  @best = max(@best, weight)
}

pub fn Tally.weight(self) -> F64 { @earlier + @best }
