// Finds the source that explains the most picks, among those that explain one given pick, the
// anchor.
//
// The anchor fixes the origin time of any source, so only space is searched. The ground below the
// anchor's station is split into ever smaller cubes, most promising first, and a cube is dropped
// once no point inside it could beat the best fit so far.

import ../pick { Phase, Pick }
import ../settings { Settings, microseconds }
import ./event {
  accounts_for, completes_pair, different, has_arrival, has_no_repeat, is_on_time, meets_minimums,
  no_more_sites, picks_cover_sites, station_adds,
}
import ./geometry { Point, Sensor }
import ./share { Share, half }
import ./sites { Tally }

pub data Fit {
  // Positions in the list of picks, with at most one P and one S for each station.
  members: List<Int>,
  // The picks at those positions.
  picks: List<Pick>,
  // Each site's best P and best S add 1 if they're exactly on time, and less down to 0 at the edge
  // of their tolerance.
  score: F64,
  origin_us: Int,
  anchor: Pick,
  // Where the source is, as seen from the anchor's station.
  source: Point,
  // False if the sites around the source saw too little of it for it to be believed.
  is_felt_nearby: Bool,
}

pub fn Fit.range_km(self, sensors: [Sensor], station: Int) -> F64 {
  sensors[@anchor.station].offset_to(sensors[station]).minus(@source).length()
}

// Then the network may have no horizontal channels at all.
pub fn Fit.has_no_s(self) -> Bool { @picks.all(pick => pick.phase == :p) }

// Its picks are the ones at its members' positions, and none of them was to be ignored.
pub spec fn Fit.is_from(self, picks: [Pick], ignored: Set<Pick>) -> Bool {
  are_at(@picks, @members, picks) and every pick in @picks { not ignored.has(pick) }
}

// It has enough picks for an event, and its source accounts for them.
pub spec fn Fit.is_sound(self, settings: Settings, sensors: [Sensor]) -> Bool {
  meets_minimums(@picks, settings, sensors)
    and accounts_for(@origin_us, @picks, @anchor, @source, settings, sensors)
}

pub spec fn are_at(chosen: [Pick], positions: [Int], picks: [Pick]) -> Bool {
  chosen.size == positions.size and every at, position in positions {
    0 <= position < picks.size and picks[position] == chosen[at]
  }
}

// A pick, with its time counted from the anchor's.
data Clue { position: Int, delay_s: F64, tolerance_s: F64 }

// A station that has picks. The anchor's station is at (0, 0, 0).
data Witness {
  station: Int,
  site: Int,
  offset: Point,
  separation_km: F64,
  p: List<Clue> = [],
  s: List<Clue> = [],
}

spec fn Clue.is_of(self, station: Int, phase: Phase, picks: [Pick], ignored: Set<Pick>) -> Bool {
  0 <= @position < picks.size
    and picks[@position].station == station
    and picks[@position].phase == phase
    and not ignored.has(picks[@position])
}

spec fn Witness.has_own_picks(self, picks: [Pick], ignored: Set<Pick>) -> Bool {
  (every clue in @p { clue.is_of(@station, :p, picks, ignored) })
    and every clue in @s { clue.is_of(@station, :s, picks, ignored) }
}

spec fn Clue.is_timed_from(self, anchor: Pick, settings: Settings, picks: [Pick]) -> Bool {
  pick = picks.get(@position) else return false
  apart_us = Int.of(pick.time_us - anchor.time_us) else return false
  identical(@delay_s, F64(apart_us) / 1e6)
    and identical(@tolerance_s, settings.tolerance_s + settings.speed_error * @delay_s.abs())
}

spec fn Witness.is_seen_from(
  self,
  anchor: Pick,
  settings: Settings,
  sensors: [Sensor],
  picks: [Pick],
) -> Bool {
  from = sensors.get(anchor.station) else return false
  to = sensors.get(@station) else return false
  identical(@offset, from.offset_to(to))
    and @site == to.site
    and (every clue in @p { clue.is_timed_from(anchor, settings, picks) })
    and every clue in @s { clue.is_timed_from(anchor, settings, picks) }
}

// Every point within `radius_km` of a center. A radius of 0 is one source.
data Region { center: Point, radius_km: F64, anchor_range_km: F64 }

data Match { clue: Clue, weight: F64 }
data Cube { center: Point, side_km: F64, best_possible: F64 }

type Search {
  settings: Settings,
  anchor_slowness: F64,
  witnesses: List<Witness>,
  // The witnesses' positions, in order of site.
  by_site: List<Int>,
}

fn Search.new(settings: Settings, anchor: Pick, take witnesses: List<Witness>) -> Search {
  var by_site = List.filled_by(witnesses.size, at => at)
  by_site.sort_by(at => witnesses[at].site)
  Search { settings, anchor_slowness: 1.0 / settings.speed_km_s(anchor.phase), witnesses, by_site }
}

// A better fit is only looked for if it could score this much more.
const worthwhile_gain = 0.25

// A real earthquake stands out long before this many cubes are split. Among crowded picks with none
// behind them, ranking the chance fits would take long enough for the daemon to fall behind.
const most_splits = 500

// Picks that almost fit can use those up before any source has been found. Stopping then would lose
// a clear earthquake, and not just place it less well.
const most_splits_unfitted = 2000

// Returns none if no source has enough picks for an event, with a score above `to_beat`.
pub fn best_fit(
  settings: Settings,
  sensors: [Sensor],
  picks: [Pick],
  anchor: Pick,
  to_beat: F64,
  ignored: Set<Pick> = Set(),
) -> Fit? {
  claim if result is some(fit) {
    fit.is_from(picks, ignored) and fit.anchor == anchor and fit.is_sound(settings, sensors)
  }

  search = Search(settings, anchor, witnesses_of(settings, sensors, picks, anchor, ignored))
  search.fit_at(try search.best_source(to_beat), anchor, picks, proof_only(ignored), sensors)
}

fn witnesses_of(
  settings: Settings,
  sensors: [Sensor],
  picks: [Pick],
  anchor: Pick,
  ignored: Set<Pick> = Set(),
) -> List<Witness> {
  claim every witness in result {
    witness.has_own_picks(picks, ignored) and witness.is_seen_from(anchor, settings, sensors, picks)
  }

  claim result.all_distinct(witness => witness.station)

  var witnesses = Map<Int, Witness>()
  for position, pick in picks {
    invariant every station, witness in witnesses {
      witness.station == station
        and witness.has_own_picks(picks, ignored)
        and witness.is_seen_from(anchor, settings, sensors, picks)
    }

    if ignored.has(pick) { continue }

    offset = sensors[anchor.station].offset_to(sensors[pick.station])
    separation_km = offset.length()
    if separation_km > 2.0 * settings.max_range_km { continue }

    delay_s = pick.seconds_after(anchor)
    tolerance_s = settings.tolerance_s + settings.speed_error * delay_s.abs()

    // One wave can't take longer to go between two stations than the distance between them allows.
    crossing_s = separation_km / settings.speed_km_s(pick.phase)
    if pick.phase == anchor.phase and delay_s.abs() > crossing_s + tolerance_s { continue }

    edit witness = witnesses.get_or_insert(pick.station, Witness {
      station: pick.station,
      site: sensors[pick.station].site,
      offset,
      separation_km,
    })

    edit clues = if pick.phase == :p { witness.p } else { witness.s }
    clues.push(Clue { position, delay_s, tolerance_s })
  }

  witnesses.values()
}

fn Search.best_source(self, to_beat: F64) -> Point? {
  claim if result is some(source) { @has_enough(region(source, 0.0)) }

  // Across a cube this small, a travel time changes by only a small part of the tolerance.
  finest_km = @settings.tolerance_s * @settings.s_speed_km_s / 4.0
  var best: Point? = none, best_score = to_beat, cubes = Heap<Cube>()
  whole = Cube {
    center: Point { x: 0.0, y: 0.0, z: 0.0 },
    side_km: 2.0 * @settings.max_range_km,
    best_possible: F64.infinity(),
  }

  cubes.push(whole, is_more_promising)

  for splits in 0..most_splits_unfitted {
    if splits >= most_splits and best_score > 0.0 { break }

    cube = cubes.pop(is_more_promising) else break
    if cube.best_possible <= best_score + worthwhile_gain { break }

    side_km = cube.side_km / 2.0
    for center in cube.octant_centers() {
      if center.z > 0.0 { continue }  // That's in the air.
      best_possible = @score(region(center, side_km * F64(3).sqrt() / 2.0)) else continue
      if best_possible <= best_score + worthwhile_gain { continue }

      if @score(region(center, 0.0)) is some(score) and score > best_score {
        (best, best_score) = (center, score)
      }

      if side_km > finest_km {
        cubes.push(Cube { center, side_km, best_possible }, is_more_promising)
      }
    }
  }

  best
}

// Among equals the smaller cube goes first, so that a good fit is found early and prunes the rest.
fn is_more_promising(a: Cube, b: Cube) -> Bool {
  a.best_possible > b.best_possible
    or (a.best_possible == b.best_possible and a.side_km < b.side_km)
}

fn Cube.octant_centers(self) -> [Point; 8] {
  step = @side_km / 4.0
  var centers = [@center; 8]
  for octant in 0..8 {
    centers[octant].x += if (octant & 1) == 0 { -step } else { step }
    centers[octant].y += if (octant & 2) == 0 { -step } else { step }
    centers[octant].z += if (octant & 4) == 0 { -step } else { step }
  }

  centers
}

fn region(center: Point, radius_km: F64) -> Region {
  Region { center, radius_km, anchor_range_km: center.length() }
}

// No source in the region scores more than this. It's none if none of them could make an event.
fn Search.score(self, region: Region) -> F64? {
  claim if result is not none { @has_enough(region) }

  if not (region.anchor_range_km - region.radius_km <= @settings.max_range_km) { return none }

  var with_p = Tally(), with_s = Tally(), with_pair = Tally()
  for at in @by_site {
    witness = @witnesses[at]
    (p, s) = @matches(witness, region)
    if p is some(found) { with_p.add(witness.site, found.weight) }
    if s is some(found) { with_s.add(witness.site, found.weight) }
    if p is not none and s is not none { with_pair.add(witness.site) }
  }

  proof no_more_sites(with_p.sites, @p_sites(region))
  proof no_more_sites(with_s.sites, @s_sites(region))
  proof no_more_sites(with_pair.sites, @pair_sites(region))
  is_enough = with_p.count >= @settings.min_stations
    and with_pair.count >= @settings.min_pairs
    and with_p.count + with_s.count >= @settings.min_picks
  if is_enough { with_p.weight() + with_s.weight() } else { none }
}

spec fn Search.has_p(self, witness: Witness, region: Region) -> Bool {
  @matches(witness, region).0 is not none
}

spec fn Search.has_s(self, witness: Witness, region: Region) -> Bool {
  @matches(witness, region).1 is not none
}

// The sites of the witnesses that have a P for the region, an S, and both.
spec fn Search.p_sites(self, region: Region) -> [Int] {
  @witnesses.filter(witness => @has_p(witness, region)).map(witness => witness.site)
}

spec fn Search.s_sites(self, region: Region) -> [Int] {
  @witnesses.filter(witness => @has_s(witness, region)).map(witness => witness.site)
}

spec fn Search.pair_sites(self, region: Region) -> [Int] {
  @witnesses
    .filter(witness => @has_p(witness, region) and @has_s(witness, region))
    .map(witness => witness.site)
}

spec fn Search.has_enough(self, region: Region) -> Bool {
  with_p = different(@p_sites(region)).size
  region.anchor_range_km - region.radius_km <= @settings.max_range_km
    and with_p >= @settings.min_stations
    and different(@pair_sites(region)).size >= @settings.min_pairs
    and with_p + different(@s_sites(region)).size >= @settings.min_picks
}

// In a large network, a few stray picks will fit some source by chance. They're scattered, while a
// real earthquake is seen best from close by. So if n sites agree, at least half of the n nearest
// have to be among them. A site with no picks at all may be out of order, and isn't counted.
fn Search.is_felt_nearby(self, source: Point) -> Bool {
  nearest_first = @witnesses.sorted_by(witness => witness.offset.minus(source).length())
  agrees = nearest_first.group_by(witness => witness.site).map((_, sensors) => {
    sensors.any(witness => {
      (p, s) = @matches(witness, region(source, 0.0))
      p is not none or s is not none
    })
  })

  agreeing = agrees.count(does => does)
  Share { part: agrees[..agreeing].count(does => does), of: agreeing }.is_at_least(half)
}

fn Search.fit_at(
  self,
  source: Point,
  anchor: Pick,
  picks: [Pick],
  ignored: ProofOnly<Set<Pick>>,
  sensors: [Sensor],
) -> Fit {
  proved require every witness in @witnesses { witness.has_own_picks(picks, ignored) }
  proved require @witnesses.all_distinct(witness => witness.station)
  proved require every witness in @witnesses {
    witness.is_seen_from(anchor, @settings, sensors, picks)
  }

  proved require identical(@anchor_slowness, 1.0 / @settings.speed_km_s(anchor.phase))
  proved require @has_enough(region(source, 0.0))

  claim result.is_from(picks, ignored)
    and result.anchor == anchor
    and result.is_sound(@settings, sensors)

  point = region(source, 0.0)
  var members = List<Int>(), chosen = List<Pick>()
  for at, witness in @witnesses {
    invariant are_at(chosen, members, picks) and has_no_repeat(chosen)
    invariant every pick in chosen {
      not ignored.has(pick) and is_on_time(pick, anchor, source, @settings, sensors)
    }

    invariant every pick in chosen {
      every later in at..@witnesses.size { @witnesses[later].station != pick.station }
    }

    invariant every other in @witnesses[..at] {
      if @has_p(other, point) { has_arrival(chosen, other.station, :p) }
    }

    invariant every other in @witnesses[..at] {
      if @has_s(other, point) { has_arrival(chosen, other.station, :s) }
    }

    (p, s) = @matches(witness, point)
    found = [p, s].filter_map(member => member?.clue)
    own = found.map(clue => picks[clue.position])
    prove own.size == Int(@has_p(witness, point)) + Int(@has_s(witness, point))
    prove if @has_p(witness, point) { own[0].phase == :p and own[0].station == witness.station }
    prove if @has_s(witness, point) {
      own[own.size - 1].phase == :s and own[own.size - 1].station == witness.station
    }

    prove if @has_p(witness, point) { is_on_time(own[0], anchor, source, @settings, sensors) }
    prove if @has_s(witness, point) {
      is_on_time(own[own.size - 1], anchor, source, @settings, sensors)
    }

    proof station_adds(chosen, own, witness.station, @has_p(witness, point), @has_s(witness, point))
    members.extend(found.map(clue => clue.position))
    chosen.extend(own)
  }

  proof picks_keep_minimums(self, point, chosen, sensors)
  origin_us = anchor.time_us - microseconds(source.length() * @anchor_slowness)
  Fit {
    members,
    picks: chosen,
    score: @score(point) else panic("the source was chosen by its score"),
    origin_us,
    anchor,
    source,
    is_felt_nearby: @is_felt_nearby(source),
  }
}

// Picks for all of the witnesses' matches are from as many sites as those are.
proof fn picks_keep_minimums(search: Search, point: Region, chosen: [Pick], sensors: [Sensor]) {
  require search.has_enough(point), has_no_repeat(chosen)
  require every witness in search.witnesses { sensors.get(witness.station)?.site == witness.site }
  require every witness in search.witnesses {
    if search.has_p(witness, point) { has_arrival(chosen, witness.station, :p) }
  }

  require every witness in search.witnesses {
    if search.has_s(witness, point) { has_arrival(chosen, witness.station, :s) }
  }

  claim meets_minimums(chosen, search.settings, sensors)

  picks_cover_sites(
    search.witnesses,
    witness => search.has_p(witness, point),
    witness => witness.site,
    chosen,
    pick => pick.phase == :p,
    sensors,
  )
  picks_cover_sites(
    search.witnesses,
    witness => search.has_s(witness, point),
    witness => witness.site,
    chosen,
    pick => pick.phase == :s,
    sensors,
  )
  picks_cover_sites(
    search.witnesses,
    witness => search.has_p(witness, point) and search.has_s(witness, point),
    witness => witness.site,
    chosen,
    pick => completes_pair(chosen, pick),
    sensors,
  )
}

// If the region is one source, the station is in range of it and the clue is on time for it.
spec fn Search.suits(self, clue: Clue, phase: Phase, witness: Witness, region: Region) -> Bool {
  range_km = witness.offset.minus(region.center).length()
  due_s = range_km * (1.0 / @settings.speed_km_s(phase)) - region.anchor_range_km * @anchor_slowness
  region.radius_km != 0.0
    or (range_km <= @settings.max_range_km and (clue.delay_s - due_s).abs() < clue.tolerance_s)
}

// The station's P and S picks that best suit a source in the region.
fn Search.matches(self, witness: Witness, region: Region) -> (Match?, Match?) {
  claim if result.0 is some(found) {
    witness.p.any(clue => identical(clue, found.clue)) and @suits(found.clue, :p, witness, region)
  }

  claim if result.1 is some(found) {
    witness.s.any(clue => identical(clue, found.clue)) and @suits(found.clue, :s, witness, region)
  }

  range_km = witness.offset.minus(region.center).length()
  if not (range_km - region.radius_km <= @settings.max_range_km) { return (none, none) }

  // From afar, two stations lie in nearly one direction, so their ranges change almost together.
  // This bounds the difference between the two directions (the Dunkl-Williams inequality).
  nearest_km = range_km + region.anchor_range_km - 2.0 * region.radius_km
  spread = if nearest_km > witness.separation_km {
    2.0 * witness.separation_km / nearest_km
  } else {
    2.0
  }

  p = @best_match(witness.p, 1.0 / @settings.p_speed_km_s, range_km, spread, region)
  s = @best_match(witness.s, 1.0 / @settings.s_speed_km_s, range_km, spread, region)

  // Close to a source the two tolerances overlap, but an S wave still can't come first.
  if region.radius_km == 0.0
      and p is some(first)
      and s is some(second)
      and second.clue.delay_s <= first.clue.delay_s {
    return (p, none)
  }

  (p, s)
}

inline fn Search.best_match(
  self,
  clues: [Clue],
  slowness: F64,
  range_km: F64,
  spread: F64,
  region: Region,
) -> Match? {
  claim if result is some(found) {
    any clue in clues { identical(clue, found.clue) }
  }

  claim if region.radius_km == 0.0 and result is some(found) {
    (found.clue.delay_s - (range_km * slowness - region.anchor_range_km * @anchor_slowness)).abs()
      < found.clue.tolerance_s
  }

  predicted_s = range_km * slowness - region.anchor_range_km * @anchor_slowness
  steepest = (slowness - @anchor_slowness).abs() + min(slowness, @anchor_slowness) * spread
  slack_s = steepest * region.radius_km

  var best: Match? = none
  for clue in clues {
    miss_s = max((clue.delay_s - predicted_s).abs() - slack_s, 0.0)
    if miss_s >= clue.tolerance_s { continue }

    weight = 1.0 - (miss_s / clue.tolerance_s).powi(2)
    if weight > (best?.weight else 0.0) { best = Match { clue, weight } }
  }

  best
}
