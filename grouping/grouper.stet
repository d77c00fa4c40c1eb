// Sorts picks into events and leftovers, from the oldest to the newest.

import ../pick { Phase, Pick }
import ../report { Report, copies }
import ../settings { Settings, microseconds }
import ./event {
  Event, accounts_for, has_no_repeat, is_in_order, meets_minimums, minimums_take_two_sites,
  order_keeps_minimums,
}
import ./far { Wake, widened }
import ./geometry { Sensor }
import ./search { Fit, are_at, best_fit }
import ./sites { count_paired_sites, count_sites, count_waves, wave_of, waves_of }

pub type Grouper {
  pub readonly settings: Settings,
  pub readonly sensors: List<Sensor>,
  // Picks that haven't entered the window, since a slower station may still add earlier ones.
  waiting: List<Pick> = [],
  // The undecided picks, in order of time. None is more than the lookahead after the first, so each
  // decision sees the same picks however the data came in.
  pub readonly window: List<Pick> = [],
  // The earthquakes whose far or missed arrivals may be in the window, or still to come.
  pub readonly wakes: List<Wake> = [],
  // All the picks before this time are taken to have come.
  complete_us: Int = Int.min_value(),
}
  claim @settings.min_stations >= 2
  claim is_in_order(@window) and every pick in @window { pick.time_us <= @complete_us }
  claim every method {
    identical(@settings, old @settings) and identical(@sensors, old @sensors)
  }

pub fn Grouper.new(settings: Settings, take sensors: List<Sensor>) -> Grouper {
  proved require settings.min_stations >= 2

  Grouper { settings, sensors }
}

// Counts a pick among those that have been added and not yet reported.
pub spec fn Grouper.copies_of(self, pick: Pick) -> Int {
  copies(@waiting, pick) + copies(@window, pick)
}

// How long a pick waits for the others of its earthquake. That depends only on the settings.
pub spec fn Grouper.wait_us(self) -> Int { lookahead_us(@settings) }

pub spec fn Grouper.undecided(self) -> [Pick] { @waiting + @window }

pub fn Grouper.add(edit self, picks: [Pick]) {
  claim every pick: Pick {
    @copies_of(pick) == (old self).copies_of(pick) + copies(picks, pick)
  }

  @waiting.extend(picks)
}

// Decides all that can be decided, given that every pick before `until_us` has been added.
pub fn Grouper.decide(edit self, until_us: Int) -> Report {
  claim result.has_no_lone_site(@sensors) and result.meets_minimums(@settings, @sensors)
  claim result.fits_distances((old self).undecided(), @settings, @sensors)

  // No pick is lost, made up or put in two places.
  claim every pick: Pick {
    result.copies_of(pick) + @copies_of(pick) == (old self).copies_of(pick)
  }

  // No pick is kept waiting for longer than the lookahead.
  claim every pick in @undecided() { pick.time_us + @wait_us() >= until_us }

  var ready = @waiting.filter(pick => pick.time_us < until_us), report = Report {}
  @waiting.retain(pick => pick.time_us >= until_us)
  ready.sort_by(pick => (pick.time_us, pick.station))

  spec known = (old self).undecided()
  for at, pick in ready {
    invariant every other: Pick {
      report.copies_of(other) + @copies_of(other) + copies(ready[at..], other)
        == (old self).copies_of(other)
    }

    if pick.time_us < @complete_us {
      // Its earthquake may have been reported already, and late picks could report it again.
      report.unmatched.push(pick)
    } else {
      @advance(pick.time_us, edit report, proof_only(known))
      @complete_us = pick.time_us
      @window.push(pick)
      for edit wake in @wakes { wake.offer(pick) }
    }
  }

  // Time may go back once the window is empty, or one wild clock reading would make all picks late.
  if until_us > @complete_us or @window.is_empty() { @complete_us = until_us }
  @advance(@complete_us, edit report, proof_only(known))
  report
}

// Long enough for a P wave to reach the greatest range, and then for a rival's S wave to do so.
pub fn lookahead_us(settings: Settings) -> Int {
  travel_s =
    settings.max_range_km / settings.p_speed_km_s + settings.max_range_km / settings.s_speed_km_s
  microseconds(travel_s * (1.0 + settings.speed_error) + 2.0 * settings.tolerance_s)
}

fn Grouper.advance(edit self, until_us: Int, edit report: Report, known: ProofOnly<List<Pick>>) {
  proved require every pick in @window { known.has(pick) }
  proved require report.fits_distances(known, @settings, @sensors)

  claim report.fits_distances(known, @settings, @sensors)
    and every pick in @window { known.has(pick) }
  claim if (old report).has_no_lone_site(@sensors) { report.has_no_lone_site(@sensors) }
  claim if (old report).meets_minimums(@settings, @sensors) {
    report.meets_minimums(@settings, @sensors)
  }

  claim every pick: Pick {
    report.copies_of(pick) + copies(@window, pick)
      == (old report).copies_of(pick) + copies(old @window, pick)
  }

  claim @complete_us == old @complete_us and @waiting == old @waiting
  claim every pick in @window { pick.time_us + @wait_us() >= until_us }

  while not @window.is_empty() and @window[0].time_us + lookahead_us(@settings) < until_us {
    decreases @window.size
    invariant report.fits_distances(known, @settings, @sensors)
      and every pick in @window { known.has(pick) }

    @wakes.retain(wake => not wake.has_passed(@window[0].time_us))
    if @next_event() is some(fit) {
      picks = extract(edit @window, fit.members)
      proof order_keeps_minimums(fit.picks, picks, @settings, @sensors)
      proof minimums_take_two_sites(picks, @settings, @sensors)
      prove accounts_for(fit.origin_us, picks, fit.anchor, fit.source, @settings, @sensors)
      event = Event(@settings, fit.origin_us, picks)
      prove event.fits_distances(known, @settings, @sensors)
      report.events.push(event)
    } else {
      report.unmatched.push(@window.remove(0))
    }
  }
}

// Returns the next event, or none if the oldest pick is unmatched. A fit that turns out to rest on
// far, missed or scattered arrivals is made again without them.
fn Grouper.next_event(edit self) -> Fit? {
  claim @window == old @window
  claim if result is some(fit) {
    are_at(fit.picks, fit.members, @window)
      and fit.is_sound(@settings, @sensors)
      and @window.has(fit.anchor)
  }

  var taken = Set.of(@wakes.flat_map(wake => wake.owned()))
  loop {
    // Each pass that doesn't return takes at least one more pick out of the search.
    decreases @window.count(pick => not taken.has(pick))

    fit = try @strongest_fit(taken)
    if @wakes.find_where(earlier => @leans_on(fit.picks, earlier, taken)) is some(at) {
      spec before = taken
      prove any pick in fit.picks { @wakes[at].explains(pick) }
      @wakes[at].own_lone_picks(edit taken)
      prove any pick in @window { taken.has(pick) and not before.has(pick) }
      prove @window.count(pick => not taken.has(pick)) < @window.count(pick => not before.has(pick))
      continue
    }

    repeated = @wakes.flat_map(earlier => earlier.repeated_in(@settings, @sensors, fit))
    if not repeated.is_empty() {
      // The loop ends because this pick is in the window, and is only now taken.
      spec before = taken
      prove fit.picks.has(repeated[0])
      prove @window.has(repeated[0]) and not taken.has(repeated[0])
      taken.extend(repeated)
      prove taken.has(repeated[0])
      prove @window.count(pick => not taken.has(pick)) < @window.count(pick => not before.has(pick))
      continue
    }

    wide = widened(@settings, @sensors, @window, fit)
    var wake = Wake(@settings, @sensors, @window, fit, wide)
    if (fit.is_felt_nearby or wide.is_felt_nearby) and fit.picks.any(pick => wake.explains(pick)) {
      // The source was moved to take in stations that are really out of range.
      spec before = taken
      wake.own_lone_picks(edit taken)
      prove any pick in @window { taken.has(pick) and not before.has(pick) }
      prove @window.count(pick => not taken.has(pick)) < @window.count(pick => not before.has(pick))
      @wakes.push(wake)
      continue
    }

    if not fit.is_felt_nearby { return none }
    wake.add_missed(@settings, @sensors, @window, fit, wide)
    wake.add_scatter(@settings, @sensors, fit, wide)
    @wakes.push(wake)
    return fit
  }
}

// Whether a fit's picks depend on an earlier earthquake's arrivals too much to be believed. A
// real earthquake can have a few that are on time for the earlier one by chance.
fn Grouper.leans_on(self, picks: [Pick], earlier: Wake, taken: Set<Pick>) -> Bool {
  claim if result and not picks.is_empty() {
    any pick in picks { earlier.explains(pick) }
  }

  disputed = picks.filter(pick => earlier.explains(pick))
  if 3 * count_waves(disputed, @sensors) < count_waves(picks, @sensors) { return false }

  waves = waves_of(disputed, @sensors)
  own = picks.filter(pick => not waves.has(wave_of(pick, @sensors)))
  if 2 * count_sites(own, @sensors) <= count_sites(picks, @sensors) { return true }

  // Far arrivals can pair up with a real earthquake's picks, but then it has others in their place.
  ignored = taken.union(Set.of(picks.filter(pick => not own.has(pick))))
  refit = best_fit(@settings, @sensors, @window, own[0], 0.0, ignored) else return false
  waves.has_any(waves_of(refit.picks, @sensors))
}

// Returns the fit that the oldest pick belongs to, or one that has a better right to some of the
// same picks. Without that second look, a stray pick could bend a real event's picks to fit itself.
fn Grouper.strongest_fit(self, taken: Set<Pick>) -> Fit? {
  claim if result is some(fit) {
    fit.is_from(@window, taken) and fit.is_sound(@settings, @sensors) and @window.has(fit.anchor)
  }

  if taken.has(@window[0]) { return none }
  oldest = try best_fit(@settings, @sensors, @window, @window[0], 0.0, taken)
  var best = copy oldest, tried = waves_of([oldest.anchor], @sensors)
  for pick in oldest.picks {
    if pick.phase != :p or not tried.add(wave_of(pick, @sensors)) { continue }
    rival = best_fit(@settings, @sensors, @window, pick, best.score, taken) else continue
    if rival.is_felt_nearby and not @is_echo_of(rival, best) { best = rival }
  }

  @past_foreshocks(best, taken)
}

// A few stations' timing can hardly say which P an S belongs with, so the later P needs only this
// share of the score. A shock that's picked in the P coda of another will bury that one's S too.
const later_p_share = 0.75

// A fit may have a foreshock's P picks and the next earthquake's S picks. If later P picks suit its
// S picks about as well, this returns their fit in its place.
fn Grouper.past_foreshocks(self, fit: Fit, taken: Set<Pick>) -> Fit {
  later = @window.filter(pick => splits_pair(pick, fit) and not taken.has(pick))
  var best = copy fit

  // Searches are slow, and a busy sequence has such picks here and there in every fit.
  pairs = count_paired_sites(fit.picks, @sensors)
  if 2 * count_waves(later, @sensors) <= pairs { return best }

  for pick in later {
    if not splits_pair(pick, best) { continue }
    to_beat = later_p_share * best.score
    rival = best_fit(@settings, @sensors, @window, pick, to_beat, taken) else continue
    if rival.is_felt_nearby and @has_most(rival, best, :s) and not @has_most(rival, best, :p) {
      best = rival
    }
  }

  best
}

// Whether it's a P pick that comes between the fit's P and S at its station.
fn splits_pair(pick: Pick, fit: Fit) -> Bool {
  pick.phase == :p
    and fit.picks.any(own => own.station == pick.station and own.time_us < pick.time_us)
    and fit.picks.any(own => own.station == pick.station and own.time_us > pick.time_us)
}

// Whether a rival has most of a fit's picks of one phase.
fn Grouper.has_most(self, rival: Fit, fit: Fit, phase: Phase) -> Bool {
  own = fit.picks.filter(pick => pick.phase == phase)
  2 * count_waves(own.filter(pick => rival.picks.has(pick)), @sensors) > count_waves(own, @sensors)
}

// Whether a rival is only a fit's own far arrivals, which can outnumber its near ones.
fn Grouper.is_echo_of(self, rival: Fit, fit: Fit) -> Bool {
  in_both = fit.picks.filter(pick => rival.picks.has(pick))
  if not fit.is_felt_nearby
      or 2 * count_waves(in_both, @sensors) >= count_waves(fit.picks, @sensors) {
    return false
  }

  // This saves a search. It allows for a source that was moved to bring far stations into range.
  distant =
    rival.picks.filter(pick => fit.range_km(@sensors, pick.station) > 0.75 * @settings.max_range_km)
  if 3 * count_waves(distant, @sensors) < 2 * count_waves(rival.picks, @sensors) { return false }

  wake = Wake(@settings, @sensors, @window, fit, widened(@settings, @sensors, @window, fit))
  3 * count_waves(rival.picks.filter(pick => wake.explains(pick)), @sensors)
    >= 2 * count_waves(rival.picks, @sensors)
}

// No two of the picks at these positions are of one station and phase.
spec fn names_no_repeat(positions: [Int], picks: [Pick]) -> Bool {
  every later in 0..picks.size {
    every earlier in 0..later {
      if positions.has(earlier) and positions.has(later) {
        not picks[earlier].repeats(picks[later])
      }
    }
  }
}

// Moves out the picks at these positions, and keeps the order of both parts.
fn extract(edit picks: List<Pick>, positions: [Int]) -> List<Pick> {
  claim if names_no_repeat(positions, old picks) { has_no_repeat(result) }
  claim every pick in result {
    any at in positions { 0 <= at < (old picks).size and (old picks)[at] == pick }
  }

  claim if is_in_order(old picks) { is_in_order(picks) }
  claim picks.size + result.size == (old picks).size
  claim every at in positions {
    if 0 <= at < (old picks).size { result.has((old picks)[at]) }
  }

  claim every pick: Pick {
    copies(result, pick) + copies(picks, pick) == copies(old picks, pick)
  }

  var taken = List<Pick>(), kept = List<Pick>()
  for position, pick in picks {
    invariant if names_no_repeat(positions, picks) {
      has_no_repeat(taken) and every later in position..picks.size {
        if positions.has(later) {
          every other in taken { not other.repeats(picks[later]) }
        }
      }
    }

    if positions.has(position) { taken.push(pick) } else { kept.push(pick) }
  }

  picks = kept
  taken
}
