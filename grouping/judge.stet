// Chooses the next event from the fits that the undecided picks allow.

import ../pick { Phase, Pick, of_phase }
import ../settings { Settings }
import ./geometry { Sensor }
import ./search { Fit, are_at, best_fit }
import ./share { Share, half }
import ./shock { Shock }
import ./sites { count_paired_sites, count_sites, count_waves, share_of_waves, wave_of, waves_of }
import ./wake { Wake }

// The picks are the undecided ones, in order of time. There has to be one.
pub data Judge { settings: Settings, sensors: [Sensor], picks: [Pick] }

// Returns the next event, or none if the oldest pick is unmatched. `wakes` are those of the
// earthquakes so far, and it adds to them.
pub fn Judge.next_event(self, edit wakes: List<Wake>) -> Fit? {
  claim if result is some(fit) {
    are_at(fit.picks, fit.members, @picks)
      and fit.is_sound(@settings, @sensors)
      and @picks.has(fit.anchor)
  }

  var taken = Set.of(wakes.flat_map(wake => wake.owned()))
  loop {
    // Each pass that doesn't return takes at least one more pick out of the search.
    decreases @picks.count(pick => not taken.has(pick))

    fit = try @strongest_fit(taken)
    match @verdict(fit, taken, edit wakes) {
      :event => return fit
      :no_event => return none
      :retry_without(explained) => {
        spec before = taken
        taken.extend(explained)
        prove any pick in @picks { taken.has(pick) and not before.has(pick) }
        prove @picks.count(pick => not taken.has(pick)) < @picks.count(pick => not before.has(pick))
      }
    }
  }
}

// A fit that rests on far, missed or scattered arrivals is made again without them.
type Verdict = event | no_event | retry_without(List<Pick>)

fn Judge.verdict(self, fit: Fit, taken: Set<Pick>, edit wakes: List<Wake>) -> Verdict {
  claim if result is :retry_without(explained) {
    any pick in fit.picks { explained.has(pick) }
  }

  if wakes.find_where(earlier => @leans_on(fit.picks, earlier, taken)) is some(at) {
    return :retry_without(wakes[at].own_lone_picks())
  }

  repeated = wakes.flat_map(earlier => earlier.repeated_in(@settings, @sensors, fit))
  if not repeated.is_empty() { return :retry_without(repeated) }

  shock = Shock(@settings, @sensors, @picks, fit)
  var wake = Wake(shock)
  if shock.is_felt_nearby() and fit.picks.any(pick => wake.explains(pick)) {
    // The source was moved to take in stations that are really out of range.
    far_picks = wake.own_lone_picks()
    wakes.push(wake)
    return :retry_without(far_picks)
  }

  if not fit.is_felt_nearby { return :no_event }
  wake.add_event(shock)
  wakes.push(wake)
  :event
}

// A real earthquake can have a few picks that are on time for an earlier one by chance, but seldom
// as many as this.
const leaning_share = Share { part: 1, of: 3 }

// Whether a fit's picks depend on an earlier earthquake's arrivals too much to be believed.
fn Judge.leans_on(self, picks: [Pick], earlier: Wake, taken: Set<Pick>) -> Bool {
  claim if result {
    any pick in picks { earlier.explains(pick) }
  }

  disputed = picks.filter(pick => earlier.explains(pick))
  if disputed.is_empty() { return false }
  if not share_of_waves(disputed, picks, @sensors).is_at_least(leaning_share) { return false }

  waves = waves_of(disputed, @sensors)
  own = picks.filter(pick => not waves.has(wave_of(pick, @sensors)))
  own_sites = Share { part: count_sites(own, @sensors), of: count_sites(picks, @sensors) }
  if not own_sites.is_over(half) { return true }

  // Far arrivals can pair up with a real earthquake's picks, but then it has others in their place.
  ignored = taken.union(Set.of(picks.filter(pick => not own.has(pick))))
  refit = best_fit(@settings, @sensors, @picks, own[0], 0.0, ignored) else return false
  waves.has_any(waves_of(refit.picks, @sensors))
}

// Returns the fit that the oldest pick belongs to, or one that has a better right to some of the
// same picks. Without that second look, a stray pick could bend a real event's picks to fit itself.
fn Judge.strongest_fit(self, taken: Set<Pick>) -> Fit? {
  claim if result is some(fit) {
    fit.is_from(@picks, taken) and fit.is_sound(@settings, @sensors) and @picks.has(fit.anchor)
  }

  if taken.has(@picks[0]) { return none }
  oldest = try best_fit(@settings, @sensors, @picks, @picks[0], 0.0, taken)
  var best = copy oldest, tried = waves_of([oldest.anchor], @sensors)
  for pick in oldest.picks {
    if pick.phase != :p or not tried.add(wave_of(pick, @sensors)) { continue }
    rival = best_fit(@settings, @sensors, @picks, pick, best.score, taken) else continue
    if rival.is_felt_nearby and not @is_echo_of(rival, best) { best = rival }
  }

  @past_foreshocks(best, taken)
}

// A few stations' timing can hardly say which P an S belongs with, so the later P needs only this
// share of the score. A shock that's picked in the P coda of another will bury that one's S too.
const later_p_share = 0.75

// A fit may have a foreshock's P picks and the next earthquake's S picks. If later P picks suit its
// S picks about as well, this returns their fit in its place.
fn Judge.past_foreshocks(self, fit: Fit, taken: Set<Pick>) -> Fit {
  later = @picks.filter(pick => splits_pair(pick, fit) and not taken.has(pick))
  var best = copy fit

  // Searches are slow, and a busy sequence has such picks here and there in every fit.
  split = Share { part: count_waves(later, @sensors), of: count_paired_sites(fit.picks, @sensors) }
  if not split.is_over(half) { return best }

  for pick in later {
    if not splits_pair(pick, best) { continue }
    to_beat = later_p_share * best.score
    rival = best_fit(@settings, @sensors, @picks, pick, to_beat, taken) else continue
    if rival.is_felt_nearby and @has_most(rival, best, :s) and not @has_most(rival, best, :p) {
      best = rival
    }
  }

  best
}

// Whether it's a P pick that comes between the fit's P and S at its station.
fn splits_pair(pick: Pick, fit: Fit) -> Bool {
  pick.phase == :p
    and fit.picks.any(own => own.station == pick.station and own.time_us < pick.time_us)
    and fit.picks.any(own => own.station == pick.station and own.time_us > pick.time_us)
}

// Whether a rival has most of a fit's picks of one phase.
fn Judge.has_most(self, rival: Fit, fit: Fit, phase: Phase) -> Bool {
  own = of_phase(fit.picks, phase)
  @share_where(own, pick => rival.picks.has(pick)).is_over(half)
}

// This much of an echo is another fit's far arrivals.
const echo_share = Share { part: 2, of: 3 }

// A station at this share of the greatest range may really be beyond it, since a source can be
// moved to bring far stations into range.
const distant_range_share = 0.75

// Whether a rival is only a fit's own far arrivals, which can outnumber its near ones.
fn Judge.is_echo_of(self, rival: Fit, fit: Fit) -> Bool {
  in_both = @share_where(fit.picks, pick => rival.picks.has(pick))
  if not fit.is_felt_nearby or in_both.is_at_least(half) { return false }

  // This saves a search.
  distant_km = distant_range_share * @settings.max_range_km
  distant = @share_where(rival.picks, pick => fit.range_km(@sensors, pick.station) > distant_km)
  if not distant.is_at_least(echo_share) { return false }

  wake = Wake(Shock(@settings, @sensors, @picks, fit))
  @share_where(rival.picks, pick => wake.explains(pick)).is_at_least(echo_share)
}

fn Judge.share_where(self, picks: [Pick], counts: fn(Pick) -> Bool) -> Share {
  share_of_waves(picks.filter(counts), picks, @sensors)
}
