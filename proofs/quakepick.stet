// Lemmas that say that holding an event back, and giving its picks peaks, keeps all that's proved
// of it.

part of quakepick

spec fn is_sound(report: Report, known: [Pick], settings: Settings, locations: [Location]) -> Bool {
  report.fits_distances(known, settings, locations)
    and report.has_no_lone_site(locations)
    and report.meets_minimums(settings, locations)
    and is_located(report, locations)
}

proof fn parts_stay_sound(
  earlier: Report,
  decided: Report,
  released: Report,
  held: Report,
  known: [Pick],
  settings: Settings,
  locations: [Location],
) {
  require identical(released.events + held.events, earlier.events + decided.events)
  require is_sound(earlier, known, settings, locations),
    is_sound(decided, known, settings, locations)

  claim is_sound(released, known, settings, locations)
    and is_sound(held, known, settings, locations)
}

proof fn peaks_keep_sites(after: [Pick], before: [Pick], locations: [Location]) {
  require every pick in after { before.has(pick.without_peak()) }
  require every pick in before {
    any other in after { other.without_peak() == pick }
  }

  claim site_count(after, locations) == site_count(before, locations)

  spec after_sites = after.map(pick => site_of(pick, locations))
  spec before_sites = before.map(pick => site_of(pick, locations))
  no_more_sites(after_sites, before_sites)
  no_more_sites(before_sites, after_sites)
}

proof fn peaks_keep_counts(
  after: [Pick],
  before: [Pick],
  settings: Settings,
  locations: [Location],
) {
  require without_peaks(after) == before, meets_minimums(before, settings, locations)

  claim meets_minimums(after, settings, locations)
  claim are_enough(after, locations) == are_enough(before, locations)
  claim spans_two_sites(after, locations) == spans_two_sites(before, locations)

  peaks_keep_sites(after, before, locations)
  peaks_keep_sites(
    after.filter(pick => pick.phase == :p),
    before.filter(pick => pick.phase == :p),
    locations,
  )
  peaks_keep_sites(
    after.filter(pick => pick.phase == :s),
    before.filter(pick => pick.phase == :s),
    locations,
  )
  peaks_keep_sites(
    after.filter(pick => completes_pair(after, pick)),
    before.filter(pick => completes_pair(before, pick)),
    locations,
  )
}

proof fn peaks_keep_events_sound(
  after: Report,
  before: Report,
  settings: Settings,
  locations: [Location],
) {
  require adds_only_peaks(after, before), before.meets_minimums(settings, locations)
  require before.has_no_lone_site(locations), is_located(before, locations)

  claim after.meets_minimums(settings, locations) and after.has_no_lone_site(locations)
  claim is_located(after, locations)
  claim every at, event in after.events {
    has_same_sources(event, before.events[at], settings, locations)
  }

  prove every at in 0..after.events.size {
    meets_minimums(after.events[at].picks, settings, locations)
      and spans_two_sites(after.events[at].picks, locations)
      and are_enough(after.events[at].picks, locations)
        == are_enough(before.events[at].picks, locations)
      and has_same_sources(after.events[at], before.events[at], settings, locations)
  } by {
    peaks_keep_sources(after.events[at], before.events[at], settings, locations)
    peaks_keep_counts(after.events[at].picks, before.events[at].picks, settings, locations)
  }
}

proof fn peaks_keep_sources(
  after: Event,
  before: Event,
  settings: Settings,
  locations: [Location],
) {
  require without_peaks(after.picks) == before.picks, after.origin_us == before.origin_us

  claim has_same_sources(after, before, settings, locations)
}

spec fn has_same_sources(
  after: Event,
  before: Event,
  settings: Settings,
  locations: [Location],
) -> Bool {
  every anchor: Pick {
    every source: Point {
      if accounts_for(before.origin_us, before.picks, anchor, source, settings, locations) {
        accounts_for(after.origin_us, after.picks, anchor, source, settings, locations)
      }
    }
  }
}
