// Lemmas that say that holding an event back, and giving its picks peaks, keeps all that's proved
// of it, and that finishing leaves nothing behind.

part of quakepick

spec fn is_sound(report: Report, known: [Pick], settings: Settings, sensors: [Sensor]) -> Bool {
  report.fits_distances(known, settings, sensors)
    and report.has_no_lone_site(sensors)
    and report.meets_minimums(settings, sensors)
    and is_located(report, sensors)
}

proof fn parts_stay_sound(
  earlier: Report,
  decided: Report,
  released: Report,
  held: Report,
  known: [Pick],
  settings: Settings,
  sensors: [Sensor],
) {
  require identical(released.events + held.events, earlier.events + decided.events)
  require is_sound(earlier, known, settings, sensors), is_sound(decided, known, settings, sensors)

  claim is_sound(released, known, settings, sensors) and is_sound(held, known, settings, sensors)
}

proof fn peaks_keep_sites(after: [Pick], before: [Pick], sensors: [Sensor]) {
  require every pick in after { before.has(pick.without_peak()) }
  require every pick in before {
    any other in after { other.without_peak() == pick }
  }

  claim site_count(after, sensors) == site_count(before, sensors)

  spec after_sites = after.map(pick => site_of(pick, sensors))
  spec before_sites = before.map(pick => site_of(pick, sensors))
  no_more_sites(after_sites, before_sites)
  no_more_sites(before_sites, after_sites)
}

proof fn peaks_keep_counts(after: [Pick], before: [Pick], settings: Settings, sensors: [Sensor]) {
  require without_peaks(after) == before, meets_minimums(before, settings, sensors)

  claim meets_minimums(after, settings, sensors)
  claim are_enough(after, sensors) == are_enough(before, sensors)
  claim spans_two_sites(after, sensors) == spans_two_sites(before, sensors)

  peaks_keep_sites(after, before, sensors)
  peaks_keep_sites(
    after.filter(pick => pick.phase == :p),
    before.filter(pick => pick.phase == :p),
    sensors,
  )
  peaks_keep_sites(
    after.filter(pick => pick.phase == :s),
    before.filter(pick => pick.phase == :s),
    sensors,
  )
  peaks_keep_sites(
    after.filter(pick => completes_pair(after, pick)),
    before.filter(pick => completes_pair(before, pick)),
    sensors,
  )
}

proof fn peaks_keep_events_sound(
  after: Report,
  before: Report,
  settings: Settings,
  sensors: [Sensor],
) {
  require adds_only_peaks(after, before), before.meets_minimums(settings, sensors)
  require before.has_no_lone_site(sensors), is_located(before, sensors)

  claim after.meets_minimums(settings, sensors) and after.has_no_lone_site(sensors)
  claim is_located(after, sensors)
  claim every at, event in after.events {
    has_same_sources(event, before.events[at], settings, sensors)
  }

  prove every at in 0..after.events.size {
    meets_minimums(after.events[at].picks, settings, sensors)
      and spans_two_sites(after.events[at].picks, sensors)
      and are_enough(after.events[at].picks, sensors)
        == are_enough(before.events[at].picks, sensors)
      and has_same_sources(after.events[at], before.events[at], settings, sensors)
  } by {
    peaks_keep_sources(after.events[at], before.events[at], settings, sensors)
    peaks_keep_counts(after.events[at].picks, before.events[at].picks, settings, sensors)
  }
}

proof fn peaks_keep_sources(after: Event, before: Event, settings: Settings, sensors: [Sensor]) {
  require without_peaks(after.picks) == before.picks, after.origin_us == before.origin_us

  claim has_same_sources(after, before, settings, sensors)
}

spec fn has_same_sources(
  after: Event,
  before: Event,
  settings: Settings,
  sensors: [Sensor],
) -> Bool {
  every anchor: Pick {
    every source: Point {
      if accounts_for(before.origin_us, before.picks, anchor, source, settings, sensors) {
        accounts_for(after.origin_us, after.picks, anchor, source, settings, sensors)
      }
    }
  }
}

// No sample's time is anywhere near the last that there is, so no pick can be waiting for that.
proof fn nothing_is_left(picker: Picker) {
  require every pick in picker.grouper.undecided() + picker.catalog.held {
    pick.time_us + picker.grouper.wait_us() >= Int.max_value()
  }

  claim picker.grouper.undecided().is_empty() and picker.catalog.held.is_empty()

  prove every pick in picker.grouper.undecided() {
    picker.grouper.copies_of(pick) > 0 and pick.time_us <= farthest_us
  }

  prove every pick in picker.catalog.held {
    picker.catalog.copies_of(pick) > 0 and pick.time_us <= farthest_us
  }
}
