// Marks and measures P and S arrivals in streaming ground motion, groups them into earthquakes, and
// locates those.
//
// Every time is in microseconds since 1970. The library never reads a clock, so an archive can be
// replayed at any speed.

part proofs/quakepick

import ./grouping/event {
  Event, accounts_for, completes_pair, meets_minimums, no_more_sites, site_count, site_of,
  spans_two_sites,
}
import ./grouping/geometry { Place, Point, Sensor }
import ./grouping/grouper { Grouper }
import ./grouping/sites { are_neighbors, site_numbers }
import ./layer { Layer, check_layers, is_allowed }
import ./locating/catalog { Catalog }
import ./locating/locator { Locator, are_enough, is_located }
import ./outbox { Outbox, adds_only_peaks, measured_copies, without_peaks }
import ./pick { Pick }
import ./picking/stream { Stream, adds_block, is_clear_of_restarts }
import ./picking/tuning { Tuning }
import ./report { Report }
import ./settings { BadSetting, Settings, farthest_us, is_tick_count, microseconds }
import ./station { Station }

// Some of one station's motion, in digitizer counts. The three channels cover the same samples.
pub data Block {
  // The station's position in the list that the picker was made with.
  station: Int,
  // The time of the first sample.
  start_us: Int,
  vertical: [i32],
  // Any two horizontal directions at right angles will do.
  north: [i32],
  east: [i32],
}

// Why a block wasn't taken.
pub type Refusal = unknown_station | uneven_channels | impossible_time | in_the_future | overlaps

export fn Refusal.message(self) -> Str {
  match self {
    :unknown_station => "there's no such station"
    :uneven_channels => "the three channels differ in length"
    :impossible_time => "the block's time is tens of thousands of years away"
    :in_the_future => "the block ends more than max_lead_s from now"
    :overlaps => "the block starts before the station's last one ended"
  }
}

// The state of a whole network. Only one thread may use it at a time.
pub type Picker {
  settings: Settings,
  streams: List<Stream>,
  grouper: Grouper,
  locator: Locator,
  catalog: Catalog = Catalog(),
  outbox: Outbox = Outbox(),
  // What every poll has returned. It's for proofs, and takes no memory.
  reports: ProofOnly<List<Report>> = proof_only([]),
  // The picks that were undecided when the outbox's events were made. It's for proofs too.
  anchors: ProofOnly<List<Pick>> = proof_only([]),
}
  claim identical(@grouper.settings, @settings)
  claim every method {
    identical(@settings, old @settings) and identical(@grouper.sensors, old @grouper.sensors)
  }
  claim every number, stream in @streams { stream.tuning.station == number }
  claim every stream in @streams {
    is_tick_count(stream.tuning.long, @settings.long_window_s, stream.tuning.rate_hz)
  }

  claim every stream in @streams {
    every time_us in stream.times_us { time_us <= farthest_us }
  }

  claim every stream in @streams { identical(stream.tuning.settings, @settings) }
  claim is_sound(@outbox.held, @anchors, @settings, @grouper.sensors)
  claim if @outbox.held.events.is_empty() { @anchors.is_empty() }

  // A pick that a station has made has either been reported once, or is still waiting.
  claim every pick: Pick {
    @times_reported(pick) + @times_waiting(pick) == if @has_picked(pick) { 1 } else { 0 }
  }

spec fn Picker.has_picked(self, pick: Pick) -> Bool {
  0 <= pick.station < @streams.size and @streams[pick.station].picks.has(pick)
}

spec fn Picker.times_reported(self, pick: Pick) -> Int {
  claim result >= 0

  @reports.sum(report => measured_copies(report, pick))
}

spec fn Picker.times_waiting(self, pick: Pick) -> Int {
  @grouper.copies_of(pick) + @catalog.copies_of(pick) + @outbox.held.copies_of(pick)
}

// The pick names a sample that its station has pushed, and has that sample's time.
spec fn Picker.is_exact(self, pick: Pick) -> Bool {
  0 <= pick.station < @streams.size
    and @streams[pick.station].times_us.get(pick.sample) == pick.time_us
}

// The pick comes after `long_window_s` of samples with no gap in them, to the nearest sample.
spec fn Picker.is_after_warm_up(self, pick: Pick) -> Bool {
  stream = @streams.get(pick.station) else return false
  is_tick_count(stream.tuning.long, @settings.long_window_s, stream.tuning.rate_hz)
    and is_clear_of_restarts(
      stream.times_us, pick.sample, stream.tuning.long, stream.tuning.rate_hz,
    )
}

// The time is at most `max_delay_s` ago, and as long as some station can take to confirm a pick.
spec fn Picker.is_recent(self, time_us: Int, now_us: Int) -> Bool {
  overdue_us = time_us + microseconds(@settings.max_delay_s)
  now_us <= overdue_us or any stream in @streams { now_us <= overdue_us + stream.hindsight_us() }
}

spec fn are_sensors_of(sensors: [Sensor], stations: [Station]) -> Bool {
  sensors.size == stations.size and every number, station in stations {
    place = Place(station.latitude_deg, station.longitude_deg, station.elevation_m)
    identical(sensors[number].place, place)
  }
}

// Any two stations within `same_site_m` of each other have one site, and so a chain of them has
// too.
spec fn joins_neighbors(sensors: [Sensor], stations: [Station], same_site_m: F64) -> Bool {
  sensors.size == stations.size and every later in 0..stations.size {
    every earlier in 0..later {
      if are_neighbors(stations[earlier], stations[later], same_site_m) {
        sensors[earlier].site == sensors[later].site
      }
    }
  }
}

// Settings for local earthquakes, recorded at 40 to 250 samples a second.
export fn default_settings() -> Settings { Settings {} }

// Its events are located in one layer, with the settings' two speeds.
export fn Picker.new(stations: [Station], settings: Settings) -> Picker fails BadSetting {
  claim if succeeds {
    identical(result.settings, settings)
      and result.reports.is_empty()
      and result.streams.size == stations.size
      and every number, stream in result.streams {
        stream.size == 0 and stream.tuning.rate_hz == stations[number].rate_hz
      }
  }

  claim if succeeds { are_sensors_of(result.grouper.sensors, stations) }
  claim if succeeds {
    joins_neighbors(result.grouper.sensors, stations, settings.same_site_m)
  }

  Picker.with_crust(stations, settings, [])
}

// Its events are located in up to 20 layers, which also keep out an event that only repeats an
// earlier one. With none, it's like `new`.
export fn Picker.with_crust(stations: [Station], settings: Settings, layers: [Layer]) -> Picker
    fails BadSetting {
  claim if succeeds {
    identical(result.settings, settings)
      and result.reports.is_empty()
      and result.streams.size == stations.size
      and every number, stream in result.streams {
        stream.size == 0 and stream.tuning.rate_hz == stations[number].rate_hz
      }
  }

  claim if succeeds { are_sensors_of(result.grouper.sensors, stations) }
  claim if succeeds {
    joins_neighbors(result.grouper.sensors, stations, settings.same_site_m)
  }

  claim if succeeds { is_allowed(layers) }

  settings.check()
  check_layers(layers)

  var streams = List<Stream>()
  for number, station in stations {
    station.check(number, settings)
    streams.push(Stream(Tuning(number, station.rate_hz, settings)))
  }

  sites = site_numbers(stations, settings.same_site_m)
  var sensors = List<Sensor>()
  for number, station in stations {
    place = Place(station.latitude_deg, station.longitude_deg, station.elevation_m)
    sensors.push(Sensor { site: sites[number], place })
  }

  locator = Locator(stations, settings, layers)
  Picker { settings, streams, grouper: Grouper(settings, sensors), locator }
}

// Takes a station's next block, and returns the number that picks will use for its first sample.
// Leave out samples that were lost. A block that starts over half a sample late follows a gap.
export fn Picker.push(edit self, block: Block, now_us: Int) -> Int fails Refusal {
  claim terminates
  claim if fails { identical(self, old self) }
  claim identical(@reports, old @reports) and @streams.size == (old @streams).size
  claim every number in 0..@streams.size {
    number == block.station or identical(@streams[number], (old @streams)[number])
  }

  // The block's samples get the next numbers, and their own times. No earlier pick is taken back.
  claim if succeeds {
    before = (old @streams)[block.station]
    after = @streams[block.station]
    result == before.size
      and identical(after.tuning, before.tuning)
      and adds_block(
        after.times_us, before.times_us, block.start_us, block.vertical.size, before.tuning.rate_hz,
      )
      and before.picks.is_prefix_of(after.picks)
  }

  if @refusal(block, now_us) is some(reason) { fail reason }

  edit stream = @streams[block.station]
  first_sample = stream.size
  if not block.vertical.is_empty() {
    picks = stream.push(block.start_us, block.vertical, block.north, block.east)
    @grouper.add(picks)
    @outbox.note(picks, stream.take_measured(), now_us)
  }

  first_sample
}

fn Picker.refusal(self, block: Block, now_us: Int) -> Refusal? {
  stream = @streams.get(block.station) else return :unknown_station
  size = block.vertical.size
  if block.north.size != size or block.east.size != size { return :uneven_channels }
  if not (-farthest_us <= block.start_us <= farthest_us) { return :impossible_time }

  end_us = block.start_us + stream.duration_us(size)
  if end_us > farthest_us { return :impossible_time }

  // If such a block were taken, all of the station's good ones would overlap it.
  if end_us - microseconds(@settings.max_lead_s) > now_us { return :in_the_future }

  if stream.join(block.start_us) == :overlaps { :overlaps } else { none }
}

// Returns what has been decided and measured since the last poll. Call it every second or so, even
// if no data has come, since that's how the picker stops waiting for a silent station.
export fn Picker.poll(edit self, now_us: Int) -> Report {
  claim terminates
  claim result.fits_distances(
    old @anchors + (old @grouper).undecided(),
    @settings,
    @grouper.sensors,
  )
  claim result.has_no_lone_site(@grouper.sensors)
    and result.meets_minimums(@settings, @grouper.sensors)
  claim is_located(result, @grouper.sensors)
  claim every pick: Pick {
    measured_copies(result, pick) + @times_waiting(pick) == (old self).times_waiting(pick)
  }

  claim identical(@streams, old @streams) and identical(@reports, old @reports + [result])

  // It reports only picks that were made, and none of them twice or for a second time.
  claim every pick: Pick {
    if measured_copies(result, pick) > 0 {
      @has_picked(pick)
        and @is_exact(pick)
        and @is_after_warm_up(pick)
        and (old self).times_reported(pick) + measured_copies(result, pick) == 1
    }
  }

  // Even if a station is silent, it leaves a pick undecided for only so long.
  claim every pick in @grouper.undecided() + @catalog.held {
    @is_recent(pick.time_us + @grouper.wait_us(), now_us)
  }

  // What's decided is only held back by a wave that's still being measured, and not for good.
  claim if @outbox.held.events.first() is some(event) {
    any pick in event.picks { (old @outbox).may_wait(pick, @streams, now_us) }
  }

  claim if @outbox.held.unmatched.first() is some(pick) {
    (old @outbox).may_wait(pick, @streams, now_us)
  }

  @run_stages(@complete_us(now_us), now_us)
}

// If the data comes on time, no pick that's still to come is earlier than this. A pick is made some
// samples after its own, so it can be more than `max_delay_s` old though none of them was late.
fn Picker.complete_us(self, now_us: Int) -> Int {
  claim @is_recent(result, now_us)

  overdue_us = @settings.overdue_us(now_us)
  settled_us = @streams.map(stream => {
    if stream.is_awaited(now_us) and stream.settled_us() is some(own_us) {
      own_us
    } else {
      overdue_us
    }
  })

  settled_us.min() else overdue_us
}

// Decides all the remaining picks without waiting for more data, and frees the picker.
export fn Picker.finish(take self) -> Report {
  claim terminates
  claim result.fits_distances(@anchors + @grouper.undecided(), @settings, @grouper.sensors)
  claim result.has_no_lone_site(@grouper.sensors)
    and result.meets_minimums(@settings, @grouper.sensors)
  claim is_located(result, @grouper.sensors)
  claim every pick: Pick {
    if measured_copies(result, pick) > 0 {
      (old self).is_exact(pick) and (old self).is_after_warm_up(pick)
    }
  }

  // With this report, each pick that was made has come out exactly once, and nothing else has.
  claim every pick: Pick {
    (old self).times_reported(pick) + measured_copies(result, pick)
      == if (old self).has_picked(pick) { 1 } else { 0 }
  }

  var picker = take self
  report = picker.run_stages(Int.max_value(), none)
  proof nothing_is_left(picker)
  report
}

// Decides the picks, given that all of those before `until_us` have been made, and returns what
// needn't wait for its peaks. `now_us` is none if no more data will come.
fn Picker.run_stages(edit self, until_us: Int, now_us: Int?) -> Report {
  var report = @grouper.decide(until_us)
  @locator.locate_events(edit report, @grouper.sensors)
  @catalog.drop_repeats(edit report, @locator, @settings, @grouper.sensors)
  @catalog.release(edit report, @settings, until_us)
  spec decided = report
  @outbox.release(edit report, @streams, now_us)
  spec released = report
  @outbox.add_peaks(edit report, @streams)

  // The rest is only for proofs.
  spec known = old @anchors + (old @grouper).undecided()
  spec sensors = @grouper.sensors
  proof {
    parts_stay_sound(old @outbox.held, decided, released, @outbox.held, known, @settings, sensors)
    peaks_keep_events_sound(report, released, @settings, sensors)
    prove report.fits_distances(known, @settings, sensors)
  }

  @anchors = proof_only(if @outbox.held.events.is_empty() { [] } else { known })
  @reports = proof_only(@reports + [report])
  report
}
