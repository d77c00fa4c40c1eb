// Marks P and S arrivals in streaming ground motion, and groups them into earthquakes.
//
// Every time is in microseconds since 1970. The library never reads a clock, so an archive can be
// replayed at any speed.

import ./grouping/geometry { Site }
import ./grouping/grouper { Grouper, Report }
import ./pick { Pick }
import ./picking/detector { Tuning }
import ./picking/stream { Stream }
import ./settings { BadSetting, Settings, microseconds }
import ./station { Station }

// Some of one station's motion, in digitizer counts. The three channels cover the same samples.
pub data Block {
  // The station's position in the list that the picker was made with.
  station: Int,
  // The time of the first sample.
  start_us: Int,
  vertical: [i32],
  // Any two horizontal directions at right angles will do.
  north: [i32],
  east: [i32],
}

// Why a block wasn't taken.
pub type Refusal = unknown_station | uneven_channels | impossible_time | in_the_future | overlaps

export fn Refusal.message(self) -> Str {
  match self {
    :unknown_station => "there's no such station"
    :uneven_channels => "the three channels differ in length"
    :impossible_time => "the block's time is tens of thousands of years away"
    :in_the_future => "the block ends more than max_lead_s from now"
    :overlaps => "the block starts before the station's last one ended"
  }
}

// About 36,000 years. Any two times within this of 1970 can be added or subtracted.
const farthest_us = 1 << 60

// The state of a whole network. Only one thread may use it at a time.
pub type Picker { settings: Settings, streams: List<Stream>, grouper: Grouper }

// Settings for local earthquakes, recorded at 40 to 250 samples a second.
export fn default_settings() -> Settings { Settings {} }

export fn Picker.new(stations: [Station], settings: Settings) -> Picker fails BadSetting {
  settings.check()

  var streams = List<Stream>(), sites = List<Site>()
  for number, station in stations {
    station.check(number, settings)
    streams.push(Stream(Tuning(number, station.rate_hz, settings)))
    sites.push(Site(station.latitude_deg, station.longitude_deg, station.elevation_m))
  }

  Picker { settings, streams, grouper: Grouper(settings, sites) }
}

// Takes a station's next block, and returns the number that picks will use for its first sample.
// Leave out samples that were lost. A block that starts over half a sample late follows a gap.
export fn Picker.push(edit self, block: Block, now_us: Int) -> Int fails Refusal {
  claim if fails { identical(self, old self) }

  if @refusal(block, now_us) is some(reason) { fail reason }

  edit stream = @streams[block.station]
  first_sample = stream.size
  if not block.vertical.is_empty() {
    @grouper.add(stream.push(block.start_us, block.vertical, block.north, block.east))
  }

  first_sample
}

fn Picker.refusal(self, block: Block, now_us: Int) -> Refusal? {
  stream = @streams.get(block.station) else return :unknown_station
  size = block.vertical.size
  if block.north.size != size or block.east.size != size { return :uneven_channels }
  if not (-farthest_us <= block.start_us <= farthest_us) { return :impossible_time }

  // If such a block were taken, all of the station's good ones would overlap it.
  end_us = block.start_us + stream.duration_us(size)
  if end_us - microseconds(@settings.max_lead_s) > now_us { return :in_the_future }

  if stream.join(block.start_us) == :overlaps { :overlaps } else { none }
}

// Returns what has been decided since the last poll. Call it every second or so, even if no data
// has come, since that's how the picker stops waiting for a silent station.
export fn Picker.poll(edit self, now_us: Int) -> Report {
  claim result.has_no_lone_station()
  claim every pick: Pick {
    result.copies_of(pick) + @grouper.copies_of(pick) == (old @grouper).copies_of(pick)
  }

  settled_us = @streams.map(stream => stream.settled_us() else -farthest_us).min() else 0
  delay_us = microseconds(@settings.max_delay_s)
  @grouper.decide(if now_us > settled_us + delay_us { now_us - delay_us } else { settled_us })
}

// Decides all the remaining picks without waiting for more data, and frees the picker.
export fn Picker.finish(take self) -> Report {
  claim result.has_no_lone_station()
  claim every pick: Pick { result.copies_of(pick) <= (old self).grouper.copies_of(pick) }

  @grouper.decide(Int.max_value())
}
