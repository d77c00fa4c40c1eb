// Pushes recordings through a picker, as a daemon would.

import ../layer { Layer }
import ../pick { Pick }
import ../picking/stream { Stream }
import ../quakepick { Block, Picker }
import ../report { Report }
import ../settings { Settings }
import ../station { Station }
import ./synthetic { Recording, second }

// Pushes a block into one station's stream, with no picker around it.
pub fn feed(edit stream: Stream, block: Block) -> List<Pick> {
  stream.push(block.start_us, block.vertical, block.north, block.east)
}

// Pushes each station's whole recording as it ends.
pub fn push_all(edit picker: Picker, recordings: [Recording], start_us: Int = 0) {
  for station, recording in recordings {
    end_us = start_us + recording.time_us(recording.size())
    _ = picker.push(recording.block(station, 0, recording.size(), start_us), end_us)
  }
}

// What comes of pushing each whole recording, and then finishing.
pub fn replayed(
  stations: [Station],
  recordings: [Recording],
  settings: Settings = Settings {},
  layers: [Layer] = [],
) -> Report {
  var picker = Picker.with_crust(stations, settings, layers)
  push_all(edit picker, recordings)
  picker.finish()
}

// A picker that's given its recordings a part at a time, and all that it has reported.
pub data Run { picker: Picker, recordings: List<Recording>, report: Report = Report {} }

pub fn Run.new(
  stations: [Station],
  take recordings: List<Recording>,
  settings: Settings = Settings {},
) -> Run {
  Run { picker: Picker(stations, settings), recordings }
}

pub fn Run.push(edit self, station: Int, from: Int, to: Int, now_us: Int, start_us: Int? = none) {
  _ = @picker.push(@recordings[station].block(station, from, to, start_us), now_us)
}

// Pushes what every station recorded between these two seconds, as the later one strikes.
pub fn Run.push_seconds(edit self, from_s: Int, to_s: Int) {
  for station in 0..@recordings.size {
    rate_hz = @recordings[station].rate_hz
    @push(station, from_s * rate_hz, to_s * rate_hz, to_s * second)
  }
}

pub fn Run.poll(edit self, now_us: Int) {
  Report { events, unmatched } = @picker.poll(now_us)
  @report.events.extend(events)
  @report.unmatched.extend(unmatched)
}

pub fn Run.finish(take self) -> Report {
  Run { picker, report, .. } = take self
  last = picker.finish()
  Report { events: report.events + last.events, unmatched: report.unmatched + last.unmatched }
}

// What comes of pushing each second as it ends, with a poll after it.
pub fn streamed(
  stations: [Station],
  take recordings: List<Recording>,
  settings: Settings = Settings {},
) -> Report {
  length_s = recordings[0].size() / recordings[0].rate_hz
  var run = Run(stations, recordings, settings)
  for now_s in 1..=length_s {
    run.push_seconds(now_s - 1, now_s)
    run.poll(now_s * second)
  }

  run.finish()
}

// Of 100 runs, each with its own seed.
pub fn runs_right(is_right: fn(Int) -> Bool) -> Int {
  List.filled_by(100, seed => is_right(seed)).count(was_right => was_right)
}
