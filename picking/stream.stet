// Joins a station's blocks into runs of unbroken motion, and starts afresh after each gap.

import ../pick { Pick }
import ./detector { Counts, Detector }
import ./meter { Meter }
import ./tuning { Tuning }

// How long one channel has held its latest value.
type Hold { value: i32 = 0, length: Int = 0 }

// Returns true if this sample shows that the channel has gone flat, or has come back to life.
fn Hold.changes_with(edit self, value: i32, flat: Int) -> Bool {
  was_flat = @length >= flat
  @length = if value == @value { @length + 1 } else { 1 }
  @value = value
  was_flat != (@length >= flat)
}

pub type Stream {
  pub readonly tuning: Tuning,
  // The number of samples so far, which is also the next one's number.
  pub readonly size: Int = 0,
  // When the next sample is due. It's none before the first block.
  pub readonly due_us: Int? = none,
  holds: [Hold; 3] = [Hold {}; 3],
  detector: Detector? = none,
  meter: Meter = Meter(),
  // The time of every sample so far, and every pick. They're for proofs, and take no memory.
  pub readonly times_us: ProofOnly<List<Int>> = proof_only([]),
  pub readonly picks: ProofOnly<List<Pick>> = proof_only([]),
}
  claim @times_us.size == @size
  claim if @detector is some(detector) {
    identical(detector.tuning, @tuning)
      and 0 <= detector.first_held()
      and detector.next_sample() == @size
      and detector.is_prompt()
      and every sample in detector.first_held()..@size {
        detector.time_of(sample) == @times_us[sample]
      }
  }

  // Each pick names one of this station's samples, with that sample's own time.
  claim every pick in @picks {
    pick.station == @tuning.station
      and 0 <= pick.sample < @size
      and pick.time_us == @times_us[pick.sample]
  }

  // No sample is picked twice.
  claim every pick in @picks { pick.sample < @first_pickable() }
  claim every later in 0..@picks.size {
    every earlier in 0..later { @picks[earlier].sample < @picks[later].sample }
  }

  // A run has no gap in it, and nothing is picked in the first long window of one.
  claim if @detector is some(detector) {
    0 <= detector.start < @size and every sample in detector.start + 1..@size {
      not is_restart(@times_us, sample, @tuning.rate_hz)
    }
  }

  claim every pick in @picks {
    is_clear_of_restarts(@times_us, pick.sample, @tuning.long, @tuning.rate_hz)
  }

  claim if @due_us is some(due_us) and @size > 0 {
    (due_us - @times_us[@size - 1] - 1) * @tuning.rate_hz <= 1_000_000
  }

// The sample is the station's first, or comes more than half a sample late. That's judged only by
// the samples' times, with a microsecond allowed for their rounding.
pub spec fn is_restart(times_us: [Int], sample: Int, rate_hz: Int) -> Bool {
  not (0 < sample < times_us.size)
    or (times_us[sample] - times_us[sample - 1] - 1) * rate_hz > 1_500_000
}

// The sample comes at least `warm_up` samples after the latest restart.
pub spec fn is_clear_of_restarts(times_us: [Int], sample: Int, warm_up: Int, rate_hz: Int) -> Bool {
  every earlier in sample - warm_up + 1..sample + 1 { not is_restart(times_us, earlier, rate_hz) }
}

// No pick that's still to come has a lower sample number.
spec fn Stream.first_pickable(self) -> Int {
  if @detector is some(detector) { detector.first_pickable() } else { @after_warm_up() }
}

// The first sample that could be picked if a new run began now.
spec fn Stream.after_warm_up(self) -> Int { @size + max(@tuning.long, 1) }

pub fn Stream.new(tuning: Tuning) -> Stream { Stream { tuning } }

// How a block's start compares with the end of the one before it.
pub type Join = continues | after_gap | overlaps

// Clocks drift and timestamps are rounded, so a block may be up to half a sample out.
fn Stream.slack_us(self) -> Int { 500_000 / @tuning.rate_hz }

pub fn Stream.join(self, start_us: Int) -> Join {
  due_us = @due_us else return :after_gap
  if start_us > due_us + @slack_us() {
    :after_gap
  } else if start_us < due_us - @slack_us() {
    :overlaps
  } else {
    :continues
  }
}

// Whether a block that continues the run could still come on time. It could then confirm a pick
// among the samples that have come, or add to a peak.
pub fn Stream.is_awaited(self, now_us: Int) -> Bool {
  due_us = @due_us else return false
  due_us + @slack_us() >= @tuning.settings.overdue_us(now_us)
}

// The duration is within half a microsecond of how long that many samples really last.
pub spec fn is_duration(duration_us: Int, samples: Int, rate_hz: Int) -> Bool {
  -rate_hz <= 2 * (duration_us * rate_hz - samples * 1_000_000) <= rate_hz
}

// The times are the earlier ones, and then those of a block's samples.
pub spec fn adds_block(
  times_us: [Int],
  earlier_us: [Int],
  start_us: Int,
  size: Int,
  rate_hz: Int,
) -> Bool {
  times_us.size == earlier_us.size + size
    and (every sample in 0..earlier_us.size { times_us[sample] == earlier_us[sample] })
    and every sample in earlier_us.size..times_us.size {
      is_duration(times_us[sample] - start_us, sample - earlier_us.size, rate_hz)
    }
}

// How long this many samples last, to the nearest microsecond.
pub fn Stream.duration_us(self, samples: Int) -> Int {
  claim if samples >= 0 { is_duration(result, samples, @tuning.rate_hz) }

  (samples * 1_000_000 + @tuning.rate_hz / 2) / @tuning.rate_hz
}

// Takes a block, and returns the picks that it confirms. They may name samples of earlier blocks.
// Their peaks come later, from `take_measured`.
pub fn Stream.push(
  edit self,
  start_us: Int,
  vertical: [i32],
  north: [i32],
  east: [i32],
) -> List<Pick> {
  require north.size == vertical.size, east.size == vertical.size, vertical.size > 0
  require @join(start_us) != :overlaps

  claim identical(@tuning, old @tuning)
  claim adds_block(@times_us, old @times_us, start_us, vertical.size, @tuning.rate_hz)
  claim @picks == old @picks + result

  // Each pick names one of this station's samples, which no other pick ever names.
  claim @size == old @size + vertical.size
  claim @first_pickable() >= (old self).first_pickable()
  claim every pick in result {
    pick.station == @tuning.station
      and pick.sample < @size
      and (old self).first_pickable() <= pick.sample < @first_pickable()
  }

  claim every at in 1..result.size { result[at - 1].sample < result[at].sample }

  // After a gap, nothing in the first long window is picked, by this call or by a later one.
  claim if old @due_us is some(due_us) and 2 * (start_us - due_us) * @tuning.rate_hz > 1_000_000 {
    @first_pickable() >= old @size + @tuning.long
      and every pick in result { pick.sample >= old @size + @tuning.long }
  }

  if @join(start_us) == :after_gap { @end_run(@size) }

  var picks = List<Pick>()
  for at in 0..vertical.size {
    invariant adds_block(@times_us, old @times_us, start_us, at, @tuning.rate_hz)
    invariant at == 0 or @times_us[@size - 1] == start_us + @duration_us(at - 1)

    counts = Counts { vertical: vertical[at], north: north[at], east: east[at] }
    if @step(start_us + @duration_us(at), counts) is some(pick) { picks.push(pick) }
  }

  @due_us = start_us + @duration_us(vertical.size)
  picks
}

fn Stream.step(edit self, time_us: Int, counts: Counts) -> Pick? {
  proved require @detector is none or not is_restart(@times_us + [time_us], @size, @tuning.rate_hz)
  proved require if @due_us is some(due_us) {
    (due_us - time_us - 1) * @tuning.rate_hz <= 1_000_000
  }

  claim @due_us == old @due_us
  claim @size == old @size + 1 and identical(@tuning, old @tuning)
  claim @times_us == old @times_us + [time_us]
  claim @picks == if result is some(pick) { old @picks + [pick] } else { old @picks }
  claim @first_pickable() >= (old self).first_pickable()
  claim if result is some(pick) {
    pick.station == @tuning.station
      and pick.sample < @size
      and (old self).first_pickable() <= pick.sample < @first_pickable()
  }

  // A gap that a digitizer filled with one value has no break in its times, but it's still a gap.
  var gap_start: Int? = none
  for channel, value in [counts.vertical, counts.north, counts.east] {
    if @holds[channel].changes_with(value, @tuning.flat) {
      gap_start = min(gap_start else @size, @size + 1 - @holds[channel].length)
    }
  }

  if gap_start is some(sample) { @end_run(sample) }
  if @detector is none { @detector = Detector(@tuning, @size, counts) }
  edit detector = @detector else panic("it was just made")
  found = detector.step(time_us, counts)
  @meter.follow(detector, found)
  @size += 1
  @times_us = proof_only(@times_us + [time_us])
  if found is some(pick) { @picks = proof_only(@picks + [pick]) }
  found
}

// The step into a gap isn't ground motion, so no wave is measured from `gap_start` on.
fn Stream.end_run(edit self, gap_start: Int) {
  if @detector is some(detector) { @meter.stop_at(detector, gap_start) }
  @detector = none
}

// The picks whose waves have ended since the last call, with their peaks.
pub fn Stream.take_measured(edit self) -> List<Pick> { @meter.take_measured() }

// The pick whose wave is still being measured, with the peak that it has if no more samples come.
pub fn Stream.half_measured(self) -> Pick? { @meter.cut_at(try @detector, @size) }

// How long after its pick's time a wave has been measured, if the samples keep coming.
pub fn Stream.measuring_us(self) -> Int { @duration_us(@tuning.peak_window + @tuning.hindsight()) }

// The longest that the samples of its hindsight, and one more, can last. Each may be half a sample
// late.
pub spec fn Stream.hindsight_us(self) -> Int { (@tuning.hindsight() + 1) * @longest_step_us() }

spec fn Stream.longest_step_us(self) -> Int { 1_500_000 / @tuning.rate_hz + 1 }

// No pick that's still to come is earlier than this time. It's none before the first block.
pub fn Stream.settled_us(self) -> Int? {
  claim if result is some(settled_us) and @due_us is some(due_us) {
    due_us + @slack_us() <= settled_us + @hindsight_us()
  }

  detector = try @detector
  time_us = detector.settled_us()
  proof run_lasts(@times_us, detector.settled(), @size - 1, @tuning.rate_hz, @longest_step_us())
  time_us
}

// Samples with no restart among them are at most a step apart.
proof fn run_lasts(times_us: [Int], from: Int, to: Int, rate_hz: Int, step_us: Int) {
  require 0 <= from <= to < times_us.size, rate_hz > 0, step_us == 1_500_000 / rate_hz + 1
  require every sample in from + 1..to + 1 { not is_restart(times_us, sample, rate_hz) }
  decreases to - from

  claim times_us[to] - times_us[from] <= (to - from) * step_us

  if from < to { run_lasts(times_us, from, to - 1, rate_hz, step_us) }
}
