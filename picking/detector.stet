// Picks arrivals in one unbroken run of a station's samples. A gap calls for a new detector.
//
// The long-term window never reaches back past the latest onset. So a wave is compared with the
// shaking that it arrives in, and a second earthquake can be picked in the coda of the first.

import ../pick { Phase, Pick }
import ./filter { HighPass }
import ./growth { Shaking, is_build_up }
import ./history { History, Motion }
import ./onset { phase_of, refine, turns_sideways }
import ./rise { latest_windows }
import ./tuning { Tuning }

// One sample of each channel, as the digitizer gave it.
pub data Counts { vertical: i32, north: i32, east: i32 }

pub type Detector {
  pub readonly tuning: Tuning,
  // The number of the run's first sample.
  pub readonly start: Int,
  vertical: HighPass,
  north: HighPass,
  east: HighPass,
  pub readonly history: History,
  // The run's start counts as an onset, though it's never picked.
  last_onset: Int,
  last_phase: Phase? = none,
  last_p: Int? = none,
  // It starts at the latest onset that wasn't part of a surge.
  shaking: Shaking? = none,
  // The sample at which energy rose, while that waits to be confirmed.
  trigger: Int? = none,
}
  claim @start <= @last_onset <= @history.end() and @start <= @history.first

// The number of the sample that comes next.
pub spec fn Detector.next_sample(self) -> Int { @history.end() }

// No pick that's still to come has a lower sample number.
pub spec fn Detector.first_pickable(self) -> Int { max(@start + @tuning.long, @last_onset + 1) }

// No trigger has waited for longer than it takes to confirm one.
pub spec fn Detector.is_prompt(self) -> Bool {
  if @trigger is some(trigger) { @next_sample() <= trigger + @tuning.confirmation() } else { true }
}

// It remembers the samples from this one on.
pub spec fn Detector.first_held(self) -> Int { @history.first }

pub spec fn Detector.time_of(self, sample: Int) -> Int? { @history.held_time(sample) }

// `first` only sets the filters' offsets, and still has to be passed to `step`.
pub fn Detector.new(tuning: Tuning, start: Int, first: Counts) -> Detector {
  corner_hz = tuning.settings.high_pass_hz
  Detector {
    tuning,
    start,
    vertical: HighPass(corner_hz, tuning.rate_hz, first.vertical),
    north: HighPass(corner_hz, tuning.rate_hz, first.north),
    east: HighPass(corner_hz, tuning.rate_hz, first.east),
    history: History(start, tuning.memory()),
    last_onset: start,
  }
}

// Takes the next sample, and returns the pick that it confirms, if any.
pub fn Detector.step(edit self, time_us: Int, counts: Counts) -> Pick? {
  claim @next_sample() == (old self).next_sample() + 1
  claim identical(@tuning, old @tuning) and @start == old @start
  claim @first_pickable() >= (old self).first_pickable()
  claim if (old self).is_prompt() { @is_prompt() }
  claim if result is some(pick) {
    pick.station == @tuning.station
      and pick.sample < @next_sample()
      and (old self).first_pickable() <= pick.sample < @first_pickable()
  }

  // A pick has the time that its sample came with.
  claim @first_held() >= (old self).first_held()
  claim every sample in @first_held()..@next_sample() {
    @time_of(sample)
      == if sample == (old self).next_sample() { time_us } else { (old self).time_of(sample) }
  }

  claim if result is some(pick) {
    @first_held() <= pick.sample and pick.time_us == @time_of(pick.sample)
  }

  motion = Motion {
    vertical: @vertical.apply(counts.vertical),
    north: @north.apply(counts.north),
    east: @east.apply(counts.east),
  }

  @history.push(time_us, motion)
  if @trigger is none and @has_risen() { @trigger = @history.end() - 1 }
  onset = try @confirm_trigger()
  is_new_wave = @follow(onset)

  // Onsets in the warm-up are followed all the same, or their waves would be picked late, as it
  // ends.
  if is_new_wave and onset.sample >= @start + @tuning.long { onset } else { none }
}

// Returns the trigger's onset once that has waited long enough, and is then ready for another.
fn Detector.confirm_trigger(edit self) -> Pick? {
  trigger = try @trigger
  newest = @history.end() - 1
  if newest < trigger + @tuning.confirmation() { return none }

  onset = @pick_near(trigger, trigger)

  // A P that's still growing can trigger just before its S comes. The S then gets a wait of its
  // own.
  if onset.sample == trigger and onset.phase == :s and @last_phase == :p {
    later = @pick_near(trigger, newest).sample
    if later > trigger {
      @trigger = later
      return none
    }
  }

  @trigger = none
  onset
}

// Makes this the latest onset. Returns false if it's only more of a wave that's still growing.
fn Detector.follow(edit self, onset: Pick) -> Bool {
  Pick { sample, phase, .. } = onset
  is_in_surge = @shaking is some(shaking) and shaking.surges_at(@history, @tuning, sample)
  is_same_wave = @last_phase == phase and is_build_up(@history, @tuning, @last_onset, sample)

  if not is_in_surge { @shaking = Shaking(@history, @tuning, sample) }
  @last_onset = sample
  @last_phase = phase
  if phase == :p { @last_p = sample }

  // A slow earthquake's S comes in the surge of its P. Spare S picks can't make an event alone.
  not is_same_wave and not (is_in_surge and phase == :p)
}

// No pick that's still to come is earlier than this sample.
pub fn Detector.settled(self) -> Int {
  claim if @is_prompt() { result >= @next_sample() - @tuning.hindsight() }

  max((@trigger else @history.end()) - @tuning.reach(), @history.first)
}

// That sample's time. It needs one sample to have been taken.
pub fn Detector.settled_us(self) -> Int { @history.time_of(@settled()) }

// Where the samples so far put the onset of a trigger that's waiting to be confirmed.
pub fn Detector.unconfirmed_onset(self) -> Int? {
  trigger = try @trigger
  @pick_near(trigger, trigger).sample
}

fn Detector.has_risen(self) -> Bool {
  windows = latest_windows(@history, @tuning, @last_onset) else return false
  if windows.show_rise(:vertical, @tuning.settings.vertical_ratio) { return true }
  if not @awaits_s(windows.split) { return false }

  // A slow earthquake's S grows out of its P too gently to be a surprise.
  is_growing = @shaking is some(shaking) and shaking.has_grown(windows.long_term)
  windows.show_rise(:horizontal, @tuning.settings.horizontal_ratio, may_be_gentle: is_growing)
}

fn Detector.awaits_s(self, sample: Int) -> Bool {
  @last_p is some(p) and sample - p <= @tuning.longest_lag
}

fn Detector.pick_near(self, trigger: Int, latest: Int) -> Pick {
  earliest = max(trigger - @tuning.reach(), @last_onset + @tuning.short)
  from = max(earliest - @tuning.reach(), @last_onset)
  sample = refine(@history, from, earliest, latest, @history.end())
  (before, after) = (@history.energy(from, sample), @history.energy(sample, @history.end()))
  is_behind_p = @last_phase == :p and @awaits_s(sample)
  phase = if is_behind_p and turns_sideways(before, after) {
    Phase.s
  } else {
    phase_of(before, after)
  }

  Pick { station: @tuning.station, phase, sample, time_us: @history.time_of(sample) }
}
