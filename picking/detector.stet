// Picks arrivals in one unbroken run of a station's samples. A gap calls for a new detector.
//
// The long-term window never reaches back past the latest onset. So a wave is compared with the
// shaking that it arrives in, and a second earthquake can be picked in the coda of the first.

import ../pick { Phase, Pick }
import ../settings { Settings }
import ../station { fewest_short_samples }
import ./filter { HighPass }
import ./history { Direction, History, Mark, Motion }
import ./onset { phase_of, refine, rounding_noise, turns_sideways }
import ./surprise { surprise }
import ./tuning { Tuning }

// One sample of each channel, as the digitizer gave it.
pub data Counts { vertical: i32, north: i32, east: i32 }

// The motion since an onset, and the vertical energy of its first short window.
data Shaking { start: Mark, first_energy: F64 }

pub type Detector {
  pub readonly tuning: Tuning,
  // The number of the run's first sample.
  pub readonly start: Int,
  vertical: HighPass,
  north: HighPass,
  east: HighPass,
  pub readonly history: History,
  // The run's start counts as an onset, though it's never picked.
  last_onset: Int,
  last_phase: Phase? = none,
  last_p: Int? = none,
  // It starts at the latest onset that wasn't part of a surge.
  shaking: Shaking? = none,
  // The sample at which energy rose, while that waits to be confirmed.
  trigger: Int? = none,
}
  claim @start <= @last_onset <= @history.end() and @start <= @history.first

// The number of the sample that comes next.
pub spec fn Detector.next_sample(self) -> Int { @history.end() }

// No pick that's still to come has a lower sample number.
pub spec fn Detector.first_pickable(self) -> Int { max(@start + @tuning.long, @last_onset + 1) }

// No trigger has waited for longer than it takes to confirm one.
pub spec fn Detector.is_prompt(self) -> Bool {
  if @trigger is some(trigger) { @next_sample() <= trigger + @tuning.confirmation() } else { true }
}

// It remembers the samples from this one on.
pub spec fn Detector.first_held(self) -> Int { @history.first }

pub spec fn Detector.time_of(self, sample: Int) -> Int? { @history.held_time(sample) }

// `first` only sets the filters' offsets, and still has to be passed to `step`.
pub fn Detector.new(tuning: Tuning, start: Int, first: Counts) -> Detector {
  corner_hz = tuning.settings.high_pass_hz
  Detector {
    tuning,
    start,
    vertical: HighPass(corner_hz, tuning.rate_hz, first.vertical),
    north: HighPass(corner_hz, tuning.rate_hz, first.north),
    east: HighPass(corner_hz, tuning.rate_hz, first.east),
    history: History(start, tuning.memory()),
    last_onset: start,
  }
}

// Takes the next sample, and returns the pick that it confirms, if any.
pub fn Detector.step(edit self, time_us: Int, counts: Counts) -> Pick? {
  claim @next_sample() == (old self).next_sample() + 1
  claim identical(@tuning, old @tuning) and @start == old @start
  claim @first_pickable() >= (old self).first_pickable()
  claim if (old self).is_prompt() { @is_prompt() }
  claim if result is some(pick) {
    pick.station == @tuning.station
      and pick.sample < @next_sample()
      and (old self).first_pickable() <= pick.sample < @first_pickable()
  }

  // A pick has the time that its sample came with.
  claim @first_held() >= (old self).first_held()
  claim every sample in @first_held()..@next_sample() {
    @time_of(sample)
      == if sample == (old self).next_sample() { time_us } else { (old self).time_of(sample) }
  }

  claim if result is some(pick) {
    @first_held() <= pick.sample and pick.time_us == @time_of(pick.sample)
  }

  motion = Motion {
    vertical: @vertical.apply(counts.vertical),
    north: @north.apply(counts.north),
    east: @east.apply(counts.east),
  }

  @history.push(time_us, motion)
  newest = @history.end() - 1

  if @trigger is none and @has_risen() { @trigger = newest }
  trigger = try @trigger
  if newest < trigger + @tuning.confirmation() { return none }

  pick = @pick_near(trigger, trigger)

  // A P that's still growing can trigger just before its S comes. The S then gets a wait of its
  // own.
  if pick.sample == trigger and pick.phase == :s and @last_phase == :p {
    later = @pick_near(trigger, newest).sample
    if later > trigger {
      @trigger = later
      return none
    }
  }

  is_in_surge = @is_in_surge(pick)
  if not is_in_surge { @shaking = @shaking_from(pick.sample) }

  // A slow earthquake's S comes in the surge of its P. Spare S picks can't make an event alone.
  is_new_wave = not @is_build_up(pick) and not (is_in_surge and pick.phase == :p)
  @trigger = none
  @last_onset = pick.sample
  @last_phase = pick.phase
  if pick.phase == :p { @last_p = pick.sample }

  // Onsets in the warm-up are followed all the same, or their waves would be picked late, as it
  // ends.
  if is_new_wave and pick.sample >= @start + @tuning.long { pick } else { none }
}

// No pick that's still to come is earlier than this sample.
pub fn Detector.settled(self) -> Int {
  claim if @is_prompt() { result >= @next_sample() - @tuning.hindsight() }

  max((@trigger else @history.end()) - @tuning.reach(), @history.first)
}

// That sample's time. It needs one sample to have been taken.
pub fn Detector.settled_us(self) -> Int { @history.time_of(@settled()) }

// Where the samples so far put the onset of a trigger that's waiting to be confirmed.
pub fn Detector.unconfirmed_onset(self) -> Int? {
  trigger = try @trigger
  @pick_near(trigger, trigger).sample
}

// Compares the short window that ends at the newest sample with the long one before it.
fn Detector.has_risen(self) -> Bool {
  end = @history.end()
  split = end - @tuning.short
  from = max(@last_onset, split - @tuning.long)
  if split - from < @tuning.short { return false }

  short_term = @history.energy(split, end)
  long_term = @history.energy(from, split)

  // A long window that an onset has cut short is a rougher measure, so it asks for up to twice the
  // rise.
  caution = if from == @last_onset { 1.0 + F64(@tuning.short) / F64(split - from) } else { 1.0 }
  Settings { vertical_ratio, horizontal_ratio, .. } = @tuning.settings
  vertical_bar = caution * vertical_ratio * (long_term.vertical + rounding_noise)
  if short_term.vertical > vertical_bar
      and (short_term.vertical > surest_rise * vertical_bar
        or @is_surprising(from, split, vertical_ratio, :vertical)) {
    return true
  }

  horizontal_bar = caution * horizontal_ratio * (long_term.horizontal + rounding_noise)
  if not (@awaits_s(split) and short_term.horizontal > horizontal_bar) { return false }

  // A slow earthquake's S grows out of its P too gently to be a surprise.
  short_term.horizontal > surest_rise * horizontal_bar
    or (@shaking is some(shaking) and long_term.vertical > shaking.first_energy)
    or @is_surprising(from, split, horizontal_ratio, :horizontal)
}

// Steady noise hardly ever rises by this many times the ratio, even in a narrow band. So a clear
// wave is picked however easy its motion was to foresee.
const surest_rise = 4.0

// Whether the unforeseen part of the motion has risen too. In the shortest window that's allowed,
// it takes the whole ratio. More samples waver less by chance, but only up to a point, since two
// that are close together foresee less of a slow swing.
fn Detector.is_surprising(self, from: Int, split: Int, ratio: F64, direction: Direction) -> Bool {
  wavering = max((fewest_short_samples / F64(@tuning.short)).sqrt(), 2.0 / 3.0)
  surprise(@history, from, split, direction) > 1.0 + (ratio - 1.0) * wavering
}

fn Detector.awaits_s(self, sample: Int) -> Bool {
  @last_p is some(p) and sample - p <= @tuning.longest_lag
}

fn Detector.pick_near(self, trigger: Int, latest: Int) -> Pick {
  earliest = max(trigger - @tuning.reach(), @last_onset + @tuning.short)
  from = max(earliest - @tuning.reach(), @last_onset)
  sample = refine(@history, from, earliest, latest, @history.end())
  (before, after) = (@history.energy(from, sample), @history.energy(sample, @history.end()))
  is_behind_p = @last_phase == :p and @awaits_s(sample)
  phase = if is_behind_p and turns_sideways(before, after) {
    Phase.s
  } else {
    phase_of(before, after)
  }

  Pick { station: @tuning.station, phase, sample, time_us: @history.time_of(sample) }
}

// A wave that grows steadily has at most about 7 times the energy that it had just before. This
// leaves room for noise, and still lets a large earthquake be picked just behind a small one.
const steepest_build_up = 16.0

// Whether an onset is only the last one's wave, which is still growing. A new wave has another
// phase, or comes once the last one has begun to fade, or comes with a jump. No wave is taken to
// grow for longer than the history goes back.
fn Detector.is_build_up(self, onset: Pick) -> Bool {
  if @last_phase != onset.phase or @last_onset < @history.first { return false }

  middle = @last_onset + (onset.sample - @last_onset) / 2
  early = @history.energy(@last_onset, middle).total()
  late = @history.energy(middle, onset.sample).total()
  next = @history.energy(onset.sample, onset.sample + @tuning.short).total()
  early < late and next < steepest_build_up * late
}

fn Detector.shaking_from(self, sample: Int) -> Shaking {
  first_energy = @history.energy(sample, sample + @tuning.short).vertical
  Shaking { start: @history.mark(sample), first_energy }
}

// This covers a slow earthquake's P and S at the default range. Without it, a machine that starts
// up slowly and keeps running would dull its station for good.
const longest_surge_s = 60

// After its first long window, a surge grows slowly, and wavers by less than this in energy. A
// higher bar would lose sharp aftershocks in it.
const steepest_wavering = 6.25

// Whether an onset is only the wavering of a surge. That's shaking whose vertical has grown past
// its own start, as a sharp wave's doesn't, and which hasn't yet faded.
fn Detector.is_in_surge(self, onset: Pick) -> Bool {
  shaking = @shaking else return false
  age = onset.sample - shaking.start.sample
  if age > longest_surge_s * @tuning.rate_hz { return false }

  mean = @history.energy_since(shaking.start, onset.sample)
  late = @history.energy(max(onset.sample - age / 2, @history.first), onset.sample)
  next = @history.energy(onset.sample, onset.sample + @tuning.short).vertical

  // At a far station, the P has faded by the time that the S starts to grow.
  is_strong = late.vertical > mean.vertical / 2.0 or late.horizontal > mean.horizontal
  steepest = if age > @tuning.long { steepest_wavering } else { steepest_build_up }
  late.vertical > shaking.first_energy and is_strong and next < steepest * late.vertical
}
