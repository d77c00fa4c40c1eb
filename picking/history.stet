// Keeps the times of a station's latest samples, and running totals of their motion times itself
// and times that of the two samples before. So the mean of any of those over a stretch, such as its
// energy, takes one subtraction.

// Filtered ground motion, in digitizer counts.
pub data Motion { vertical: F64, north: F64, east: F64 }

// What holds of the horizontal direction is the mean for its two channels.
pub type Direction = vertical | horizontal

// Mean squared motion, in counts squared.
pub data Energy { vertical: F64, horizontal: F64 }

pub fn Energy.along(self, direction: Direction) -> F64 {
  match direction {
    :vertical => @vertical
    :horizontal => @horizontal
  }
}

// The sum over all three channels.
pub fn Energy.total(self) -> F64 { @vertical + 2.0 * @horizontal }

// Running totals are integers because a float's would lose a small earthquake after a large one.
data Totals { vertical: i128 = 0, horizontal: i128 = 0 }
data Entry { time_us: Int, before: [Totals; 3] }

// A sample's motion, in the steps below.
data Steps { vertical: Int = 0, north: Int = 0, east: Int = 0 }

// A sample that energy can be measured from, even once it has been forgotten.
pub type Mark { pub readonly sample: Int, before: Totals }

// Motion is squared in sixteenths of a count, so that a very quiet channel isn't rounded to
// nothing.
const steps_per_count = 16.0

// Samples keep their numbers as older ones are forgotten. Those in `first..end()` are held.
pub type History {
  pub readonly first: Int,
  capacity: Size,
  entries: Deque<Entry> = Deque(),
  // Of each sample's motion times itself, times the one before, and times the one before that.
  totals: [Totals; 3] = [Totals {}; 3],
  // The last three samples' motion, newest first.
  latest: [Steps; 3] = [Steps {}; 3],
}

pub fn History.new(first: Int, capacity: Size) -> History { History { first, capacity } }

pub fn History.end(self) -> Int { @first + @entries.size }

pub fn History.push(edit self, time_us: Int, motion: Motion) {
  claim @end() == (old self).end() + 1 and @first >= old @first
  claim every sample in @first..@end() {
    @held_time(sample)
      == if sample == (old self).end() { time_us } else { (old self).held_time(sample) }
  }

  @entries.push_back(Entry { time_us, before: @totals })
  Motion { vertical, north, east } = motion
  now = Steps { vertical: steps(vertical), north: steps(north), east: steps(east) }
  @latest = [now, @latest[0], @latest[1]]
  for lag, then in @latest {
    @totals[lag].vertical += i128(now.vertical) * then.vertical
    @totals[lag].horizontal += i128(now.north) * then.north + i128(now.east) * then.east
  }

  if @entries.size > @capacity {
    @entries.pop_front()
    @first += 1
  }
}

pub fn History.time_of(self, sample: Int) -> Int {
  claim sample >= @first and result == @held_time(sample)

  @entries[sample - @first].time_us
}

pub spec fn History.held_time(self, sample: Int) -> Int? {
  if @entries.items().get(sample - @first) is some(entry) { entry.time_us } else { none }
}

pub fn History.mark(self, sample: Int) -> Mark {
  Mark { sample, before: @totals_before(sample, 0) }
}

// The mean energy of the samples in `from..to`.
pub fn History.energy(self, from: Int, to: Int) -> Energy { @energy_since(@mark(from), to) }

pub inline fn History.energy_since(self, from: Mark, to: Int) -> Energy {
  (stop, samples) = (@totals_before(to, 0), to - from.sample)
  Energy {
    vertical: mean(:vertical, from.before, stop, samples),
    horizontal: mean(:horizontal, from.before, stop, samples),
  }
}

// The mean, for the samples in `from..to`, of each one's motion times that `lag` samples before it.
pub inline fn History.product(self, direction: Direction, lag: Int, from: Int, to: Int) -> F64 {
  mean(direction, @totals_before(from, lag), @totals_before(to, lag), to - from)
}

fn History.totals_before(self, sample: Int, lag: Int) -> Totals {
  if sample == @end() { @totals[lag] } else { @entries[sample - @first].before[lag] }
}

fn mean(direction: Direction, start: Totals, stop: Totals, samples: Int) -> F64 {
  require samples > 0

  scale = 1.0 / (F64(samples) * steps_per_count * steps_per_count)
  match direction {
    :vertical => F64(stop.vertical - start.vertical) * scale
    :horizontal => F64(stop.horizontal - start.horizontal) * scale / 2.0
  }
}

fn steps(counts: F64) -> Int {
  (counts * steps_per_count).to_int() else panic("a stable filter's output is bounded")
}
