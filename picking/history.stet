// Keeps a station's latest samples, so that the mean energy of any stretch takes one subtraction.

// Filtered ground motion, in digitizer counts.
pub data Motion { vertical: F64, north: F64, east: F64 }

// Mean squared motion, in counts squared. `horizontal` is the mean of the two horizontal channels.
pub data Energy { vertical: F64, horizontal: F64 }

// The sum over all three channels.
pub fn Energy.total(self) -> F64 { @vertical + 2.0 * @horizontal }

// Running totals are integers because a float's would lose a small earthquake after a large one.
data Totals { vertical: i128, horizontal: i128 }
data Entry { time_us: Int, before: Totals }

// A sample that energy can be measured from, even once it has been forgotten.
pub type Mark { pub readonly sample: Int, before: Totals }

// Motion is squared in sixteenths of a count, so that a very quiet channel isn't rounded to
// nothing.
const steps_per_count = 16.0

// Samples keep their numbers as older ones are forgotten. Those in `first..end()` are held.
pub type History {
  pub readonly first: Int,
  capacity: Size,
  entries: Deque<Entry> = Deque(),
  totals: Totals = Totals { vertical: 0, horizontal: 0 },
}

pub fn History.new(first: Int, capacity: Size) -> History { History { first, capacity } }

pub fn History.end(self) -> Int { @first + @entries.size }

pub fn History.push(edit self, time_us: Int, motion: Motion) {
  claim @end() == (old self).end() + 1 and @first >= old @first
  claim every sample in @first..@end() {
    @held_time(sample)
      == if sample == (old self).end() { time_us } else { (old self).held_time(sample) }
  }

  @entries.push_back(Entry { time_us, before: @totals })
  @totals.vertical += squared(motion.vertical)
  @totals.horizontal += squared(motion.north) + squared(motion.east)

  if @entries.size > @capacity {
    @entries.pop_front()
    @first += 1
  }
}

pub fn History.time_of(self, sample: Int) -> Int {
  claim sample >= @first and result == @held_time(sample)

  @entries[sample - @first].time_us
}

pub spec fn History.held_time(self, sample: Int) -> Int? {
  if @entries.items().get(sample - @first) is some(entry) { entry.time_us } else { none }
}

pub fn History.mark(self, sample: Int) -> Mark { Mark { sample, before: @totals_before(sample) } }

// The mean energy of the samples in `from..to`.
pub fn History.energy(self, from: Int, to: Int) -> Energy { @energy_since(@mark(from), to) }

pub fn History.energy_since(self, from: Mark, to: Int) -> Energy {
  require from.sample < to

  start = from.before
  stop = @totals_before(to)
  scale = 1.0 / (F64(to - from.sample) * steps_per_count * steps_per_count)
  Energy {
    vertical: F64(stop.vertical - start.vertical) * scale,
    horizontal: F64(stop.horizontal - start.horizontal) * scale / 2.0,
  }
}

fn History.totals_before(self, sample: Int) -> Totals {
  if sample == @end() { @totals } else { @entries[sample - @first].before }
}

fn squared(counts: F64) -> i128 {
  steps = (counts * steps_per_count).to_int() else panic("a stable filter's output is bounded")
  i128(steps) * i128(steps)
}
