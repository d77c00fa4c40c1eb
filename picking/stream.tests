import ../helpers/replay { feed }
import ../helpers/synthetic { Recording, p_wave, record, s_wave }
import ../settings { Settings }

fn new_stream(rate_hz: Int = 100) -> Stream { Stream(Tuning(0, rate_hz, Settings {})) }

fn quake() -> Recording {
  record(1, 100, 30, [p_wave(20.0, 2000.0), s_wave(24.0, 6000.0)])
}

test "a block continues the last one if it's within half a sample" {
  var stream = new_stream()
  _ = feed(edit stream, quake().block(0, 0, 100))
  expect [994_999, 995_000, 1_005_000, 1_005_001].map(start_us => stream.join(start_us))
    == [Join.overlaps, :continues, :continues, :after_gap]
}

test "the size of the blocks makes no difference, and no pick is earlier than was promised" {
  size = each(1, 7, 512, 3000)
  recording = quake()
  var stream = new_stream(), picks = List<Pick>()
  for from in 0..3000 by size {
    promised_us = stream.settled_us() else 0
    found = feed(edit stream, recording.block(0, from, min(from + size, 3000)))
    expect found.all(pick => pick.time_us >= promised_us)
    picks.extend(found)
  }

  expect picks.map(pick => (pick.sample, pick.time_us)) == [(2000, 20_000_000), (2400, 24_000_000)]
}

test "a pick has the time that its own block gave it, when the clock drifts" {
  recording = quake()
  var stream = new_stream(), picks = List<Pick>()
  for block in 0..300 {
    from = 10 * block
    picks.extend(feed(edit stream, recording.block(0, from, from + 10, block * 100_300)))
  }

  expect picks.map(pick => (pick.sample, pick.time_us)) == [(2000, 20_060_000), (2400, 24_072_000)]
}

test "times are rounded to the nearest microsecond, and the error doesn't add up" {
  expect [1, 2, 30_000_000].map(samples => new_stream(30).duration_us(samples))
    == [33_333, 66_667, 1_000_000_000_000]
}

test "a station that comes back louder, with another offset, gives no pick until a wave arrives" {
  gap_us = each(10_000, 300_000, 3_600_000_000)
  gain = each(i32(1), 50)
  after = quake()
  louder = Recording {
    vertical: after.vertical.map(count => count * gain + 1_000_000),
    north: after.north.map(count => count * gain),
    east: after.east.map(count => count * gain),
  }

  var stream = new_stream()
  expect feed(edit stream, record(2, 100, 10, []).block(0, 0, 1000)) == []
  picks = feed(edit stream, louder.block(0, 0, 3000, 10_000_000 + gap_us))
  expect picks.map(pick => (pick.sample, pick.time_us - gap_us))
    == [(3000, 30_000_000), (3400, 34_000_000)]
}

test "a digitizer that rings as it restarts gives no pick" {
  var stream = new_stream()
  _ = feed(edit stream, record(2, 100, 10, []).block(0, 0, 1000))
  ringing = record(3, 100, 20, [p_wave(each(0.0, 0.5, 3.0), 1e6)])
  expect feed(edit stream, ringing.block(0, 0, 2000, 60_000_000)) == []
}

test "neither end of a gap that was filled with one value is picked" {
  length = each(20, 21, 100, 700)
  var recording = quake()
  filler = each(i32(0), recording.vertical[699], i32.max_value())
  recording.vertical[700..700 + length].fill(filler)
  if each(true, false) {
    recording.north[700..700 + length].fill(filler)
    recording.east[700..700 + length].fill(filler)
  }

  var stream = new_stream()
  expect feed(edit stream, recording.block(0, 0, 3000)).map(pick => pick.sample) == [2000, 2400]
}

test "a station with no horizontal channels still picks P" {
  var stream = new_stream()
  zeros = List.filled(3000, i32(0))
  vertical = record(1, 100, 30, [p_wave(20.0, 2000.0)]).vertical
  expect stream.push(0, vertical, zeros, zeros)
    == [Pick { station: 0, phase: :p, sample: 2000, time_us: 20_000_000 }]
}

test "a jump from silence to full scale is picked" {
  var recording = record(1, 100, 30, [])
  for at in 1000..3000 {
    recording.vertical[at] = if at % 2 == 0 { i32.max_value() } else { i32.min_value() }
  }

  var stream = new_stream()
  expect feed(edit stream, recording.block(0, 0, 3000)).map(pick => pick.sample) == [1000]
}
