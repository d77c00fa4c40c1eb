// When a wave is due at a station, and which pick is the best match for it.

import ../pick { Phase, Pick }
import ../settings { Settings, microseconds }

// It holds just one pick, the closest in time so far.
pub data Arrival { due_us: Int, tolerance_us: Int, pick: Pick? = none }

pub fn Arrival.new(settings: Settings, origin_us: Int, range_km: F64, phase: Phase) -> Arrival {
  travel_s = range_km / settings.speed_km_s(phase)
  Arrival {
    due_us: origin_us + microseconds(travel_s),
    tolerance_us: microseconds(settings.tolerance_s + settings.speed_error * travel_s),
  }
}

pub fn Arrival.suits(self, pick: Pick) -> Bool { @miss_us(pick) < @tolerance_us }

pub fn Arrival.offer(edit self, pick: Pick) {
  to_beat_us = if @pick is some(held) { @miss_us(held) } else { @tolerance_us }
  if @miss_us(pick) < to_beat_us { @pick = pick }
}

fn Arrival.miss_us(self, pick: Pick) -> Int { (pick.time_us - @due_us).abs() }

pub fn Arrival.has_passed(self, time_us: Int) -> Bool { @due_us + @tolerance_us < time_us }
