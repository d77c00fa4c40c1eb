// Measures how large each picked wave is. It only reads the detector, so it can't change a pick.

import ../pick { Phase, Pick }
import ./detector { Detector }
import ./history { History }

// A wave that's being measured. The pick's peak covers the samples from its own up to `next`. Its
// window stops short of `end`.
type Measurement { pick: Pick, next: Int, end: Int }

fn Measurement.measure_until(edit self, history: History, until: Int) {
  for sample in @next..min(until, @end) {
    @pick.peak = max(@pick.peak, motion_at(history, sample, @pick.phase))
    @next = sample + 1
  }
}

fn motion_at(history: History, sample: Int, phase: Phase) -> Int {
  energy = history.energy(sample, sample + 1)
  squared = match phase {
    :p => energy.vertical
    :s => 2.0 * energy.horizontal
  }

  squared.sqrt().round().to_int() else panic("a stable filter's output is bounded")
}

// Follows one station. A wave stops at the next pick, so only the latest can be under way.
pub type Meter { wave: Measurement? = none, measured: List<Pick> = [] }

pub fn Meter.new() -> Meter { Meter {} }

// Call it after each of the detector's steps, with what that returned.
pub fn Meter.follow(edit self, detector: Detector, found: Pick?) {
  if found is some(pick) {
    @stop_at(detector, pick.sample)
    @wave = Measurement {
      pick,
      next: pick.sample,
      end: pick.sample + 1 + detector.tuning.peak_window,
    }
  }

  // The newest samples may yet turn out to be another wave's, or a flat stretch.
  edit wave = @wave else return
  wave.measure_until(detector.history, detector.history.end() - detector.tuning.hindsight())
  if wave.next == wave.end { @stop_at(detector, wave.end) }
}

// Ends the wave that's under way, if any, short of this sample.
pub fn Meter.stop_at(edit self, detector: Detector, sample: Int) {
  if @cut_at(detector, sample) is some(pick) { @measured.push(pick) }
  @wave = none
}

// The pick whose wave is under way, with the peak that it has if it stops short of this sample.
pub fn Meter.cut_at(self, detector: Detector, sample: Int) -> Pick? {
  var wave = try @wave

  // An onset that there's no time to confirm is still another wave, and may be a far larger one.
  wave.measure_until(detector.history, min(sample, detector.unconfirmed_onset() else sample))
  wave.pick
}

// The picks whose waves have ended since the last call, with their peaks.
pub fn Meter.take_measured(edit self) -> List<Pick> { replace(edit @measured, []) }
