// A calculation's memory over the time that it has been working.
import json { Json }
import time { Milliseconds }

// Amounts of memory are in bytes throughout the program.
pub type Memory = Size

const max_slices = 32

type Slice = Milliseconds where it >= 1ms

// The most memory that was held in each of a row of equal slices of time. The slices widen as a
// run goes on, so a week takes no more room than a minute, and a brief spike is never averaged
// away.
pub type Curve { slice: Slice = 50ms, peaks: List<Memory> = [] }

pub Curve is Json

pub fn Curve.new() -> Curve { Curve {} }

pub fn Curve.duration(self) -> Duration { @slice * @peaks.size }

// The memory at one moment. There's none before the curve's start or after its end.
pub spec fn Curve.held_at(self, time: Duration) -> Int {
  if time < 0s { 0 } else { @peaks.get(time / @slice) else 0 }
}

pub fn Curve.peak(self) -> Memory {
  claim every time: Duration { @held_at(time) <= result }
  claim result == 0 or @peaks.has(result)
  claim every peak in @peaks { peak <= result }

  @peaks.max() else 0
}

// Returns the most memory that's held between these two times. It's 0 after the curve's end.
pub fn Curve.peak_between(self, from: Duration, to: Duration) -> Memory {
  claim every time: Duration {
    if from <= time <= to { @held_at(time) <= result }
  }

  claim result == 0
    or any at, peak in @peaks { peak == result and from / @slice <= at <= to / @slice }

  first = max(from / @slice, 0)
  end = min(to / @slice + 1, @peaks.size)
  if first >= end { 0 } else { @peaks[first..end].max() else 0 }
}

// Adds a sample. Nobody knows when the memory changed since the last one, so it counts for all of
// the time between them.
pub fn Curve.record(edit self, worked: Duration, held: Memory) {
  while worked / @slice >= max_slices { @widen() }
  current = max(worked / @slice, 0)
  if current < @peaks.size {
    @peaks[current] = max(@peaks[current], held)
  } else {
    @peaks.grow_to(current + 1, max(@peaks.last() else 0, held))
    @peaks[current] = held
  }
}

fn Curve.widen(edit self) {
  @peaks = @peaks.chunks(2).map(pair => pair.max() else 0)
  @slice = @slice * 2
}

pub fn flat(level: Memory, length: Duration) -> Curve {
  Curve { slice: max(length, 1ms), peaks: [level] }
}

// Returns the same shape, for a calculation that takes so many times the time and the memory.
pub fn Curve.scaled(self, time_factor: F64, memory_factor: F64) -> Curve {
  Curve {
    slice: Duration.from_ms(scale(@slice.ms(), time_factor) + 1),
    peaks: @peaks.map(peak => scale(peak, memory_factor)),
  }
}

// An extrapolation can be absurdly large. It stops at a petabyte, or 35,000 years, which is as good
// as infinite and leaves room to add many together.
pub fn scale(amount: Int, factor: F64) -> Size {
  Size((F64(amount) * factor).round().to_int_clamped(0, 1 << 50))
}

// Returns a curve that's at least as long and as high as each of these.
pub fn envelope(curves: [Curve]) -> Curve {
  longest = curves.map(curve => curve.duration()).max() else 0s
  slice = Duration.from_ms(longest.ms() / max_slices + 1)
  peaks = List.filled_by(max_slices, index => {
    curves.map(curve => curve.peak_between(slice * index, slice * (index + 1) - 1us)).max() else 0
  })

  Curve { slice, peaks }
}
