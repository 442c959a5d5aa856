// Learns from finished runs, and predicts the memory of the next one.
import json { Json }
import ./curve { Curve, Memory }

// In whatever unit suits the method, such as basis functions.
pub type ProblemSize = Int where it >= 1

const runs_kept_per_size = 3
const runs_kept_per_method = 60
const runs_consulted = 3

const learned_margin = 1.15
const extrapolated_margin = 1.5

// No method in use grows faster than the eighth power of its size, so a steeper fit is noise.
const steepest_exponent = 8.0

pub type Forecast =
  | unfamiliar(Memory)    // Nothing has been learned from the method.
  | extrapolated(Memory)  // Something has, but only at sizes that are all smaller or all larger.
  | outgrown(Memory)      // This job was evicted, and may need its peak at once when it resumes.
  | declared(Memory)      // This job's owner said what it needs.
  | learned(Curve)

pub fn Forecast.peak(self) -> Memory {
  match self {
    :unfamiliar(peak) | :extrapolated(peak) | :outgrown(peak) | :declared(peak) => peak
    :learned(shape) => shape.peak()
  }
}

data PastRun { size: ProblemSize, shape: Curve }

// Each method's runs, oldest first.
pub type History { by_method: Map<Text, List<PastRun>> = Map() }

pub History is Json

pub fn History.new() -> History { History {} }

pub fn History.learn(edit self, method: Str, size: ProblemSize, take shape: Curve) {
  if shape.peak() == 0 { return }  // It ended before it was ever sampled.

  edit runs = @by_method.get_or_insert(method, [])
  runs.push(PastRun { size, shape })
  if runs.count(run => run.size == size) > runs_kept_per_size {
    runs.remove(runs.find_where(run => run.size == size) else panic("one was just added"))
  }

  if runs.size > runs_kept_per_method { runs.remove(0) }
}

// `guess` is what a job is assumed to need if nothing has been learned from its method.
pub fn History.forecast(self, method: Str, size: ProblemSize, guess: Memory) -> Forecast {
  runs = @by_method.get(method) else return :unfamiliar(guess)
  memory_exponent = fit_exponent(runs, run => run.shape.peak())
  is_largest = runs.all(run => run.size < size)
  if is_largest or runs.all(run => run.size > size) {
    // Small problems are mostly overhead, so they understate how steeply larger ones grow.
    exponent = if is_largest {
      max(memory_exponent else 2.0, 1.0)
    } else {
      memory_exponent else 0.0
    }

    peaks = nearest(runs, size).map(run => {
      curve.scale(run.shape.peak(), run.factor(size, exponent) * extrapolated_margin)
    })

    return :extrapolated(peaks.max() else guess)
  }

  // If there's no fit, the runs all had about this size, and need no scaling.
  time_exponent = fit_exponent(runs, run => run.shape.duration().ms())
  shapes = nearest(runs, size).map(run => {
    memory_factor = run.factor(size, memory_exponent else 0.0) * learned_margin
    run.shape.scaled(run.factor(size, time_exponent else 0.0), memory_factor)
  })

  :learned(curve.envelope(shapes))
}

fn PastRun.factor(self, size: ProblemSize, exponent: F64) -> F64 {
  (F64(size) / F64(@size)).pow(exponent)
}

// Returns the runs of this size, or if there are none, the latest of those that come closest.
fn nearest(runs: [PastRun], size: ProblemSize) -> List<PastRun> {
  if runs.any(run => run.size == size) { return runs.filter(run => run.size == size) }

  var closest = runs.reversed()
  closest.sort_by(run => (F64(run.size) / F64(size)).ln().abs())
  closest.truncate(runs_consulted)
  closest
}

// Fits `measure = c * size^exponent` by least squares. Returns none if the sizes are within a few
// percent of each other, since the slope would be noise.
fn fit_exponent(runs: [PastRun], measure: fn(PastRun) -> Int) -> F64? {
  points = runs.map(run => (F64(run.size).ln(), F64(max(measure(run), 1)).ln()))
  mean_x = points.sum(((x, _)) => x) / F64(points.size)
  spread = points.sum(((x, _)) => (x - mean_x) * (x - mean_x))
  if spread < 0.001 { return none }

  (points.sum(((x, y)) => (x - mean_x) * y) / spread).clamp(0.0, steepest_exponent)
}
