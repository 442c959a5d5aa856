import ./fixtures { balloon }

fn history_of(runs: [(ProblemSize, Memory, Duration)]) -> History {
  var past = History.new()
  for (size, peak, length) in runs { past.learn("ccsd", size, balloon(peak / 10, peak, length)) }
  past
}

test "a method that nothing has been learned from gets the guess" {
  expect history_of([(10, 1000, 1h)]).forecast("mp2", 10, 777) == :unfamiliar(777)
}

test "a run that was never sampled teaches nothing" {
  expect history_of([(10, 0, 1s)]).forecast("ccsd", 10, 777) == :unfamiliar(777)
}

test "a size that has been seen gets its curve, with a margin" {
  :learned(shape) = history_of([(10, 1000, 4h)]).forecast("ccsd", 10, 1) else panic("not learned")
  expect shape.peak_between(0s, 2h) == 115
  expect shape.peak_between(200m, 200m) == 1150
}

test "a size between two others follows their power law, in memory and in time" {
  past = history_of([(10, 1000, 1h), (40, 16_000, 4h)])
  :learned(shape) = past.forecast("ccsd", 20, 1) else panic("not learned")
  expect shape.peak() == 4600
  expect 2h <= shape.duration() <= 135m
}

test "a size outside the known range gets a wider margin, and no curve" {
  one = history_of([(10, 1000, 1h)])
  expect one.forecast("ccsd", 20, 1) == :extrapolated(6000)
  expect one.forecast("ccsd", 5, 1) == :extrapolated(1500)

  cubic = history_of([(10, 1000, 1h), (20, 8000, 1h)])
  expect cubic.forecast("ccsd", 40, 1) == :extrapolated(96_000)
}

test "the worst of the last three runs counts, and older ones are forgotten" {
  var past = history_of([(10, 9000, 1h), (10, 1000, 1h), (10, 2000, 1h)])
  expect past.forecast("ccsd", 10, 1).peak() == 10_350
  past.learn("ccsd", 10, balloon(100, 1000, 1h))
  expect past.forecast("ccsd", 10, 1).peak() == 2300
}

test "no size, however absurd, is predicted to need less than it was seen to" (
  runs: List<(ProblemSize, u32, u16)>,
  other: ProblemSize,
) {
  past = history_of(runs.map(((size, peak, seconds)) => (size, Memory(peak), 1s * Int(seconds))))
  expect past.forecast("ccsd", other, 1).peak() <= 1 << 50
  if runs.last() is some((size, peak, _)) { expect past.forecast("ccsd", size, 1).peak() >= peak }
}
