data Sample { after_ms: u16, held: u32 }

fn recorded(samples: [Sample]) -> Curve {
  var curve = Curve.new(), worked = 0s
  for sample in samples {
    worked += 1ms * Int(sample.after_ms)
    curve.record(worked, sample.held)
  }

  curve
}

test "a curve is never below a sample, and never above them all" (samples: List<Sample>) {
  curve = recorded(samples)
  var worked = 0s
  for sample in samples {
    worked += 1ms * Int(sample.after_ms)
    expect curve.peak_between(worked, worked) >= sample.held
  }

  expect curve.peak() == Int(samples.map(sample => sample.held).max() else 0)
}

test "a week's run stays small, and keeps a brief spike in its place" {
  var curve = Curve.new()
  for minute in 0..7 * 24 * 60 {
    curve.record(1m * minute, if minute == 6000 { 900 } else { 10 })
  }

  expect curve.peaks.size <= 32
  expect curve.peak_between(0s, 80h) == 10
  expect curve.peak_between(99h, 101h) == 900
  expect curve.peak_between(120h, 168h) == 10
  expect curve.peak_between(200h, 300h) == 0
}

test "scaling stretches time and multiplies memory" {
  curve = Curve { slice: 1h, peaks: [10, 100] }.scaled(2.0, 3.0)
  expect curve.peak_between(0s, 119m) == 30
  expect curve.peak_between(3h, 3h) == 300
  expect curve.peak_between(5h, 6h) == 0
}

test "an envelope covers each of its curves" (a: List<Sample>, b: List<Sample>, at_ms: u16) {
  both = envelope([recorded(a), recorded(b)])
  at = 1ms * Int(at_ms)
  expect both.peak_between(at, at) >= recorded(a).peak_between(at, at)
  expect both.peak_between(at, at) >= recorded(b).peak_between(at, at)
}
