// Why every moment is covered by one of the periods.
part of admission

const periods_cover_three_years: Bool = period_starts.size == period_count + 1
  and period_starts[0] == 0s < period_starts[1]
  and period_starts[period_count] > year * 3

spec fn period_of(time: Duration, starts: [Duration]) -> Int {
  claim if starts.size > 0 and starts[0] <= time < starts[starts.size - 1] {
    0 <= result < starts.size - 1 and starts[result] <= time < starts[result + 1]
  }

  (starts.find_where(start => start > time) else 0) - 1
}

proof fn period_covers(shape: Curve, worked: Duration, after: Duration, period: Int) {
  require worked <= year * 1000 and after <= year * 3
  require 0 <= period < period_starts.size - 1
  require period_starts[period] <= after < period_starts[period + 1]

  claim shape.held_at(worked + after) <= most_on_curve(shape, worked, period)
}
