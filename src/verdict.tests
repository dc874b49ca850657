const square = Region { low: [0, 0, 0], high: [8, 8, 0] }
const finest = Region { low: [0, 0, 0], high: [2, 2, 0] }
const within_one = Goal { tolerance: 1.0, threshold: none }
const around_70 = Goal { tolerance: 1.0, threshold: 70.0 }

fn sampled(region: Region, ozone: fn(F64, F64, F64) -> F64) -> Outcomes {
  var outcomes = Outcomes()
  for point in region.sample_points() {
    outcomes[point] = :finished(ozone(F64(point[0]), F64(point[1]), F64(point[2])))
  }

  outcomes
}

fn split_for(status: Status, axis: AxisIndex, cause: Cause, change: F64) -> Verdict {
  Verdict { status, sharpest: Finding { axis, cause, change } }
}

test "a steep region is settled if interpolation predicts it" {
  outcomes = sampled(square, (x, y, _) => 100.0 * x - 30.0 * y + x * y)
  expect judge(square, outcomes, within_one) == Verdict { status: :settled, sharpest: none }
}

test "a curved region is split along the axis that misses most" {
  cube = Region { low: [0, 0, 0], high: [8, 8, 8] }
  outcomes = sampled(cube, (x, _, z) => x * x + 2.0 * z * z)
  expect judge(cube, outcomes, within_one) == split_for(:rough, 2, :miss, 32.0)
}

test "a saddle isn't settled, although its corners predict its center" {
  expect judge(square, sampled(square, (x, y, _) => x * x - y * y), within_one).status == :rough
}

test "a miss of exactly the tolerance is allowed" {
  outcomes = sampled(square, (x, _, _) => x * x)
  expect judge(square, outcomes, Goal { tolerance: 16.0, threshold: none }).status == :settled
  expect judge(square, outcomes, Goal { tolerance: 15.9, threshold: none }).status == :rough
}

type Digits = Int where -100_000 <= it <= 100_000
type Exponent = Int where -12 <= it <= 12

test "in any unit, a decimal miss of the tolerance is allowed, and no more than a billionth over" (
  start: Digits,
  slope: i8,
  allowed: u8,
  exponent: Exponent,
  is_below: Bool,
) {
  tolerance = Int(allowed) + 1
  goal = Goal { tolerance: decimal(tolerance, exponent), threshold: none }
  (billionths, status) = each((0.0, Status.settled), (0.8, Status.settled), (1.2, Status.rough))

  // The result that misses is the region's center, or a finer neighbor's.
  odd: Point = each([4, 4, 0], [8, 1, 0], [0, 6, 0])
  var outcomes = Outcomes()
  for point in square.sample_points() {
    outcomes[point] = :finished(decimal(start + slope * point[1], exponent))
  }

  sign = if is_below { -1 } else { 1 }
  ozone = decimal(start + slope * odd[1] + sign * tolerance, exponent)
  outcomes[odd] = :finished(ozone + F64(sign) * goal.tolerance * billionths * 1e-9)
  verdict = judge(square, outcomes, goal)
  expect verdict.status == status and (verdict.sharpest is none) == (status is :settled)
}

fn decimal(digits: Int, exponent: Int) -> F64 {
  "{digits}e{exponent}".to_float() else panic("it's a number")
}

test "a crossing is split until it's within the finest step" {
  expect judge(square, sampled(square, (_, y, _) => 69.0 + y), around_70)
    == split_for(:crossing, 1, :threshold, 4.0)
  expect judge(finest, sampled(finest, (_, y, _) => 69.0 + y), around_70).status == :settled
}

test "a result at the threshold counts as above it" {
  expect judge(square, sampled(square, (x, _, _) => 70.0 + x), around_70).status == :settled
  expect judge(square, sampled(square, (x, _, _) => 70.0 - x), around_70).status == :crossing
}

test "a jump that the finest step can't follow stays unresolved" {
  outcomes = sampled(finest, (x, _, _) => if x > 0.0 { 90.0 } else { 10.0 })
  expect judge(finest, outcomes, within_one) == Verdict { status: :too_sharp, sharpest: none }
}

test "a gap is no evidence of a change, and keeps the region from settling" {
  (outcome, status) = each(
    (ledger.Outcome.failed("diverged"), Status.failed),
    (ledger.Outcome.lost, Status.lost),
    (ledger.Outcome.waiting, Status.awaiting),
  )

  // Among zeros, a gap that was read as zero would settle the region, and among nineties split it.
  level = each(0.0, 90.0)
  var outcomes = sampled(square, (_, _, _) => level)
  outcomes[each(square.sample_points()[each(0..9)], [8, 3, 0])] = outcome
  expect judge(square, outcomes, around_70) == Verdict { status, sharpest: none }
}

test "a region that lacks a point is unsampled" {
  var outcomes = sampled(square, (_, _, _) => 5.0)
  _ = outcomes.swap_remove([4, 4, 0])
  expect judge(square, outcomes, within_one).status == :unsampled
}

test "a miss is found while another result is awaited" {
  var outcomes = sampled(square, (x, _, _) => x * x)
  outcomes[[4, 4, 0]] = :waiting
  expect judge(square, outcomes, within_one) == split_for(:awaiting, 0, :miss, 16.0)
}

test "a finer neighbor's result on the border can reopen a region" {
  var outcomes = sampled(square, (_, y, _) => 60.0 + y)
  outcomes[[8, 1, 0]] = :finished(61.5)
  outcomes[[9, 1, 0]] = :finished(500.0)
  expect judge(square, outcomes, within_one).status == :settled
  outcomes[[8, 1, 0]] = :finished(66.0)
  expect judge(square, outcomes, within_one) == split_for(:rough, 1, :miss, 5.0)
}

test "results at the ends of the range of floats are a miss" {
  outcomes = sampled(square, (x, _, _) => if x == 4.0 { F64.max_value() } else { F64.min_value() })
  goal = Goal { tolerance: each(1.0, F64.max_value()), threshold: none }
  expect judge(square, outcomes, goal).status == :rough
}
