// Decides whether a region is settled, and if it should be split, along which axis.
import ./grid { AxisIndex, Point, Region }
import ./ledger { Outcomes, Ozone, Progress, Samples }
import ./patch { Patch }

pub type Tolerance = F64 where it > 0.0 and it.is_finite(), "has to be a number above 0"

// How closely interpolation has to predict ozone, and a level whose crossing has to be located.
pub data Goal { tolerance: Tolerance, threshold: Ozone? }

pub fn Goal.is_crossed(self, a: F64, b: F64) -> Bool {
  @threshold is some(level) and (a >= level) != (b >= level)
}

// How far a miss may exceed the tolerance, since in floats 33.2 - 30.2 is just over 3.
fn Goal.rounding_allowance(self) -> F64 { @tolerance / 1e9 }

// A region has the first of these that applies.
pub table Status | label: Str {
  awaiting       | "awaiting results"
  rough          | "interpolation misses"
  crossing       | "threshold not yet located"
  unsampled      | "runs not yet issued"
  failed         | "blocked by a failed run"
  lost           | "blocked by a lost job"
  too_sharp      | "too sharp for the finest step"
  settled        | "settled"
}

pub type Cause = miss | threshold

// A reason to look closer along an axis. `change` is in units of ozone: how far interpolation
// missed, or the size of the step across the threshold.
pub data Finding { axis: AxisIndex, cause: Cause, change: F64 }

// `sharpest` is the largest finding that a split could help with. A region may have one while it's
// still awaiting other results, so that one slow job doesn't hold up its neighborhood.
data Verdict { status: Status, sharpest: Finding? }

spec fn is_awaited(region: Region, outcomes: Outcomes) -> Bool {
  any point, outcome in outcomes { region.contains(point) and outcome is :waiting }
}

spec fn is_blocked(region: Region, outcomes: Outcomes) -> Bool {
  any point, outcome in outcomes { region.contains(point) and outcome is :failed(_) | :lost }
}

// The miss exceeds the tolerance by no more than a billionth of it.
spec fn Goal.is_within_tolerance(self, ozone: F64, estimate: F64) -> Bool {
  (ozone - estimate).abs() - @tolerance <= @tolerance / 1e9
}

// Two neighbors are on the same side of the threshold, or the region is at its finest that way.
spec fn is_located(region: Region, axis: AxisIndex, a: F64, b: F64, goal: Goal) -> Bool {
  if goal.threshold is some(level) and (a < level <= b or b < level <= a) {
    region.high[axis] - region.low[axis] < 4
  } else {
    true
  }
}

// The goal is met between a middle result and the two ends of its line.
spec fn meets_goal_along(
  region: Region,
  axis: AxisIndex,
  point: Point,
  ozone: Ozone,
  outcomes: Outcomes,
  goal: Goal,
) -> Bool {
  ends = region.ends_of_line(point, axis)
  outcomes.get(ends[0]) is some(:finished(low))
    and outcomes.get(ends[1]) is some(:finished(high))
    and goal.is_within_tolerance(ozone, 0.5 * low + 0.5 * high)
    and is_located(region, axis, ozone, low, goal)
    and is_located(region, axis, ozone, high, goal)
}

// The goal is met between a finer neighbor's result and the region's own points around it.
spec fn meets_goal_around(
  region: Region,
  point: Point,
  ozone: Ozone,
  outcomes: Outcomes,
  goal: Goal,
) -> Bool {
  require region.contains(point)

  box = region.own_box_around(point)
  interpolate(box, point, outcomes) is some(estimate)
    and goal.is_within_tolerance(ozone, estimate)
    and every corner: Point {
      if box.is_corner(corner) and outcomes.get(corner) is some(:finished(other)) {
        is_located(region, box.widest_axis(), ozone, other, goal)
      }
    }
}

spec fn meets_goal_at(
  region: Region,
  point: Point,
  ozone: Ozone,
  outcomes: Outcomes,
  goal: Goal,
) -> Bool {
  require region.contains(point)

  if not region.is_own_point(point) {
    return meets_goal_around(region, point, ozone, outcomes, goal)
  }

  every axis in 0..3 {
    region.is_end(axis, point[axis]) or meets_goal_along(region, axis, point, ozone, outcomes, goal)
  }
}

spec fn has_own_results(region: Region, outcomes: Outcomes) -> Bool {
  every point: Point {
    if region.is_own_point(point) { outcomes.get(point) is some(:finished(_)) }
  }
}

// Every result is in, none misses by more than the tolerance, and no crossing is left to locate.
pub spec fn is_resolved(region: Region, outcomes: Outcomes, goal: Goal) -> Bool {
  has_own_results(region, outcomes) and every point, outcome in outcomes {
    if region.contains(point) {
      outcome is :finished(ozone) and meets_goal_at(region, point, ozone, outcomes, goal)
    }
  }
}

// Each is a crossing that's been located, so none keeps the region from settling.
spec fn are_harmless(findings: [Finding], region: Region) -> Bool {
  every finding in findings {
    finding.cause is :threshold and not region.can_split(finding.axis)
  }
}

// This goes by the progress, so that no region is settled while a retry in it is out.
pub fn status_of(region: Region, progress: Progress, goal: Goal) -> Status {
  judge(region, progress.by_point, goal).status
}

// This goes by the samples, so that a late result can call for a split while its retry is out.
pub fn reason_to_split(region: Region, samples: Samples, goal: Goal) -> Finding? {
  judge(region, samples.by_point, goal).sharpest
}

fn judge(region: Region, outcomes: Outcomes, goal: Goal) -> Verdict {
  claim (result.status is :settled) == is_resolved(region, outcomes, goal)
  claim (result.status is :awaiting) == is_awaited(region, outcomes)
  claim if result.status is :failed | :lost { is_blocked(region, outcomes) }

  var findings = List<Finding>(), is_awaiting = false, has_failed = false, has_lost = false
  for point, outcome in outcomes {
    // The prover can find this one, but slowly.
    invariant if is_awaiting { is_awaited(region, outcomes) }
    invariant if has_failed or has_lost { is_blocked(region, outcomes) }
    invariant if has_own_results(region, outcomes) {
      are_harmless(findings, region) == every seen, known in outcomes {
        if not _rest.has(seen) and region.contains(seen) and known is :finished(ozone) {
          meets_goal_at(region, seen, ozone, outcomes, goal)
        }
      }
    }

    if not region.contains(point) { continue }
    match outcome {
      :waiting => is_awaiting = true
      :failed(_) => has_failed = true
      :lost => has_lost = true
      :finished(ozone) => findings.append(findings_at(region, point, ozone, outcomes, goal))
    }
  }

  sharpest: Finding? =
    findings.filter(finding => region.can_split(finding.axis)).max_by(finding => finding.change)

  // A resolved region gives no reason for any other status.
  prove if is_resolved(region, outcomes, goal) {
    are_harmless(findings, region) and sharpest is none
  }

  // That includes a job that hasn't given a number.
  prove if is_resolved(region, outcomes, goal) { not (is_awaiting or has_failed or has_lost) }

  // It also includes a point that's missing.
  prove if has_own_results(region, outcomes) {
    every point in region.sample_points() { outcomes.has(point) }
  }

  status: Status = if is_awaiting {
    :awaiting
  } else if sharpest is some(finding) {
    if finding.cause is :miss { :rough } else { :crossing }
  } else if not region.sample_points().all(point => outcomes.has(point)) {
    :unsampled
  } else if has_failed {
    :failed
  } else if has_lost {
    :lost
  } else if findings.any(finding => finding.cause is :miss) {
    :too_sharp
  } else {
    // Any crossing that's left has been located to within the finest step.
    :settled
  }

  // The other way around, the loop's invariant needs these of a settled region.
  prove if status is :settled {
    has_own_results(region, outcomes) and are_harmless(findings, region)
  }

  Verdict { status, sharpest }
}

// The threshold never hides in a large settled region: if it can still be halved along each of its
// axes, every one of its own results is on the same side as its center's.
pub proof fn no_crossing_is_hidden(region: Region, outcomes: Outcomes, goal: Goal, point: Point) {
  require is_resolved(region, outcomes, goal), region.is_own_point(point)
  require every axis in 0..3 { region.width(axis) == 0 or region.width(axis) >= 4 }

  claim are_on_one_side(
    point,
    [region.middle(0), region.middle(1), region.middle(2)],
    outcomes,
    goal,
  )

  (x, y, z) = (region.middle(0), region.middle(1), region.middle(2))
  step_to_middle(region, outcomes, goal, 0, point, [x, point[1], point[2]])
  step_to_middle(region, outcomes, goal, 1, [x, point[1], point[2]], [x, y, point[2]])
  step_to_middle(region, outcomes, goal, 2, [x, y, point[2]], [x, y, z])
}

spec fn are_on_one_side(a: Point, b: Point, outcomes: Outcomes, goal: Goal) -> Bool {
  outcomes.get(a) is some(:finished(first))
    and outcomes.get(b) is some(:finished(second))
    and (goal.threshold is not some(level) or (first < level) == (second < level))
}

proof fn step_to_middle(
  region: Region,
  outcomes: Outcomes,
  goal: Goal,
  axis: AxisIndex,
  from: Point,
  to: Point,
) {
  require is_resolved(region, outcomes, goal), region.is_own_point(from)
  require region.width(axis) == 0 or region.width(axis) >= 4
  require every other in 0..3 {
    to[other] == if other == axis { region.middle(axis) } else { from[other] }
  }

  claim are_on_one_side(from, to, outcomes, goal)

  prove region.is_own_point(to) and region.contains(to)
  prove outcomes.get(to) is some(:finished(ozone))
    and meets_goal_at(region, to, ozone, outcomes, goal)

  ends = region.ends_of_line(to, axis)
  prove from == to or from == ends[0] or from == ends[1]
}

// Compares one result with the results around it.
fn findings_at(
  region: Region,
  point: Point,
  ozone: Ozone,
  outcomes: Outcomes,
  goal: Goal,
) -> List<Finding> {
  require region.contains(point)

  claim if has_own_results(region, outcomes) {
    are_harmless(result, region) == meets_goal_at(region, point, ozone, outcomes, goal)
  }

  // A finer neighbor has points on the border, between this region's own.
  box = region.own_box_around(point)
  if not box.is_point() { return findings_around(region, point, ozone, outcomes, goal) }

  // Each axis is tried alone, because at a saddle their errors would cancel.
  var findings = List<Finding>()
  for axis in 0..3 {
    invariant if has_own_results(region, outcomes) {
      are_harmless(findings, region) == every done in 0..axis {
        region.is_end(done, point[done])
          or meets_goal_along(region, done, point, ozone, outcomes, goal)
      }
    }

    if region.low[axis] < point[axis] < region.high[axis] {
      findings.append(findings_along(region, axis, point, ozone, outcomes, goal))
    }
  }

  findings
}

fn findings_along(
  region: Region,
  axis: AxisIndex,
  point: Point,
  ozone: Ozone,
  outcomes: Outcomes,
  goal: Goal,
) -> List<Finding> {
  claim if has_own_results(region, outcomes) and region.is_own_point(point) {
    are_harmless(result, region) == meets_goal_along(region, axis, point, ozone, outcomes, goal)
  }

  ends = region.ends_of_line(point, axis)
  prove if region.is_own_point(point) {
    region.is_own_point(ends[0]) and region.is_own_point(ends[1])
  }

  miss_findings(axis, ozone, halfway_between(ends, outcomes), goal)
    + threshold_findings(axis, ozone, ends, outcomes, goal)
}

fn findings_around(
  region: Region,
  point: Point,
  ozone: Ozone,
  outcomes: Outcomes,
  goal: Goal,
) -> List<Finding> {
  require region.contains(point)

  claim if has_own_results(region, outcomes) {
    are_harmless(result, region) == meets_goal_around(region, point, ozone, outcomes, goal)
  }

  box = region.own_box_around(point)
  prove every corner: Point {
    if box.is_corner(corner) { region.is_own_point(corner) }
  }

  widest = box.widest_axis()
  estimate = interpolate(box, point, outcomes)
  prove if has_own_results(region, outcomes) { estimate is not none }
  missed = miss_findings(widest, ozone, estimate, goal)
  crossed = threshold_findings(widest, ozone, box.corners(), outcomes, goal)
  prove are_harmless(missed + crossed, region)
    == (are_harmless(missed, region) and are_harmless(crossed, region))
  prove if are_harmless(crossed, region) { crossed.is_empty() or not region.can_split(widest) }
  prove if meets_goal_around(region, point, ozone, outcomes, goal) and region.can_split(widest) {
    crossed.is_empty()
  } by {
    prove every corner in box.corners() { box.is_corner(corner) }
  }

  missed + crossed
}

fn halfway_between(ends: [Point; 2], outcomes: Outcomes) -> F64? {
  some(:finished(low)) = outcomes.get(ends[0]) else return none
  some(:finished(high)) = outcomes.get(ends[1]) else return none
  0.5 * low + 0.5 * high
}

fn interpolate(box: Region, point: Point, outcomes: Outcomes) -> F64? {
  claim (result is not none) == every corner: Point {
    if box.is_corner(corner) { outcomes.get(corner) is some(:finished(_)) }
  }

  Patch.of(box, outcomes)?.at([F64(point[0]), F64(point[1]), F64(point[2])])
}

fn miss_findings(axis: AxisIndex, ozone: F64, estimate: F64?, goal: Goal) -> List<Finding> {
  claim every finding in result { finding.axis == axis and finding.cause is :miss }
  claim result.is_empty() == (estimate is not some(value) or goal.is_within_tolerance(ozone, value))

  predicted = estimate else return []
  change = (ozone - predicted).abs()

  // Adding the allowance to a huge tolerance could overflow, and then any miss would do.
  is_allowed = change - goal.tolerance <= goal.rounding_allowance()
  if is_allowed { [] } else { [Finding { axis, cause: :miss, change }] }
}

fn threshold_findings(
  axis: AxisIndex,
  ozone: F64,
  neighbors: [Point],
  outcomes: Outcomes,
  goal: Goal,
) -> List<Finding> {
  claim every finding in result { finding.axis == axis and finding.cause is :threshold }
  claim result.is_empty() == every neighbor in neighbors {
    if outcomes.get(neighbor) is some(:finished(other)) { not goal.is_crossed(ozone, other) }
  }

  var findings = List<Finding>()
  for neighbor in neighbors {
    if outcomes.get(neighbor) is some(:finished(other)) and goal.is_crossed(ozone, other) {
      findings.push(Finding { axis, cause: :threshold, change: (ozone - other).abs() })
    }
  }

  findings
}
