// Decides whether a region is settled, and if it should be split, along which axis.
import ./grid { AxisIndex, Point, Region }
import ./ledger { Ozone, Samples }
import ./patch { Patch }

pub type Tolerance = F64 where it > 0.0 and it.is_finite(), "has to be a number above 0"

// How closely interpolation has to predict ozone, and a level whose crossing has to be located.
pub data Goal { tolerance: Tolerance, threshold: Ozone? }

pub fn Goal.is_crossed(self, a: F64, b: F64) -> Bool {
  @threshold is some(level) and (a >= level) != (b >= level)
}

// A region has the first of these that applies.
pub table Status | label: Str {
  awaiting       | "awaiting results"
  rough          | "interpolation misses"
  crossing       | "threshold not yet located"
  unsampled      | "runs not yet issued"
  failed         | "blocked by a failed run"
  lost           | "blocked by a lost job"
  too_sharp      | "too sharp for the finest step"
  settled        | "settled"
}

pub type Cause = miss | threshold

// A reason to look closer along an axis. `change` is in units of ozone: how far interpolation
// missed, or the size of the step across the threshold.
pub data Finding { axis: AxisIndex, cause: Cause, change: F64 }

// `sharpest` is the largest finding that a split could help with. A region may have one while it's
// still awaiting other results, so that one slow job doesn't hold up its neighborhood.
pub data Verdict { status: Status, sharpest: Finding? }

spec fn is_awaited(region: Region, samples: Samples) -> Bool {
  any point, outcome in samples { region.contains(point) and outcome is :waiting }
}

spec fn is_blocked(region: Region, samples: Samples) -> Bool {
  any point, outcome in samples { region.contains(point) and outcome is :failed(_) | :lost }
}

pub fn judge(region: Region, samples: Samples, goal: Goal) -> Verdict {
  // A settled region has a result at each of its own points, and at any other that was requested
  // in it or on its border.
  claim if result.status is :settled {
    every point in region.sample_points() { samples.get(point) is some(:finished(_)) }
  }

  claim if result.status is :settled {
    every point, outcome in samples {
      if region.contains(point) { outcome is :finished(_) }
    }
  }

  claim (result.status is :awaiting) == is_awaited(region, samples)
  claim if result.status is :failed | :lost { is_blocked(region, samples) }

  var findings = List<Finding>(), is_awaiting = false, has_failed = false, has_lost = false
  for point, outcome in samples {
    invariant if has_failed or has_lost { is_blocked(region, samples) }

    if not region.contains(point) { continue }
    match outcome {
      :waiting => is_awaiting = true
      :failed(_) => has_failed = true
      :lost => has_lost = true
      :finished(ozone) => findings.append(findings_at(region, point, ozone, samples, goal))
    }
  }

  sharpest: Finding? =
    findings.filter(finding => region.can_split(finding.axis)).max_by(finding => finding.change)
  status: Status = if is_awaiting {
    :awaiting
  } else if sharpest is some(finding) {
    if finding.cause is :miss { :rough } else { :crossing }
  } else if not region.sample_points().all(point => samples.has(point)) {
    :unsampled
  } else if has_failed {
    :failed
  } else if has_lost {
    :lost
  } else if findings.any(finding => finding.cause is :miss) {
    :too_sharp
  } else {
    // Any crossing that's left has been located to within the finest step.
    :settled
  }

  Verdict { status, sharpest }
}

// Compares one result with the results around it.
fn findings_at(
  region: Region,
  point: Point,
  ozone: F64,
  samples: Samples,
  goal: Goal,
) -> List<Finding> {
  // A finer neighbor has points on the border, between this region's own.
  cell = region.cell_around(point)
  widest = cell.widest_axis()
  if cell.width(widest) > 0 {
    return misses(widest, ozone, interpolate(cell, point, samples), goal)
      + crossings(widest, ozone, cell.corners(), samples, goal)
  }

  // Each axis is tried alone, because at a saddle their errors would cancel.
  var findings = List<Finding>()
  for axis in 0..3 {
    if region.low[axis] < point[axis] < region.high[axis] {
      ends = region.ends_of_line(point, axis)
      findings.append(misses(axis, ozone, halfway_between(ends, samples), goal))
      findings.append(crossings(axis, ozone, ends, samples, goal))
    }
  }

  findings
}

fn halfway_between(ends: [Point; 2], samples: Samples) -> F64? {
  some(:finished(low)) = samples.get(ends[0]) else return none
  some(:finished(high)) = samples.get(ends[1]) else return none
  0.5 * low + 0.5 * high
}

fn interpolate(cell: Region, point: Point, samples: Samples) -> F64? {
  Patch.of(cell, samples)?.at([F64(point[0]), F64(point[1]), F64(point[2])])
}

fn misses(axis: AxisIndex, ozone: F64, estimate: F64?, goal: Goal) -> List<Finding> {
  predicted = estimate else return []
  change = (ozone - predicted).abs()
  if change <= goal.tolerance { [] } else { [Finding { axis, cause: :miss, change }] }
}

fn crossings(
  axis: AxisIndex,
  ozone: F64,
  neighbors: [Point],
  samples: Samples,
  goal: Goal,
) -> List<Finding> {
  var findings = List<Finding>()
  for neighbor in neighbors {
    if samples.get(neighbor) is some(:finished(other)) and goal.is_crossed(ozone, other) {
      findings.push(Finding { axis, cause: :threshold, change: (ozone - other).abs() })
    }
  }

  findings
}
