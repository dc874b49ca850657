// A slow, plain verdict, from the words of the README and the notes. It calls none of the program's
// geometry or interpolation, so that a slip there can't change both.
import random
import ./grid { AxisIndex, Point, Region }
import ./ledger { Outcome, Outcomes, Progress, Samples }
import ./verdict { Finding, Goal, Status }

fn number_at(outcomes: Outcomes, point: Point) -> F64? {
  if outcomes.get(point) is some(:finished(ozone)) { ozone } else { none }
}

fn moved(take point: Point, axis: AxisIndex, step: Int) -> Point {
  point[axis] = step
  point
}

fn levels(region: Region, axis: AxisIndex) -> [Int; 3] {
  [region.low[axis], (region.low[axis] + region.high[axis]) / 2, region.high[axis]]
}

fn grid_points(region: Region) -> List<Point> {
  var points = List<Point>()
  for x in region.low[0]..=region.high[0] {
    for y in region.low[1]..=region.high[1] {
      for z in region.low[2]..=region.high[2] { points.push([x, y, z]) }
    }
  }

  points
}

const axes: List<AxisIndex> = [0, 1, 2]

fn is_own(region: Region, point: Point) -> Bool {
  axes.all(axis => levels(region, axis).has(point[axis]))
}

// The points that should predict a result, with their weights, and the axis to split if they don't.
data Prediction { axis: AxisIndex, sources: List<(Point, F64)> }

// A middle result is predicted by the straight line between its ends.
fn along_lines(region: Region, point: Point) -> List<Prediction> {
  axes.filter_map(axis => {
    [low, middle, high] = levels(region, axis)
    if low == high or point[axis] != middle { return none }
    some(Prediction {
      axis,
      sources: [(moved(point, axis, low), 0.5), (moved(point, axis, high), 0.5)],
    })
  })
}

// Any other result is predicted by the region's own points around it, and blames their widest gap.
fn from_around(region: Region, point: Point) -> Prediction {
  var sources: List<(Point, F64)> = [(point, 1.0)], gaps = [0, 0, 0]
  for axis in axes {
    [low, middle, high] = levels(region, axis)
    if [low, middle, high].has(point[axis]) { continue }
    (below, above) = if point[axis] < middle { (low, middle) } else { (middle, high) }
    gaps[axis] = above - below
    share = F64(point[axis] - below) / F64(above - below)
    sources = sources.map(
      ((source, weight)) => (moved(source, axis, below), weight * (1.0 - share))
    ) + sources.map(((source, weight)) => (moved(source, axis, above), weight * share))
  }

  Prediction { axis: axes.sorted_by(axis => -gaps[axis])[0], sources }
}

fn plain_findings(region: Region, outcomes: Outcomes, goal: Goal) -> List<Finding> {
  var findings = List<Finding>()
  for point in grid_points(region) {
    ozone = number_at(outcomes, point) else continue
    predictions: List<Prediction> = if is_own(region, point) {
      along_lines(region, point)
    } else {
      [from_around(region, point)]
    }

    for Prediction { axis, sources } in predictions {
      known = sources.filter_map(
        ((source, weight)) => number_at(outcomes, source).map(other => (other, weight))
      )
      miss = (ozone - known.sum(((other, weight)) => other * weight)).abs()
      if known.size == sources.size and miss > goal.tolerance * 1.000000001 {
        findings.push(Finding { axis, cause: :miss, change: miss })
      }

      for (other, _) in known {
        if goal.threshold is some(level) and min(ozone, other) < level <= max(ozone, other) {
          findings.push(Finding { axis, cause: :threshold, change: (ozone - other).abs() })
        }
      }
    }
  }

  findings
}

// Compares the two verdicts, and returns their status.
fn expect_agreement(region: Region, outcomes: Outcomes, goal: Goal) -> Status {
  judged = verdict.status_of(region, Progress { by_point: outcomes }, goal)
  sharpest = verdict.reason_to_split(region, Samples { by_point: outcomes }, goal)
  findings = plain_findings(region, outcomes, goal)
  splittable = findings.filter(found => region.high[found.axis] - region.low[found.axis] > 2)

  // Any of the largest findings will do.
  largest = splittable.filter(found => splittable.all(other => other.change <= found.change))
  expect if sharpest is some(found) { largest.has(found) } else { largest.is_empty() }

  points = grid_points(region)
  inside = points.filter_map(point => copy outcomes.get(point))
  expect Status.all.first_where(status => match status {
    :awaiting => inside.has(:waiting)
    :rough => sharpest?.cause is some(:miss)
    :crossing => sharpest?.cause is some(:threshold)
    :unsampled => points.any(point => is_own(region, point) and not outcomes.has(point))
    :failed => inside.any(outcome => outcome is :failed(_))
    :lost => inside.has(:lost)
    :too_sharp => findings.any(found => found.cause is :miss)
    :settled => true
  }) == judged

  judged
}

fn pick<T: Copy>(edit rng: random.Rng, choices: [T]) -> T { choices[rng.below(choices.size)] }

fn draw_region(edit rng: random.Rng) -> Region {
  var low: Point = [0, 0, 0], high: Point = [0, 0, 0]
  for axis in 0..pick(edit rng, [2, 3]) {
    low[axis] = pick(edit rng, [0, 8])
    high[axis] = low[axis] + pick(edit rng, [2, 2, 4, 8])
  }

  Region { low, high }
}

// A plane with a few bumps and gaps, so that one result often decides the verdict. Some points are
// a finer neighbor's, or just outside. The numbers are whole, so no arithmetic rounds and ties
// occur.
fn draw_outcomes(edit rng: random.Rng, region: Region) -> Outcomes {
  slopes = axes.map(_ => pick(edit rng, [0, 0, 1, -2]))
  beyond: Point = [region.high[0] + 1, region.high[1] + 1, region.high[2]]
  var points = grid_points(Region { low: region.low, high: beyond })
    .filter(point => is_own(region, point) or rng.below(8) == 0)
  rng.shuffle(edit points)

  var outcomes = Outcomes()
  for point in points {
    ozone = F64(70 + axes.sum(axis => slopes[axis] * (point[axis] - region.low[axis])))
    outcomes[point] = match rng.below(6 * points.size) {
      0 => continue
      1 => :waiting
      2 => :failed("")
      3 => :lost
      4..=9 => :finished(ozone + pick(edit rng, [-5.0, -2.0, -1.0, 1.0, 2.0, 3.0]))
      else => :finished(ozone)
    }
  }

  outcomes
}

fn try_seed(seed: u64) -> Status {
  var rng = random.new(seed)
  region = draw_region(edit rng)
  threshold: F64? = if rng.below(3) == 0 { none } else { pick(edit rng, [69.0, 70.0, 71.0]) }
  goal = Goal { tolerance: pick(edit rng, [0.5, 1.0, 2.0, 9.0]), threshold }
  expect_agreement(region, draw_outcomes(edit rng, region), goal)
}

test "the verdict agrees with a plain one" (seed: u64) { _ = try_seed(seed) }

test "the verdict agrees with a plain one on regions of every status" {
  statuses = List.filled_by(600, seed => try_seed(u64(seed)))
  for status in Status.all { expect statuses.count(other => other == status) >= 10 }
}
