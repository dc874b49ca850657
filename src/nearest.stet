// Finds which of some points is nearest to any conditions, along a straight line in steps.
import ./grid { AxisIndex, Point, Region, Step }
import ./space { Place }

// Distances are in whole ticks, since floats can't tell a tie from a near miss on a deep grid. This
// many is finer than a float's rounding, and three squares of it still fit in an i128.
const ticks_per_axis = 1 << 62

// This only affects speed.
const cluster_size = 128

// Some conditions, in ticks from the low end of each axis.
data Target { ticks: [Int; 3], ticks_per_step: Int } where ticks_per_step > 0

fn Target.new(place: Place, steps: Step) -> Target {
  ticks_per_step = ticks_per_axis / steps
  var ticks = [0, 0, 0]
  for axis in 0..3 { ticks[axis] = ticks_along(place, axis, ticks_per_step) }
  Target { ticks, ticks_per_step }
}

fn ticks_along(place: Place, axis: AxisIndex, ticks_per_step: Int) -> Int {
  step = place.cell.low[axis]
  past_step = (place.position[axis] - F64(step)) * F64(ticks_per_step)
  step * ticks_per_step + (past_step.to_int() else panic("a position is in its cell"))
}

spec fn Target.squared_offset(self, point: Point, axis: AxisIndex) -> Int {
  offset = point[axis] * @ticks_per_step - @ticks[axis]
  offset * offset
}

// The square of the straight line's length, from the conditions to the point.
spec fn Target.squared_length(self, point: Point) -> Int {
  @squared_offset(point, 0) + @squared_offset(point, 1) + @squared_offset(point, 2)
}

// The point is nearer than the other, or is as near and no higher.
spec fn Target.prefers(self, point: Point, other: Point) -> Bool {
  @squared_length(point) < @squared_length(other)
    or (@squared_length(point) == @squared_length(other)
      and (point[0], point[1], point[2]) <= (other[0], other[1], other[2]))
}

// To the nearest part of the box.
fn Target.squared_distance(self, box: Region) -> i128 {
  claim every point: Point {
    if box.contains(point) { result <= @squared_length(point) }
  }

  @squared_gap(box, 0) + @squared_gap(box, 1) + @squared_gap(box, 2)
}

fn Target.squared_gap(self, box: Region, axis: AxisIndex) -> i128 {
  claim if box.is_point() { result == @squared_offset(box.low, axis) }
  claim every point: Point {
    if box.contains(point) { result <= @squared_offset(point, axis) }
  }

  (low, high) = (box.low[axis] * @ticks_per_step, box.high[axis] * @ticks_per_step)
  gap = max(max(low - @ticks[axis], @ticks[axis] - high), 0)
  prove every point: Point {
    if box.contains(point) { gap * gap <= @squared_offset(point, axis) }
  } by {
    square_grows(gap, point[axis] * @ticks_per_step - @ticks[axis])
  }

  i128(gap) * gap
}

proof fn square_grows(gap: Int, offset: Int) {
  require 0 <= gap <= max(offset, -offset)

  claim gap * gap <= offset * offset
}

// Points that lie close together, so that a search can pass over them all at once.
type Cluster { bounds: Region, points: List<Point> }
  claim @points.size > 0
  claim every point in @points { @bounds.contains(point) }

spec fn is_in_a_cluster(point: Point, clusters: [Cluster]) -> Bool {
  any cluster in clusters { cluster.points.has(point) }
}

// No point may be repeated, or the halving might not end.
fn divide(points: [Point]) -> List<Cluster> {
  claim every point: Point { is_in_a_cluster(point, result) == points.has(point) }

  bounds = bounds_of(points) else return []
  if points.size <= cluster_size { return [Cluster { bounds, points }] }

  axis = bounds.widest_axis()
  middle = bounds.middle(axis)
  divide(points.filter(point => point[axis] <= middle))
    + divide(points.filter(point => point[axis] > middle))
}

fn bounds_of(points: [Point]) -> Region? {
  claim (result is none) == points.is_empty()
  claim if result is some(box) {
    every point in points { box.contains(point) }
  }

  first = try points.first()
  var bounds = Region.of_point(first)
  for point in points { bounds = bounds.stretched_to(point) }
  bounds
}

pub type Finder { steps: Step, clusters: List<Cluster> }

pub spec fn Finder.has(self, point: Point) -> Bool { is_in_a_cluster(point, @clusters) }

// No other point is nearer, and none that's as near is lower.
pub spec fn Finder.is_nearest(self, point: Point, place: Place) -> Bool {
  @has(point) and every other: Point {
    if @has(other) { Target(place, @steps).prefers(point, other) }
  }
}

// Each of the campaign's axes is `steps` long.
pub fn Finder.new(points: Set<Point>, steps: Step) -> Finder {
  claim every point: Point { result.has(point) == points.has(point) }

  Finder { steps, clusters: divide(points.keys()) }
}

// Of equally near points, it's the lowest on the first axis, then the second, then the third.
pub fn Finder.nearest(self, place: Place) -> Point? {
  claim if result is some(point) { @is_nearest(point, place) }
  claim if result is none {
    every point: Point { not @has(point) }
  }

  target = Target(place, @steps)

  // The nearest cluster's best point rules out most of the other clusters.
  start = try @clusters.min_by(cluster => target.squared_distance(cluster.bounds))
  var best = target.best_of(start.points, target.candidate(start.points[0]))
  for done, cluster in @clusters {
    invariant @has(best.point) and best.squared_distance == target.squared_length(best.point)
    invariant every at in 0..done {
      every point in @clusters[at].points { target.prefers(best.point, point) }
    }

    if target.squared_distance(cluster.bounds) <= best.squared_distance {
      best = target.best_of(cluster.points, best)
    }
  }

  best.point
}

data Candidate { squared_distance: i128, point: Point }

Candidate is Ordered

fn Target.candidate(self, point: Point) -> Candidate {
  Candidate { squared_distance: @squared_distance(Region.of_point(point)), point }
}

fn Target.best_of(self, points: [Point], so_far: Candidate) -> Candidate {
  proved require so_far.squared_distance == @squared_length(so_far.point)

  claim result.squared_distance == @squared_length(result.point)
  claim result == so_far or points.has(result.point)
  claim @prefers(result.point, so_far.point)
  claim every point in points { @prefers(result.point, point) }

  var best = so_far
  for point in points { best = min(best, @candidate(point)) }
  best
}
