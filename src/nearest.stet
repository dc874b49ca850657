// Finds which of some points is nearest to any conditions, along a straight line in steps.
import arrays
import ./grid { AxisIndex, Point, Region, Step }
import ./space { Place }

// Distances are in whole ticks, since floats can't tell a tie from a near miss on a deep grid. This
// many is finer than a float's rounding, and three squares of it still fit in an i128.
const ticks_per_axis = 1 << 62

// This only affects speed.
const cluster_size = 128

// Some conditions, in ticks from the low end of each axis.
data Target { ticks: [Int; 3], ticks_per_step: Int } where ticks_per_step > 0

fn Target.new(place: Place, steps: Step) -> Target {
  ticks_per_step = ticks_per_axis / steps
  ticks = arrays.map([0, 1, 2], axis => ticks_along(place, axis, ticks_per_step))
  Target { ticks, ticks_per_step }
}

fn ticks_along(place: Place, axis: AxisIndex, ticks_per_step: Int) -> Int {
  step = place.cell.low[axis]
  past_step = (place.position[axis] - F64(step)) * F64(ticks_per_step)
  step * ticks_per_step + (past_step.to_int() else panic("a position is in its cell"))
}

// To the nearest part of the box.
fn Target.squared_distance(self, box: Region) -> i128 {
  @squared_gap(box, 0) + @squared_gap(box, 1) + @squared_gap(box, 2)
}

fn Target.squared_gap(self, box: Region, axis: AxisIndex) -> i128 {
  (low, high) = (box.low[axis] * @ticks_per_step, box.high[axis] * @ticks_per_step)
  gap = max(max(low - @ticks[axis], @ticks[axis] - high), 0)
  i128(gap) * gap
}

// Points that lie close together, so that a search can pass over them all at once.
type Cluster { bounds: Region, points: List<Point> }

// No point may be repeated, or the halving might not end.
fn divide(points: [Point]) -> List<Cluster> {
  bounds = bounds_of(points) else return []
  if points.size <= cluster_size { return [Cluster { bounds, points }] }

  axis = bounds.widest_axis()
  middle = bounds.middle(axis)
  divide(points.filter(point => point[axis] <= middle))
    + divide(points.filter(point => point[axis] > middle))
}

fn bounds_of(points: [Point]) -> Region? {
  first = try points.first()
  var bounds = Region { low: first, high: first }
  for point in points { bounds = bounds.stretched_to(point) }
  bounds
}

pub type Finder { steps: Step, clusters: List<Cluster> }

// Each of the campaign's axes is `steps` long.
pub fn Finder.new(points: Set<Point>, steps: Step) -> Finder {
  Finder { steps, clusters: divide(points.keys()) }
}

// Of equally near points, it's the lowest on the first axis, then the second, then the third.
pub fn Finder.nearest(self, place: Place) -> Point? {
  target = Target(place, @steps)

  // The nearest cluster's best point rules out most of the other clusters.
  start = try @clusters.min_by(cluster => target.squared_distance(cluster.bounds))
  var best = target.best_of(start.points, target.candidate(start.points[0]))
  for cluster in @clusters {
    if target.squared_distance(cluster.bounds) <= best.squared_distance {
      best = target.best_of(cluster.points, best)
    }
  }

  best.point
}

data Candidate { squared_distance: i128, point: Point }

Candidate is Ordered

fn Target.candidate(self, point: Point) -> Candidate {
  Candidate { squared_distance: @squared_distance(Region { low: point, high: point }), point }
}

fn Target.best_of(self, points: [Point], so_far: Candidate) -> Candidate {
  var best = so_far
  for point in points { best = min(best, @candidate(point)) }
  best
}
