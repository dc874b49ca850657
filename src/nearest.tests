import random
import ./space { Space }

// Three axes of 16 steps, where a point's conditions are the same as its steps.
fn place_at(values: [F64]) -> Place {
  axes = ["x=0:16", "y=0:16", "z=0:16"].map(text => space.parse_axis(text))
  Space(axes, 5, 2).locate(values) else panic("it's inside")
}

fn nearest_of(points: [Point], values: [F64]) -> Point? {
  Finder(Set.of(points), 16).nearest(place_at(values))
}

expect nearest_of([], [1.0, 2.0, 3.0]) is none
expect nearest_of([[16, 16, 16]], [0.0, 0.0, 0.0]) == [16, 16, 16]

test "distance is along a straight line" {
  expect nearest_of([[0, 5, 0], [3, 3, 0]], [0.0, 0.0, 0.0]) == [3, 3, 0]
  expect nearest_of([[4, 4, 0], [5, 0, 0]], [0.0, 0.0, 0.0]) == [5, 0, 0]
}

test "a tie goes to the lowest point, first axis first" {
  tied: List<Point> = [[4, 8, 8], [8, 4, 8], [8, 8, 4], [8, 8, 12], [8, 12, 8], [12, 8, 8]]
  left = tied[each(0..6)..]
  expect nearest_of(left, [8.0, 8.0, 8.0]) == left[0]
  expect nearest_of(left.reversed(), [8.0, 8.0, 8.0]) == left[0]
}

test "a condition on a step is exactly on it, and one just off it breaks the tie" {
  expect nearest_of([[0, 0, 0], [4, 0, 0]], [2.000000000001, 16.0, 16.0]) == [0, 0, 0]
  expect nearest_of([[0, 0, 0], [4, 0, 0]], [2.00000000001, 16.0, 16.0]) == [4, 0, 0]
}

test "ties and near misses are told apart on the deepest grid" (offset: u32) {
  origin = Place { cell: Region { low: [0, 0, 0], high: [0, 0, 0] }, position: [0.0, 0.0, 0.0] }
  unit = grid.max_steps / 5 - Int(offset)
  slanted: Point = [3 * unit, 4 * unit, 0]
  cases: List<(Point, Point)> = [
    ([0, 5 * unit, 0], [0, 5 * unit, 0]),
    ([5 * unit, 0, 0], slanted),
    ([0, 5 * unit, 1], slanted),
    ([grid.max_steps; 3], slanted),
  ]

  for (other, expected) in cases {
    expect Finder(Set.of([slanted, other]), grid.max_steps).nearest(origin) == expected
  }
}

test "many clusters around a hole give what a look at every point does" (seed: u64) {
  var rng = random.new(seed)
  hole = rng.below(100)
  drawn: List<Point> =
    List.filled_by(rng.below(1500), _ => [rng.below(17), rng.below(17), rng.below(17)])
  points = drawn.filter(point => point.sum(step => (step - 8).pow(2)) >= hole)
  finder = Finder(Set.of(points), 16)
  for _ in 0..20 {
    at = List.filled_by(3, _ => F64(rng.below(33)) / 2.0)
    expected: Point? = points.min_by(point => {
      ([0, 1, 2].sum(axis => (F64(point[axis]) - at[axis]).powi(2)), point)
    })

    expect finder.nearest(place_at(at)) == expected
  }
}
