// The geometry of a campaign, in whole steps of its finest grid. Whole numbers make a point that
// several regions share the same value in each of them, which floats wouldn't.

pub const max_steps = 1_000_000_000_000

pub type Step = Int where 0 <= it <= max_steps
pub type AxisIndex = Int where 0 <= it < 3

// In a campaign with two conditions, the third step is always 0.
pub type Point = [Step; 3]

// A box, with its faces. It's flat along an axis that the campaign doesn't have.
pub data Region { low: Point, high: Point }
  where low[0] <= high[0] and low[1] <= high[1] and low[2] <= high[2]

pub fn Region.of_point(point: Point) -> Region { Region { low: point, high: point } }

// The box has no width at all. A cell has none when its conditions are exactly on a grid point.
pub fn Region.is_point(self) -> Bool {
  // Other claims rely on this one, to say which conditions are a point's.
  claim result == every axis in 0..3 { @low[axis] == @high[axis] }

  @low == @high
}

pub fn Region.width(self, axis: AxisIndex) -> Int { @high[axis] - @low[axis] }

pub fn Region.middle(self, axis: AxisIndex) -> Step { (@low[axis] + @high[axis]) / 2 }

pub fn Region.contains(self, point: Point) -> Bool {
  // Other claims rely on this one, since a job on a region's border counts as inside it.
  claim result == not any axis in 0..3 { point[axis] < @low[axis] or point[axis] > @high[axis] }

  @low[0] <= point[0] <= @high[0]
    and @low[1] <= point[1] <= @high[1]
    and @low[2] <= point[2] <= @high[2]
}

// The smallest box that contains both this one and the point.
pub fn Region.stretched_to(self, point: Point) -> Region {
  Region {
    low: [min(@low[0], point[0]), min(@low[1], point[1]), min(@low[2], point[2])],
    high: [max(@high[0], point[0]), max(@high[1], point[1]), max(@high[2], point[2])],
  }
}

// Each half has to have a middle that's on the grid.
pub fn Region.can_split(self, axis: AxisIndex) -> Bool { @width(axis) >= 4 }

pub fn Region.halves(self, axis: AxisIndex) -> (Region, Region) {
  var lower = self, upper = self
  lower.high[axis] = @middle(axis)
  upper.low[axis] = @middle(axis)
  (lower, upper)
}

pub spec fn Region.is_end(self, axis: AxisIndex, step: Int) -> Bool {
  step == @low[axis] or step == @high[axis]
}

pub spec fn Region.is_end_or_middle(self, axis: AxisIndex, step: Int) -> Bool {
  @is_end(axis, step) or step == @low[axis] + (@high[axis] - @low[axis]) / 2
}

pub spec fn Region.is_own_point(self, point: Point) -> Bool {
  @is_end_or_middle(0, point[0])
    and @is_end_or_middle(1, point[1])
    and @is_end_or_middle(2, point[2])
}

pub spec fn Region.is_corner(self, point: Point) -> Bool {
  @is_end(0, point[0]) and @is_end(1, point[1]) and @is_end(2, point[2])
}

// The points at which a region is simulated: both ends and the middle of each axis, so 9 or 27.
pub fn Region.sample_points(self) -> List<Point> {
  claim every point in result { @contains(point) }
  claim every point: Point { result.has(point) == @is_own_point(point) }

  combinations(@ends_and_middle(0), @ends_and_middle(1), @ends_and_middle(2))
}

pub fn Region.corners(self) -> List<Point> {
  claim every point: Point { result.has(point) == @is_corner(point) }

  combinations(@ends(0), @ends(1), @ends(2))
}

// Where the line through a point, along an axis, meets the region's faces.
pub fn Region.ends_of_line(self, point: Point, axis: AxisIndex) -> [Point; 2] {
  claim result[0][axis] == @low[axis] and result[1][axis] == @high[axis]
  claim every other in 0..3 {
    if other != axis {
      result[0][other] == point[other] and result[1][other] == point[other]
    }
  }

  var ends = [point, point]
  ends[0][axis] = @low[axis]
  ends[1][axis] = @high[axis]
  ends
}

// The smallest box around a point in the region whose corners are all sample points.
pub fn Region.own_box_around(self, point: Point) -> Region {
  require @contains(point)

  claim every axis in 0..3 {
    (result.low[axis], result.high[axis])
      == if @is_end_or_middle(axis, point[axis]) {
        (point[axis], point[axis])
      } else if point[axis] < @middle(axis) {
        (@low[axis], @middle(axis))
      } else {
        (@middle(axis), @high[axis])
      }
  }

  var box = self
  for axis in 0..3 {
    for step in @ends_and_middle(axis) {
      if step <= point[axis] { box.low[axis] = max(box.low[axis], step) }
      if step >= point[axis] { box.high[axis] = min(box.high[axis], step) }
    }
  }

  box
}

// The smallest box of whole steps around some conditions. It's flat along each axis where they're
// on a step, so a box holds the conditions exactly when it holds their cell.
pub type Cell = Region where it.width(0) <= 1 and it.width(1) <= 1 and it.width(2) <= 1

pub fn Region.holds(self, cell: Cell) -> Bool {
  // Other claims rely on this one, since conditions on a region's border touch it.
  claim result
    == not any axis in 0..3 { cell.low[axis] < @low[axis] or cell.high[axis] > @high[axis] }

  @contains(cell.low) and @contains(cell.high)
}

// The face, edge or corner that the cell lies on, or else the whole box.
pub fn Region.shrunk_to(self, cell: Cell) -> Region {
  require @holds(cell)

  claim result.holds(cell)
  claim every axis in 0..3 {
    (result.low[axis], result.high[axis])
      == if cell.width(axis) == 0 and @is_end(axis, cell.low[axis]) {
        (cell.low[axis], cell.low[axis])
      } else {
        (@low[axis], @high[axis])
      }
  }

  var shrunk = self
  for axis in 0..3 {
    if cell.high[axis] == @low[axis] { shrunk.high[axis] = @low[axis] }
    if cell.low[axis] == @high[axis] { shrunk.low[axis] = @high[axis] }
  }

  shrunk
}

// A quarter, or an eighth with three axes, that holds the cell. If several do, they all shrink to
// the same box.
pub fn Region.quarter_around(self, cell: Cell) -> Region {
  require @holds(cell)

  claim result.holds(cell)
  claim every axis in 0..3 {
    (result.low[axis], result.high[axis]) == (@low[axis], @middle(axis))
      or (result.low[axis], result.high[axis]) == (@middle(axis), @high[axis])
  }

  var quarter = self
  for axis in 0..3 {
    (lower, upper) = quarter.halves(axis)
    quarter = if cell.high[axis] <= @middle(axis) { lower } else { upper }
  }

  quarter
}

pub fn Region.widest_axis(self) -> AxisIndex {
  claim every axis in 0..3 { @high[axis] - @low[axis] <= @high[result] - @low[result] }

  var widest: AxisIndex = 0
  for axis in 1..3 {
    if @width(axis) > @width(widest) { widest = axis }
  }

  widest
}

fn Region.ends(self, axis: AxisIndex) -> List<Step> {
  if @width(axis) == 0 { [@low[axis]] } else { [@low[axis], @high[axis]] }
}

fn Region.ends_and_middle(self, axis: AxisIndex) -> List<Step> {
  if @width(axis) == 0 { [@low[axis]] } else { [@low[axis], @middle(axis), @high[axis]] }
}

fn combinations(xs: [Step], ys: [Step], zs: [Step]) -> List<Point> {
  claim every point in result { xs.has(point[0]) and ys.has(point[1]) and zs.has(point[2]) }
  claim every point: Point {
    if xs.has(point[0]) and ys.has(point[1]) and zs.has(point[2]) { result.has(point) }
  }

  var points = List<Point>()
  for x in xs {
    for y in ys {
      for z in zs { points.push([x, y, z]) }
    }
  }

  points
}

pub spec fn covers(regions: [Region], point: Point) -> Bool {
  any region in regions { region.contains(point) }
}

// The point is within `count` regions of the origin along each axis that the campaign has.
pub spec fn is_on_grid(point: Point, axis_count: Int, count: Int, width: Int) -> Bool {
  count > 0
    and width > 0
    and point[0] <= count * width
    and point[1] <= count * width
    and point[2] <= if axis_count == 3 { count * width } else { 0 }
}

// The regions that a campaign begins with: `count` along each axis, each `width` steps wide.
pub fn coarse_regions(axis_count: Int, count: Int, width: Int) -> List<Region> {
  require 2 <= axis_count <= 3

  claim every point: Point {
    if is_on_grid(point, axis_count, count, width) { covers(result, point) }
  }

  var starts = List<Step>()
  for index in 0..count {
    invariant starts.size == index and every at, start in starts { start == at * width }

    starts.push(index * width)
  }

  third_starts = if axis_count == 3 { starts[..] } else { starts.first_items(1) }
  third_width = if axis_count == 3 { width } else { 0 }
  lows = combinations(starts, starts, third_starts)
  regions =
    lows.map(low => Region { low, high: [low[0] + width, low[1] + width, low[2] + third_width] })
  prove every point: Point {
    if is_on_grid(point, axis_count, count, width) { covers(regions, point) }
  } by {
    x = index_of_span(point[0], count, width)
    y = index_of_span(point[1], count, width)
    z = if axis_count == 3 { index_of_span(point[2], count, width) } else { 0 }
    low: Point = [starts[x], starts[y], third_starts[z]]
    prove lows.has(low)
  }

  regions
}

// Which of `count` spans, each `width` steps wide, a step lies in.
spec fn index_of_span(step: Step, count: Int, width: Int) -> Int {
  require count > 0, width > 0

  claim 0 <= result < count and result * width <= step
  claim if step <= count * width { step <= result * width + width }

  min(step / width, count - 1)
}

// The halving of the region at this position in a mesh.
pub data Split { region: Size, axis: AxisIndex }

// The regions that the map is divided into, and the splits that made them from the coarse ones.
pub type Mesh { pub readonly regions: List<Region>, pub readonly splits: List<Split> }

pub fn Mesh.new(take coarse: List<Region>) -> Mesh { Mesh { regions: coarse, splits: [] } }

pub fn Mesh.allows(self, split: Split) -> Bool {
  split.region < @regions.size and @regions[split.region].can_split(split.axis)
}

// The lower half takes the region's position, and the upper half goes last.
pub fn Mesh.split(edit self, split: Split) {
  require @allows(split)

  // No part of the map goes missing.
  claim every point: Point {
    if (old @regions).any(region => region.contains(point)) {
      @regions.any(region => region.contains(point))
    }
  }

  // The region is replaced by its halves, and the split is recorded so that it can be saved.
  claim @splits == old @splits + [split]
  claim (old @regions)[split.region].halves(split.axis) is (lower, upper)
    and @regions == (old @regions).with_item_at(split.region, lower) + [upper]

  (lower, upper) = @regions[split.region].halves(split.axis)
  @regions[split.region] = lower
  @regions.push(upper)
  @splits.push(split)
}

// The mesh after further splits that leave exactly these regions, or none if no splits could.
pub fn Mesh.split_into(self, wanted: [Region]) -> Mesh? {
  claim if result is some(mesh) { are_same_regions(mesh.regions, wanted) }
  claim if result is some(mesh) {
    every point: Point {
      if covers(@regions, point) { covers(mesh.regions, point) }
    }
  }

  // `parts` has the wanted regions that lie in each of the mesh's.
  var mesh = copy self, parts = @regions.map(region => region.parts_among(wanted)), at = 0
  while at < mesh.regions.size {
    region = mesh.regions[at]
    if parts[at].has(region) {
      at += 1
      continue
    }

    axis = try region.axis_between(parts[at])
    (lower, upper) = region.halves(axis)
    mesh.split(Split { region: at, axis })
    parts.push(upper.parts_among(parts[at]))
    parts[at] = lower.parts_among(parts[at])
  }

  // A wanted region is left over if it overlaps or repeats another.
  if mesh.regions.size != wanted.size or Set.of(mesh.regions) != Set.of(wanted) { return none }
  mesh
}

pub spec fn are_same_regions(these: [Region], those: [Region]) -> Bool {
  these.size == those.size and every region: Region { these.has(region) == those.has(region) }
}

fn Region.parts_among(self, regions: [Region]) -> List<Region> {
  regions.filter(part => @contains(part.low) and @contains(part.high))
}

// An axis along which the region can be halved without cutting a part. Any such axis will do, since
// cuts that go right across a region can be made in either order.
fn Region.axis_between(self, parts: [Region]) -> AxisIndex? {
  for axis in 0..3 {
    if @can_split(axis)
        and not parts.any(part => part.low[axis] < @middle(axis) < part.high[axis]) {
      return axis
    }
  }

  none
}
