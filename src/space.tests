pub fn space_of(axes: [Text], coarse_points: Int = 5, depth: Int = 2) -> Space {
  Space(axes.map(text => parse_axis(text)), coarse_points, depth)
}

fn refusal(axes: [Text], coarse_points: Int = 5, depth: Int = 2) -> Text {
  _ = space_of(axes, coarse_points, depth) catch e { return "{e}" }
  "accepted"
}

test "a point's conditions are on each axis's own scale" {
  space = space_of(["nox=0.1:1000:log", "voc=-0.1:0.3"])
  expect space.steps == 16
  expect space.conditions([0, 0, 0]) == ["0.1", "-0.1"]
  expect space.conditions([4, 4, 0]) == ["1", "0"]
  expect space.conditions([6, 5, 0]) == ["3.16227766017", "0.025"]
  expect space.conditions([16, 16, 0]) == ["1000", "0.3"]
}

test "a space that can't be mapped is refused" {
  expect refusal(["a=0:1"]).contains("two or three axes")
  expect refusal(["a=0:1", "b=0:1", "c=0:1", "d=0:1"]).contains("two or three axes")
  expect refusal(["a=0:1", "a=0:2"]).contains("same name")
  expect refusal(["a=0:1", each("b", "b=1", "b=0:x", "b=0:nan", "b=1:2:lin")])
    .contains("isn't NAME")
  expect refusal(["a=0:1", each("=0:1", "1b=0:1", "b,c=0:1")]).contains("has to be a letter")
  expect refusal(["a=0:1", "job=0:1"]).contains("is a column")
  expect refusal(["a=0:1", each("b=1:1", "b=2:1")]).contains("less than HIGH")
  expect refusal(["a=0:1", "b=0:1:log"]).contains("above 0")
}

test "a grid that can't be built or written is refused" {
  expect refusal(["a=0:1", "b=0:1"], each(-1, 1, 4)).contains("odd number")
  expect refusal(["a=0:1", "b=0:1"], 5, -1).contains("negative")
  expect refusal(["a=0:1", "b=0:1"], 5, each(28, 64, Int.max_value())).contains("too close")
  expect refusal(["a=0:1", "b=1e9:1.000000001e9"]).contains("too close")
}

test "neighboring points are never written the same" (
  low: F64,
  high: F64,
  is_log: Bool,
  depth: u8,
  position: u32,
) {
  axes: List<Axis> = [Axis { name: "a", low, high, is_log }, parse_axis("b=0:1")]
  space = Space(axes, 3, Int(depth) % 30) catch _ { return }
  step = Int(position) % space.steps
  expect space.conditions([step, 0, 0]) != space.conditions([step + 1, 0, 0])
}

test "an axis without an end is refused" {
  endless = Axis { name: "a", low: 0.0, high: F64.infinity(), is_log: false }
  expect Space([endless, parse_axis("b=0:1")], 3, 0) fails error.Error { .. }
}

// The verdict takes a region that can't be halved to have its points one step apart.
test "a coarse region can be halved `depth` times, which leaves its points one step apart" {
  space = space_of(["a=0:1", "b=0:1"], each(3, 5, 7, 11), each(0..5))
  axis: grid.AxisIndex = each(0, 1)
  var regions = space.coarse_regions()
  for _ in 0..space.depth {
    expect regions.all(region => region.can_split(axis))
    regions =
      regions.map(region => region.halves(axis).0) + regions.map(region => region.halves(axis).1)
  }

  expect regions.all(region => region.width(axis) == 2 and space.bounds().contains(region.high))
}

test "the map reaches the high end of each of its axes" {
  expect space_of(["a=0:1", "b=0:1"]).bounds() == Region { low: [0, 0, 0], high: [16, 16, 0] }
  expect space_of(["a=0:1", "b=0:1", "c=0:1"]).bounds()
    == Region { low: [0, 0, 0], high: [16, 16, 16] }
}

test "a point is found again from its written conditions" (
  low: F64,
  high: F64,
  is_log: Bool,
  depth: u8,
  position: u32,
) {
  axes: List<Axis> = [
    parse_axis("a=-1:1"),
    parse_axis("b=1:9:log"),
    Axis { name: "c", low, high, is_log },
  ]
  space = Space(axes, 7, Int(depth) % 30) catch _ { return }
  step = Int(position) % (space.steps + 1)
  point: Point = [step, space.steps - step, step]
  expect space.find_point(space.conditions(point)) == point
}

test "conditions that no job could have name no point" {
  space = space_of(["a=0:16", "b=1:100:log"])
  expect space.find_point(["3", "10"]) == some([3, 8, 0])
  expect space.find_point([each("3.5", "-1", "17", "3.0", "", "x"), "10"]) is none
  expect space.find_point(["3", each("0", "3.162")]) is none
  expect space.find_point(["3"]) is none
}

test "conditions are located on each axis's own scale" {
  space = space_of(["a=-8:8", "b=1:1e16:log"])
  place = space.locate([-4.75, 200.0]) else panic("it's inside")
  expect place.cell == Region { low: [3, 2, 0], high: [4, 3, 0] }
  expect place.position[0] == 3.25 and place.position[1].is_near(2.30102999566, 1e-9)
}

test "a condition is on a step that it equals to 12 digits, and on no other" {
  space = space_of(["a=-8:8", "b=1:100:log"])
  expect space.locate([each(0.0, -0.0), each(3.16227766017, 3.162277660166, 3.162277660174)])
    == Place { cell: Region { low: [8, 4, 0], high: [8, 4, 0] }, position: [8.0, 4.0, 0.0] }
  expect space.locate([1e-300, 3.16227766018])?.cell == Region { low: [8, 4, 0], high: [9, 5, 0] }
  expect space.locate([-1e-300, 3.16227766016])?.cell == Region { low: [7, 3, 0], high: [8, 4, 0] }
}

test "a condition past the end of its axis is outside, unless it equals the end to 12 digits" {
  space = space_of(["a=-8:8", "b=1:100:log"])
  expect space.locate([8.000000000004, 0.9999999999996])?.cell
    == Region { low: [16, 0, 0], high: [16, 0, 0] }
  expect space.locate([each(8.00000000001, -8.00000000001, F64.max_value()), 10.0]) is none
  expect space.locate([0.0, each(0.999999999999, 0.0, -10.0, 100.000000001)]) is none
}

test "on any axis, steps and the values between them are located" (
  low: F64,
  high: F64,
  is_log: Bool,
  depth: u8,
  position: u32,
) {
  axis = Axis { name: "a", low, high, is_log }
  space = Space([axis, parse_axis("b=0:1")], 7, Int(depth) % 30) catch _ { return }
  step = Int(position) % space.steps
  (point, next): (Point, Point) = ([step, 0, 0], [step + 1, 0, 0])
  written = space.conditions(each(point, next)).filter_map(text => text.to_float())
  on_step = space.locate(written) else panic("it's inside")
  expect on_step.cell.low == on_step.cell.high
  expect space.conditions(on_step.cell.low).filter_map(text => text.to_float()) == written

  between = space.locate([axis.value_at((F64(step) + 0.25) / F64(space.steps)), 0.0])
    else panic("it's inside")
  expect between.cell == Region { low: point, high: next }
  expect between.position[0].is_near(F64(step) + 0.25, 1e-3)
}
