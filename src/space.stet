// The starting conditions that a campaign varies, and their value at each point of the grid.
import error
import printf
import ./grid { Cell, Point, Region, Step }

// Values are written with 12 digits, and neighboring ones have to differ within the first 9, so
// that two points never look the same in a job list.
const written_digits = 12
const smallest_relative_step = 1e-9

// The other columns of the job lists and tables.
const reserved_names: List<Text> = [
  "job", "batch", "issued_at", "retry_of", "result_file", "status", "ozone", "note",
]

const name_bytes = ascii_set_where(c => c is 'a'..='z' | 'A'..='Z' | '0'..='9' | '_')

pub data Axis { name: Text, low: F64, high: F64, is_log: Bool }

// Reads NAME=LOW:HIGH or NAME=LOW:HIGH:log.
pub fn parse_axis(text: Str) -> Axis {
  read_axis(text) else fail error.other("the axis {text} isn't NAME=LOW:HIGH or NAME=LOW:HIGH:log")
}

fn read_axis(text: Str) -> Axis? {
  (name, range) = text.cut('=')
  (low, rest) = (try range).cut(':')
  (high, scale) = (try rest).cut(':')
  if scale is some(word) and word != "log" { return none }
  Axis { name, low: try low.to_float(), high: try high.to_float(), is_log: scale is not none }
}

fn Axis.check(self, steps: Int) {
  if @name.is_empty() or not @name[0].is_letter() or not @name.bytes.all(c => name_bytes.has(c)) {
    fail error.other("the axis name {@name} has to be a letter and then letters, digits or _")
  }

  if reserved_names.has(@name) {
    fail error.other("{@name} is a column, so it can't name an axis")
  }

  if not (@low.is_finite() and @high.is_finite()) {
    fail error.other("{@name}: LOW and HIGH have to be finite")
  }

  if @low >= @high { fail error.other("{@name}: LOW has to be less than HIGH") }
  if @is_log and @low < F64.smallest_normal() {
    fail error.other("{@name}: a log axis has to start above 0")
  }

  relative_range = if @is_log {
    @high.ln() - @low.ln()
  } else {
    @high / @magnitude() - @low / @magnitude()
  }

  if relative_range / F64(steps) < smallest_relative_step {
    fail error.other("{@name}: the finest steps are too close to tell apart, so lower --depth")
  }
}

fn Axis.magnitude(self) -> F64 { max(max(@low.abs(), @high.abs()), F64.smallest_normal()) }

// The value that's this fraction of the way along the axis.
pub fn Axis.value_at(self, fraction: F64) -> F64 {
  if fraction == 0.0 { return @low }
  if fraction == 1.0 { return @high }
  if @is_log {
    return (@low.ln() * (1.0 - fraction) + @high.ln() * fraction).exp()
  }

  // Where an axis passes through 0, rounding leaves something like 1e-17.
  value = @low * (1.0 - fraction) + @high * fraction
  if value.abs() < @magnitude() * 1e-14 { 0.0 } else { value }
}

// The coarse grid has `coarse_points` along each axis, and its spacing can be halved `depth` times.
pub type Space {
  pub readonly axes: List<Axis>,
  pub readonly coarse_points: Int,
  pub readonly depth: Int,
  pub readonly steps: Step,
} where 2 <= axes.size <= 3
  // The coarse regions divide each axis evenly.
  claim @coarse_points >= 3 and @steps > 0 and @steps % ((@coarse_points - 1) / 2) == 0

pub fn Space.new(take axes: List<Axis>, coarse_points: Int, depth: Int) -> Space {
  if not (2 <= axes.size <= 3) { fail error.other("a campaign needs two or three axes") }
  if Set.of(axes.map(axis => axis.name)).size < axes.size {
    fail error.other("two axes have the same name")
  }

  if coarse_points < 3 or coarse_points % 2 == 0 {
    fail error.other("--grid has to be an odd number, and at least 3")
  }

  if depth < 0 { fail error.other("--depth can't be negative") }
  steps = count_steps(coarse_points, depth)
    else fail error.other("the finest steps are too close to tell apart, so lower --depth")
  for axis in axes { axis.check(steps) }
  Space { axes, coarse_points, depth, steps }
}

fn count_steps(coarse_points: Int, depth: Int) -> Step? {
  Step.of(try (coarse_points - 1).checked_mul(try Int(2).checked_pow(depth)))
}

// The number of points in the coarse grid, or none if that's too many to count.
pub fn Space.coarse_size(self) -> Int? { @coarse_points.checked_pow(@axes.size) }

pub fn Space.coarse_regions(self) -> List<Region> {
  claim every point: Point {
    if @bounds().contains(point) { grid.covers(result, point) }
  }

  count = (@coarse_points - 1) / 2
  grid.coarse_regions(@axes.size, count, @steps / count)
}

pub fn Space.bounds(self) -> Region {
  Region { low: [0, 0, 0], high: [@steps, @steps, if @axes.size == 3 { @steps } else { 0 }] }
}

// The value of each condition at a point, as it's written in a job list.
pub fn Space.conditions(self, point: Point) -> List<Text> {
  List.filled_by(@axes.size, index => @condition_at(index, F64(point[index])))
}

// The same for one axis, at a position that may be between steps.
pub fn Space.condition_at(self, index: Size, position: F64) -> Text {
  write_number(@axes[index].value_at(position / F64(@steps)))
}

pub fn write_number(value: F64) -> Text { printf.format_double(value, 'g', written_digits) }

// The number that's read back once this one has been written.
fn as_written(value: F64) -> F64 {
  write_number(value).to_float() else panic("only finite numbers are written")
}

// The point whose conditions are written exactly so, if the grid has one.
pub fn Space.find_point(self, conditions: [Text]) -> Point? {
  claim if result is not none { conditions.size == @axes.size }
  claim if result is some(point) {
    @bounds().contains(point) and @conditions(point) == conditions
  }

  if conditions.size != @axes.size { return none }

  var point: Point = [0, 0, 0]
  for index, axis in @axes {
    point[index] = axis.nearest_step(try conditions[index].to_float(), @steps)
  }

  if @conditions(point) == conditions { point } else { none }
}

fn Axis.nearest_step(self, value: F64, steps: Step) -> Step {
  var low: Step = 0, high = steps
  while low < high {
    middle = (low + high) / 2
    if value < @value_at((F64(middle) + 0.5) / F64(steps)) {
      high = middle
    } else {
      low = middle + 1
    }
  }

  low
}

// Where some conditions lie. `position` is in steps, and is only for interpolation and distances,
// since rounding may put it on a border that the conditions are just off.
pub data Place { cell: Cell, position: [F64; 3] }

// Takes a finite value for each axis. Returns none if one is outside its axis's range.
pub fn Space.locate(self, values: [F64]) -> Place? {
  require values.size == @axes.size

  var low: Point = [0, 0, 0], high: Point = [0, 0, 0], position = [0.0, 0.0, 0.0]
  for index, axis in @axes {
    (below, above, fraction) = try axis.steps_around(values[index], @steps)
    low[index] = below
    high[index] = above
    position[index] = F64(below) + fraction
  }

  Place { cell: Region { low, high }, position }
}

// The steps on each side of a value, and how far it is from the first to the second. They're the
// same step if the value equals that step's to 12 digits.
fn Axis.steps_around(self, value: F64, steps: Step) -> (Step, Step, F64)? {
  nearest = @nearest_step(value, steps)
  nearest_value = @value_at(F64(nearest) / F64(steps))
  if as_written(value) == as_written(nearest_value) { return (nearest, nearest, 0.0) }
  if not (@low < value < @high) { return none }

  below = if value < nearest_value { nearest - 1 } else { nearest }
  (from, to) = (@value_at(F64(below) / F64(steps)), @value_at(F64(below + 1) / F64(steps)))
  fraction = if @is_log {
    (value / from).ln() / (to / from).ln()
  } else {
    (value - from) / (to - from)
  }

  (below, below + 1, fraction)
}
