// A slow, plain `estimate` and `crossings`, from the words of the README and the notes. They call
// none of the program's geometry or interpolation, so that a slip there can't change both.
// Conditions equal steps here.
import random
import ./campaign { Campaign }
import ./lab { draw_campaign }
import ./queries { Queries, Query }
import ./readout
import ./space
import ./verdict { Status }

// A box is a low and a high condition for each of the campaign's axes.
type Spans = List<(F64, F64)>

data Plain {
  regions: List<(Spans, Status)>,
  numbers: List<(List<F64>, F64)>,
  failed: List<List<F64>>,
}

fn plain_of(campaign: Campaign) -> Plain {
  count = campaign.space.axes.size
  regions = campaign.survey().map(entry => {
    spans =
      List.filled_by(count, axis => (F64(entry.region.low[axis]), F64(entry.region.high[axis])))
    (spans, entry.status)
  })

  var plain = Plain { regions, numbers: [], failed: [] }
  for point, jobs in campaign.ledger.jobs.group_by(job => job.point) {
    at = List.filled_by(count, axis => F64(point[axis]))
    if jobs.last_where(job => job.outcome is :finished(_))?.outcome is some(:finished(ozone)) {
      plain.numbers.push((at, ozone))
    } else if jobs.any(job => job.outcome is :failed(_)) {
      plain.failed.push(at)
    }
  }

  plain
}

fn Plain.number(self, at: [F64]) -> F64? { @numbers.first_where(((point, _)) => point == at)?.1 }

fn holds(box: Spans, at: [F64]) -> Bool {
  List.filled_by(at.size, axis => box[axis].0 <= at[axis] <= box[axis].1).all(is_in => is_in)
}

// Every way to pick one item for each axis, in order.
fn picks<T: Copy>(choices: [List<T>]) -> List<List<T>> {
  last = choices.last() else return [List<T>()]
  picks(choices[..choices.size - 1]).flat_map(start => last.map(item => start + [item]))
}

fn Plain.region(self, at: [F64]) -> Text {
  first =
    Status.all.first_where(status => @regions.any(((box, its)) => its == status and holds(box, at)))
  first?.name else "outside"
}

// Interpolates along one axis after another. It's none if a corner has no number.
fn Plain.blend(self, box: Spans, at: [F64], corner: [F64]) -> F64? {
  (low, high) = box.get(corner.size) else return @number(corner)
  (first, second) = (try @blend(box, at, corner + [low]), try @blend(box, at, corner + [high]))
  if low == high {
    first
  } else {
    first + (second - first) * (at[corner.size] - low) / (high - low)
  }
}

fn Plain.estimate(self, at: [F64]) -> Text {
  if @number(at) is some(ozone) { return "{ozone},simulated" }

  var boxes = List<Spans>()
  for (region, _) in @regions {
    if not holds(region, at) { continue }
    halves: List<Spans> =
      region.map(((low, high)) => [(low, (low + high) / 2.0), ((low + high) / 2.0, high)])
    for box in picks(halves) + [region] {
      if not holds(box, at) { continue }
      boxes.push(List.filled_by(at.size, axis => {
        if at[axis] == box[axis].0 or at[axis] == box[axis].1 {
          (at[axis], at[axis])
        } else {
          box[axis]
        }
      }))
    }
  }

  for box in boxes.sorted_by(box => box.map(((low, high)) => high - low)) {
    if @failed.any(point => holds(box, point)) { continue }
    if @blend(box, at, []) is some(ozone) { return "{space.write_number(ozone)},interpolated" }
  }

  ",none"
}

fn Plain.estimate_or_nearest(self, at: [F64]) -> Text {
  usual = @estimate(at)
  if usual != ",none" or @region(at) == "outside" or @failed.any(point => point == at) {
    return usual
  }

  nearest = @numbers.min_by(((point, _)) => {
    (List.filled_by(at.size, axis => (point[axis] - at[axis]).powi(2)).sum(), copy point)
  })

  if nearest is some((_, ozone)) { "{ozone},nearest" } else { usual }
}

fn with_value(point: [F64], axis: Size, value: F64) -> List<F64> {
  List.filled_by(point.size, index => if index == axis { value } else { point[index] })
}

fn Plain.crossings(self, level: F64) -> List<Text> {
  var rows = List<(List<F64>, Size, Text)>()
  for (region, _) in @regions {
    levels: List<List<F64>> = region.map(((low, high)) => [low, (low + high) / 2.0, high])
    for from in picks(levels) {
      for axis, steps in levels {
        for end in steps.filter(step => step > from[axis]) {
          row = @crossing(from, axis, end, level) else continue
          rows.push_unique((from, axis, row))
        }
      }
    }
  }

  rows.sorted().map(((_, _, row)) => row)
}

fn Plain.crossing(self, from: [F64], axis: Size, end: F64, level: F64) -> Text? {
  (first, second) = (try @number(from), try @number(with_value(from, axis, end)))
  if not (min(first, second) < level <= max(first, second)) { return none }
  var step = from[axis] + 1.0
  while step < end {
    point = with_value(from, axis, step)
    if @number(point) is not none or @failed.has(point) { return none }
    step += 1.0
  }

  meets = from[axis] + (end - from[axis]) * (level - first) / (second - first)
  at = with_value(from, axis, meets)
  conditions = at.map(value => space.write_number(value)).join(",")
  "{conditions},{["x", "y", "z"][axis]},{from[axis]},{end},{@region(at)}"
}

// These are often on a border, and sometimes outside. Being quarters, they make no arithmetic
// round.
fn draw_condition(edit rng: random.Rng) -> F64 {
  match rng.below(3) {
    0 => F64(4 * rng.below(5))
    1 => F64(rng.below(17))
    else => F64(rng.below(67) - 1) / 4.0
  }
}

fn rows_of(printed: Str) -> List<Text> { printed.lines()[1..].map(line => "{line}") }

// Compares both commands' rows, and returns those of `estimate`, without `--nearest` and with it.
fn try_seed(seed: u64) -> List<Text> {
  var rng = random.new(seed)
  campaign = draw_campaign(edit rng)
  plain = plain_of(campaign)
  level = F64(15 + rng.below(30))
  expect rows_of(readout.level_crossings(campaign, level)) == plain.crossings(level)

  points = List.filled_by(40, _ => campaign.space.axes.map(_ => draw_condition(edit rng)))
  asked = Queries {
    header: ["at"],
    rows: points.map(values => Query {
      cells: ["{values.map(value => "{value}").join(" ")}"],
      values,
    }),
  }

  expected =
    asked.rows.map(row => "{row.cells[0]},{plain.estimate(row.values)},{plain.region(row.values)}")
  expect rows_of(readout.estimates(campaign, asked, use_nearest: false)) == expected
  filled = asked.rows.map(row => {
    "{row.cells[0]},{plain.estimate_or_nearest(row.values)},{plain.region(row.values)}"
  })

  expect rows_of(readout.estimates(campaign, asked, use_nearest: true)) == filled
  expected + filled
}

test "estimates and crossings agree with plain ones" (seed: u64) { _ = try_seed(seed) }

test "they agree on every basis, in regions that are settled or not" {
  rows = List.filled_by(100, seed => try_seed(u64(seed))).flat_map(lines => lines)
  for basis in ["simulated", "interpolated", "nearest", "none"] {
    for status in ["awaiting", "rough", "unsampled", "failed"] {
      expect rows.any(row => row.ends_with(",{basis},{status}"))
    }
  }

  for ending in [",simulated,settled", ",interpolated,settled", ",,none,outside"] {
    expect rows.any(row => row.ends_with(ending))
  }
}
