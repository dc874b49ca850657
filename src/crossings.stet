// Finds where ozone crosses a level, between neighboring results.
import ./grid { AxisIndex, Point, Region }
import ./ledger { Ozone, Samples }
import ./space { Space }

// Interpolation meets the level `fraction` of the way from the pair's lower point to its higher.
pub data Crossing { from: Point, to: Point, along: AxisIndex, fraction: F64 }

// They're in order of their lower points, and then of their axes.
pub fn find(regions: [Region], samples: Samples, level: Ozone) -> List<Crossing> {
  // A pair reaches across a point that's awaited or lost, but not across one of these.
  known = samples.keys().filter(point => samples[point] is :finished(_) | :failed(_))

  var found = List<Crossing>()
  for along in 0..3 {
    lined_up = known.sorted_by(point => (line_through(point, along), point[along]))
    for at in 1..lined_up.size {
      crossing = between(lined_up[at - 1], lined_up[at], along, samples, level) else continue
      if regions.any(region => owns_both(region, crossing)) { found.push(crossing) }
    }
  }

  found.sorted_by(crossing => (crossing.from, crossing.along))
}

// Points that differ only along this axis give the same answer.
fn line_through(take point: Point, along: AxisIndex) -> Point {
  point[along] = 0
  point
}

fn between(from: Point, to: Point, along: AxisIndex, samples: Samples, level: Ozone) -> Crossing? {
  if line_through(from, along) != line_through(to, along) { return none }
  some(:finished(first)) = samples.get(from) else return none
  some(:finished(second)) = samples.get(to) else return none
  if (first >= level) == (second >= level) { return none }

  // The difference between two huge results can overflow, but not that between their halves.
  scale = if (second - first).is_finite() { 1.0 } else { 0.5 }
  fraction = (scale * level - scale * first) / (scale * second - scale * first)
  Crossing { from, to, along, fraction }
}

fn owns_both(region: Region, crossing: Crossing) -> Bool {
  // This test is only for speed.
  if not region.contains(crossing.from) { return false }
  own = region.sample_points()
  own.has(crossing.from) and own.has(crossing.to)
}

// Where the level is met, written as in a job list.
pub fn Crossing.conditions(self, space: Space) -> List<Text> {
  (from, to) = (F64(@from[@along]), F64(@to[@along]))
  var conditions = space.conditions(@from)
  conditions[@along] = space.condition_at(@along, from + @fraction * (to - from))
  conditions
}
