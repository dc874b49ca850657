// Finds where ozone crosses a level, between neighboring results.
import ./grid { AxisIndex, Point, Region }
import ./ledger { Evidence, Ozone }
import ./space { Space }

// Interpolation meets the level `fraction` of the way from the pair's lower point to its higher.
pub data Crossing { from: Point, to: Point, along: AxisIndex, fraction: F64 }

spec fn Crossing.straddles(self, evidence: Evidence, level: Ozone) -> Bool {
  every other in 0..3 { other == @along or @from[other] == @to[other] }
    and evidence.at(@from) is some(:finished(first))
    and evidence.at(@to) is some(:finished(second))
    and (first < level <= second or second < level <= first)
}

spec fn Crossing.is_within_one(self, regions: [Region]) -> Bool {
  any region in regions { region.is_own_point(@from) and region.is_own_point(@to) }
}

// They're in order of their lower points, and then of their axes.
pub fn find(regions: [Region], evidence: Evidence, level: Ozone) -> List<Crossing> {
  // Each lies along one axis, between results on opposite sides of the level, at two of one
  // region's own points.
  claim every crossing in result { crossing.straddles(evidence, level) }
  claim every crossing in result { crossing.is_within_one(regions) }

  // A pair reaches across a point that's awaited or lost, but not across one of these.
  known =
    evidence.by_point.keys().filter(point => evidence.at(point) is some(:finished(_) | :failed(_)))

  var found = List<Crossing>()
  for along in 0..3 {
    invariant every crossing in found { crossing.straddles(evidence, level) }
    invariant every crossing in found { crossing.is_within_one(regions) }

    lined_up = known.sorted_by(point => (line_through(point, along), point[along]))
    for at in 1..lined_up.size {
      crossing = between(lined_up[at - 1], lined_up[at], along, evidence, level) else continue
      if regions.any(region => owns_both(region, crossing)) { found.push(crossing) }
    }
  }

  found.sorted_by(crossing => (crossing.from, crossing.along))
}

// Points that differ only along this axis give the same answer.
fn line_through(take point: Point, along: AxisIndex) -> Point {
  point[along] = 0
  point
}

fn between(
  from: Point,
  to: Point,
  along: AxisIndex,
  evidence: Evidence,
  level: Ozone,
) -> Crossing? {
  claim if result is some(crossing) { crossing.straddles(evidence, level) }

  if line_through(from, along) != line_through(to, along) { return none }
  some(:finished(first)) = evidence.at(from) else return none
  some(:finished(second)) = evidence.at(to) else return none
  if (first >= level) == (second >= level) { return none }

  // The difference between two huge results can overflow, but not that between their halves.
  scale = if (second - first).is_finite() { 1.0 } else { 0.5 }
  fraction = (scale * level - scale * first) / (scale * second - scale * first)
  Crossing { from, to, along, fraction }
}

fn owns_both(region: Region, crossing: Crossing) -> Bool {
  claim result == (region.is_own_point(crossing.from) and region.is_own_point(crossing.to))

  // This test is only for speed.
  if not region.contains(crossing.from) { return false }
  own = region.sample_points()
  own.has(crossing.from) and own.has(crossing.to)
}

// Where the level is met, written as in a job list.
pub fn Crossing.conditions(self, space: Space) -> List<Text> {
  (from, to) = (F64(@from[@along]), F64(@to[@along]))
  var conditions = space.conditions(@from)
  conditions[@along] = space.condition_at(@along, from + @fraction * (to - from))
  conditions
}
