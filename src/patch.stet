// Interpolation inside a box, which is linear along each axis.
import ./grid { Point, Region }
import ./ledger { Ozone, Outcomes }

pub type Patch { box: Region, pub readonly corners: List<(Point, Ozone)> }

pub fn Patch.of(box: Region, outcomes: Outcomes) -> Patch? {
  // Nothing is interpolated unless every corner has a result.
  claim (result is not none)
    == every corner in box.corners() { outcomes.get(corner) is some(:finished(_)) }

  claim if result is some(patch) {
    every (corner, ozone) in patch.corners {
      box.is_corner(corner) and outcomes.get(corner) is some(:finished(known)) and known == ozone
    }
  }

  var corners = List<(Point, Ozone)>()
  for corner in box.corners() {
    some(:finished(ozone)) = outcomes.get(corner) else return none
    corners.push((corner, ozone))
  }

  Patch { box, corners }
}

// The position is in steps.
pub fn Patch.at(self, position: [F64; 3]) -> F64 {
  var estimate = 0.0
  for (corner, ozone) in @corners { estimate += @weight(corner, position) * ozone }
  estimate
}

// The same, for a position in the box. Rounding can take the sum just past the corners' numbers,
// and even to infinity, so this keeps it between them.
pub fn Patch.ozone_at(self, position: [F64; 3]) -> Ozone {
  claim @corners.any(((_, ozone)) => ozone <= result)
    and @corners.any(((_, ozone)) => result <= ozone)

  numbers = @corners.map(((_, ozone)) => ozone)
  (some(lowest), some(highest)) = (numbers.min(), numbers.max()) else panic("a box has corners")
  Ozone.of(@at(position).clamp(lowest, highest)) else panic("the position is in the box")
}

fn Patch.weight(self, corner: Point, position: [F64; 3]) -> F64 {
  var product = 1.0
  for axis in 0..3 {
    if @box.width(axis) > 0 {
      product *= 1.0 - (position[axis] - F64(corner[axis])).abs() / F64(@box.width(axis))
    }
  }

  product
}
