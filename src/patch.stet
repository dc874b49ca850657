// Interpolation inside a box, which is linear along each axis.
import ./grid { Point, Region }
import ./ledger { Samples }

pub type Patch { cell: Region, corners: List<(Point, F64)> }

pub fn Patch.of(cell: Region, samples: Samples) -> Patch? {
  // Nothing is interpolated unless every corner has a result.
  claim (result is not none)
    == every corner in cell.corners() { samples.get(corner) is some(:finished(_)) }

  var corners = List<(Point, F64)>()
  for corner in cell.corners() {
    some(:finished(ozone)) = samples.get(corner) else return none
    corners.push((corner, ozone))
  }

  Patch { cell, corners }
}

// The position is in steps.
pub fn Patch.at(self, position: [F64; 3]) -> F64 {
  var estimate = 0.0
  for (corner, ozone) in @corners { estimate += @weight(corner, position) * ozone }
  estimate
}

fn Patch.weight(self, corner: Point, position: [F64; 3]) -> F64 {
  var product = 1.0
  for axis in 0..3 {
    if @cell.width(axis) > 0 {
      product *= 1.0 - (position[axis] - F64(corner[axis])).abs() / F64(@cell.width(axis))
    }
  }

  product
}
