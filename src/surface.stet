// Estimates ozone across a plane of the map, as a square of tiles.
import ./grid { Region, Step }
import ./ledger { Samples }
import ./patch { Patch }

// `tiles` goes row by row from the low end of each axis, and has none where there's no estimate.
pub data Surface { side: Int, tiles: List<F64?> }

pub fn Surface.at(self, column: Int, row: Int) -> F64? { @tiles[row * @side + column] }

// `level` is the plane's step along the third axis, which has to be one of the coarse grid's.
pub fn estimate(
  regions: [Region],
  samples: Samples,
  steps: Step,
  level: Step,
  side: Int,
) -> Surface {
  var faces = List<Region>()
  for region in regions {
    if region.low[2] <= level <= region.high[2] {
      faces.push(Region {
        low: [region.low[0], region.low[1], level],
        high: [region.high[0], region.high[1], level],
      })
    }
  }

  // Until a quarter's own points are in, the whole face's corners stand in for them. But a failure
  // leaves a hole.
  var cells = List<(Region, Region)>()
  for face in faces {
    for quarter in quarters(face) {
      if not quarter.corners().any(corner => samples.get(corner) is some(:failed(_))) {
        cells.push((quarter, face))
        cells.push((quarter, quarter))
      }
    }
  }

  // Regions on both sides of the plane may touch it, so the finest estimate is painted last.
  cells.sort_by(((_, source)) => -F64(source.width(0)) * F64(source.width(1)))
  var surface = Surface { side, tiles: List.filled(side * side, none) }
  for (area, source) in cells { surface.paint(area, source, samples, steps) }
  surface
}

fn quarters(face: Region) -> [Region; 4] {
  (left, right) = face.halves(0)
  (a, b) = left.halves(1)
  (c, d) = right.halves(1)
  [a, b, c, d]
}

// Fills the tiles whose centers are in `area`, from the corners of `source`.
fn Surface.paint(edit self, area: Region, source: Region, samples: Samples, steps: Step) {
  known = Patch.of(source, samples) else return
  tile_width = F64(steps) / F64(@side)
  for row in @first_tile(area.low[1], steps)..@first_tile(area.high[1], steps) {
    for column in @first_tile(area.low[0], steps)..@first_tile(area.high[0], steps) {
      center = [(F64(column) + 0.5) * tile_width, (F64(row) + 0.5) * tile_width, F64(area.low[2])]
      @tiles[row * @side + column] = known.at(center)
    }
  }
}

// The first tile whose center is past this step.
fn Surface.first_tile(self, step: Step, steps: Step) -> Int {
  (2 * step * @side + steps) / (2 * steps)
}
