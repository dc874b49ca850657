// Estimates ozone across a plane of the map, as a square of tiles.
import ./atlas { Atlas }
import ./grid { Region, Step }
import ./patch { Patch }

// `tiles` goes row by row from the low end of each axis, and has none where there's no estimate.
pub data Surface { side: Int, tiles: List<F64?> }

pub fn Surface.at(self, column: Int, row: Int) -> F64? { @tiles[row * @side + column] }

// Each tile has what the atlas interpolates at its middle. It goes box by box, since looking up
// each tile would be slow. `level` is the plane's step along the third axis.
pub fn estimate(atlas: Atlas, steps: Step, level: Step, side: Int) -> Surface {
  var surface = Surface { side, tiles: List.filled(side * side, none) }
  tile_width = F64(steps) / F64(side)
  for box in atlas.boxes_across(level) {
    empty = surface.empty_tiles(box, steps)
    if empty.is_empty() or not atlas.is_usable(box) { continue }
    patch =
      Patch.of(box, atlas.evidence.by_point) else panic("a usable box has a number at each corner")
    for (column, row) in empty {
      middle = [(F64(column) + 0.5) * tile_width, (F64(row) + 0.5) * tile_width, F64(level)]
      surface.tiles[row * side + column] = patch.ozone_at(middle)
    }
  }

  surface
}

// The column and row of each tile whose middle is in the box, and that has no estimate yet.
fn Surface.empty_tiles(self, box: Region, steps: Step) -> List<(Int, Int)> {
  var empty = List<(Int, Int)>()
  for row in @first_tile(box.low[1], steps)..@first_tile(box.high[1], steps) {
    for column in @first_tile(box.low[0], steps)..@first_tile(box.high[0], steps) {
      if @at(column, row) is none { empty.push((column, row)) }
    }
  }

  empty
}

// The first tile whose middle is past this step. The step is `step * side / steps` tiles along, and
// tile n has its middle at n + 1/2, so the answer is that count plus 1/2, rounded down. It's worked
// out in whole numbers, so that rounding can't put a middle on the wrong side of a grid line.
fn Surface.first_tile(self, step: Step, steps: Step) -> Int {
  (2 * step * @side + steps) / (2 * steps)
}
