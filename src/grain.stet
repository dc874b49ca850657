// How finely each part of a panel is divided, so that marks can be sized to fit there.
import ./grid { Region }

// The panel is cut into squares, `side` steps wide. Each square's spacing is that of the coarsest
// lattice through its corners and the own points of every box that touches it. A mark that's small
// for its squares' lattices hides little of any region in them, and doesn't reach another square.
pub type Grain { side: Int, spacings: Map<(Int, Int), Int> }

// The boxes are seen from above, and may be single points.
pub fn Grain.new(boxes: [Region], side: Int) -> Grain {
  var grain = Grain { side, spacings: Map() }
  for box in boxes {
    own = box.low[0].gcd(box.middle(0)).gcd(box.low[1]).gcd(box.middle(1))
    for square in grain.squares_touching(box) {
      edit spacing = grain.spacings.get_or_insert(square, side)
      spacing = spacing.gcd(own)
    }
  }

  grain
}

// The finest spacing around one of those boxes, in steps.
pub fn Grain.around(self, box: Region) -> Int {
  var finest = @side
  for square in @squares_touching(box) { finest = min(finest, @spacings[square]) }
  finest
}

fn Grain.squares_touching(self, box: Region) -> List<(Int, Int)> {
  var squares = List<(Int, Int)>()
  for column in (box.low[0] - 1).floor_div(@side)..=box.high[0] / @side {
    for row in (box.low[1] - 1).floor_div(@side)..=box.high[1] / @side {
      squares.push((column, row))
    }
  }

  squares
}
