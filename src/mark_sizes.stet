// How large a panel's dots and outlines are. They shrink where the grid is fine, so that they don't
// hide the regions there.
//
// The panel is cut into squares. Each square gets the widest lattice that has all of its dots and
// outlines on it, so that no two are closer than the lattice's spacing. Marks that are sized for
// that spacing then hide only a part of any region in the square, whatever the region's shape.
import ./grid { Point, Region, Step }

// These are in pixels.
pub const full_dot_radius = 1.6
const full_outline_width = 0.6

// Where points are this many pixels apart, dots and outlines hide under a third of a region. Where
// they're closer, both shrink in proportion.
const full_size_spacing = 6.25

// A square is known by its column and row. Its side and its spacing are in steps.
pub type MarkSizes { steps: Step, pixels: Int, side: Int, spacings: Map<(Int, Int), Int> }

// The panel is `steps` and `pixels` wide. The boxes are its regions and points, seen from above.
pub fn MarkSizes.new(boxes: [Region], steps: Step, pixels: Int) -> MarkSizes {
  var sizes = MarkSizes { steps, pixels, side: 1, spacings: Map() }

  // The squares are as small as full-size marks allow, so a fine patch shrinks only those near it.
  while sizes.scale_for(sizes.side) < 1.0 { sizes.side *= 2 }

  // The widest lattice that includes two others has their greatest common divisor as its spacing.
  // Each square begins with the lattice of the squares' corners.
  side = sizes.side
  for box in boxes {
    own = own_spacing(box)
    for square in sizes.squares_touching(box) {
      edit spacing = sizes.spacings.get_or_insert(square, side)
      spacing = spacing.gcd(own)
    }
  }

  sizes
}

// The spacing of the widest lattice from the origin that has all of the box's own points on it. It
// has to divide each of their steps. What divides a low end and a middle divides the high end too.
fn own_spacing(box: Region) -> Int {
  across = box.low[0].gcd(box.middle(0))
  up = box.low[1].gcd(box.middle(1))
  across.gcd(up)
}

// The point has to be one that `new` was given.
pub fn MarkSizes.dot_radius(self, point: Point) -> F64 {
  full_dot_radius * @scale_around(Region.of_point(point))
}

// The region has to be one that `new` was given.
pub fn MarkSizes.outline_width(self, region: Region) -> F64 {
  full_outline_width * @scale_around(region)
}

// A mark spills into each square that its box touches, so it's sized for the finest of them.
fn MarkSizes.scale_around(self, box: Region) -> F64 {
  var finest = @side
  for square in @squares_touching(box) { finest = min(finest, @spacings[square]) }
  @scale_for(finest)
}

// The part of their full size that marks have, where points are this many steps apart.
fn MarkSizes.scale_for(self, spacing: Int) -> F64 {
  min(F64(spacing * @pixels) / F64(@steps) / full_size_spacing, 1.0)
}

// A box on the line between two squares touches both.
fn MarkSizes.squares_touching(self, box: Region) -> List<(Int, Int)> {
  var squares = List<(Int, Int)>()
  for column in (box.low[0] - 1).floor_div(@side)..=box.high[0] / @side {
    for row in (box.low[1] - 1).floor_div(@side)..=box.high[1] / @side {
      squares.push((column, row))
    }
  }

  squares
}
