fn distinct_points(regions: [Region]) -> Int {
  Set.of(regions.flat_map(region => region.sample_points())).size
}

test "neighboring regions share the points between them" {
  expect distinct_points(coarse_regions(2, 2, 8)) == 5 * 5
  expect distinct_points(coarse_regions(3, 2, 8)) == 5 * 5 * 5
}

test "a split adds points along one axis only" {
  var mesh = Mesh(coarse_regions(2, 1, 4))
  mesh.split(Split { region: 0, axis: 1 })
  expect mesh.regions
    == [Region { low: [0, 0, 0], high: [4, 2, 0] }, Region { low: [0, 2, 0], high: [4, 4, 0] }]
  expect distinct_points(mesh.regions) == 3 * 5
}

test "a region isn't split past the finest step, or along an axis that it doesn't have" {
  var mesh = Mesh(coarse_regions(2, 1, 4))
  mesh.split(Split { region: 0, axis: 1 })
  expect mesh.allows(Split { region: 0, axis: 0 })
  expect not mesh.allows(Split { region: 0, axis: 1 })
  expect not mesh.allows(Split { region: 0, axis: 2 })
  expect not mesh.allows(Split { region: 2, axis: 0 })
}

fn mesh_after(choices: [(u8, AxisIndex)], take coarse: List<Region>) -> Mesh {
  var mesh = Mesh(coarse)
  for (position, axis) in choices {
    split = Split { region: Int(position) % mesh.regions.size, axis }
    if mesh.allows(split) { mesh.split(split) }
  }

  mesh
}

test "however it's split, the regions fill the map once" (choices: List<(u8, AxisIndex)>) {
  mesh = mesh_after(choices, coarse_regions(3, 2, 16))
  volume = mesh.regions.sum(region => region.width(0) * region.width(1) * region.width(2))
  expect volume == 32 * 32 * 32
}

type AxisCount = Int where 2 <= it <= 3
type CoarseCount = Int where 1 <= it <= 3

test "the splits can be found from their regions, unless one is missing or repeated" (
  choices: [(u8, AxisIndex); 30],
  axis_count: AxisCount,
  count: CoarseCount,
  choice: u8,
) {
  coarse = Mesh(coarse_regions(axis_count, count, 16))
  var wanted = mesh_after(choices, coarse.regions).regions.sorted_by(region => region.low)
  found = coarse.split_into(wanted) else panic("splits made them")
  expect found.regions.sorted_by(region => region.low) == wanted

  removed = wanted.remove(Int(choice) % wanted.size)
  expect coarse.split_into(wanted) is none
  expect coarse.split_into(wanted + wanted.first_items(1)) is none
  expect coarse.split_into(wanted + [removed, removed]) is none
}

test "no splits are found for regions that halving couldn't make" {
  cases: List<List<(Point, Point)>> = [
    [],
    [([0, 0, 0], [4, 4, 4]), ([0, 0, 0], [2, 4, 4]), ([2, 0, 0], [4, 4, 4])],  // overlapping
    [([0, 0, 0], [4, 4, 4]), ([4, 0, 0], [4, 4, 4])],                          // flat
    [([0, 0, 0], [4, 4, 4]), ([4, 0, 0], [8, 4, 4])],                          // outside
    [([0, 0, 0], [3, 4, 4]), ([3, 0, 0], [4, 4, 4])],                          // uneven
    [([0, 0, 0], [1, 4, 4]), ([1, 0, 0], [2, 4, 4]), ([2, 0, 0], [4, 4, 4])],  // too fine

    // These fill the cube, and halving could make any one of them, but each first cut spoils one.
    [
      ([0, 0, 0], [4, 2, 2]),
      ([0, 0, 2], [2, 4, 4]),
      ([2, 2, 0], [4, 4, 4]),
      ([0, 2, 0], [2, 4, 2]),
      ([2, 0, 2], [4, 2, 4]),
    ],
  ]

  wanted = cases[each(0..cases.size)].map(((low, high)) => Region { low, high })
  expect Mesh(coarse_regions(3, 1, 4)).split_into(wanted) is none
}
