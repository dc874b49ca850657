fn distinct_points(regions: [Region]) -> Int {
  Set.of(regions.flat_map(region => region.sample_points())).size
}

test "neighboring regions share the points between them" {
  expect distinct_points(coarse_regions(2, 2, 8)) == 5 * 5
  expect distinct_points(coarse_regions(3, 2, 8)) == 5 * 5 * 5
}

test "a split adds points along one axis only" {
  var mesh = Mesh(coarse_regions(2, 1, 4))
  mesh.split(Split { region: 0, axis: 1 })
  expect mesh.regions
    == [Region { low: [0, 0, 0], high: [4, 2, 0] }, Region { low: [0, 2, 0], high: [4, 4, 0] }]
  expect distinct_points(mesh.regions) == 3 * 5
}

test "a region isn't split past the finest step, or along an axis that it doesn't have" {
  var mesh = Mesh(coarse_regions(2, 1, 4))
  mesh.split(Split { region: 0, axis: 1 })
  expect mesh.allows(Split { region: 0, axis: 0 })
  expect not mesh.allows(Split { region: 0, axis: 1 })
  expect not mesh.allows(Split { region: 0, axis: 2 })
  expect not mesh.allows(Split { region: 2, axis: 0 })
}

test "however it's split, the regions fill the map once" (choices: List<(u8, AxisIndex)>) {
  var mesh = Mesh(coarse_regions(3, 2, 16))
  for (position, axis) in choices {
    split = Split { region: Int(position) % mesh.regions.size, axis }
    if mesh.allows(split) { mesh.split(split) }
  }

  volume = mesh.regions.sum(region => region.width(0) * region.width(1) * region.width(2))
  expect volume == 32 * 32 * 32
}
