import ./campaign { Campaign }
import ./lab { answer_waiting, next_points, run_to_end, small_campaign }

fn surface_of(campaign: Campaign, level: Step, side: Int) -> Surface {
  estimate(Atlas(campaign), 16, level, side)
}

test "a refined plane is drawn exactly, at any size" {
  var campaign = small_campaign(budget: 400, threshold: 300.0, axis_count: 3)
  run_to_end(edit campaign, (x, y, z) => :finished(x + 10.0 * y + 30.0 * z))
  level = each(0, 4, 8, 16)
  side = each(1, 7, 20)
  surface = surface_of(campaign, level, side)
  for row in 0..side {
    for column in 0..side {
      (x, y) = ((F64(column) + 0.5) * 16.0 / F64(side), (F64(row) + 0.5) * 16.0 / F64(side))
      expect surface.at(column, row) is some(ozone)
        and ozone.is_near(x + 10.0 * y + 30.0 * F64(level), 1e-9)
    }
  }
}

test "a failure leaves a hole, and a job that's out doesn't" {
  var campaign = small_campaign()
  _ = next_points(edit campaign)
  expect surface_of(campaign, 0, 4).tiles.all(tile => tile is none)
  answer_waiting(edit campaign, (x, y, _) => {
    if x == 4.0 and y == 0.0 { :failed("") } else if x == 12.0 { :waiting } else { :finished(8.0) }
  })

  tiles = surface_of(campaign, 0, 4).tiles
  expect tiles[..2].all(tile => tile is none) and tiles[2..].all(tile => tile == 8.0)
}
