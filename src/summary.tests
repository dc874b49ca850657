import ./lab { next_points, run_to_end, small_campaign }
import ./grid

fn described(campaign: Campaign) -> Text { describe(campaign, campaign.survey(), Moment.epoch()) }

test "a campaign says what it's waiting for" {
  var campaign = small_campaign(budget: 30, batch_size: 3)
  expect described(campaign).ends_with("`nextruns next` would issue 3 jobs now.")
  _ = next_points(edit campaign)
  expect described(campaign) == """
    Jobs: 3 issued of a budget of 30 (0 finished, 3 waiting, 0 failed, 0 lost)
    Regions:
          2  awaiting results, 50.0% of the map
          2  runs not yet issued, 50.0% of the map
    Run `nextruns next` again when more results have arrived.
    """
}

test "a campaign that has stopped says why" {
  var flat = small_campaign(), poor = small_campaign(budget: 26), cliff = small_campaign()
  run_to_end(edit flat, (_, _, _) => :finished(1.0))
  expect described(flat).ends_with("4  settled, 100% of the map\nEvery region is settled.")

  run_to_end(edit poor, (x, y, _) => if x + y == 0.0 {
    :failed("")
  } else {
    :finished(max(x, 11.0) * 9.0)
  })

  expect described(poor) == """
    Jobs: 25 issued of a budget of 26 (24 finished, 0 waiting, 1 failed, 0 lost)
    Regions:
          2  interpolation misses, 50.0% of the map
          1  blocked by a failed run, 25.0% of the map
          1  settled, 25.0% of the map
    The budget can't pay for what's left. `nextruns set --budget N` raises it.
    `nextruns next --retry-failed` retries the blocking points.
    """

  run_to_end(edit cliff, (x, _, _) => :finished(if x > 4.0 { 90.0 } else { 0.0 }))
  expect described(cliff).ends_with("More runs wouldn't settle what's too sharp.")
}

test "a sliver that's unresolved isn't rounded away" {
  campaign = small_campaign(axis_count: 3)
  sliver = grid.Region { low: [0, 0, 0], high: [1, 1, 1] }
  survey = campaign.survey().map(entry => Surveyed { ..entry, status: :settled })
    + [Surveyed { region: sliver, status: :awaiting }]
  expect share_of_map(campaign, survey, :settled) == ">99.9%"
  expect share_of_map(campaign, survey, :awaiting) == "<0.1%"
}

test "the budget isn't blamed for splits that a restored backup lacks" {
  var campaign = small_campaign(threshold: 4.5)
  run_to_end(edit campaign, (x, _, _) => :finished(x))
  campaign.mesh = small_campaign().mesh
  expect described(campaign)
    .ends_with("map\n`nextruns next` would split regions whose results are already in.")
  expect next_points(edit campaign) == []
  expect described(campaign).ends_with("Every region is settled.")
}
