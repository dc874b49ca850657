import ./atlas { Atlas }
import ./lab { run_to_end, small_campaign }
import ./ledger { Outcome }
import ./map
import ./summary
import ./tables

table Spot | point: Point {
  inside   | [4, 4, 0]
  border   | [8, 4, 0]
  junction | [8, 8, 0]
  far_side | [16, 12, 0]
}

// One more job for a point, what the job before it reports in the end, and what it reports itself.
data Retry { spot: Spot, earlier: Outcome, own: Outcome }
type Retries = List<Retry> where it.size <= 6

fn flat_campaign_with(retries: Retries, axis_count: Int) -> Campaign {
  var campaign = small_campaign(axis_count: axis_count)
  run_to_end(edit campaign, (_, _, _) => :finished(40.0))
  for retry in retries {
    earlier = campaign.ledger.latest[retry.spot.point]
    campaign.ledger.record(earlier, :lost)
    campaign.ledger.issue(retry.spot.point, 2, Moment.epoch())
    campaign.ledger.record(earlier, retry.earlier)
    campaign.ledger.record(campaign.ledger.jobs.size - 1, retry.own)
  }

  campaign
}

test "every report shows each job that's waiting" (retries: Retries, is_3d: Bool) {
  campaign = flat_campaign_with(retries, if is_3d { 3 } else { 2 })
  waiting =
    Set.of(campaign.ledger.jobs.filter(job => job.outcome is :waiting).map(job => job.point))
  survey = campaign.survey()
  words = summary.describe(campaign, survey, Moment.epoch())
  rows = tables.regions(campaign, survey)
  picture = map.draw(campaign, Atlas(campaign))

  awaiting = campaign.mesh.regions.filter(region => waiting.any(point => region.contains(point)))
  expect words.contains(" {awaiting.size}  awaiting results") == (waiting.size > 0)
  expect waiting.is_empty() or not words.contains("Every region is settled")
  expect rows.count("\nawaiting,") == awaiting.size
  for region in campaign.mesh.regions {
    (low, high) = (campaign.space.conditions(region.low), campaign.space.conditions(region.high))
    expect picture.contains("awaiting results: {low.join(", ")} to {high.join(", ")}<")
      == awaiting.has(region)
  }

  // A waiting point is a ring, and a step is 25 pixels.
  for spot in Spot.all {
    ring = "<circle cx='{spot.point[0] * 25}' cy='{400 - spot.point[1] * 25}' r='3.5'"
    expect picture.contains(ring) == waiting.has(spot.point)
  }
}
