import ./grid { Split }
import ./lab { campaign_with }
import ./ledger { Outcome }

fn answer_at(campaign: Campaign, x: F64, y: F64) -> Answer {
  Atlas(campaign).look_up(campaign.space.locate([x, y]) else panic("it's inside"))
}

fn estimate_at(campaign: Campaign, x: F64, y: F64) -> Estimate {
  answer_at(campaign, x, y).estimate
}

// Four regions, each 8 steps wide, with a bowl that no two boxes interpolate alike.
fn bowl(changes: [(Point, Outcome)] = []) -> Campaign {
  campaign_with(changes, (x, y, _) => :finished(x * x + y * y))
}

test "a point has its own number, and other conditions are interpolated in their quarter" {
  expect estimate_at(bowl(), 4.0, 8.0) == :simulated(80.0)
  expect estimate_at(bowl(), 1.0, 6.0) == :interpolated(4.0 + 40.0)
  expect estimate_at(bowl(), 4.0, 8.5) == :interpolated(16.0 + 74.0)
}

test "the whole region stands in for a point that's awaited or lost" {
  campaign = bowl([([4, 4, 0], each(:waiting, :lost))])
  expect estimate_at(campaign, 4.0, 4.0) == :interpolated(32.0 + 32.0)
  expect estimate_at(campaign, 1.0, 6.0) == :interpolated(8.0 + 48.0)
}

test "a failure leaves a hole, up to the edges that don't hold it" {
  campaign = bowl([([4, 4, 0], :failed(""))])
  expect estimate_at(campaign, each(0.001, 4.0, 7.999), each(1.0, 4.0)) == :unknown
  expect estimate_at(campaign, 8.0, 1.0) == :interpolated(64.0 + 4.0)
}

test "a finer neighbor's failure spoils the boxes whose border it's on" {
  campaign = bowl([([8, 2, 0], :failed(""))])
  expect estimate_at(campaign, each(5.0, 8.0, 9.0), 1.0) == :unknown
  expect estimate_at(campaign, 3.0, 1.0) == :interpolated(12.0 + 4.0)
}

test "a failed point stays a hole while it's retried, and a late result fills it" {
  var campaign = bowl([([4, 0, 0], :failed(""))])
  original = campaign.ledger.latest[[4, 0, 0]]
  campaign.ledger.issue([4, 0, 0], 2, Moment.epoch())
  expect answer_at(campaign, 4.0, 0.0) == Answer { estimate: :unknown, status: :awaiting }
  campaign.ledger.record(original, :finished(7.0))
  expect answer_at(campaign, 4.0, 0.0) == Answer { estimate: :simulated(7.0), status: :awaiting }
  campaign.ledger.record(campaign.ledger.jobs.size - 1, :failed(""))
  expect estimate_at(campaign, 2.0, 0.0) == :interpolated(3.5)
}

test "the nearest number never goes to a failed point, whatever becomes of its retry" {
  var campaign = bowl([([16, 16, 0], :failed(""))])
  corner = campaign.space.locate([16.0, 16.0]) else panic("it's inside")
  expect Atlas(campaign, use_nearest: true).look_up(corner).estimate == :unknown
  campaign.ledger.issue([16, 16, 0], 2, Moment.epoch())
  retry = campaign.ledger.jobs.size - 1
  campaign.ledger.record(retry, each(:waiting, :lost))
  expect Atlas(campaign, use_nearest: true).look_up(corner).estimate == :unknown
  campaign.ledger.record(retry, :failed(""))
  expect Atlas(campaign, use_nearest: true).look_up(corner).estimate == :unknown
}

test "a failure that's corrected to a loss leaves no hole" {
  var campaign = bowl([([4, 0, 0], :failed(""))])
  campaign.ledger.record(campaign.ledger.latest[[4, 0, 0]], :lost)
  expect estimate_at(campaign, 4.0, 0.0) == :interpolated(32.0)
}

test "on a border, the finer region's points are used" {
  var campaign = bowl([([8, 2, 0], :finished(68.0))])
  expect estimate_at(campaign, 8.0, 1.0) == :interpolated(64.0 + 4.0)
  campaign.mesh.split(Split { region: 2, axis: 1 })
  expect estimate_at(campaign, 8.0, 1.0) == :interpolated(64.0 + 2.0)
}

test "where regions meet, the status is the one that's listed first" {
  campaign =
    campaign_with([([0, 0, 0], :lost), ([16, 0, 0], :waiting)], (_, _, _) => :finished(1.0))
  expect answer_at(campaign, 8.0, 8.0).status == :awaiting
  expect answer_at(campaign, 7.99999999999, 8.0).status == :lost
  expect answer_at(campaign, 8.0, 8.00000000001).status == :settled
}

test "a level map is estimated at exactly its level, however large" (ozone: Ozone, x: u16, y: u16) {
  level = each(ozone, F64.max_value(), F64.min_value())
  campaign = campaign_with([], (_, _, _) => :finished(level))
  expect estimate_at(campaign, F64(x) / 4099.0, F64(y) / 4099.0) is :simulated(found)
      | :interpolated(found)
    and found == level
}
