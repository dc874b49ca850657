import ./campaign { Campaign }
import ./grid { Split }
import ./lab { campaign_with }
import ./ledger { Outcome }

fn listed(campaign: Campaign, level: Ozone) -> List<Text> {
  find(campaign.mesh.regions, campaign.ledger.evidence(), level).map(crossing => {
    along = crossing.along
    "{crossing.conditions(campaign.space).join(",")} {crossing.from[along]}..{crossing.to[along]}"
  })
}

// Four regions, each 8 steps wide, where ozone equals y.
fn slope(changes: [(Point, Outcome)] = []) -> Campaign {
  campaign_with(changes, (_, y, _) => :finished(y))
}

test "a pair that two regions share is listed once" {
  expect listed(slope(), 1.0) == ["0,1 0..4", "4,1 0..4", "8,1 0..4", "12,1 0..4", "16,1 0..4"]
}

test "a result that equals the level is above it" {
  expect listed(slope(), 4.0).first() == some("0,4 0..4") and listed(slope(), 4.0).size == 5
  expect listed(slope(), 0.0).is_empty()
}

test "crossings are in order of their lower points, and then of their axes" {
  peak = campaign_with([([4, 4, 0], :finished(4.0))], (_, _, _) => :finished(0.0))
  expect listed(peak, 1.0) == ["1,4 0..4", "4,1 0..4", "7,4 4..8", "4,7 4..8"]
}

test "a pair reaches across a point that's awaited or lost, but not one that failed" {
  expect listed(slope([([0, 4, 0], each(:waiting, :lost))]), 1.0)[0] == "0,1 0..8"
  expect listed(slope([([0, each(2, 4), 0], :failed(""))]), 1.0)[0] == "4,1 0..4"
}

test "a pair's points are both one region's own" {
  expect listed(slope([([0, 8, 0], :waiting)]), 7.0)[0] == "4,7 4..8"

  var campaign = slope([([0, 2, 0], :finished(2.0))])
  expect listed(campaign, 1.0)[0] == "4,1 0..4"
  campaign.mesh.split(Split { region: 0, axis: 1 })
  expect listed(campaign, 1.0)[0] == "0,1 0..2"
}

test "a crossing lies between its points, whatever the numbers" (numbers: [Ozone; 3]) {
  (huge, tiny) = (F64.max_value(), F64.from_bits(1))
  sorted = each(numbers, [-huge, 0.0, huge], [-huge, huge, huge], [0.0, tiny, tiny]).sorted()
  (low, level, high) = (sorted[0], sorted[1], sorted[2])
  (first, rest) = each((low, high), (high, low))
  campaign = campaign_with([([0, 0, 0], :finished(first))], (_, _, _) => :finished(rest))
  found = find(campaign.mesh.regions, campaign.ledger.evidence(), level)
  expect found.size == if low < level { 2 } else { 0 }
  expect found.all(crossing => 0.0 <= crossing.fraction <= 1.0)
  if low == -huge and level == 0.0 and high == huge { expect found[0].fraction == 0.5 }
}
