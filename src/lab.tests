// A pretend lab, for the tests of other modules.
import random
import ./campaign { Campaign, Policy }
import ./grid { Point, Split }
import ./ledger { Outcome }
import ./planner
import ./space { Space }
import ./verdict { Goal }

// Each axis has 16 steps, and a point's conditions are the same as its steps.
pub fn small_campaign(
  budget: Size = 1000,
  batch_size: Int = 1000,
  threshold: F64? = none,
  axis_count: Int = 2,
  coarse_points: Int = 5,
) -> Campaign {
  axes = ["x=0:16", "y=0:16", "z=0:16"].first_items(axis_count).map(text => space.parse_axis(text))
  goal = Goal { tolerance: 1.0, threshold }
  policy = Policy { goal, batch_size, lost_after: 48h, attempts: 3 }
  Campaign(Space(axes, coarse_points, if coarse_points == 3 { 3 } else { 2 }), policy, budget)
}

// Issues a batch, and returns its points.
pub fn next_points(edit campaign: Campaign, retry_failed: Bool = false) -> List<Point> {
  count = planner.issue_batch(edit campaign, Moment.epoch(), retry_failed)
  campaign.ledger.jobs.last_items(count).map(job => job.point)
}

pub fn answer_waiting(edit campaign: Campaign, simulate_at: fn(F64, F64, F64) -> Outcome) {
  for position in 0..campaign.ledger.jobs.size {
    job = campaign.ledger.jobs[position]
    if job.outcome is :waiting {
      outcome = simulate_at(F64(job.point[0]), F64(job.point[1]), F64(job.point[2]))
      campaign.ledger.record(position, outcome)
    }
  }
}

pub fn run_to_end(edit campaign: Campaign, simulate_at: fn(F64, F64, F64) -> Outcome) {
  while next_points(edit campaign).size > 0 { answer_waiting(edit campaign, simulate_at) }
}

// A campaign whose coarse grid has been answered. `changes` correct those answers, or add points.
pub fn campaign_with(
  changes: [(Point, Outcome)],
  simulate_at: fn(F64, F64, F64) -> Outcome,
) -> Campaign {
  var campaign = small_campaign()
  _ = next_points(edit campaign)
  answer_waiting(edit campaign, simulate_at)
  for (point, outcome) in changes {
    if not campaign.ledger.latest.has(point) { campaign.ledger.issue(point, 1, Moment.epoch()) }
    campaign.ledger.record(campaign.ledger.latest[point], outcome)
  }

  campaign
}

pub fn draw_outcome(edit rng: random.Rng, setbacks: Int, ozone: Int) -> Outcome {
  match rng.below(setbacks) {
    0 => :waiting
    1 => :failed("")
    2 => :lost
    3 => :finished(F64(ozone + rng.below(9)))
    else => :finished(F64(ozone))
  }
}

// A plane with bumps, gaps, retries and late results, on regions that are split at random. Some
// splits are left out, as they are after a restore. The numbers are whole, so ties occur.
pub fn draw_campaign(edit rng: random.Rng) -> Campaign {
  axis_count = 2 + rng.below(2)
  var campaign = small_campaign(axis_count: axis_count, coarse_points: 3 + 2 * rng.below(2))
  var mesh = copy campaign.mesh
  (kept, setbacks) = (rng.below(12), [6, 20, 200][rng.below(3)])
  for count in 0..rng.below(12) {
    split = Split { region: rng.below(mesh.regions.size), axis: rng.below(axis_count) }
    if mesh.allows(split) { mesh.split(split) }
    if count < kept { campaign.mesh = mesh }
  }

  for point in Set.of(mesh.regions.flat_map(region => region.sample_points())) {
    if rng.below(setbacks) == 0 { continue }
    ozone = 10 + point[0] + 2 * point[1] - point[2] / 2
    first = campaign.ledger.jobs.size
    for _ in 0..if rng.below(5) == 0 { 2 } else { 1 } {
      campaign.ledger.issue(point, 1, Moment.epoch())
      campaign.ledger.record(campaign.ledger.jobs.size - 1, :lost)
    }

    for position in first..campaign.ledger.jobs.size {
      campaign.ledger.record(position, draw_outcome(edit rng, setbacks, ozone))
    }
  }

  campaign
}
