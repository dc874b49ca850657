// A pretend lab, for the tests of other modules.
import random
import ./campaign { Campaign, Policy }
import ./grid { Point, Split }
import ./ledger { Outcome }
import ./planner
import ./space { Space }
import ./verdict { Goal }

// Unless it's given other `axes` or a `depth`, each axis has 16 steps, and a point's conditions are
// the same as its steps.
pub fn small_campaign(
  budget: Size = 1000,
  batch_size: Int = 1000,
  threshold: F64? = none,
  axis_count: Int = 2,
  coarse_points: Int = 5,
  depth: Int? = none,
  tolerance: F64 = 1.0,
  axes: [Text] = ["x=0:16", "y=0:16", "z=0:16"],
) -> Campaign {
  parsed = axes.first_items(axis_count).map(text => space.parse_axis(text))
  halvings = depth else if coarse_points == 3 { 3 } else { 2 }
  policy = Policy { goal: Goal { tolerance, threshold }, batch_size, lost_after: 48h, attempts: 3 }
  Campaign(Space(parsed, coarse_points, halvings), policy, budget)
}

// Issues a batch, and returns its points.
pub fn next_points(edit campaign: Campaign, retry_failed: Bool = false) -> List<Point> {
  count = planner.issue_batch(edit campaign, Moment.epoch(), retry_failed)
  campaign.ledger.jobs.last_items(count).map(job => job.point)
}

pub fn answer_waiting(edit campaign: Campaign, simulate_at: fn(F64, F64, F64) -> Outcome) {
  for position in 0..campaign.ledger.jobs.size {
    job = campaign.ledger.jobs[position]
    if job.outcome is :waiting {
      outcome = simulate_at(F64(job.point[0]), F64(job.point[1]), F64(job.point[2]))
      campaign.ledger.record(position, outcome)
    }
  }
}

pub fn run_to_end(edit campaign: Campaign, simulate_at: fn(F64, F64, F64) -> Outcome) {
  while next_points(edit campaign).size > 0 { answer_waiting(edit campaign, simulate_at) }
}

// A campaign whose coarse grid has been answered. `changes` correct those answers, or add points.
pub fn campaign_with(
  changes: [(Point, Outcome)],
  simulate_at: fn(F64, F64, F64) -> Outcome,
) -> Campaign {
  var campaign = small_campaign()
  _ = next_points(edit campaign)
  answer_waiting(edit campaign, simulate_at)
  for (point, outcome) in changes {
    if not campaign.ledger.latest.has(point) { campaign.ledger.issue(point, 1, Moment.epoch()) }
    campaign.ledger.record(campaign.ledger.latest[point], outcome)
  }

  campaign
}

// Gives a new point `count` jobs. Each is waiting, failed, lost or a little off `ozone` one time in
// `setbacks`, and otherwise has that number.
fn draw_jobs(
  edit rng: random.Rng,
  edit campaign: Campaign,
  point: Point,
  count: Int,
  setbacks: Int,
  ozone: Int,
) {
  first = campaign.ledger.jobs.size
  for position in first..first + count {
    campaign.ledger.issue(point, 1, Moment.epoch())
    campaign.ledger.record(position, :lost)
  }

  for position in first..first + count {
    campaign.ledger.record(position, match rng.below(setbacks) {
      0 => :waiting
      1 => :failed("")
      2 => :lost
      3 => :finished(F64(ozone + rng.below(9)))
      else => :finished(F64(ozone))
    })
  }
}

// Tries `count` splits, of any region or of the one that has `target`, and returns the points that
// the regions then have. The campaign keeps only the first `kept`, as when a backup is restored and
// regions.csv is missing or bad.
fn draw_splits(
  edit rng: random.Rng,
  edit campaign: Campaign,
  count: Int,
  kept: Int,
  target: Point? = none,
) -> Set<Point> {
  var mesh = copy campaign.mesh
  for done in 0..count {
    region = if target is some(point) {
      mesh.regions.find_where(it => it.contains(point)) else panic("the map is whole")
    } else {
      rng.below(mesh.regions.size)
    }

    split = Split { region, axis: rng.below(campaign.space.axes.size) }
    if mesh.allows(split) { mesh.split(split) }
    if done < kept { campaign.mesh = mesh }
  }

  Set.of(mesh.regions.flat_map(region => region.sample_points()))
}

// A plane with bumps, gaps, retries and late results, on regions that are split at random. The
// numbers are whole, so ties occur.
pub fn draw_campaign(edit rng: random.Rng) -> Campaign {
  var campaign = small_campaign(axis_count: 2 + rng.below(2), coarse_points: 3 + 2 * rng.below(2))
  (kept, setbacks, splits) = (rng.below(12), [6, 20, 200][rng.below(3)], rng.below(12))
  for point in draw_splits(edit rng, edit campaign, splits, kept) {
    if rng.below(setbacks) == 0 { continue }
    count = if rng.below(5) == 0 { 2 } else { 1 }
    ozone = 10 + point[0] + 2 * point[1] - point[2] / 2
    draw_jobs(edit rng, edit campaign, point, count, setbacks, ozone)
  }

  campaign
}

// Regions that narrow toward one point, at any depth, beside much wider ones. Each of their points
// has one job.
pub fn draw_narrowing_campaign(edit rng: random.Rng) -> Campaign {
  (axis_count, depth) = (2 + rng.below(2), rng.below(27))
  var campaign = small_campaign(
    budget: 3000,
    axis_count: axis_count,
    coarse_points: 3 + 2 * rng.below(5 - axis_count),
    depth: depth,
    tolerance: 3.0,
  )

  var target: Point = [0, 0, 0]
  for axis in 0..axis_count {
    steps = campaign.space.steps
    target[axis] = if rng.below(2) == 0 { steps / 2 } else { rng.below(steps + 1) }
  }

  (kept, setbacks) = (rng.below(120), [6, 60][rng.below(2)])
  for point in draw_splits(edit rng, edit campaign, 60, kept, target) {
    draw_jobs(edit rng, edit campaign, point, count: 1, setbacks: setbacks, ozone: 40)
  }

  campaign
}
