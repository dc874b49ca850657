// Chooses the next batch: first retries, then the points that regions still lack, and then the
// points of new splits, where results change most sharply.
import ./campaign { Campaign }
import ./grid { Point, Region, Split }
import ./ledger { Samples }
import ./verdict

// Adds the batch to the ledger, and returns how many jobs it has. With `retry_failed`, points that
// failed or were given up for lost are requested again too.
pub fn issue_batch(edit campaign: Campaign, now: Moment, retry_failed: Bool = false) -> Int {
  samples = campaign.ledger.samples()
  free_slots = max(campaign.policy.batch_size - campaign.ledger.waiting_count(), 0)
  room = min(free_slots, campaign.ledger.budget_left())
  var wanted = Set.of(retries(campaign, samples, retry_failed))
  for region in campaign.mesh.regions { wanted.extend(unrequested_points(region, samples)) }
  refine(edit campaign, samples, room, edit wanted)

  points = wanted.keys().first_items(room)
  batch = campaign.ledger.batch_count() + 1
  for point in points {
    campaign.ledger.issue(point, batch, now) catch refusal {
      panic("the ledger refused a planned job: {refusal}")
    }
  }

  points.size
}

// The points whose latest job should be issued again, oldest first.
fn retries(campaign: Campaign, samples: Samples, retry_failed: Bool) -> List<Point> {
  var points = List<Point>()
  for position in campaign.ledger.latest.values().sorted() {
    point = campaign.ledger.jobs[position].point
    is_due = match samples[point] {
      :lost => retry_failed or campaign.ledger.attempts(position) < campaign.policy.attempts
      :failed(_) => retry_failed
      :waiting | :finished(_) => false
    }

    if is_due { points.push(point) }
  }

  points
}

fn unrequested_points(region: Region, samples: Samples) -> List<Point> {
  region.sample_points().filter(point => not samples.has(point))
}

data Candidate { split: Split, change: F64 }

fn comes_first(a: Candidate, b: Candidate) -> Bool {
  a.change > b.change or (a.change == b.change and a.split.region < b.split.region)
}

fn consider(edit candidates: Heap<Candidate>, campaign: Campaign, samples: Samples, region: Size) {
  judged = verdict.judge(campaign.mesh.regions[region], samples, campaign.policy.goal)
  if judged.sharpest is some(finding) {
    split = Split { region, axis: finding.axis }
    candidates.push(Candidate { split, change: finding.change }, comes_first)
  }
}

// Splits regions, sharpest first, and adds their new points to `wanted`. It stops spending once the
// batch is full, so that later batches are chosen with later results. It doesn't begin a split that
// the budget couldn't finish.
fn refine(edit campaign: Campaign, samples: Samples, room: Int, edit wanted: Set<Point>) {
  var candidates = Heap<Candidate>()
  for region in 0..campaign.mesh.regions.size {
    consider(edit candidates, campaign, samples, region)
  }

  while candidates.pop(comes_first) is some(Candidate { split, .. }) {
    (lower, upper) = campaign.mesh.regions[split.region].halves(split.axis)
    needed = Set.of(unrequested_points(lower, samples) + unrequested_points(upper, samples))
    extra = needed.difference(wanted)
    can_pay = wanted.size < room and wanted.size + extra.size <= campaign.ledger.budget_left()
    if extra.size > 0 and not can_pay { continue }

    wanted.add_all(extra)
    campaign.mesh.split(split)
    consider(edit candidates, campaign, samples, split.region)
    consider(edit candidates, campaign, samples, campaign.mesh.regions.size - 1)
  }
}
