// Chooses the next batch: first retries, then the points that regions still lack, and then the
// points of new splits, where results change most sharply.
import ./campaign { Campaign, has_result }
import ./grid { Point, Region, Split }
import ./ledger { Ledger, Samples }
import ./verdict

// The point has no number, and none is on its way.
spec fn is_gap(samples: Samples, point: Point) -> Bool {
  samples.at(point) is none | some(:lost | :failed(_))
}

// Adds the batch to the ledger, and returns how many jobs it has. With `retry_failed`, points that
// failed or were given up for lost are requested again too.
pub fn issue_batch(edit campaign: Campaign, now: Moment, retry_failed: Bool = false) -> Int {
  // The ledger accepts every planned job.
  claim Ledger.issue never failed

  // The settings and the jobs that were there are left alone.
  claim identical(campaign, Campaign {
    ..old campaign,
    mesh: campaign.mesh,
    ledger: campaign.ledger,
  })

  claim campaign.ledger.budget == old campaign.ledger.budget
  claim result >= 0 and campaign.ledger.jobs.size == old campaign.ledger.jobs.size + result
  claim every position, job in old campaign.ledger.jobs {
    identical(campaign.ledger.jobs[position], job)
  }

  claim if (old campaign).is_whole() { campaign.is_whole() }

  // No job is spent on a point that has a number.
  claim every position, job in campaign.ledger.jobs {
    if position >= old campaign.ledger.jobs.size {
      not has_result(old campaign.ledger.jobs, job.point)
    }
  }

  samples = campaign.ledger.samples()
  free_slots = max(campaign.policy.batch_size - campaign.ledger.waiting_count(), 0)
  room = min(free_slots, campaign.ledger.budget_left())
  var wanted = Set.of(retries(campaign, samples, retry_failed))
  for region in campaign.mesh.regions {
    invariant every point in wanted { is_gap(samples, point) }

    wanted.extend(unrequested_points(region, samples))
  }

  refine(edit campaign, samples, room, edit wanted)

  points = wanted.keys().first_items(room)
  prove every point in points { is_gap(samples, point) }
  prove every point in points { campaign.ledger.can_request(point) }
  prove every point in points { not has_result(old campaign.ledger.jobs, point) }
  batch = campaign.ledger.batch_count() + 1
  for done, point in points {
    invariant campaign.ledger.jobs.size == old campaign.ledger.jobs.size + done
    invariant every position in old campaign.ledger.jobs.size..campaign.ledger.jobs.size {
      campaign.ledger.jobs[position].point == points[position - old campaign.ledger.jobs.size]
    }

    invariant every later in done..points.size { campaign.ledger.can_request(points[later]) }

    campaign.ledger.issue(point, batch, now) catch refusal {
      panic("the ledger refused a planned job: {refusal}")
    }
  }

  points.size
}

// The points whose latest job should be issued again, oldest first.
fn retries(campaign: Campaign, samples: Samples, retry_failed: Bool) -> List<Point> {
  claim every point in result { is_gap(samples, point) }

  var points = List<Point>()
  for position in campaign.ledger.latest.values().sorted() {
    point = campaign.ledger.jobs[position].point
    is_due = match samples.by_point[point] {
      :lost => retry_failed or campaign.ledger.attempts(position) < campaign.policy.attempts
      :failed(_) => retry_failed
      :waiting | :finished(_) => false
    }

    if is_due { points.push(point) }
  }

  points
}

fn unrequested_points(region: Region, samples: Samples) -> List<Point> {
  claim every point in result { is_gap(samples, point) }

  region.sample_points().filter(point => not samples.by_point.has(point))
}

data Candidate { split: Split, change: F64 }

fn comes_first(a: Candidate, b: Candidate) -> Bool {
  a.change > b.change or (a.change == b.change and a.split.region < b.split.region)
}

fn consider(edit candidates: Heap<Candidate>, campaign: Campaign, samples: Samples, region: Size) {
  reason = verdict.reason_to_split(campaign.mesh.regions[region], samples, campaign.policy.goal)
  if reason is some(finding) {
    split = Split { region, axis: finding.axis }
    candidates.push(Candidate { split, change: finding.change }, comes_first)
  }
}

// Splits regions, sharpest first, and adds their new points to `wanted`. It stops spending once the
// batch is full, so that later batches are chosen with later results. It doesn't begin a split that
// the budget couldn't finish.
fn refine(edit campaign: Campaign, samples: Samples, room: Int, edit wanted: Set<Point>) {
  claim identical(campaign, Campaign { ..old campaign, mesh: campaign.mesh })
  claim if (old campaign).is_whole() { campaign.is_whole() }
  claim every point in wanted { (old wanted).has(point) or is_gap(samples, point) }

  var candidates = Heap<Candidate>()
  for region in 0..campaign.mesh.regions.size {
    consider(edit candidates, campaign, samples, region)
  }

  while candidates.pop(comes_first) is some(Candidate { split, .. }) {
    (lower, upper) = campaign.mesh.regions[split.region].halves(split.axis)
    needed = Set.of(unrequested_points(lower, samples) + unrequested_points(upper, samples))
    extra = needed.difference(wanted)
    can_pay = wanted.size < room and wanted.size + extra.size <= campaign.ledger.budget_left()
    if extra.size > 0 and not can_pay { continue }

    wanted.add_all(extra)
    campaign.mesh.split(split)
    consider(edit candidates, campaign, samples, split.region)
    consider(edit candidates, campaign, samples, campaign.mesh.regions.size - 1)
  }
}
