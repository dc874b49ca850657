import ./lab { answer_waiting, next_points, run_to_end, small_campaign }
import ./ledger { Outcome }
import ./patch { Patch }
import ./saved
import ./verdict { Status }

fn statuses(campaign: Campaign) -> Set<Status> { Set.of(campaign.survey().map(it => it.status)) }

// A small bend on the left of the map, and a large one on the right.
fn two_bends(x: F64, _y: F64, _z: F64) -> Outcome {
  :finished(2.0 * (x - 3.0).abs() + 20.0 * (x - 13.0).abs())
}

test "the coarse grid goes out a batch at a time, and is enough for a plane" {
  var campaign = small_campaign(batch_size: 20)
  expect next_points(edit campaign).size == 20
  expect next_points(edit campaign) == []
  answer_waiting(edit campaign, (x, y, _) => :finished(x + y))
  run_to_end(edit campaign, (x, y, _) => :finished(x + y))
  expect campaign.ledger.jobs.size == 25
  expect statuses(campaign) == Set.of([Status.settled])
}

test "the budget has to cover the coarse grid" {
  expect small_campaign(budget: 24) fails _
  expect small_campaign(budget: 25).ledger.budget == 25
}

test "the sharpest change gets the last of the budget, in whole splits" {
  var campaign = small_campaign(budget: 25 + 6 + 3)
  run_to_end(edit campaign, two_bends)
  expect campaign.ledger.jobs[25..].map(job => job.point)
    == [[10, 0, 0], [10, 4, 0], [10, 8, 0], [14, 0, 0], [14, 4, 0], [14, 8, 0]]
  expect statuses(campaign).has(:rough)
}

test "a threshold is followed down to the finest step, and only across it" {
  var campaign = small_campaign(threshold: 4.5)
  run_to_end(edit campaign, (x, _, _) => :finished(x))
  expect Set.of(campaign.ledger.jobs.map(job => job.point[0]))
    == Set.of([0, 2, 4, 5, 6, 7, 8, 12, 16])
  expect campaign.ledger.jobs.size == 9 * 5
  expect statuses(campaign) == Set.of([Status.settled])
}

test "a lost job is retried until its attempts are used" {
  var campaign = small_campaign()
  run_to_end(edit campaign, (x, y, _) => if x + y == 0.0 { :lost } else { :finished(1.0) })
  expect campaign.ledger.jobs[25..].map(job => job.retry_of) == [some(0), some(25)]
  expect statuses(campaign) == Set.of([Status.settled, Status.lost])
  expect next_points(edit campaign, retry_failed: true) == [[0, 0, 0]]
}

test "a failure is retried only on request" {
  var campaign = small_campaign()
  run_to_end(edit campaign, (x, y, _) => if x + y == 0.0 { :failed("") } else { :finished(90.0) })
  expect campaign.ledger.jobs.size == 25
  expect statuses(campaign) == Set.of([Status.settled, Status.failed])
  expect next_points(edit campaign, retry_failed: true) == [[0, 0, 0]]
}

test "a retry goes ahead of new points" {
  var campaign = small_campaign(batch_size: 2)
  first = next_points(edit campaign)
  campaign.ledger.record(1, :lost)
  expect next_points(edit campaign) == [first[1]]
}

test "a late result chooses splits while its retry is out" {
  var campaign = small_campaign()
  _ = next_points(edit campaign)
  answer_waiting(edit campaign, (x, y, _) => if x == 4.0 and y == 0.0 {
    :lost
  } else {
    :finished(1.0)
  })

  expect next_points(edit campaign) == [[4, 0, 0]]
  campaign.ledger.record(5, :finished(50.0))
  expect Set.of(next_points(edit campaign)).has_all(Set.of([[2, 0, 0], [6, 0, 0]]))
}

fn ridge(x: F64, y: F64, z: F64) -> F64 {
  80.0 * (-((x - 0.5 * y - 0.2 * z - 3.0) / 9.0).powi(2)).exp()
}

test "a finished map predicts the points that were never run" {
  var campaign = small_campaign(budget: 5000, batch_size: 40, axis_count: each(2, 3))
  run_to_end(edit campaign, (x, y, z) => :finished(ridge(x, y, z)))
  samples = campaign.ledger.samples().by_point
  expect statuses(campaign) == Set.of([Status.settled])
  expect samples.size < Int(17).pow(campaign.space.axes.size) * 2 / 3
  for region in campaign.mesh.regions {
    for x in region.low[0]..=region.high[0] {
      for y in region.low[1]..=region.high[1] {
        point: Point = [x, y, region.low[2]]
        at = [F64(x), F64(y), F64(point[2])]
        estimate = Patch.of(region.own_box_around(point), samples)?.at(at)
        expect estimate is some(ozone) and ozone.is_near(ridge(at[0], at[1], at[2]), 1.0)
      }
    }
  }
}

type Event =
  | plan(retry_failed: Bool)
  | answer(job: u8, Outcome)
  | answer_all(seed: u8)
  | add_budget(u8)
  | set_tolerance(verdict.Tolerance)

// Rough results, with a few of each kind of gap.
fn erratic(seed: u8, x: F64, y: F64, z: F64) -> Outcome {
  match (Int(seed) + (x * x * 7.0 + y * 13.0 + z * y).to_int_clamped()) % 23 {
    0 => :lost
    1 => :failed("")
    2 => :waiting
    else => :finished(if x + y > F64(seed % 32) { 90.0 } else { x })
  }
}

test "whatever happens, the rules hold" (events: List<Event>, is_3d: Bool, spare: u8, slots: u8) {
  var campaign = small_campaign(27 + Int(spare), Int(slots) + 1, 70.0, if is_3d { 3 } else { 2 }, 3)
  for event in events {
    match event {
      :plan(retry_failed) => expect_fair_batch(edit campaign, retry_failed)
      :answer(job, outcome) => if job < campaign.ledger.jobs.size {
        campaign.ledger.record(job, outcome)
      }
      :answer_all(seed) => {
        answer_waiting(edit campaign, (x, y, z) => erratic(seed, x, y, z))
        expect_fair_batch(edit campaign, false)
      }
      :add_budget(more) => expect campaign.ledger.set_budget(campaign.ledger.budget + more % 20)
      :set_tolerance(tolerance) => campaign.policy.goal.tolerance = tolerance
    }
  }

  // Loading refuses what breaks a rule, but never a campaign that could really come about.
  expect saved.decode(saved.encode(campaign)) == campaign

  jobs = campaign.ledger.jobs
  expect jobs.size <= campaign.ledger.budget
  expect jobs.count(job => job.retry_of is none) == Set.of(jobs.map(job => job.point)).size
  finished = Set.of(jobs.filter(job => job.outcome is :finished(_)).map(job => job.point))
  for entry in campaign.survey() {
    if entry.status is :settled {
      expect entry.region.sample_points().all(point => finished.has(point))
      expect jobs.all(job => finished.has(job.point) or not entry.region.contains(job.point))
    }
  }
}

fn expect_fair_batch(edit campaign: Campaign, retry_failed: Bool) {
  before = copy campaign.ledger.jobs
  points = next_points(edit campaign, retry_failed)
  expect points.is_empty() or campaign.ledger.waiting_count() <= campaign.policy.batch_size
  expect not before.any(job => job.outcome is :finished(_) and points.has(job.point))

  // A batch with room to spare leaves out no point that a region lacks, and no retry that's due.
  if campaign.ledger.waiting_count() < campaign.policy.batch_size
      and campaign.ledger.budget_left() > 0 {
    histories = campaign.ledger.jobs.group_by(job => job.point)
    for region in campaign.mesh.regions {
      expect region.sample_points().all(point => histories.has(point))
    }

    for _, jobs in histories {
      if jobs.all(job => job.outcome is :lost | :failed(_)) {
        expect not retry_failed
        expect jobs.last()?.outcome is some(:failed(_)) or jobs.size >= campaign.policy.attempts
      }
    }
  }

  // Asking again, with no news, changes nothing.
  mesh = copy campaign.mesh
  expect next_points(edit campaign, retry_failed) == []
  expect campaign.mesh.splits == mesh.splits
}
