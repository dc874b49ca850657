// The record of every job that a campaign has issued. Only this module can add to it.
import ./grid { Point }

pub type Ozone = F64 where it.is_finite()

// Only `finished` holds a number, so there's none to mistake a failure for.
pub type Outcome = waiting | finished(Ozone) | failed(Text) | lost

pub fn Outcome.word(self) -> Str {
  match self {
    :waiting => "waiting"
    :finished(_) => "finished"
    :failed(_) => "failed"
    :lost => "lost"
  }
}

// Jobs are known by their positions in the ledger.
pub data Job { point: Point, batch: Size, issued_at: Moment, retry_of: Size?, outcome: Outcome }

// `latest` is the position of each point's most recent job.
pub type Ledger {
  pub readonly budget: Size,
  pub readonly jobs: List<Job>,
  pub readonly latest: Map<Point, Size>,
}
  // Issued jobs never exceed the budget.
  claim @jobs.size <= @budget

  // A point is requested only once, apart from recorded retries.
  claim every later in 0..@jobs.size {
    every earlier in 0..later {
      if @jobs[earlier].point == @jobs[later].point { @jobs[later].retry_of is not none }
    }
  }

  // A retry names an earlier job for the same point.
  claim every position, job in @jobs {
    if job.retry_of is some(original) { original < position and @jobs[original].point == job.point }
  }

  claim every position, job in @jobs { @latest.get(job.point) is some(last) and position <= last }
  claim every point, position in @latest {
    position < @jobs.size and @jobs[position].point == point
  }

pub type Refusal = over_budget | already_requested

pub fn Ledger.new(budget: Size) -> Ledger { Ledger { budget, jobs: [], latest: Map() } }

pub fn Ledger.budget_left(self) -> Size { @budget - @jobs.size }

pub fn Ledger.waiting_count(self) -> Size { @jobs.count(job => job.outcome is :waiting) }

pub fn Ledger.batch_count(self) -> Size { @jobs.last()?.batch else 0 }

// Returns false, and changes nothing, if more jobs than that have been issued.
pub fn Ledger.set_budget(edit self, budget: Size) -> Bool {
  claim result == (budget >= @jobs.size)
  claim @budget == if result { budget } else { old @budget }
  claim identical(@jobs, old @jobs)

  if budget < @jobs.size { return false }
  @budget = budget
  true
}

// A point can be requested if it never has been, or if its latest job is lost or failed.
pub spec fn Ledger.can_request(self, point: Point) -> Bool {
  if @latest.get(point) is some(position) {
    @jobs[position].outcome is :lost | :failed(_)
  } else {
    true
  }
}

// If the point has had a job, the new one is recorded as a retry of its latest.
pub fn Ledger.issue(edit self, point: Point, batch: Size, now: Moment) {
  claim succeeds == (old @jobs.size < @budget and (old self).can_request(point))
  claim @budget == old @budget
  claim if fails { identical(self, old self) }
  claim if succeeds {
    @jobs.size == old @jobs.size + 1
      and identical(@jobs[..old @jobs.size], (old @jobs)[..])
      and @jobs[old @jobs.size].point == point
      and @jobs[old @jobs.size].outcome is :waiting
  }

  // A job that's still out, or that has finished, is never retried.
  claim if succeeds and @jobs[old @jobs.size].retry_of is some(original) {
    @jobs[original].outcome is :lost | :failed(_)
  }

  // Issuing one job of a batch doesn't get in the way of the rest.
  claim every other: Point {
    if other != point { @can_request(other) == (old self).can_request(other) }
  }

  if @jobs.size >= @budget { fail Refusal.over_budget }
  retry_of: Size? = @latest.get(point)
  if retry_of is some(original) and @jobs[original].outcome is :waiting | :finished(_) {
    fail Refusal.already_requested
  }

  @latest[point] = @jobs.size
  @jobs.push(Job { point, batch, issued_at: now, retry_of, outcome: :waiting })
}

// Adds a job that was issued before, as it now stands. Both campaign.json and runs.csv are read
// through this. Returns false, and changes nothing, if the job couldn't have come next. Unlike
// `issue`, it doesn't ask that a retried job be lost or failed, as its result may have come late.
pub fn Ledger.add_past_job(edit self, take job: Job) -> Bool {
  claim @budget == old @budget
  claim if result { identical(@jobs, old @jobs + [old job]) } else { identical(self, old self) }

  if @jobs.size >= @budget or job.retry_of != @latest.get(job.point) { return false }
  if not (0 <= job.batch - @batch_count() <= 1) { return false }

  @latest[job.point] = @jobs.size
  @jobs.push(job)
  true
}

pub fn Ledger.record(edit self, position: Size, take outcome: Outcome) {
  require position < @jobs.size

  // That job gets the outcome, and nothing else changes.
  claim @budget == old @budget and @jobs.size == old @jobs.size
  claim every at, job in old @jobs {
    identical(@jobs[at], if at == position { Job { ..job, outcome: old outcome } } else { job })
  }

  @jobs[position].outcome = outcome
}

pub fn Ledger.set_issue_time(edit self, batch: Size, issued_at: Moment) {
  // That batch's jobs get the time, and nothing else changes.
  claim @budget == old @budget and @jobs.size == old @jobs.size
  claim every at, job in old @jobs {
    identical(@jobs[at], if job.batch == batch { Job { ..job, issued_at } } else { job })
  }

  for position in 0..@jobs.size {
    if @jobs[position].batch == batch { @jobs[position].issued_at = issued_at }
  }
}

// How many jobs have been issued for this job's point, up to and including it.
pub fn Ledger.attempts(self, position: Size) -> Int {
  var count = 1, at = position
  while @jobs[at].retry_of is some(original) {
    count += 1
    at = original
  }

  count
}

// One outcome for each point that has been requested. A point's jobs may disagree, so there are
// three views of it below, each with its own type. They agree on a point's number wherever they
// give one. Code that would be right for any of them takes the bare outcomes.
pub type Outcomes = Map<Point, Outcome>

// For choosing jobs. A point has the result of its latest job that finished, or else its latest
// outcome, which says whether to retry it.
pub data Samples { by_point: Outcomes }

pub fn Samples.at(self, point: Point) -> read Outcome? { @by_point.get(point) }

// For saying what's resolved. A point is waiting while any of its jobs is, even if it has a number,
// since that job's result could replace it. Any other point is as in the samples.
pub data Progress { by_point: Outcomes }

pub fn Progress.at(self, point: Point) -> read Outcome? { @by_point.get(point) }

// For estimates, crossings and the ozone picture. A point with no number is failed if any of its
// jobs is, so that a retry can't hide the failure. Any other point is as in the samples.
pub data Evidence { by_point: Outcomes }

pub fn Evidence.at(self, point: Point) -> read Outcome? { @by_point.get(point) }

// This job finished, and no later one for its point did.
spec fn is_last_result(jobs: [Job], position: Int) -> Bool {
  jobs.get(position) is some(job)
    and job.outcome is :finished(_)
    and every later in position + 1..jobs.size {
      jobs[later].point != job.point or jobs[later].outcome is not :finished(_)
    }
}

// The point has this outcome, or else a number where this outcome has none.
spec fn shows(outcomes: Outcomes, point: Point, latest: Outcome) -> Bool {
  outcomes.get(point) is some(shown)
    and (identical(shown, latest) or (shown is :finished(_) and latest is not :finished(_)))
}

pub fn Ledger.samples(self) -> Samples {
  claim every job in @jobs { result.by_point.has(job.point) }

  // A point only has a number that one of its own jobs finished with.
  claim every point, outcome in result.by_point {
    @jobs.any(job => job.point == point and identical(job.outcome, outcome))
  }

  // No result is hidden by another job for the same point.
  claim every job in @jobs {
    if job.outcome is :finished(_) { result.at(job.point) is some(:finished(_)) }
  }

  // A retry's number replaces a late one, however many jobs the point has had.
  claim every position, job in @jobs {
    if is_last_result(@jobs, position) { shows(result.by_point, job.point, job.outcome) }
  }

  // A point has its latest job's outcome, unless that would hide a number.
  claim every point, position in @latest { shows(result.by_point, point, @jobs[position].outcome) }

  var samples = Outcomes()
  for done, job in @jobs {
    invariant every position in 0..done {
      if is_last_result(@jobs, position) {
        shows(samples, @jobs[position].point, @jobs[position].outcome)
      }
    }

    invariant every point, position in @latest {
      if position < done { shows(samples, point, @jobs[position].outcome) }
    }

    if job.outcome is :finished(_) or samples.get(job.point) is not some(:finished(_)) {
      samples[job.point] = job.outcome
    }
  }

  Samples { by_point: samples }
}

pub fn Ledger.progress(self) -> Progress {
  claim every job in @jobs { result.by_point.has(job.point) }
  claim every job in @jobs {
    if job.outcome is :waiting { result.at(job.point) is some(:waiting) }
  }

  claim every point, outcome in result.by_point {
    @jobs.any(job => job.point == point and identical(job.outcome, outcome))
  }

  // A retry that failed or was lost never hides a result.
  claim every job in @jobs {
    if job.outcome is :finished(_) { result.at(job.point) is some(:finished(_) | :waiting) }
  }

  // Every other point is as it is in the samples.
  claim every point, outcome in result.by_point {
    outcome is :waiting or (@samples().at(point) is some(sample) and identical(outcome, sample))
  }

  claim every point, position in @latest {
    result.at(point) is some(:waiting) or shows(result.by_point, point, @jobs[position].outcome)
  }

  var progress = @samples().by_point
  for job in @jobs {
    if job.outcome is :waiting { progress[job.point] = :waiting }
  }

  Progress { by_point: progress }
}

pub fn Ledger.evidence(self) -> Evidence {
  claim every job in @jobs {
    if job.outcome is :failed(_) { result.at(job.point) is some(:failed(_) | :finished(_)) }
  }

  claim every point, outcome in result.by_point {
    @jobs.any(job => job.point == point and identical(job.outcome, outcome))
  }

  // A failure never hides a result.
  claim every job in @jobs {
    if job.outcome is :finished(_) { result.at(job.point) is some(:finished(_)) }
  }

  // Every other point is as it is in the samples.
  claim every point, outcome in result.by_point {
    outcome is :failed(_) or (@samples().at(point) is some(sample) and identical(outcome, sample))
  }

  var evidence = @samples().by_point
  for job in @jobs {
    if job.outcome is :failed(_) and evidence.get(job.point) is not some(:finished(_)) {
      evidence[job.point] = job.outcome
    }
  }

  Evidence { by_point: evidence }
}
