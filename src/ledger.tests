const here: Point = [0, 0, 0]
const there: Point = [4, 0, 0]

fn Ledger.request(edit self, point: Point) { @issue(point, 1, Moment.epoch()) }

test "a point is requested again only after a loss or a failure, as a retry" {
  var ledger = Ledger(10)
  ledger.request(here)
  expect ledger.request(here) fails :already_requested
  ledger.record(0, each(:lost, :failed("diverged")))
  ledger.request(here)
  expect ledger.jobs.map(job => job.retry_of) == [none, some(0)]
  expect ledger.attempts(1) == 2
  ledger.record(1, :finished(40.0))
  expect ledger.request(here) fails :already_requested
}

test "retries count toward the budget, which can't drop below what's spent" {
  var ledger = Ledger(2)
  ledger.request(here)
  ledger.record(0, :lost)
  ledger.request(here)
  expect ledger.request(there) fails :over_budget
  expect not ledger.set_budget(1)
  expect ledger.set_budget(3)
  ledger.request(there)
  expect ledger.budget_left() == 0
}

test "a late result counts, unless the retry finishes too" {
  var ledger = Ledger(10)
  ledger.request(here)
  ledger.record(0, :lost)
  ledger.request(here)
  expect ledger.samples().at(here) == some(:waiting)
  ledger.record(0, :finished(40.0))
  ledger.record(1, each(:waiting, :lost, :failed("diverged")))
  expect ledger.samples().at(here) == some(:finished(40.0))
  ledger.record(1, :finished(41.0))
  expect ledger.samples().at(here) == some(:finished(41.0))
}

test "of two late results, the later job's counts" {
  var ledger = Ledger(10)
  for position in 0..3 {
    ledger.request(here)
    ledger.record(position, :lost)
  }

  ledger.record(1, :finished(41.0))
  ledger.record(0, :finished(40.0))
  expect ledger.samples().at(here) == some(:finished(41.0))
}
