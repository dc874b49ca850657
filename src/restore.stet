// Takes back the jobs that runs.csv lists and the record lacks, as it does when it's a backup, and
// the regions that regions.csv lists.
import csv
import time
import ./campaign { Campaign }
import ./grid { Mesh, Region }
import ./ledger { Job, Ledger, Outcome, Ozone }
import ./results
import ./space { Space }
import ./tables

// A row that's damaged has no cells.
pub data Row { line: Size, cells: List<Text> }

// The rows of runs.csv. Damaged ones count too, since each may have been a job.
pub data Runs { header: List<Text> = [], rows: List<Row> = [] }

pub fn parse(contents: [u8]) -> Runs {
  // What follows the last newline may have been cut short.
  var is_intact = contents.split('\n').map(line => line.utf8() is not none)
  is_intact[is_intact.size - 1] = false

  text = contents.utf8_lossy()
  var reader = csv.reader(text, ','), rows = List<Row>()
  {
    while reader.next() {
      cells: List<Text> = if is_intact[reader.line - 1] { reader.row } else { [] }
      rows.push(Row { line: reader.line, cells })
    }
  } catch _ {
    // There's no telling where a row ends from here on, so each line counts as one.
    for line in text.lines()[reader.line - 1..] {
      for piece in line.split('\r') {
        if not piece.is_empty() { rows.push(Row { line: reader.line, cells: [] }) }
      }
    }
  }

  // A job's name begins with a digit, so a missing header doesn't hide a job.
  if rows.is_empty() or rows[0].cells.first()?.get(0) is some('0'..='9') { return Runs { rows } }
  header = rows.remove(0).cells
  Runs { header, rows }
}

pub table Flaw | description: LogLine {
  unreadable   | "can't be read exactly"
  impossible   | "couldn't have followed from the record"
}

pub data BadLine { line: Size, flaw: Flaw }

BadLine is Shown {
  fn text(self) -> LogLine { "line {@line} {@flaw.description}" }
}

spec fn is_listed_as(job: Job, space: Space, cells: [Text]) -> Bool {
  status = 1 + space.axes.size
  cells.size == status + 6
    and space.find_point(cells[1..status]) == job.point
    and (job.outcome is not :finished(ozone)
      or (cells[status] == "finished" and cells[status + 1].to_float() == ozone))
}

// If `runs` lists more jobs than the campaign has, they replace its own. Returns how many it
// lacked.
pub fn take_back(edit campaign: Campaign, runs: Runs) -> Int {
  claim identical(campaign, Campaign { ..old campaign, ledger: campaign.ledger })
  claim if runs.rows.size <= old campaign.ledger.jobs.size { succeeds }
  claim if fails or result == 0 { identical(campaign, old campaign) }

  // Every row counts toward the budget, which rises no further than it has to.
  claim if succeeds {
    campaign.ledger.jobs.size == max(old campaign.ledger.jobs.size, runs.rows.size)
      and campaign.ledger.budget == max(old campaign.ledger.budget, runs.rows.size)
      and result == campaign.ledger.jobs.size - old campaign.ledger.jobs.size
  }

  // None of the record's own jobs is forgotten.
  claim every position, job in old campaign.ledger.jobs {
    campaign.ledger.jobs.get(position) is some(kept)
      and (kept.point, kept.batch, kept.retry_of) == (job.point, job.batch, job.retry_of)
  }

  // Each job is at its row's conditions, and has no number but its row's.
  claim if succeeds and result > 0 {
    every position, job in campaign.ledger.jobs {
      is_listed_as(job, campaign.space, runs.rows[position].cells)
    }
  }

  lacked = runs.rows.size - campaign.ledger.jobs.size
  if lacked <= 0 { return 0 }
  if runs.header != tables.runs_header(campaign) { fail BadLine { line: 1, flaw: :unreadable } }

  var restored = Campaign {
    ..campaign,
    ledger: Ledger(max(campaign.ledger.budget, runs.rows.size)),
  }

  for position, row in runs.rows {
    line = row.line
    job = read_job(restored, row.cells) else fail BadLine { line, flaw: :unreadable }
    if not agrees_with(campaign.ledger, position, job) or not is_in_turn(restored.ledger, job) {
      fail BadLine { line, flaw: :impossible }
    }

    if not restored.ledger.add_past_job(job) { fail BadLine { line, flaw: :impossible } }

    // This checks the names, and that reading rounded nothing and left nothing out.
    if tables.runs_row(restored, position) != row.cells { fail BadLine { line, flaw: :unreadable } }
  }

  campaign.ledger = restored.ledger
  lacked
}

// A recorded job can since have had a new outcome, or a new time if its list was held back. A batch
// is recorded whole, so any other job is in a later one.
fn agrees_with(record: Ledger, position: Size, job: Job) -> Bool {
  known = record.jobs.get(position) else return job.batch > record.batch_count()
  job.point == known.point and job.batch == known.batch and job.retry_of == known.retry_of
}

// Batches count from 1, and a retry is in a later one than its original, which can't have gone back
// to waiting. The ledger's rules don't rest on this, so the record isn't held to it. runs.csv is,
// since people open it and may mend it by hand, and its rows are about to replace the record's.
fn is_in_turn(earlier: Ledger, job: Job) -> Bool {
  if job.batch == 0 { return false }
  original = earlier.jobs[job.retry_of else return true]
  original.batch != job.batch and original.outcome is not :waiting
}

// The campaign has the jobs of the rows above this one.
fn read_job(campaign: Campaign, cells: [Text]) -> Job? {
  claim if result is some(job) { is_listed_as(job, campaign.space, cells) }

  run = try tables.split_runs_row(cells, campaign.space.axes.size)
  Job {
    point: try campaign.space.find_point(run.conditions),
    batch: try Size.of(try run.batch.to_int()),
    issued_at: try time.parse(run.issued_at),
    retry_of: results.find_job_named(campaign, run.retry_of),
    outcome: try read_outcome(run.status, run.ozone, run.note),
  }
}

fn read_outcome(status: Str, ozone: Str, note: Str) -> Outcome? {
  match status {
    "waiting" => :waiting
    "finished" => :finished(try Ozone.of(try ozone.to_float()))
    "failed" => :failed(note)
    "lost" => :lost
    else => none
  }
}

// Replaces the campaign's regions with those in regions.csv. Returns false if they can't be read,
// or aren't a whole map that splits could make.
pub fn take_back_regions(edit campaign: Campaign, contents: [u8]) -> Bool {
  claim identical(campaign, Campaign { ..old campaign, mesh: campaign.mesh })
  claim if not result { identical(campaign, old campaign) }
  claim if result { campaign.is_whole() }
  claim if result {
    read_regions(old campaign, contents) is some(listed)
      and grid.are_same_regions(campaign.mesh.regions, listed)
  }

  listed = read_regions(campaign, contents) else return false

  // The backup's own splits are set aside, since an earlier restore may have led to other ones.
  campaign.mesh = Mesh(campaign.space.coarse_regions()).split_into(listed) else return false
  true
}

fn read_regions(campaign: Campaign, contents: [u8]) -> List<Region>? {
  rows = csv.rows(try contents.utf8(), ',') catch _ { return none }
  if rows.is_empty() or rows[0] != tables.regions_header(campaign) { return none }

  var regions = List<Region>()
  for cells in rows[1..] { regions.push(try read_region(campaign.space, cells)) }
  regions
}

// The first cell is the status, which is worked out afresh.
fn read_region(space: Space, cells: [Text]) -> Region? {
  count = space.axes.size
  if cells.size != 1 + 2 * count { return none }
  low = try space.find_point(List.filled_by(count, axis => cells[1 + 2 * axis]))
  high = try space.find_point(List.filled_by(count, axis => cells[2 + 2 * axis]))
  if low[0] > high[0] or low[1] > high[1] or low[2] > high[2] { return none }
  Region { low, high }
}
