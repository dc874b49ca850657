// The CSV files that the lab reads.
import csv
import ./campaign { Campaign, Surveyed }
import ./ledger { Job }
import ./results

pub fn axis_names(campaign: Campaign) -> List<Text> { campaign.space.axes.map(axis => axis.name) }

fn retried_job(campaign: Campaign, job: Job) -> Text {
  if job.retry_of is some(original) { results.job_name(campaign, original) } else { "" }
}

// The column that may be empty comes last, where a shell's `read` can't lose it.
pub fn job_list(campaign: Campaign, batch: Size) -> Text {
  var writer = csv.Writer.for_programs(',', line_ending: :lf)
  writer.write_row(["job"] + axis_names(campaign) + ["result_file", "retry_of"])
  for position, job in campaign.ledger.jobs {
    if job.batch != batch { continue }
    writer.write_cell(results.job_name(campaign, position))
    for value in campaign.space.conditions(job.point) { writer.write_cell(value) }
    writer.write_cell("results/{results.file_name(campaign, position)}")
    writer.write_cell(retried_job(campaign, job))
    writer.end_row()
  }

  writer.take_text()
}

// Every job so far. This is read back after a backup is restored, perhaps by a later build.
pub fn runs(campaign: Campaign) -> Text {
  var writer = csv.Writer.for_programs(',', line_ending: :lf)
  writer.write_row(runs_header(campaign))
  for position in 0..campaign.ledger.jobs.size { writer.write_row(runs_row(campaign, position)) }
  writer.take_text()
}

pub fn runs_header(campaign: Campaign) -> List<Text> {
  ["job"] + axis_names(campaign) + ["status", "ozone", "batch", "issued_at", "retry_of", "note"]
}

// The ozone cell is empty unless the job finished.
pub fn runs_row(campaign: Campaign, position: Size) -> List<Text> {
  job = campaign.ledger.jobs[position]
  var cells: List<Text> = [results.job_name(campaign, position)]
  cells.append(campaign.space.conditions(job.point))
  cells.push(job.outcome.word())
  cells.push(if job.outcome is :finished(ozone) { "{ozone}" } else { "" })
  cells.push("{job.batch}")
  cells.push("{job.issued_at}")
  cells.push(retried_job(campaign, job))
  cells.push(if job.outcome is :failed(reason) { reason } else { "" })
  cells
}

// The cells of a row of runs.csv, by their columns.
pub data RunCells {
  conditions: [Text],
  status: Str,
  ozone: Str,
  batch: Str,
  issued_at: Str,
  retry_of: Str,
  note: Str,
}

// Takes apart what `runs_row` puts together. It's none if the row has too many cells, or too few.
pub fn split_runs_row(cells: [Text], axis_count: Size) -> RunCells? {
  after_conditions = 1 + axis_count
  if cells.size < after_conditions { return none }
  [status, ozone, batch, issued_at, retry_of, note] = cells[after_conditions..] else return none
  conditions = cells[1..after_conditions]
  RunCells { conditions, status, ozone, batch, issued_at, retry_of, note }
}

pub fn regions_header(campaign: Campaign) -> List<Text> {
  ["status"] + axis_names(campaign).flat_map(name => ["{name}_low", "{name}_high"])
}

// Every region's status and bounds, with the unresolved ones first. The bounds are read back along
// with runs.csv.
pub fn regions(campaign: Campaign, survey: [Surveyed]) -> Text {
  var writer = csv.Writer.for_programs(',', line_ending: :lf)
  writer.write_row(regions_header(campaign))
  for entry in survey.sorted_by(entry => (Int(entry.status), entry.region.low)) {
    writer.write_cell(entry.status.name)
    highs = campaign.space.conditions(entry.region.high)
    for index, low in campaign.space.conditions(entry.region.low) {
      writer.write_cell(low)
      writer.write_cell(highs[index])
    }

    writer.end_row()
  }

  writer.take_text()
}
