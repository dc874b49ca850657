// The CSV files that the lab reads.
import csv
import ./campaign { Campaign }
import ./ledger { Job }
import ./results

fn axis_names(campaign: Campaign) -> List<Text> { campaign.space.axes.map(axis => axis.name) }

fn retried_job(campaign: Campaign, job: Job) -> Text {
  if job.retry_of is some(original) { results.job_name(campaign, original) } else { "" }
}

// The column that may be empty comes last, where a shell's `read` can't lose it.
pub fn job_list(campaign: Campaign, batch: Size) -> Text {
  var writer = csv.Writer.for_programs(',', line_ending: :lf)
  writer.write_row(["job"] + axis_names(campaign) + ["result_file", "retry_of"])
  for position, job in campaign.ledger.jobs {
    if job.batch != batch { continue }
    writer.write_cell(results.job_name(campaign, position))
    for value in campaign.space.conditions(job.point) { writer.write_cell(value) }
    writer.write_cell("results/{results.file_name(campaign, position)}")
    writer.write_cell(retried_job(campaign, job))
    writer.end_row()
  }

  writer.take_text()
}
