// The CSV that `estimate` prints.
import csv
import ./atlas { Answer, Atlas }
import ./campaign { Campaign }
import ./queries { Queries }
import ./space

pub fn estimates(campaign: Campaign, asked: Queries) -> Text {
  proved require campaign.is_whole()

  atlas = Atlas(campaign)
  var writer = csv.Writer.for_programs(',', line_ending: :lf)
  writer.write_row(asked.header + ["estimate", "basis", "region"])
  for row in asked.rows {
    answer = campaign.space.locate(row.values).map(place => atlas.look_up(place))
    writer.write_row(row.cells + estimate_cells(answer) + [region_cell(answer)])
  }

  writer.take_text()
}

// There's no answer outside the axes' ranges.
fn estimate_cells(answer: Answer?) -> List<Text> {
  match answer?.estimate {
    some(:simulated(ozone)) => ["{ozone}", "simulated"]
    some(:interpolated(ozone)) => [space.write_number(ozone), "interpolated"]
    some(:unknown) | none => ["", "none"]
  }
}

fn region_cell(answer: Answer?) -> Text {
  if answer is some(found) { found.status.name } else { "outside" }
}
