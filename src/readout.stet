// The CSV that `estimate` and `crossings` print.
import csv
import ./atlas { Answer, Atlas }
import ./campaign { Campaign }
import ./crossings
import ./ledger { Ozone }
import ./queries { Queries }
import ./space
import ./tables

pub fn estimates(campaign: Campaign, asked: Queries, use_nearest: Bool) -> Text {
  proved require campaign.is_whole()

  atlas = Atlas(campaign, use_nearest)
  var writer = csv.Writer.for_programs(',', line_ending: :lf)
  writer.write_row(asked.header + ["estimate", "basis", "region"])
  for row in asked.rows {
    answer = answer_at(campaign, atlas, row.values)
    writer.write_row(row.cells + estimate_cells(answer) + [region_cell(answer)])
  }

  writer.take_text()
}

pub fn level_crossings(campaign: Campaign, level: Ozone) -> Text {
  proved require campaign.is_whole()

  atlas = Atlas(campaign)
  var writer = csv.Writer.for_programs(',', line_ending: :lf)
  writer.write_row(tables.axis_names(campaign) + ["along", "from", "to", "region"])
  for crossing in crossings.find(campaign.mesh.regions, atlas.evidence, level) {
    conditions = crossing.conditions(campaign.space)
    for condition in conditions { writer.write_cell(condition) }
    writer.write_cell(campaign.space.axes[crossing.along].name)
    writer.write_cell(campaign.space.conditions(crossing.from)[crossing.along])
    writer.write_cell(campaign.space.conditions(crossing.to)[crossing.along])

    // The status is that of the conditions as they're printed, which may be rounded onto a border.
    values = conditions.map(text => text.to_float() else panic("a condition is a number"))
    writer.write_cell(region_cell(answer_at(campaign, atlas, values)))
    writer.end_row()
  }

  writer.take_text()
}

// There's no answer outside the axes' ranges.
fn answer_at(campaign: Campaign, atlas: Atlas, values: [F64]) -> Answer? {
  atlas.look_up(try campaign.space.locate(values))
}

fn estimate_cells(answer: Answer?) -> List<Text> {
  match answer?.estimate {
    some(:simulated(ozone)) => ["{ozone}", "simulated"]
    some(:interpolated(ozone)) => [space.write_number(ozone), "interpolated"]
    some(:nearest(ozone)) => ["{ozone}", "nearest"]
    some(:unknown) | none => ["", "none"]
  }
}

fn region_cell(answer: Answer?) -> Text {
  if answer is some(found) { found.status.name } else { "outside" }
}
