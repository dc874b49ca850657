import ./lab { answer_waiting, next_points, small_campaign }
import ./ledger { Outcome }
import ./tables

const golden_record: [u8] = embed "golden/campaign.json"
const golden_runs: [u8] = embed "golden/runs.csv"
const golden_regions: [u8] = embed "golden/regions.csv"

// A campaign outlasts a build. Its record knows a region only by its position, and its jobs' names
// are worked out again on each run, so a round trip wouldn't notice if either changed.
test "a record from an earlier build has the same jobs and regions" {
  campaign = decode(golden_record)
  expect tables.runs(campaign) == golden_runs.utf8_lossy()
  expect tables.regions(campaign, campaign.survey()) == golden_regions.utf8_lossy()
}

// It has splits, a retry whose original has since finished, and every outcome.
fn busy_campaign() -> Campaign {
  var campaign = small_campaign(budget: 40, threshold: 0.5, coarse_points: 3)
  _ = next_points(edit campaign)
  answer_waiting(edit campaign, (x, _, _) => :finished(x / 3.0))
  campaign.ledger.record(0, :lost)
  campaign.ledger.record(1, :failed("said \"no\""))
  _ = next_points(edit campaign)
  campaign.ledger.record(0, :finished(0.1))
  campaign.ledger.record(10, :lost)
  campaign
}

test "a campaign reads back as it was" (outcome: Outcome) {
  var campaign = busy_campaign()
  campaign.ledger.record(2, outcome)
  expect campaign.mesh.splits.size > 0
  expect decode(encode(campaign)) == campaign
}

test "a file that breaks a rule is refused" {
  (before, after) = each(
    (`"budget":40`, `"budget":10`),
    (`"retry_of":0,`, ""),
    (`"retry_of":0,`, `"retry_of":1,`),
    (`"point":[16,16,0]`, `"point":[17,16,0]`),
    (`"point":[16,16,0]`, `"point":[16,8,0]`),
    (`"batch":2`, `"batch":7`),
    (`"region":0`, `"region":5`),
    (`"tolerance":1`, `"tolerance":-1`),
    (`"depth"`, `"new_field":1,"depth"`),
  )

  text = encode(busy_campaign())
  expect text.contains(before)
  expect decode(text.replace(before, after)) fails _
}

test "a damaged file is refused or usable" (position: u16, new_byte: u8?) {
  var contents = encode(busy_campaign()).into_bytes()
  index = Int(position) % contents.size
  if new_byte is some(byte) { contents[index] = byte } else { contents.truncate(index) }
  var campaign = decode(contents) catch _ { return }
  _ = next_points(edit campaign)
  _ = campaign.survey()
}
