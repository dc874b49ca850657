import random
import ./grid { Split }
import ./lab { answer_waiting, draw_campaign, next_points, small_campaign }
import ./saved

const golden_record: [u8] = embed "golden/campaign.json"
const golden_runs: [u8] = embed "golden/runs.csv"
const golden_regions: [u8] = embed "golden/regions.csv"

test "an earlier build's runs.csv brings back all of its jobs" {
  original = saved.decode(golden_record)
  var campaign = Campaign(original.space, original.policy, original.ledger.budget)
  expect take_back(edit campaign, parse(golden_runs)) == 5
  expect campaign.ledger == original.ledger
}

// Its 9 jobs are waiting, and its budget is spent.
fn backup() -> Campaign {
  var campaign = small_campaign(budget: 9, threshold: 0.5, coarse_points: 3)
  _ = next_points(edit campaign)
  campaign
}

// The backup's campaign with 16 jobs. The 10th retries the first, which has since finished.
fn latest() -> Campaign {
  var campaign = backup()
  campaign.set_budget(20)
  campaign.policy.attempts = 7
  campaign.ledger.set_issue_time(1, Moment.epoch() + 1us)
  answer_waiting(edit campaign, (x, _, _) => :finished(x / 3.0))
  campaign.ledger.record(0, :lost)
  campaign.ledger.record(4, :failed("failed: \"stiff\", no step"))
  expect next_points(edit campaign).size == 7
  campaign.ledger.record(0, :finished(0.1))
  campaign
}

test "jobs come back as they were, to the backup's settings" (outcome: Outcome) {
  var campaign = backup(), original = latest()
  original.ledger.record(12, outcome)
  expect take_back(edit campaign, parse(tables.runs(original))) == 7
  original.set_budget(16)
  expect campaign == Campaign { ..backup(), ledger: original.ledger }
}

test "a byte-order mark, CR LF and blank lines change no job" {
  text = tables.runs(latest())
  expect parse("\u{feff}{text.replace("\n", "\r\n")}\r\n") == parse(text)
}

fn edited(line: Int, before: Str, after: Str) -> Runs {
  var lines = tables.runs(latest()).lines().map(text => "{text}\n")
  expect lines[line - 1].contains(before)
  lines[line - 1] = lines[line - 1].replace(before, after)
  parse(lines.join(""))
}

fn refusal(runs: Runs, take campaign: Campaign) -> BadLine? {
  _ = take_back(edit campaign, runs) catch bad { return bad }
  none
}

test "a line that can't be read exactly is refused, but only if it's needed" {
  (line, before, after) = each(
    (1, "x,y", "y,x"),
    (1, "job,x,y,status,ozone,batch,issued_at,retry_of,note\n", ""),
    (2, "0001-", "0002-"),
    (2, "0001-", "0001-f"),
    (2, ",0,0,", ",0,0.5,"),
    (2, ",0,0,", ",0,"),
    (2, "finished", "done"),
    (2, "finished", "failed"),
    (2, ",0.1,", ",,"),
    (2, ",0.1,", ",inf,"),
    (2, ",0.1,", ",1e-999,"),
    (2, ",\n", ",a note\n"),
    (2, ",\n", ",\"\n"),
    (2, ",\n", ",\r"),
    (2, "1Z", "11Z"),
    (17, ",2,1970", ",-2,1970"),
    (17, "\n", ""),
  )

  runs = edited(line, before, after)
  expect refusal(runs, backup()) == BadLine { line, flaw: :unreadable }
  expect runs.rows.size == 16
  expect refusal(runs, latest()) is none
}

test "a job that couldn't have followed from the record is refused" {
  (line, before, after, bad_line) = each(
    (3, ",0,8,", ",0,7,", 3),
    (10, ",1,1970", ",2,1970", 10),
    (11, ",2,1970", ",1,1970", 11),
    (11, ",2,1970", ",3,1970", 11),
    (11, "Z,0001-", "Z,0002-", 11),
    (2, "finished,0.1", "waiting,", 11),
    (12, ",4,0,", ",8,0,", 12),
    (12, ",2,1970", ",3,1970", 13),
  )

  expect refusal(edited(line, before, after), backup())
    == BadLine { line: bad_line, flaw: :impossible }
}

test "runs.csv is refused for three oddities that the record may have" {
  (batch, retry_batch, outcome, line) =
    each((0, 1, Outcome.lost, 2), (1, 1, Outcome.lost, 3), (1, 2, Outcome.waiting, 3))
  var odd = small_campaign()
  odd.ledger.issue([0, 0, 0], batch, Moment.epoch())
  odd.ledger.record(0, :lost)
  odd.ledger.issue([0, 0, 0], retry_batch, Moment.epoch())
  odd.ledger.record(0, outcome)
  expect saved.decode(saved.encode(odd)) == odd
  expect refusal(parse(tables.runs(odd)), small_campaign()) == BadLine { line, flaw: :impossible }
}

// Puts the byte in place of one in runs.csv.
fn expect_refused_or_read(position: Int, byte: u8) {
  var campaign = backup(), contents = tables.runs(latest()).into_bytes()
  index = position % contents.size
  contents[index] = byte
  line = contents[..index].split('\n').count()
  _ = take_back(edit campaign, parse(contents)) catch bad {
    // The damage can leave its own line valid, and spoil the next.
    if bad.line != line {
      above = contents.utf8_lossy().lines()[..line].join("\n") + "\n"
      expect bad.line == line + 1
      expect refusal(parse(above), small_campaign(coarse_points: 3)) is none
    }

    expect campaign == backup()
    return
  }

  expect contents.utf8() is not none
  expect parse(tables.runs(campaign)) == parse(contents)
}

test "a damaged byte is refused at its line, or read as it stands" (position: u16, byte: u8) {
  expect_refused_or_read(position, byte)
}

test "a stray newline can leave a valid line above the bad one" {
  (line, before, after) = each((10, "0009-", "\n009-"), (6, "\"failed:", "\nfailed:"))
  expect refusal(edited(line, before, after), backup())
    == BadLine { line: line + 1, flaw: :unreadable }

  position = tables.runs(latest()).bytes.find_bytes(before) else panic("it was just edited")
  expect_refused_or_read(position, '\n')
}

test "a note that isn't UTF-8 is refused" {
  contents = tables.runs(latest()).bytes.replace("stiff", [0xff])
  expect refusal(parse(contents), backup()) == BadLine { line: 6, flaw: :unreadable }
}

test "an earlier build's regions.csv brings back all of its regions" {
  original = saved.decode(golden_record)
  var campaign = Campaign(original.space, original.policy, original.ledger.budget)
  expect take_back_regions(edit campaign, golden_regions)
  expect Set.of(campaign.mesh.regions) == Set.of(original.mesh.regions)
}

test "regions come back and can be saved, whatever splits the backup had" (seed: u64) {
  var rng = random.new(seed)
  original = draw_campaign(edit rng)
  listed = tables.regions(original, original.survey())
  var campaign = Campaign { ..original, mesh: Mesh(original.space.coarse_regions()) }
  campaign.mesh.split(Split { region: 0, axis: rng.below(2) })
  expect take_back_regions(edit campaign, listed)
  expect tables.regions(campaign, campaign.survey()) == listed
  expect saved.decode(saved.encode(campaign)) == campaign
}

const halves = "status,x_low,x_high,y_low,y_high\nrough,8,16,0,16\nsettled,0,8,0,16\n"

test "statuses, quoting and line endings change no region" {
  text = each(
    halves.replace("rough", "anything"),
    halves.replace("16", "\"16\""),
    "\u{feff}{halves.replace("\n", "\r\n")}\r\n",
    "{halves.trim_end()}",
  )

  var campaign = backup()
  expect take_back_regions(edit campaign, text)
  expect campaign.mesh.splits == [Split { region: 0, axis: 0 }]
}

test "a regions.csv that can't be read exactly changes nothing" {
  (before, after) = each(
    (halves, ""),
    ("status,x_low,x_high,y_low,y_high\n", ""),
    ("x_low,x_high,y_low,y_high", "y_low,y_high,x_low,x_high"),
    ("8,16,0,16", "16,8,0,16"),
    ("8,16,0,16", "8,16,0"),
    ("8,16,0,16", "8,16,0,16,"),
    ("8,16,0,16", "8,17,0,16"),
    ("8", "8.1"),
    ("8", "NaN"),
    ("rough", "\"rough"),
  )

  var campaign = latest()
  expect not take_back_regions(edit campaign, halves.replace(before, after))
  expect campaign == latest()
}
