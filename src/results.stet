// Takes the lab's result files into the ledger, and notices the jobs that never answered.
import codec
import sha256
import ./campaign { Campaign, Policy }
import ./ledger { Job, Outcome, Ozone }

// A job's number, and a digest of its conditions. The digest keeps a file from another campaign, or
// from before a backup was restored, from being taken for the result at a different point.
pub fn job_name(campaign: Campaign, position: Size) -> Text {
  var described = ""
  for index, value in campaign.space.conditions(campaign.ledger.jobs[position].point) {
    described.add("{campaign.space.axes[index].name}={value}\n")
  }

  "{(position + 1).zero_pad(4)}-{codec.hex(sha256.sha256(described)[..3])}"
}

const file_extension = ".txt"

pub fn file_name(campaign: Campaign, position: Size) -> Text {
  "{job_name(campaign, position)}{file_extension}"
}

// The position of the job that has this name.
pub fn find_job_named(campaign: Campaign, name: Str) -> Size? {
  claim if result is some(position) {
    position < campaign.ledger.jobs.size and name == job_name(campaign, position)
  }

  number = try name.cut('-').0.to_int()
  if not (1 <= number <= campaign.ledger.jobs.size) { return none }
  if job_name(campaign, number - 1) == name { number - 1 } else { none }
}

// The position of the job whose result belongs in a file of this name.
pub fn find_job_of_file(campaign: Campaign, name: Str) -> Size? {
  claim if result is some(position) {
    position < campaign.ledger.jobs.size and name == file_name(campaign, position)
  }

  find_job_named(campaign, try name.strip_suffix(file_extension))
}

// `nothing` is for a file that's missing or empty, as a shell leaves it while the job runs.
pub type Reading = nothing | reported(Outcome) | unreadable(Text)

// A result is one line: a number, `failed` with an optional reason, or `lost`.
pub fn parse(contents: [u8]) -> Reading {
  // A file that may be cut short reports nothing, and no file can put a job back to waiting.
  claim if result is :reported(outcome) { contents.ends_with("\n") and outcome is not :waiting }

  line = contents.trim().utf8_lossy()
  if line.is_empty() { return :nothing }

  // Without this, a copy of 41.7 that's still under way could be read as 4.
  if not contents.ends_with("\n") {
    return :unreadable("it doesn't end with a newline, so it may be cut short")
  }

  word = line.lower_ascii()
  if word == "lost" { return :reported(:lost) }

  // The note keeps its first word, so that a spreadsheet can't take it for a formula. A log may
  // follow it in the file.
  if word.starts_with("failed") { return :reported(:failed(line.cut('\n').0.trim())) }
  if word.trim_chars(signs) is "nan" | "inf" | "infinity" {
    return :reported(:failed("the result was {line}"))
  }

  // Fortran writes an exponent with a D.
  if word.replace("d", "e").to_float() is some(number) and Ozone.of(number) is some(ozone) {
    return :reported(:finished(ozone))
  }

  :unreadable("it isn't one number, `failed` or `lost`")
}

const signs = ascii_set("+-")

// What's known of a job, after a look at its file. A file that says something overrides the record,
// so that a result can come late or be corrected.
fn updated(recorded: Outcome, reading: Reading, is_overdue: Bool) -> Outcome {
  // Silence or a damaged file never makes a result, and never erases one.
  claim if reading is not :reported(_) {
    if recorded is :waiting { result is :waiting | :lost } else { identical(result, recorded) }
  }

  claim if reading is :reported(outcome) { identical(result, outcome) }

  match reading {
    :reported(outcome) => outcome
    :nothing if recorded is :waiting and is_overdue => :lost

    // A job that wrote something did run, so a retry would only spend the budget on the same file.
    :nothing | :unreadable(_) => recorded
  }
}

spec fn is_past_deadline(job: Job, policy: Policy, now: Moment) -> Bool {
  now.micros() >= job.issued_at.micros() + policy.lost_after.micros()
}

// `readings` has the files that were found, by their jobs' positions. Returns how many jobs
// changed.
pub fn take_in(edit campaign: Campaign, readings: Map<Size, Reading>, now: Moment) -> Int {
  // Only outcomes change.
  claim identical(campaign, Campaign { ..old campaign, ledger: campaign.ledger })
  claim campaign.ledger.budget == old campaign.ledger.budget
  claim campaign.ledger.jobs.size == old campaign.ledger.jobs.size
  claim every position, job in old campaign.ledger.jobs {
    identical(Job { ..campaign.ledger.jobs[position], outcome: job.outcome }, job)
  }

  // A job gets what its own file reports. Otherwise it keeps its outcome, unless it has been silent
  // until its deadline, and is lost.
  claim every position, job in old campaign.ledger.jobs {
    campaign.ledger.jobs[position].outcome == match readings.get(position) {
      some(:reported(outcome)) => outcome
      none | some(:nothing)
        if job.outcome is :waiting and is_past_deadline(job, campaign.policy, now) => :lost
      else => job.outcome
    }
  }

  var changed = 0
  for position in 0..campaign.ledger.jobs.size {
    job = campaign.ledger.jobs[position]
    is_overdue = now - job.issued_at >= campaign.policy.lost_after
    outcome = updated(job.outcome, readings.get(position) else :nothing, is_overdue)
    if outcome != job.outcome {
      campaign.ledger.record(position, outcome)
      changed += 1
    }
  }

  changed
}
