// Where a campaign stands, in words for the terminal.
import ./campaign { Campaign, Surveyed }
import ./planner
import ./verdict { Goal, Status }

pub fn describe_settings(campaign: Campaign) -> Text {
  policy = campaign.policy
  hours = (policy.lost_after.float_seconds() / 3600.0).round_to(4)
  "Settings: budget {campaign.ledger.budget}, {describe_goal(policy.goal)}, "
    + "batch {policy.batch_size}, lost after {hours}h, attempts {policy.attempts}"
}

pub fn describe_goal(goal: Goal) -> Text {
  threshold = if goal.threshold is some(level) { "threshold {level}" } else { "no threshold" }
  "tolerance {goal.tolerance}, {threshold}"
}

pub fn describe(
  campaign: Campaign,
  survey: [Surveyed],
  now: Moment,
  is_list_held_back: Bool = false,
) -> Text {
  proved require campaign.is_whole()

  var lines: List<Text> = [describe_jobs(campaign), "Regions:"]
  for status in Status.all {
    count = survey.count(entry => entry.status == status)
    if count > 0 {
      share = share_of_map(campaign, survey, status)
      lines.push("{count.text().pad_start(7)}  {status.label}, {share} of the map")
    }
  }

  if is_list_held_back {
    lines.push("A job list is held back. Run `nextruns next` now.")
  } else {
    lines.append(advice(campaign, survey, now))
  }

  lines.join("\n")
}

pub fn describe_jobs(campaign: Campaign) -> Text {
  jobs = campaign.ledger.jobs
  finished = jobs.count(job => job.outcome is :finished(_))
  failed = jobs.count(job => job.outcome is :failed(_))
  lost = jobs.count(job => job.outcome is :lost)
  "Jobs: {jobs.size} issued of a budget of {campaign.ledger.budget} ({finished} finished, "
    + "{campaign.ledger.waiting_count()} waiting, {failed} failed, {lost} lost)"
}

// A percentage of the area or volume, which is never rounded to all or nothing.
pub fn share_of_map(campaign: Campaign, survey: [Surveyed], status: Status) -> Text {
  entries = survey.filter(entry => entry.status == status)
  if entries.size == survey.size { return "100%" }
  if entries.is_empty() { return "0%" }

  var percent = 0.0
  for entry in entries {
    var part = 100.0
    for axis in 0..campaign.space.axes.size {
      part *= F64(entry.region.width(axis)) / F64(campaign.space.steps)
    }

    percent += part
  }

  if percent < 0.1 { "<0.1%" } else if percent > 99.9 { ">99.9%" } else { "{percent.to_fixed(1)}%" }
}

fn needs_more_points(survey: [Surveyed]) -> Bool {
  survey.any(entry => entry.status is :rough | :crossing | :unsampled)
}

fn advice(campaign: Campaign, survey: [Surveyed], now: Moment) -> List<Text> {
  proved require campaign.is_whole()

  statuses = Set.of(survey.map(entry => entry.status))
  if statuses == Set.of([Status.settled]) { return ["Every region is settled."] }

  var trial = copy campaign
  ready = planner.issue_batch(edit trial, now)
  if ready > 0 {
    return ["`nextruns next` would issue {ready.with_noun("job", "jobs")} now."]
  }

  if campaign.ledger.waiting_count() > 0 {
    return ["Run `nextruns next` again when more results have arrived."]
  }

  // A backup that was restored with regions.csv missing or bad lacks the later splits, and yet has
  // their results.
  if trial.mesh.splits.size > campaign.mesh.splits.size and not needs_more_points(trial.survey()) {
    return ["`nextruns next` would split regions whose results are already in."]
  }

  var lines = List<Text>()
  needs_retry = statuses.has(:failed) or statuses.has(:lost)
  if needs_more_points(survey) or (needs_retry and campaign.ledger.budget_left() == 0) {
    lines.push("The budget can't pay for what's left. `nextruns set --budget N` raises it.")
  }

  if needs_retry {
    lines.push("`nextruns next --retry-failed` retries the blocking points.")
  }

  if statuses.has(:too_sharp) { lines.push("More runs wouldn't settle what's too sharp.") }
  lines
}
