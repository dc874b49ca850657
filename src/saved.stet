// A campaign as JSON. Reading replays its splits and jobs through the mesh and the ledger, so a
// file that was damaged or edited can't bring in a state that breaks their rules.
import error
import json { Json }
import ./campaign { Campaign, Policy }
import ./grid { Split }
import ./ledger { Job }
import ./space { Axis, Space }

data SavedCampaign {
  axes: List<Axis>,
  coarse_points: Int,
  depth: Int,
  policy: Policy,
  budget: Size,
  splits: List<Split>,
  jobs: List<Job>,
}

SavedCampaign is Json { is_saved = true }

pub fn encode(campaign: Campaign) -> Text {
  saved = SavedCampaign {
    axes: campaign.space.axes,
    coarse_points: campaign.space.coarse_points,
    depth: campaign.space.depth,
    policy: campaign.policy,
    budget: campaign.ledger.budget,
    splits: campaign.mesh.splits,
    jobs: campaign.ledger.jobs,
  }

  json.encode(saved) + "\n"
}

pub fn decode(contents: [u8]) -> Campaign {
  claim if succeeds { result.is_whole() }

  saved = json.decode_saved<SavedCampaign>(contents)
  conditions = Space(saved.axes, saved.coarse_points, saved.depth)
  var campaign = Campaign(conditions, saved.policy, saved.budget)
  for split in saved.splits {
    if not campaign.mesh.allows(split) { fail error.other("it has a split that's impossible") }
    campaign.mesh.split(split)
  }

  for position, job in saved.jobs {
    if not replay(edit campaign, job) {
      fail error.other("job {position + 1} couldn't have been issued")
    }
  }

  for position, job in saved.jobs { campaign.ledger.record(position, job.outcome) }
  campaign
}

// Issues the job again, and marks it lost for now, as it may have been when a later one retried it.
fn replay(edit campaign: Campaign, job: Job) -> Bool {
  position = campaign.ledger.jobs.size
  if not campaign.space.bounds().contains(job.point) { return false }
  if not (0 <= job.batch - campaign.ledger.batch_count() <= 1) { return false }
  campaign.ledger.issue(job.point, job.batch, job.issued_at) catch _ { return false }
  campaign.ledger.record(position, :lost)
  campaign.ledger.jobs[position].retry_of == job.retry_of
}
