// A campaign as JSON. Reading replays its splits and jobs through the mesh and the ledger, so a
// file that was damaged or edited can't bring in a state that breaks their rules.
import error
import json { Json }
import ./campaign { Campaign, Policy }
import ./grid { Split }
import ./ledger { Job }
import ./space { Axis, Space }

data SavedCampaign {
  axes: List<Axis>,
  coarse_points: Int,
  depth: Int,
  policy: Policy,
  budget: Size,
  splits: List<Split>,
  jobs: List<Job>,
}

SavedCampaign is Json { is_saved = true }

pub fn encode(campaign: Campaign) -> Text {
  saved = SavedCampaign {
    axes: campaign.space.axes,
    coarse_points: campaign.space.coarse_points,
    depth: campaign.space.depth,
    policy: campaign.policy,
    budget: campaign.ledger.budget,
    splits: campaign.mesh.splits,
    jobs: campaign.ledger.jobs,
  }

  json.encode(saved) + "\n"
}

pub fn decode(contents: [u8]) -> Campaign {
  claim if succeeds { result.is_whole() }

  saved = json.decode_saved<SavedCampaign>(contents)
  conditions = Space(saved.axes, saved.coarse_points, saved.depth)
  var campaign = Campaign(conditions, saved.policy, saved.budget)
  for split in saved.splits {
    if not campaign.mesh.allows(split) { fail error.other("it has a split that's impossible") }
    campaign.mesh.split(split)
  }

  for position, job in saved.jobs {
    if not campaign.space.bounds().contains(job.point) { fail impossible_job(position) }
    if not campaign.ledger.add_past_job(job) { fail impossible_job(position) }
  }

  campaign
}

fn impossible_job(position: Size) -> error.Error {
  error.other("job {position + 1} couldn't have been issued")
}
