// Campaigns that are written straight into campaign.json, for the commands that read the map.
import server/scenarios { write_file }
import /src/campaign { Campaign }
import /src/grid { Point, Split }
import /src/lab { small_campaign }
import /src/ledger { Outcome }
import /src/saved

// Saves the campaign with these jobs, of which none is ever lost by silence.
pub fn write_record(take campaign: Campaign, batches: [List<(Point, Outcome)>]) {
  campaign.policy.lost_after = 876000h
  for index, batch in batches {
    for (point, outcome) in batch {
      campaign.ledger.issue(point, index + 1, Moment.epoch())
      campaign.ledger.record(campaign.ledger.jobs.size - 1, outcome)
    }
  }

  write_file("c/results/.keep", "")
  write_file("c/campaign.json", saved.encode(campaign))
}

// A campaign that begins with one region, which is 8 steps wide at the usual depth.
pub fn one_region(
  axes: [Text],
  depth: Int = 2,
  tolerance: F64 = 3.0,
  threshold: F64? = none,
) -> Campaign {
  small_campaign(
    threshold: threshold,
    axis_count: axes.size,
    coarse_points: 3,
    depth: depth,
    tolerance: tolerance,
    axes: axes,
  )
}

// The first region's own points, in the order of its job list.
pub fn coarse_batch(
  campaign: Campaign,
  outcome_at: fn(Point) -> Outcome,
) -> List<(Point, Outcome)> {
  campaign.mesh.regions[0].sample_points().map(point => (point, outcome_at(point)))
}

// One settled region, with a log axis and no threshold.
pub fn write_settled_map() {
  campaign = one_region(["nox=0:8", "voc=1:10000:log"])
  numbers = [[10.0, 20.0, 30.0], [30.0, 40.0, 52.0], [50.0, 60.0, 70.0]]
  coarse = coarse_batch(campaign, point => :finished(numbers[point[0] / 4][point[1] / 4]))
  write_record(campaign, [coarse])
}

// Three regions, with two failures, two jobs out, and one result that the record doesn't have yet.
pub fn write_unfinished_map() {
  var campaign = one_region(["nox=0:8", "voc=0:8"], threshold: 50.0)
  failed = Outcome.failed("failed: stiff")
  coarse = coarse_batch(campaign, point => {
    if point == [8, 8, 0] { failed } else { :finished([10.0, 30.0, 70.0][point[0] / 4]) }
  })

  campaign.mesh.split(Split { region: 0, axis: 0 })
  second: List<(Point, Outcome)> = [
    ([2, 0, 0], :finished(20.0)),
    ([2, 4, 0], :finished(20.0)),
    ([2, 8, 0], :finished(20.0)),
    ([6, 0, 0], :waiting),
    ([6, 4, 0], :finished(46.0)),
    ([6, 8, 0], :finished(62.0)),
  ]

  campaign.mesh.split(Split { region: 1, axis: 1 })
  third: List<(Point, Outcome)> = [
    ([4, 2, 0], :waiting),
    ([6, 2, 0], :waiting),
    ([8, 2, 0], :finished(70.0)),
    ([4, 6, 0], :finished(30.0)),
    ([6, 6, 0], failed),
    ([8, 6, 0], :finished(70.0)),
  ]

  write_record(campaign, [coarse, second, third])
  write_file("c/results/0016-bed6e1.txt", "32\n")
}

// Three axes. The first job's result came after its retry went out, and the last's is cut short.
pub fn write_solid_map() {
  campaign = one_region(["nox=1:10:log", "voc=0:80", "kelvin=280:320"], depth: 1)
  coarse = coarse_batch(campaign, point => {
    if point == [0, 0, 0] { :lost } else { :finished(F64(20 + 2 * point[0] + point[1] * point[2])) }
  })

  write_record(campaign, [coarse, [([0, 0, 0], :waiting)]])
  write_file("c/results/0001-9e374e.txt", "28\n")
  write_file("c/results/0027-9b98bf.txt", "9")
}

// One region, 8 steps wide, whose jobs are all out. The jobs at `retried` are out a second time.
pub fn write_awaited_map(axis_count: Int = 2, retried: [Point] = []) {
  axes: List<Text> = ["nox=0:8", "voc=1:10000:log", "kelvin=280:320"]
  campaign = one_region(axes[..axis_count], tolerance: 100.0)
  coarse = coarse_batch(campaign, point => if retried.has(point) { :lost } else { :waiting })
  write_record(campaign, [coarse, retried.map(point => (point, Outcome.waiting))])
}
