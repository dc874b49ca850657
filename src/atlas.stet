// Reads the map at any conditions: the ozone there, and how far its regions have got.
import ./campaign { Campaign, Surveyed, has_result }
import ./grid { Cell, Point, Region, Step }
import ./ledger { Evidence, Job, Ozone }
import ./nearest { Finder }
import ./patch { Patch }
import ./space { Place }
import ./verdict { Status }

// What's worked out once, for any number of lookups.
pub type Atlas {
  pub readonly survey: List<Surveyed>,
  pub readonly evidence: Evidence,
  failed_points: List<Point>,
  finder: Finder?,  // the points that have numbers, if empty estimates are to be filled from them
}
  claim every point in @failed_points { @evidence.at(point) is some(:failed(_)) }
  claim every point, outcome in @evidence.by_point {
    if outcome is :failed(_) { @failed_points.has(point) }
  }

  claim if @finder is some(finder) {
    every point: Point {
      finder.has(point) == (@evidence.at(point) is some(:finished(_)))
    }
  }

spec fn has_failure(jobs: [Job], point: Point) -> Bool {
  any job in jobs { job.point == point and job.outcome is :failed(_) }
}

pub fn Atlas.new(campaign: Campaign, use_nearest: Bool = false) -> Atlas {
  proved require campaign.is_whole()

  claim result.survey == campaign.survey()
    and identical(result.evidence, campaign.ledger.evidence())
  claim (result.finder is not none) == use_nearest

  // A point counts as failed exactly when any of its jobs failed, and none has finished.
  claim every point: Point {
    (result.evidence.at(point) is some(:failed(_)))
      == (has_failure(campaign.ledger.jobs, point) and not has_result(campaign.ledger.jobs, point))
  }

  evidence = campaign.ledger.evidence()
  failed_points = evidence.by_point.keys().filter(point => evidence.at(point) is some(:failed(_)))
  finder: Finder? = if use_nearest {
    Finder(numbered_points(evidence), campaign.space.steps)
  } else {
    none
  }

  Atlas { survey: campaign.survey(), evidence, failed_points, finder }
}

fn numbered_points(evidence: Evidence) -> Set<Point> {
  Set.of(evidence.by_point.keys().filter(point => evidence.at(point) is some(:finished(_))))
}

pub type Estimate = simulated(Ozone) | interpolated(Ozone) | nearest(Ozone) | unknown

pub data Answer { estimate: Estimate, status: Status }

// Each corner has a number, and no point in the box or on its border is failed.
spec fn is_sound(box: Region, evidence: Evidence) -> Bool {
  every corner in box.corners() { evidence.at(corner) is some(:finished(_)) }
    and not any point, outcome in evidence.by_point {
      box.contains(point) and outcome is :failed(_)
    }
}

// The number is between the lowest and the highest of the corners' numbers.
spec fn is_within_range(ozone: F64, box: Region, evidence: Evidence) -> Bool {
  any corner: Point {
    box.is_corner(corner) and evidence.at(corner) is some(:finished(low)) and low <= ozone
  }
    and any corner: Point {
      box.is_corner(corner) and evidence.at(corner) is some(:finished(high)) and ozone <= high
    }
}

pub fn Atlas.look_up(self, place: Place) -> Answer {
  spec cell = place.cell

  // The status is that of a region that touches the conditions, and no other's is listed before it.
  claim any entry in @survey { entry.region.holds(cell) and entry.status == result.status }
  claim every entry in @survey {
    if entry.region.holds(cell) { Int(result.status) <= Int(entry.status) }
  }

  // So it's never settled while one of them isn't.
  claim if result.status is :settled {
    every entry in @survey {
      if entry.region.holds(cell) { entry.status is :settled }
    }
  }

  // A point that has a number gets it, and nothing else is called simulated.
  claim if cell.is_point() and @evidence.at(cell.low) is some(:finished(ozone)) {
    result.estimate == :simulated(ozone)
  } else {
    result.estimate is not :simulated(_)
  }

  // An interpolated estimate lies among the results at the corners of a box around the conditions.
  claim if result.estimate is :interpolated(ozone) {
    any box: Region {
      box.holds(cell) and is_sound(box, @evidence) and is_within_range(ozone, box, @evidence)
    }
  }

  // A nearest one is exactly the number of the nearest point that has one.
  claim if result.estimate is :nearest(ozone) {
    @finder is some(finder) and any point: Point {
      finder.is_nearest(point, place)
        and @evidence.at(point) is some(:finished(its))
        and identical(its, ozone)
    }
  }

  // A failed point never gets one.
  claim if cell.is_point() and @evidence.at(cell.low) is some(:failed(_)) {
    result.estimate is :unknown
  }

  // With a finder, any other place does, unless no point has a number.
  claim if @finder is not none and result.estimate is :unknown {
    (cell.is_point() and @evidence.at(cell.low) is some(:failed(_)))
      or every point: Point { @evidence.at(point) is not some(:finished(_)) }
  }

  // It's empty, or the nearest number, only if no region there, and no quarter, can give one.
  claim if result.estimate is :unknown | :nearest(_) {
    every entry in @survey {
      if entry.region.holds(cell) {
        not is_sound(entry.region.shrunk_to(cell), @evidence)
          and not is_sound(entry.region.quarter_around(cell).shrunk_to(cell), @evidence)
      }
    }
  }

  touching = @survey.filter(entry => entry.region.holds(place.cell))
  Answer { estimate: @estimate(touching, place), status: first_status(touching) }
}

// `--nearest` changes no status, and no estimate that there already was.
pub proof fn nearest_only_fills_gaps(atlas: Atlas, place: Place) {
  spec plain = Atlas { ..atlas, finder: none }
  claim if plain.look_up(place) returns usual and atlas.look_up(place) returns filled {
    filled.status == usual.status
      and (usual.estimate is :unknown or identical(filled.estimate, usual.estimate))
  }
}

// Where regions meet, the status is the one that regions.csv lists first.
fn first_status(touching: [Surveyed]) -> Status {
  touching.min_by(entry => Int(entry.status))?.status else panic("the regions fill the map")
}

fn Atlas.estimate(self, touching: [Surveyed], place: Place) -> Estimate {
  cell = place.cell
  if cell.is_point() and @evidence.at(cell.low) is some(:finished(ozone)) {
    return :simulated(ozone)
  }

  box = @narrowest_usable(boxes_around(touching, cell)) else return @fall_back(place)
  patch = Patch.of(box, @evidence.by_point) else panic("a usable box has a number at each corner")
  :interpolated(patch.ozone_at(place.position))
}

// The estimate where nothing can be interpolated.
fn Atlas.fall_back(self, place: Place) -> Estimate {
  finder = @finder else return :unknown

  // A failed simulation is never treated as a number, even a neighbor's.
  if place.cell.is_point() and @evidence.at(place.cell.low) is some(:failed(_)) { return :unknown }

  point = finder.nearest(place) else return :unknown
  :finished(ozone) = @evidence.by_point[point] else panic("the finder's points have numbers")
  :nearest(ozone)
}

fn boxes_around(touching: [Surveyed], cell: Cell) -> List<Region> {
  touching.map(entry => entry.region.quarter_around(cell).shrunk_to(cell))
    + touching.map(entry => entry.region.shrunk_to(cell))
}

// Every box that `look_up` may try between the grid lines of a plane, in the order that it prefers
// them. `level` is the plane's step along the third axis.
pub fn Atlas.boxes_across(self, level: Step) -> List<Region> {
  var boxes = Set<Region>()
  for entry in @survey {
    (low, high) = (entry.region.low, entry.region.high)
    if not (low[2] <= level <= high[2]) { continue }

    // The cells of one quarter all have the same boxes, so the one in its corner will do.
    for x in [low[0], high[0] - 1] {
      for y in [low[1], high[1] - 1] {
        cell = Region { low: [x, y, level], high: [x + 1, y + 1, level] }
        boxes.extend(boxes_around([entry], cell))
      }
    }
  }

  var ordered = boxes.keys()
  ordered.sort_with(is_preferred)
  ordered
}

// Which box an estimate comes from when both are usable, in `look_up` and on the map alike. It's
// the narrower along the first axis, then the second, then the third.
fn is_preferred(box: Region, other: Region) -> Bool { widths(box) < widths(other) }

fn Atlas.narrowest_usable(self, boxes: [Region]) -> Region? {
  claim if result is some(chosen) { boxes.has(chosen) and is_sound(chosen, @evidence) }
  claim every box in boxes {
    if is_sound(box, @evidence) { result is some(chosen) and widths(chosen) <= widths(box) }
  }

  var narrowest: Region? = none
  for box in boxes {
    if (narrowest is not some(best) or is_preferred(box, best)) and @is_usable(box) {
      narrowest = box
    }
  }

  narrowest
}

fn widths(box: Region) -> (Int, Int, Int) { (box.width(0), box.width(1), box.width(2)) }

pub fn Atlas.is_usable(self, box: Region) -> Bool {
  claim result == is_sound(box, @evidence)

  box.corners().all(corner => @evidence.at(corner) is some(:finished(_)))
    and not @failed_points.any(point => box.contains(point))
}
