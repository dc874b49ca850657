// Reads the map at any conditions: the ozone there, and how far its regions have got.
import ./campaign { Campaign, Surveyed }
import ./grid { Cell, Point, Region }
import ./ledger { Ozone, Samples }
import ./patch { Patch }
import ./space { Place }
import ./verdict { Status }

// What's worked out once, for any number of lookups. A failed point has no number, and its latest
// job failed.
pub type Atlas { survey: List<Surveyed>, samples: Samples, failed_points: List<Point> }

pub fn Atlas.new(campaign: Campaign) -> Atlas {
  proved require campaign.is_whole()

  samples = campaign.ledger.samples()
  failed_points = samples.keys().filter(point => samples[point] is :failed(_))
  Atlas { survey: campaign.survey(), samples, failed_points }
}

pub type Estimate = simulated(Ozone) | interpolated(Ozone) | unknown

pub data Answer { estimate: Estimate, status: Status }

pub fn Atlas.look_up(self, place: Place) -> Answer {
  touching = @survey.filter(entry => entry.region.holds(place.cell))
  Answer { estimate: @estimate(touching, place), status: first_status(touching) }
}

// Where regions meet, the status is the one that regions.csv lists first.
fn first_status(touching: [Surveyed]) -> Status {
  touching.min_by(entry => Int(entry.status))?.status else panic("the regions fill the map")
}

fn Atlas.estimate(self, touching: [Surveyed], place: Place) -> Estimate {
  cell = place.cell
  if cell.low == cell.high and @samples.get(cell.low) is some(:finished(ozone)) {
    return :simulated(ozone)
  }

  box = @narrowest_usable(boxes_around(touching, cell)) else return :unknown
  patch = Patch.of(box, @samples) else panic("a usable box has a number at each corner")
  :interpolated(patch.ozone_at(place.position))
}

fn boxes_around(touching: [Surveyed], cell: Cell) -> List<Region> {
  touching.map(entry => entry.region.quarter_around(cell).shrunk_to(cell))
    + touching.map(entry => entry.region.shrunk_to(cell))
}

fn Atlas.narrowest_usable(self, boxes: [Region]) -> Region? {
  var narrowest: Region? = none
  for box in boxes {
    if (narrowest is not some(best) or widths(box) < widths(best)) and @is_usable(box) {
      narrowest = box
    }
  }

  narrowest
}

fn widths(box: Region) -> (Int, Int, Int) { (box.width(0), box.width(1), box.width(2)) }

fn Atlas.is_usable(self, box: Region) -> Bool {
  box.corners().all(corner => @samples.get(corner) is some(:finished(_)))
    and not @failed_points.any(point => box.contains(point))
}
