// A campaign's folder. campaign.json is the record, and the other files that are written come from
// it. Only runs.csv and regions.csv are read back, in case the record has been replaced by a
// backup.
import error
import io
import system
import ./atlas { Atlas }
import ./campaign { Campaign }
import ./map
import ./restore { Runs }
import ./results { Reading }
import ./saved
import ./tables

fn record_path(dir: Path) -> Path { "{dir}/campaign.json" }

fn runs_path(dir: Path) -> Path { "{dir}/runs.csv" }

fn regions_path(dir: Path) -> Path { "{dir}/regions.csv" }

pub fn map_path(dir: Path) -> Path { "{dir}/map.svg" }

// A lock on the folder itself wouldn't keep out other machines on a cluster's shared disk.
fn lock_path(dir: Path) -> Path { "{dir}/.lock" }

pub fn create(dir: Path, campaign: Campaign) {
  // It takes no lock, so it mustn't replace a record.
  claim never uses files except [files.read, io.make_folders, io.open_to_write, io.save_new]

  if io.exists(record_path(dir)) { fail error.other("{dir} already has a campaign") }
  leftovers = describe_leftovers(dir)
  if leftovers.size > 0 {
    names = system.unquoted_line(leftovers.join(", "))
    fail error.other(
      "{dir} has files that a new campaign would take for its own. Move these away first: {names}"
    )
  }

  io.make_folders("{dir}/jobs")
  io.make_folders("{dir}/results")

  // If `io.lock` made this file, only its owner could use it.
  _ = io.open_to_write(lock_path(dir))
  io.save_new(record_path(dir), saved.encode(campaign))
}

// What an earlier campaign may have left in the folder.
fn describe_leftovers(dir: Path) -> List<Text> {
  var leftovers = List<Text>()
  if io.exists(runs_path(dir)) { leftovers.push("runs.csv") }
  for subfolder in ["results", "jobs"] {
    if not io.exists("{dir}/{subfolder}") { continue }
    names = io.list_names("{dir}/{subfolder}").filter(name => not is_hidden(name))
    if names.first() is some(first) {
      more = if names.size > 1 { " and {names.size - 1} more in {subfolder}/" } else { "" }
      leftovers.push("{subfolder}/{first}{more}")
    }
  }

  leftovers
}

fn is_hidden(name: Str) -> Bool { name.starts_with(".") }

fn expect_campaign(dir: Path) {
  if not io.exists(record_path(dir)) {
    fail error.other("{dir} has no campaign. Start one with `nextruns init`")
  }
}

// Hold this from `load` until after `commit`.
pub fn lock(dir: Path) -> io.Lock {
  claim never uses files except [files.read, io.lock]

  expect_campaign(dir)
  io.lock(lock_path(dir))
}

// `taken_back` counts the jobs that runs.csv had and the record lacked. `lacks_regions` says that
// there were some, but that their regions couldn't be taken back.
pub data Loaded { campaign: Campaign, taken_back: Int, lacks_regions: Bool }

pub fn load(dir: Path) -> Loaded {
  claim if succeeds { result.campaign.is_whole() }

  expect_campaign(dir)

  // `commit` saves the record first, so it's read last. Then a commit that's under way can't make
  // it look old, or mix new regions with old jobs.
  runs = read_runs(dir)
  regions = read_regions(dir)
  var campaign = read_record(dir)
  taken_back = restore.take_back(edit campaign, runs) catch bad {
    fail error.other("{runs_path(dir)} lists more jobs than the record, but {bad}; {way_out}")
  }

  // Regions are only taken back along with jobs.
  if taken_back == 0 { return Loaded { campaign, taken_back, lacks_regions: false } }
  contents = regions else return Loaded { campaign, taken_back, lacks_regions: true }
  has_regions = restore.take_back_regions(edit campaign, contents)
  Loaded { campaign, taken_back, lacks_regions: not has_regions }
}

const way_out: LogLine = "moving the file away lets the campaign go on without those jobs"

fn read_record(dir: Path) -> Campaign {
  claim if succeeds { result.is_whole() }

  contents = io.read(record_path(dir))
  saved.decode(contents) catch e { fail error.other("{record_path(dir)} is damaged: {e}") }
}

fn read_runs(dir: Path) -> Runs {
  contents = io.read(runs_path(dir)) catch e {
    if e.reason is :missing | :is_folder { return Runs {} }
    fail error.other("{e}. It may list more jobs than the record; {way_out}")
  }

  restore.parse(contents)
}

// A command goes on without this file, whatever keeps it from being read.
fn read_regions(dir: Path) -> List<u8>? {
  io.read(regions_path(dir)) catch _ { return none }
}

// What's in results/: the jobs' files, by position, and the names that belong to no job.
pub data Arrivals { readings: Map<Size, Reading>, strays: List<Text> }

// This fails if results/ can't be listed, since otherwise every job would look lost.
pub fn read_arrivals(dir: Path, campaign: Campaign) -> Arrivals {
  var arrivals = Arrivals { readings: Map(), strays: [] }
  for name in io.list_names("{dir}/results") {
    if results.find_job_of_file(campaign, name) is some(position) {
      arrivals.readings[position] = read_result("{dir}/results/{name}")
    } else if not is_hidden(name) {
      arrivals.strays.push(name)
    }
  }

  arrivals
}

fn read_result(path: Path) -> Reading {
  contents = io.read(path) catch e { return :unreadable("{e.reason}") }
  results.parse(contents)
}

// The one file that's read from outside the folder. With no path, it's standard input.
pub fn read_input(path: Path?) -> List<u8> { io.reader_or_stdin(path).read_all() }

fn list_name(batch: Size) -> Text { "batch-{batch.zero_pad(4)}.csv" }

fn draft_path(dir: Path, batch: Size) -> Path { "{dir}/.{list_name(batch)}" }

// After a power cut, a file that moved between folders can be in both. So a draft enters jobs/
// under this hidden name, and only gets its own once it's gone from the old folder for good.
fn staged_path(dir: Path, batch: Size) -> Path { "{dir}/jobs/.{list_name(batch)}.staged" }

// A new batch's list is drafted before the record is saved, and moved into jobs/ after, by
// `hand_out_lists`. So no job is handed out unrecorded, a list that a crash held back goes out on
// the next run, and a list that the lab has moved away is never written again.
pub fn commit(dir: Path, campaign: Campaign, has_new_batch: Bool) {
  proved require campaign.is_whole()

  // A failed save stops the command, so no list goes out unrecorded.
  claim if succeeds { io.save never failed }

  // A run that was killed may have moved a list into jobs/, and not synced that.
  io.make_folders("{dir}/jobs")
  io.sync("{dir}/jobs")

  latest = campaign.ledger.batch_count()
  if has_new_batch {
    io.save(draft_path(dir, latest), tables.job_list(campaign, latest))
  }

  io.save(record_path(dir), saved.encode(campaign))

  // The regions go before the jobs, so that any job that can be taken back has its regions.
  atlas = Atlas(campaign)
  io.save(regions_path(dir), tables.regions(campaign, atlas.survey))
  io.save(runs_path(dir), tables.runs(campaign))
  io.save(map_path(dir), map.draw(campaign, atlas))
}

// The batches that are recorded, but whose lists haven't gone out.
pub fn held_batches(dir: Path, campaign: Campaign) -> List<Size> {
  var held = List<Size>()
  for batch in 1..=campaign.ledger.batch_count() {
    if io.exists(draft_path(dir, batch)) or io.exists(staged_path(dir, batch)) { held.push(batch) }
  }

  held
}

// This is for a command that doesn't hold the lock. A run that's under way may be about to hand out
// its list, so this waits for it before saying yes.
pub fn is_list_held_back(dir: Path, campaign: Campaign) -> Bool {
  if held_batches(dir, campaign).is_empty() { return false }
  lock_file = io.open(lock_path(dir)) catch io.Error { reason: :missing | :denied, .. } {
    return true
  }

  lock_file.lock(shared: true)
  held_batches(dir, campaign).size > 0
}

// Call this after `commit`. It returns the lists that it moved into jobs/.
pub fn hand_out_lists(dir: Path, campaign: Campaign) -> List<Path> {
  var handed_out = List<Path>()
  for batch in held_batches(dir, campaign) {
    (draft, staged) = (draft_path(dir, batch), staged_path(dir, batch))
    if io.exists(draft) {
      io.rename(draft, staged)
      io.remove(draft)  // A rename does nothing if a power cut left one file with both names.
    }

    list: Path = "{dir}/jobs/{list_name(batch)}"
    io.rename(staged, list)
    handed_out.push(list)
  }

  handed_out
}
