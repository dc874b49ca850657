import cli
import error
import io
import system
import ./campaign { Campaign, Count, Policy }
import ./folder { Arrivals }
import ./ledger { Ozone }
import ./planner
import ./queries
import ./readout
import ./results
import ./space { Space }
import ./summary
import ./verdict { Goal, Tolerance }

// Remembers a lab's finished simulations, and proposes the next batch where results change most
// sharply.
data Options { command: Command }

type Command =
  | init(dir: cli.File, Init)    // start a campaign in the folder DIR
  | next(dir: cli.File, Next)    // read new results, and write the next job list
  | status(dir: cli.File)        // say where the campaign stands, and change nothing
  | set(dir: cli.File, Changes)  // change the budget or another setting
  // print ozone at the conditions in a CSV file
  | estimate(dir: cli.File, file: cli.FileOrDash, Estimate)
  | crossings(dir: cli.File, Crossings)  // print where ozone crosses the threshold

type Patience = Duration where it > 0s, "has to be more than 0s"

data Init {
  axes: List<Text>,  // a condition to vary, as NAME=LOW:HIGH or NAME=LOW:HIGH:log; give 2 or 3
  budget: Size,  // the most jobs to issue in all, retries included
  tolerance: Tolerance,  // how far interpolation may miss, in the results' unit
  threshold: Ozone?,  // also locate where results cross this level
  grid: Int = 5,  // points along each axis of the coarse grid, an odd number
  depth: Int = 3,  // how many times the grid's spacing may be halved
  batch: Count = 25,  // the most jobs to have out at once
  lost_after: Patience = 48h,  // how long a job may be silent before it's retried
  attempts: Count = 3,  // jobs for one point before it's given up for lost
}

data Next {
  retry_failed: Bool,  // also retry the points that failed or were given up for lost
}

data Changes {
  budget: Size?,          // the most jobs to issue in all, retries included
  tolerance: Tolerance?,  // how far interpolation may miss, in the results' unit
  threshold: Ozone?,      // also locate where results cross this level
  no_threshold: Bool,     // stop locating a threshold
  batch: Count?,          // the most jobs to have out at once
  lost_after: Patience?,  // how long a job may be silent before it's retried
  attempts: Count?,       // jobs for one point before it's given up for lost
}
  where threshold is none or not no_threshold,
    "--threshold and --no-threshold contradict each other"

data Estimate {
  nearest: Bool,  // fill empty estimates from the nearest result, except at failed points
}

data Crossings {
  level: Ozone?,  // a level to use in place of the threshold
}

Options is cli.Cli { command as "COMMAND" }
Init is cli.Cli { axes as "--axis AXIS" }
Crossings is cli.Cli { level as "--level N" }

// The record is only replaced by a command that locked it and then loaded it, so two runs can't
// both build on the same one.
claim before folder.commit(_, _, _) { folder.lock returned _ and folder.load returned _ }
claim before folder.lock(_) { folder.load never called }

// No job list goes out until the record has been saved.
claim before folder.hand_out_lists(_, _) { folder.commit returned _ }

// There's no way around those rules, since nothing else changes a file.
claim never uses files except [
  files.read,
  io.File.lock,
  folder.create,
  folder.lock,
  folder.commit,
  folder.hand_out_lists,
]

const exit_unreadable_results: u8 = 1
const exit_stopped: u8 = 2

fn init(dir: Path, options: Init) -> u8 {
  axes = options.axes.map(text => space.parse_axis(text))
  policy = Policy {
    goal: Goal { tolerance: options.tolerance, threshold: options.threshold },
    batch_size: options.batch,
    lost_after: options.lost_after,
    attempts: options.attempts,
  }

  folder.create(dir, Campaign(Space(axes, options.grid, options.depth), policy, options.budget))
  Console.print("Started a campaign. Run `nextruns next` for its first job list.")
  0
}

fn load(dir: Path) -> Campaign {
  loaded = folder.load(dir)
  if loaded.taken_back > 0 {
    print_error("took back {loaded.taken_back.with_noun("job", "jobs")} from runs.csv")
  }

  if loaded.lacks_regions {
    print_error("regions.csv can't be read as a whole map, so crossings may be missing")
  }

  loaded.campaign
}

// Brings the jobs up to date. Returns what's in results/, and how many outcomes changed.
fn catch_up(dir: Path, edit campaign: Campaign, now: Moment) -> (Arrivals, Int) {
  // A job's time doesn't begin to run out until the lab has its list.
  for batch in folder.held_batches(dir, campaign) { campaign.ledger.set_issue_time(batch, now) }

  arrivals = folder.read_arrivals(dir, campaign)
  updated = results.take_in(edit campaign, arrivals.readings, now)
  (arrivals, updated)
}

fn next(dir: Path, options: Next) -> u8 {
  _lock = folder.lock(dir)
  var campaign = load(dir)

  // The time is read first, so that a job isn't overdue just because the files were slow to read.
  now = Clock.now()
  (arrivals, updated) = catch_up(dir, edit campaign, now)
  issued = planner.issue_batch(edit campaign, now, options.retry_failed)
  folder.commit(dir, campaign, has_new_batch: issued > 0)
  lists = folder.hand_out_lists(dir, campaign)

  Console.print("Updated {updated.with_noun("job", "jobs")}, and issued {issued}.")
  for list in lists { Console.print("New job list: {list}") }
  Console.print("Map: {folder.map_path(dir)}")
  Console.print(summary.describe(campaign, campaign.survey(), now))
  warn_about(arrivals, campaign)
}

// This loads with no lock, since each file that's saved is replaced whole.
fn status(dir: Path) -> u8 {
  claim never uses files except [files.read, io.File.lock]

  var campaign = load(dir)
  now = Clock.now()
  (arrivals, _) = catch_up(dir, edit campaign, now)
  is_list_held_back = folder.is_list_held_back(dir, campaign)
  Console.print(summary.describe_settings(campaign))
  Console.print(summary.describe(campaign, campaign.survey(), now, is_list_held_back))
  warn_about(arrivals, campaign)
}

fn estimate(dir: Path, file: cli.FileOrDash, options: Estimate) -> u8 {
  claim never uses files except [files.read]

  var campaign = load(dir)
  (arrivals, _) = catch_up(dir, edit campaign, Clock.now())
  contents = folder.read_input(file.path())
  asked = queries.parse(contents, campaign.space.axes) catch problem {
    source: LogLine = if file.path() is some(path) { "{path}" } else { "standard input" }
    fail error.other("{source}: {problem}")
  }

  Stdout.write(readout.estimates(campaign, asked, use_nearest: options.nearest))
  warn_about(arrivals, campaign)
}

fn crossings(dir: Path, options: Crossings) -> u8 {
  claim never uses files except [files.read]

  var campaign = load(dir)
  (arrivals, _) = catch_up(dir, edit campaign, Clock.now())
  level = (options.level else campaign.policy.goal.threshold)
    else fail error.other("the campaign has no threshold, so give a level with --level")
  Stdout.write(readout.level_crossings(campaign, level))
  warn_about(arrivals, campaign)
}

fn set(dir: Path, changes: Changes) -> u8 {
  _lock = folder.lock(dir)
  var campaign = load(dir)
  if changes.budget is some(budget) { campaign.set_budget(budget) }
  was = campaign.policy
  campaign.policy = Policy {
    goal: Goal {
      tolerance: changes.tolerance else was.goal.tolerance,
      threshold: if changes.no_threshold {
        none
      } else {
        changes.threshold else was.goal.threshold
      },
    },
    batch_size: changes.batch else was.batch_size,
    lost_after: changes.lost_after else was.lost_after,
    attempts: changes.attempts else was.attempts,
  }

  folder.commit(dir, campaign, has_new_batch: false)
  Console.print(summary.describe_settings(campaign))
  0
}

// Returns the exit code.
fn warn_about(arrivals: Arrivals, campaign: Campaign) -> u8 {
  if arrivals.strays.first() is some(name) {
    count = arrivals.strays.size.with_noun("file", "files")
    print_error("ignored {count} in results/ that no job list names, such as {name}")
  }

  var exit_code: u8 = 0
  for position, reading in arrivals.readings {
    if reading is :unreadable(reason) {
      print_error("can't use results/{results.file_name(campaign, position)}: {reason}")
      exit_code = exit_unreadable_results
    }
  }

  exit_code
}

fn print_error(message: Str) { Log.line("nextruns: {system.unquoted_line(message)}") }

fn run(command: Command) -> u8 {
  match command {
    :init(dir, options) => init(dir.path(), options)
    :next(dir, options) => next(dir.path(), options)
    :status(dir) => status(dir.path())
    :set(dir, changes) => set(dir.path(), changes)
    :estimate(dir, file, options) => estimate(dir.path(), file, options)
    :crossings(dir, options) => crossings(dir.path(), options)
  }
}

fn main() -> u8 {
  options = cli.read<Options>("nextruns") catch e { return cli.report(e) }
  run(options.command) catch e {
    print_error("{e}")
    exit_stopped
  }
}
