// Helpers for the tests in commands/, which run the real main on a simulated machine. The campaign
// is always in the folder c.
import server/scenarios { CommandResult, read_file, run_command, write_file }

pub fn with_machine(scene: fn()) { scenarios.run(main, autostart: false, scene) }

// What `init` is given. By default, the coarse grid's 9 jobs make one region and fill one batch.
pub data Setup {
  axes: Text = "--axis nox=1:100:log --axis voc=0:80",
  budget: Int = 20,
  tolerance: Int = 1,
  options: Text = "--grid 3 --batch 9",
}

pub fn Setup.command(self) -> Text {
  "init c {@axes} --budget {@budget} --tolerance {@tolerance} {@options}"
}

// Its jobs are never lost by silence, so a test can give them any date.
pub const small = Setup {
  axes: "--axis nox=0:4 --axis voc=0:4",
  options: "--grid 3 --lost-after 876000h",
}

pub const small_settings =
  "Settings: budget 20, tolerance 1, no threshold, batch 25, lost after 876000h, attempts 3\n"

// One region, from 0 to 8 along x and y, with a tolerance of 3.
pub fn square(options: Str) -> Setup {
  Setup {
    axes: "--axis x=0:8 --axis y=0:8",
    budget: 100,
    tolerance: 3,
    options: "--grid 3 {options}",
  }
}

pub fn init_campaign(setup: Setup = Setup {}) { expect run_command(setup.command()).exit_code == 0 }

// This also hands out the first job list.
pub fn start_campaign(setup: Setup = Setup {}) {
  init_campaign(setup)
  expect run_command("next c").exit_code == 0
}

pub fn text_of(path: Str) -> Text { read_file(path) else panic("{path} is missing") }

pub fn rows_of(path: Str) -> List<List<Text>> {
  text_of(path).lines()[1..].map(line => line.split(',').map(cell => "{cell}"))
}

pub fn result_path(row: Int) -> Text { "c/{rows_of("c/jobs/batch-0001.csv")[row][3]}" }

pub fn answer_first_batch(answers: [Text]) {
  for row, answer in answers { write_file(result_path(row), answer) }
}

// Answers for the coarse grid that call for one split, along the first axis, with 6 new jobs.
pub const curved: List<Text> = ["0\n", "0\n", "0\n", "9\n", "9\n", "9\n", "0\n", "0\n", "0\n"]

pub fn refusal(message: Str) -> CommandResult {
  CommandResult { exit_code: 2, stderr: "nextruns: {message}\n" }
}

pub const held_advice = "A job list is held back. Run `nextruns next` now."
pub const waiting_advice = "Run `nextruns next` again when more results have arrived."

// `status` rightly tells a `next` that stopped before handing out its list from one that finished.
// To compare the two, this prints the advice on a list that's held back as if it had gone out.
type AsIfHandedOut {}

AsIfHandedOut is Console {
  forward line
  fn print(self, text: Str) { Console.print(text.replace(held_advice, waiting_advice)) }
}

pub fn main_as_if_handed_out() -> u8 {
  with Console = AsIfHandedOut {} { main() }
}
