// These tests run the real main on a simulated machine.
import server/scenarios {
  CommandResult, move_clock, read_file, remove_file, run_command, write_file,
}

pub fn with_machine(scene: fn()) { scenarios.run(main, autostart: false, scene) }

// What `init` is given. By default, the coarse grid's 9 jobs make one region and fill one batch.
pub data Setup {
  axes: Text = "--axis nox=1:100:log --axis voc=0:80",
  budget: Int = 20,
  tolerance: Int = 1,
  options: Text = "--grid 3 --batch 9",
}

pub fn Setup.command(self) -> Text {
  "init c {@axes} --budget {@budget} --tolerance {@tolerance} {@options}"
}

pub fn init_campaign(setup: Setup = Setup {}) { expect run_command(setup.command()).exit_code == 0 }

// This also hands out the first job list.
pub fn start_campaign(setup: Setup = Setup {}) {
  init_campaign(setup)
  expect run_command("next c").exit_code == 0
}

pub fn text_of(path: Str) -> Text { read_file(path) else panic("{path} is missing") }

pub fn rows_of(path: Str) -> List<List<Text>> {
  text_of(path).lines()[1..].map(line => line.split(',').map(cell => "{cell}"))
}

pub fn result_path(row: Int) -> Text { "c/{rows_of("c/jobs/batch-0001.csv")[row][3]}" }

pub fn answer_first_batch(answers: [Text]) {
  for row, answer in answers { write_file(result_path(row), answer) }
}

pub const curved: List<Text> = ["0\n", "0\n", "0\n", "9\n", "9\n", "9\n", "0\n", "0\n", "0\n"]

test "the first job list is the coarse grid" with scenarios {
  with_machine(() => {
    start_campaign()
    expect text_of("c/jobs/batch-0001.csv").lines()[0] == "job,nox,voc,result_file,retry_of"
    rows = rows_of("c/jobs/batch-0001.csv")
    expect rows.map(row => "{row[1]} {row[2]}")
      == ["1 0", "1 40", "1 80", "10 0", "10 40", "10 80", "100 0", "100 40", "100 80"]
    expect rows.all(row => row[3] == "results/{row[0]}.txt" and row[4] == "")
  })
}

test "results lead to the next list, and are remembered without their files" with scenarios {
  with_machine(() => {
    start_campaign()
    answer_first_batch(curved)
    expect run_command("next c").stdout
      .starts_with("Updated 9 jobs, and issued 6.\nNew job list: c/jobs/batch-0002.csv\n")
    expect Set.of(rows_of("c/jobs/batch-0002.csv").map(row => row[1]))
      == Set.of(["3.16227766017", "31.6227766017"])
    for row in 0..9 { remove_file(result_path(row)) }
    expect run_command("next c").stdout.starts_with("Updated 0 jobs, and issued 0.\n")
  })
}

test "the map and the tables follow each change" with scenarios {
  with_machine(() => {
    start_campaign()
    expect text_of("c/map.svg").contains("<title>awaiting results: 1, 0 to 100, 80</title>")
    answer_first_batch(curved)
    expect run_command("set c --tolerance 10").exit_code == 0
    expect rows_of("c/regions.csv") == [["awaiting", "1", "100", "0", "80"]]
    expect text_of("c/map.svg").contains("tolerance 10")
    expect run_command("next c").stdout.contains("Map: c/map.svg\n")
    expect text_of("c/map.svg").contains("<title>settled: 1, 0 to 100, 80</title>")
    expect rows_of("c/regions.csv") == [["settled", "1", "100", "0", "80"]]
    expect rows_of("c/runs.csv").map(row => "{row[4]}\n") == curved
  })
}

test "a job list that was taken away isn't written again" with scenarios {
  with_machine(() => {
    start_campaign()
    remove_file("c/jobs/batch-0001.csv")
    expect run_command("next c").exit_code == 0
    expect read_file("c/jobs/batch-0001.csv") is none
  })
}

test "silent jobs are retried, but failed and unreadable ones aren't" with scenarios {
  with_machine(() => {
    start_campaign()
    answer_first_batch(["5\n", "5\n", "5\n", "5\n", "5\n", "failed\n", "5", ""])
    names = rows_of("c/jobs/batch-0001.csv").map(row => row[0])
    move_clock(49h)
    outcome = run_command("next c")
    expect outcome.exit_code == 1
    expect outcome.stderr
      == "nextruns: can't use results/{names[6]}.txt: it doesn't end with a newline, so it may be "
        + "cut short\n"
    expect rows_of("c/jobs/batch-0002.csv").map(row => row[4]) == [names[7], names[8]]

    write_file(result_path(6), "5\n")
    expect run_command("next c --retry-failed").exit_code == 0
    expect rows_of("c/jobs/batch-0003.csv").map(row => row[4]) == [names[5]]
  })
}

test "a job whose file can't be opened is reported, and isn't called lost" with scenarios {
  with_machine(() => {
    start_campaign()
    answer_first_batch(List.filled(8, "5\n"))
    write_file("{result_path(8)}/output", "5\n")  // This makes a folder where the file should be.
    move_clock(49h)
    outcome = run_command("next c")
    expect outcome.exit_code == 1
    expect outcome.stderr.starts_with("nextruns: can't use results/0009-")
    expect outcome.stdout.contains("(8 finished, 1 waiting, 0 failed, 0 lost)")
  })
}

type Row = Int where 0 <= it < 9
type FileChange = number(u8) | failure | loss | cut_short | emptied | removed
type Round = List<(Row, FileChange)> where it.size <= 12

// The budget is spent, so there are only ever these nine jobs.
test "each job has what its own file last reported" (rounds: [Round; 3]) with scenarios {
  with_machine(() => {
    start_campaign()
    expect run_command("set c --budget 9").exit_code == 0
    var expected: List<Text> = List.filled(9, "waiting ")
    for round in rounds {
      for row, change in Map.of_pairs(round) {
        path = result_path(row)
        write_file(path, match change {
          :number(ozone) => "{ozone}\n"
          :failure => "failed\n"
          :loss => "lost\n"
          :cut_short => "4"
          :emptied | :removed => ""
        })

        if change is :removed { remove_file(path) }
        match change {
          :number(ozone) => expected[row] = "finished {ozone}"
          :failure => expected[row] = "failed "
          :loss => expected[row] = "lost "
          :cut_short | :emptied | :removed => {}
        }
      }

      is_cut_short = List.filled_by(9, row => read_file(result_path(row))).has("4")
      expect run_command("next c").exit_code == if is_cut_short { 1 } else { 0 }
      expect rows_of("c/runs.csv").map(row => "{row[3]} {row[4]}") == expected
    }
  })
}

test "a file that no job list names is reported and ignored" with scenarios {
  with_machine(() => {
    start_campaign()
    write_file("c/results/0001.txt", "5\n")
    write_file("c/results/.partial", "5\n")
    outcome = run_command("next c")
    expect outcome.stdout.starts_with("Updated 0 jobs")
    expect outcome.stderr
      == "nextruns: ignored 1 file in results/ that no job list names, such as 0001.txt\n"
  })
}

pub fn refusal(message: Str) -> CommandResult {
  CommandResult { exit_code: 2, stderr: "nextruns: {message}\n" }
}

test "a campaign is never started over" with scenarios {
  with_machine(() => {
    start_campaign()
    expect run_command(Setup {}.command()) == refusal(`"c" already has a campaign`)
    expect run_command("next d") == refusal("\"d\" has no campaign. Start one with `nextruns init`")
    write_file("c/campaign.json", "\{")
    expect run_command("next c")
      == refusal(`"c/campaign.json" is damaged: must be JSON, but ends too soon`)
    expect text_of("c/campaign.json") == "\{"
  })
}

// `status` rightly tells a `next` that stopped before handing out its list from one that finished.
// To compare the two, this prints the advice on a list that's held back as if it had gone out.
type AsIfHandedOut {}

AsIfHandedOut is Console {
  forward line
  fn print(self, text: Str) { Console.print(text.replace(held_advice, waiting_advice)) }
}

pub fn main_as_if_handed_out() -> u8 {
  with Console = AsIfHandedOut {} { main() }
}

test "status counts new results, and saves nothing" with scenarios {
  with_machine(() => {
    start_campaign()
    answer_first_batch(curved)
    before = text_of("c/campaign.json")
    expect run_command("status c").stdout == """
      Settings: budget 20, tolerance 1, no threshold, batch 9, lost after 48h, attempts 3
      Jobs: 9 issued of a budget of 20 (9 finished, 0 waiting, 0 failed, 0 lost)
      Regions:
            1  interpolation misses, 100% of the map
      `nextruns next` would issue 6 jobs now.

      """
    expect text_of("c/campaign.json") == before
  })
}

test "set changes only what it's given" with scenarios {
  with_machine(() => {
    start_campaign()
    expect run_command("set c --threshold 70 --lost-after 90m --attempts 1").stdout
      == "Settings: budget 20, tolerance 1, threshold 70, batch 9, lost after 1.5h, attempts 1\n"
    expect run_command("set c --budget 9 --tolerance 0.5 --batch 2").stdout
      == "Settings: budget 9, tolerance 0.5, threshold 70, batch 2, lost after 1.5h, attempts 1\n"
    expect run_command("set c --no-threshold").stdout.contains("no threshold")
    bad = each("--tolerance 0", "--batch 0", "--lost-after 0s", "--threshold 1 --no-threshold")
    expect run_command("set c {bad}").exit_code == 2
  })
}

test "a campaign stops at its budget, and goes on when that's raised" with scenarios {
  with_machine(() => {
    start_campaign()
    answer_first_batch(curved)
    expect run_command("set c --budget 14").exit_code == 0
    expect run_command("next c").stdout.contains("The budget can't pay for what's left.")
    expect run_command("set c --budget 15").exit_code == 0
    expect run_command("next c").stdout.contains("Jobs: 15 issued of a budget of 15")
    expect run_command("set c --budget 14")
      == refusal("a budget of 14 is less than the 15 jobs already issued")
  })
}

// A flat map of four regions. Job 7, on the border between two of them, first reported `setback`.
// It has now given a number after all, and its retry is still out.
fn start_with_late_result(setback: Str) {
  start_campaign(Setup { axes: small.axes, budget: 60, options: "" })
  answer_first_batch(List.filled_by(25, row => if row == 6 { "{setback}\n" } else { "40\n" }))
  expect run_command(if setback == "lost" { "next c" } else { "next c --retry-failed" }).stdout
    .starts_with("Updated 25 jobs, and issued 1.\n")
  write_file("c/results/0007-d7598c.txt", "40\n")
}

const retry_file = "c/results/0026-d7598c.txt"

const late_settings =
  "Settings: budget 60, tolerance 1, no threshold, batch 25, lost after 48h, attempts 3\n"

test "regions await a retry, although its point already has a late result" with scenarios {
  with_machine(() => {
    start_with_late_result(each("lost", "failed"))
    standing = """
      Jobs: 26 issued of a budget of 60 (25 finished, 1 waiting, 0 failed, 0 lost)
      Regions:
            2  awaiting results, 50.0% of the map
            2  settled, 50.0% of the map
      Run `nextruns next` again when more results have arrived.

      """
    expect run_command("status c").stdout == late_settings + standing
    expect run_command("next c").stdout
      == "Updated 1 job, and issued 0.\nMap: c/map.svg\n{standing}"
    expect rows_of("c/regions.csv").map(row => row[0])
      == ["awaiting", "awaiting", "settled", "settled"]
    expect text_of("c/map.svg").count("<title>awaiting results: ") == 2
  })
}

test "a late result stands if its retry fails or is lost, and isn't retried again" with scenarios {
  (answer, counts) =
    each(("failed: the solver diverged\n", "1 failed, 0 lost"), ("lost\n", "0 failed, 1 lost"))
  with_machine(() => {
    start_with_late_result(each("lost", "failed"))
    expect run_command("next c").exit_code == 0
    write_file(retry_file, answer)
    standing = """
      Jobs: 26 issued of a budget of 60 (25 finished, 0 waiting, {counts})
      Regions:
            4  settled, 100% of the map
      Every region is settled.

      """
    expect run_command("status c").stdout == late_settings + standing
    expect run_command(each("next c", "next c --retry-failed")).stdout
      == "Updated 1 job, and issued 0.\nMap: c/map.svg\n{standing}"
  })
}

test "a retry's number replaces a late result, even after the retry was lost" with scenarios {
  with_machine(() => {
    start_with_late_result(each("lost", "failed"))
    write_file(retry_file, each("", "lost\n"))
    expect run_command("next c").exit_code == 0
    write_file(retry_file, "55\n")
    expect run_command("status c").stdout == late_settings + """
      Jobs: 26 issued of a budget of 60 (26 finished, 0 waiting, 0 failed, 0 lost)
      Regions:
            2  interpolation misses, 50.0% of the map
            2  settled, 50.0% of the map
      `nextruns next` would issue 22 jobs now.

      """
  })
}

// Its jobs are never lost by silence, so a test can give them any date.
pub const small = Setup {
  axes: "--axis nox=0:4 --axis voc=0:4",
  options: "--grid 3 --lost-after 876000h",
}

pub const small_settings =
  "Settings: budget 20, tolerance 1, no threshold, batch 25, lost after 876000h, attempts 3\n"

test "a new campaign isn't started on an old one's results" with scenarios {
  with_machine(() => {
    start_campaign()
    answer_first_batch(List.filled(9, "40\n"))
    first = rows_of("c/jobs/batch-0001.csv")[0][3]
    remove_file("c/campaign.json")
    expect run_command(Setup {}.command()) == refusal(
      "\"c\" has files that a new campaign would take for its own. Move these away first: "
        + "runs.csv, {first} and 8 more in results/, jobs/batch-0001.csv"
    )

    expect read_file("c/campaign.json") is none
  })
}

table Found     | name: Str                     | is_refused: Bool {
  runs          | "runs.csv"                    | true
  answer        | "results/0001-d431b4.txt"     | true
  stray         | "results/notes"               | true
  answer_folder | "results/old/.keep"           | true
  list          | "jobs/batch-0001.csv"         | true
  hidden_answer | "results/.keep"               | false
  hidden_list   | "jobs/.keep"                  | false
  draft         | ".batch-0001.csv"             | false
  staged        | "jobs/.batch-0001.csv.staged" | false
  plan          | "plan.txt"                    | false
  regions       | "regions.csv"                 | false
  archive       | "old/results/0001-d431b4.txt" | false
}

test "whatever a folder holds, init refuses it or starts afresh" (found: [Found; 3])
    with scenarios {
  with_machine(() => {
    for file in found { write_file("c/{file.name}", "40\n") }
    outcome = run_command(small.command())
    if found.any(file => file.is_refused) {
      expect outcome.exit_code == 2 and outcome.stdout == ""
      for file in found {
        expect not file.is_refused or outcome.stderr.contains(file.name.cut('/').0)
        expect text_of("c/{file.name}") == "40\n"
      }

      expect read_file("c/campaign.json") is none and read_file("c/.lock") is none
    } else {
      expect outcome.stdout == "Started a campaign. Run `nextruns next` for its first job list.\n"
      expect run_command("next c").exit_code == 0
      expect rows_of("c/jobs/batch-0001.csv").size == 9
      expect run_command("status c").stdout.contains("(0 finished, 9 waiting, 0 failed, 0 lost)")
    }
  })
}

pub const held_advice = "A job list is held back. Run `nextruns next` now."
pub const waiting_advice = "Run `nextruns next` again when more results have arrived."

// One region, from 0 to 8 along x and y, with a tolerance of 3.
pub fn square(options: Str) -> Setup {
  Setup {
    axes: "--axis x=0:8 --axis y=0:8",
    budget: 100,
    tolerance: 3,
    options: "--grid 3 {options}",
  }
}

test "33.2 between two results of 30.2 is within a tolerance of 3" with scenarios {
  answers: List<Text> = List.filled_by(9, row => if row / 3 == 1 { "33.2" } else { "30.2" })
  (depth, over) = each((3, "rough"), (0, "too_sharp"))
  with_machine(() => {
    start_campaign(square("--depth {depth}"))
    answer_first_batch(answers.map(answer => "{answer}\n"))
    expect run_command("next c") == CommandResult {
      stdout: """
        Updated 9 jobs, and issued 0.
        Map: c/map.svg
        Jobs: 9 issued of a budget of 100 (9 finished, 0 waiting, 0 failed, 0 lost)
        Regions:
              1  settled, 100% of the map
        Every region is settled.

        """,
    }

    write_file(result_path(4), "33.2000001\n")
    expect run_command("estimate c -", "x,y\n4,4\n").stdout.lines()[1]
      == "4,4,33.2000001,simulated,{over}"
  })
}
