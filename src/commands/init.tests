// The command `init`.
import server/scenarios { read_file, remove_file, run_command, write_file }
import /src/main {
  Setup, answer_first_batch, refusal, rows_of, small, start_campaign, text_of, with_machine,
}

test "the budget has to cover a coarse grid with three axes" with scenarios {
  axes = "--axis x=0:8 --axis y=0:8 --axis z=0:8"
  with_machine(() => {
    expect run_command(Setup { axes, budget: 124, tolerance: 3, options: "" }.command())
      == refusal("a budget of 124 can't cover the coarse grid of 5x5x5 points")
  })
}

test "a campaign is never started over" with scenarios {
  with_machine(() => {
    start_campaign()
    expect run_command(Setup {}.command()) == refusal(`"c" already has a campaign`)
    expect run_command("next d") == refusal("\"d\" has no campaign. Start one with `nextruns init`")
    write_file("c/campaign.json", "\{")
    expect run_command("next c")
      == refusal(`"c/campaign.json" is damaged: must be JSON, but ends too soon`)
    expect text_of("c/campaign.json") == "\{"
  })
}

test "a new campaign isn't started on an old one's results" with scenarios {
  with_machine(() => {
    start_campaign()
    answer_first_batch(List.filled(9, "40\n"))
    first = rows_of("c/jobs/batch-0001.csv")[0][3]
    remove_file("c/campaign.json")
    expect run_command(Setup {}.command()) == refusal(
      "\"c\" has files that a new campaign would take for its own. Move these away first: "
        + "runs.csv, {first} and 8 more in results/, jobs/batch-0001.csv"
    )

    expect read_file("c/campaign.json") is none
  })
}

table Found     | name: Str                     | is_refused: Bool {
  runs          | "runs.csv"                    | true
  answer        | "results/0001-d431b4.txt"     | true
  stray         | "results/notes"               | true
  answer_folder | "results/old/.keep"           | true
  list          | "jobs/batch-0001.csv"         | true
  hidden_answer | "results/.keep"               | false
  hidden_list   | "jobs/.keep"                  | false
  draft         | ".batch-0001.csv"             | false
  staged        | "jobs/.batch-0001.csv.staged" | false
  plan          | "plan.txt"                    | false
  regions       | "regions.csv"                 | false
  archive       | "old/results/0001-d431b4.txt" | false
}

test "whatever a folder holds, init refuses it or starts afresh" (found: [Found; 3])
    with scenarios {
  with_machine(() => {
    for file in found { write_file("c/{file.name}", "40\n") }
    outcome = run_command(small.command())
    if found.any(file => file.is_refused) {
      expect outcome.exit_code == 2 and outcome.stdout == ""
      for file in found {
        expect not file.is_refused or outcome.stderr.contains(file.name.cut('/').0)
        expect text_of("c/{file.name}") == "40\n"
      }

      expect read_file("c/campaign.json") is none and read_file("c/.lock") is none
    } else {
      expect outcome.stdout == "Started a campaign. Run `nextruns next` for its first job list.\n"
      expect run_command("next c").exit_code == 0
      expect rows_of("c/jobs/batch-0001.csv").size == 9
      expect run_command("status c").stdout.contains("(0 finished, 9 waiting, 0 failed, 0 lost)")
    }
  })
}
