// The commands `status` and `set`.
import server/scenarios { run_command }
import /src/main { answer_first_batch, curved, refusal, start_campaign, text_of, with_machine }

test "status counts new results, and saves nothing" with scenarios {
  with_machine(() => {
    start_campaign()
    answer_first_batch(curved)
    before = text_of("c/campaign.json")
    expect run_command("status c").stdout == """
      Settings: budget 20, tolerance 1, no threshold, batch 9, lost after 48h, attempts 3
      Jobs: 9 issued of a budget of 20 (9 finished, 0 waiting, 0 failed, 0 lost)
      Regions:
            1  interpolation misses, 100% of the map
      `nextruns next` would issue 6 jobs now.

      """
    expect text_of("c/campaign.json") == before
  })
}

test "set changes only what it's given" with scenarios {
  with_machine(() => {
    start_campaign()
    expect run_command("set c --threshold 70 --lost-after 90m --attempts 1").stdout
      == "Settings: budget 20, tolerance 1, threshold 70, batch 9, lost after 1.5h, attempts 1\n"
    expect run_command("set c --budget 9 --tolerance 0.5 --batch 2").stdout
      == "Settings: budget 9, tolerance 0.5, threshold 70, batch 2, lost after 1.5h, attempts 1\n"
    expect run_command("set c --no-threshold").stdout.contains("no threshold")
    bad = each("--tolerance 0", "--batch 0", "--lost-after 0s", "--threshold 1 --no-threshold")
    expect run_command("set c {bad}").exit_code == 2
  })
}

test "a campaign stops at its budget, and goes on when that's raised" with scenarios {
  with_machine(() => {
    start_campaign()
    answer_first_batch(curved)
    expect run_command("set c --budget 14").exit_code == 0
    expect run_command("next c").stdout.contains("The budget can't pay for what's left.")
    expect run_command("set c --budget 15").exit_code == 0
    expect run_command("next c").stdout.contains("Jobs: 15 issued of a budget of 15")
    expect run_command("set c --budget 14")
      == refusal("a budget of 14 is less than the 15 jobs already issued")
  })
}
