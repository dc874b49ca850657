// Results that arrive after their jobs have been retried.
import server/scenarios { run_command, write_file }
import /src/main {
  Setup, answer_first_batch, rows_of, small, start_campaign, text_of, with_machine,
}

// A flat map of four regions. Job 7, on the border between two of them, first reported `setback`.
// It has now given a number after all, and its retry is still out.
fn start_with_late_result(setback: Str) {
  start_campaign(Setup { axes: small.axes, budget: 60, options: "" })
  answer_first_batch(List.filled_by(25, row => if row == 6 { "{setback}\n" } else { "40\n" }))
  expect run_command(if setback == "lost" { "next c" } else { "next c --retry-failed" }).stdout
    .starts_with("Updated 25 jobs, and issued 1.\n")
  write_file("c/results/0007-d7598c.txt", "40\n")
}

const retry_file = "c/results/0026-d7598c.txt"

const late_settings =
  "Settings: budget 60, tolerance 1, no threshold, batch 25, lost after 48h, attempts 3\n"

test "regions await a retry, although its point already has a late result" with scenarios {
  with_machine(() => {
    start_with_late_result(each("lost", "failed"))
    standing = """
      Jobs: 26 issued of a budget of 60 (25 finished, 1 waiting, 0 failed, 0 lost)
      Regions:
            2  awaiting results, 50.0% of the map
            2  settled, 50.0% of the map
      Run `nextruns next` again when more results have arrived.

      """
    expect run_command("status c").stdout == late_settings + standing
    expect run_command("next c").stdout
      == "Updated 1 job, and issued 0.\nMap: c/map.svg\n{standing}"
    expect rows_of("c/regions.csv").map(row => row[0])
      == ["awaiting", "awaiting", "settled", "settled"]
    expect text_of("c/map.svg").count("<title>awaiting results: ") == 2
  })
}

test "a late result stands if its retry fails or is lost, and isn't retried again" with scenarios {
  (answer, counts) =
    each(("failed: the solver diverged\n", "1 failed, 0 lost"), ("lost\n", "0 failed, 1 lost"))
  with_machine(() => {
    start_with_late_result(each("lost", "failed"))
    expect run_command("next c").exit_code == 0
    write_file(retry_file, answer)
    standing = """
      Jobs: 26 issued of a budget of 60 (25 finished, 0 waiting, {counts})
      Regions:
            4  settled, 100% of the map
      Every region is settled.

      """
    expect run_command("status c").stdout == late_settings + standing
    expect run_command(each("next c", "next c --retry-failed")).stdout
      == "Updated 1 job, and issued 0.\nMap: c/map.svg\n{standing}"
  })
}

test "a retry's number replaces a late result, even after the retry was lost" with scenarios {
  with_machine(() => {
    start_with_late_result(each("lost", "failed"))
    write_file(retry_file, each("", "lost\n"))
    expect run_command("next c").exit_code == 0
    write_file(retry_file, "55\n")
    expect run_command("status c").stdout == late_settings + """
      Jobs: 26 issued of a budget of 60 (26 finished, 0 waiting, 0 failed, 0 lost)
      Regions:
            2  interpolation misses, 50.0% of the map
            2  settled, 50.0% of the map
      `nextruns next` would issue 22 jobs now.

      """
  })
}
