// Restoring a backup of campaign.json: taking back jobs, taking back regions, and then doing both
// after any history, a crash or another run.
import server/scenarios {
  CommandResult, check_concurrent, main_host, move_clock, read_file, remove_file, run_command,
  write_file,
}
import /src/main {
  Setup, answer_first_batch, curved, init_campaign, refusal, rows_of, small, small_settings,
  start_campaign, text_of, with_machine,
}
import ./audited_lab { Lab }

test "a restored backup doesn't hand out a list again" with scenarios {
  with_machine(() => {
    start_campaign()
    backup = text_of("c/campaign.json")
    answer_first_batch(curved)
    expect run_command("next c").stdout.contains("New job list: c/jobs/batch-0002.csv")
    remove_file("c/jobs/batch-0002.csv")
    runs = text_of("c/runs.csv")

    write_file("c/campaign.json", backup)
    outcome = run_command("next c")
    expect read_file("c/jobs/batch-0002.csv") is none
    expect outcome.exit_code == 0 and outcome.stderr == "nextruns: took back 6 jobs from runs.csv\n"
    expect outcome.stdout.starts_with("Updated 0 jobs, and issued 0.\n")
    expect text_of("c/runs.csv") == runs
  })
}

const ten_runs = """
  job,nox,voc,status,ozone,batch,issued_at,retry_of,note
  0001-d431b4,0,0,finished,40,1,2026-01-05T09:00:00.123456Z,,
  0002-474ab6,0,2,finished,40,1,2026-01-05T09:00:00.123456Z,,
  0003-fdda21,0,4,finished,40,1,2026-01-05T09:00:00.123456Z,,
  0004-d7598c,2,0,finished,40,1,2026-01-05T09:00:00.123456Z,,
  0005-3de0f9,2,2,lost,,1,2026-01-05T09:00:00.123456Z,,
  0006-0963df,2,4,finished,40,1,2026-01-05T09:00:00.123456Z,,
  0007-41c730,4,0,finished,40,1,2026-01-05T09:00:00.123456Z,,
  0008-bed6e1,4,2,finished,40,1,2026-01-05T09:00:00.123456Z,,
  0009-469e67,4,4,finished,40,1,2026-01-05T09:00:00.123456Z,,
  0010-3de0f9,2,2,waiting,,2,2026-01-06T09:00:00.123456Z,0005-3de0f9,

  """

const regions_warning =
  "nextruns: regions.csv can't be read as a whole map, so crossings may be missing\n"

test "a lost record is recovered from a new one and runs.csv" with scenarios {
  with_machine(() => {
    init_campaign(small)
    record = text_of("c/campaign.json")
    write_file("c/runs.csv", ten_runs)
    stderr = "nextruns: took back 10 jobs from runs.csv\n{regions_warning}"
    standing = """
      Jobs: 10 issued of a budget of 20 (8 finished, 1 waiting, 0 failed, 1 lost)
      Regions:
            1  awaiting results, 100% of the map
      Run `nextruns next` again when more results have arrived.

      """
    expect run_command("status c") == CommandResult { stdout: small_settings + standing, stderr }
    expect text_of("c/campaign.json") == record

    stdout = "Updated 0 jobs, and issued 0.\nMap: c/map.svg\n{standing}"
    expect run_command("next c") == CommandResult { stdout, stderr }
    expect run_command("next c") == CommandResult { stdout }
    expect text_of("c/runs.csv") == ten_runs
  })
}

// A record that has spent its budget of 9, beside this runs.csv.
fn restore_beside(runs: Str) {
  start_campaign(Setup { ..small, budget: 9 })
  remove_file("c/jobs/batch-0001.csv")
  write_file("c/runs.csv", runs)
}

test "the budget rises to the jobs taken back, and result files still count" with scenarios {
  runs = ten_runs.replace(
    "4,4,finished,40,1,2026-01-05T09:00:00.123456Z,,",
    `4,4,failed,,1,2026-01-05T09:00:00.123456Z,,"failed: stiff, no step"`,
  )

  with_machine(() => {
    restore_beside(runs)
    expect run_command("set c --budget 9").stderr
      .ends_with("a budget of 9 is less than the 10 jobs already issued\n")
    expect run_command("set c --tolerance 2") == CommandResult {
      stdout: small_settings.replace("20, tolerance 1", "10, tolerance 2"),
      stderr: "nextruns: took back 1 job from runs.csv\n",
    }

    expect text_of("c/runs.csv") == runs
    write_file("c/results/0010-3de0f9.txt", "40\n")
    expect run_command("next c").stdout == """
      Updated 1 job, and issued 0.
      Map: c/map.svg
      Jobs: 10 issued of a budget of 10 (8 finished, 0 waiting, 1 failed, 1 lost)
      Regions:
            1  blocked by a failed run, 100% of the map
      The budget can't pay for what's left. `nextruns set --budget N` raises it.
      `nextruns next --retry-failed` retries the blocking points.

      """
  })
}

test "a longer runs.csv with a bad line stops each command, until it's moved away" with scenarios {
  command = each("next c", "status c", "set c --tolerance 2")
  runs = ten_runs.replace("Z,0005-3de0f9,", "Z,,")
  with_machine(() => {
    restore_beside(runs)
    record = text_of("c/campaign.json")
    expect run_command(command) == refusal(
      "\"c/runs.csv\" lists more jobs than the record, but line 11 couldn't have followed from "
        + "the record; moving the file away lets the campaign go on without those jobs"
    )

    expect text_of("c/campaign.json") == record and text_of("c/runs.csv") == runs
    remove_file("c/runs.csv")
    expect run_command(command).exit_code == 0
  })
}

test "a runs.csv that can't be opened isn't taken to be missing" with scenarios {
  with_machine(() => {
    restore_beside(ten_runs)
    main_host().edit_disk(disk => { disk.denied = ["c/runs.csv"] })
    outcome = run_command(each("next c", "status c"))
    expect outcome.exit_code == 2 and outcome.stderr.contains("It may list more jobs")
  })
}

test "a runs.csv with no more jobs than the record is just rewritten" with scenarios {
  nine_runs = ten_runs.cut_text("0010-").0
  with_machine(() => {
    restore_beside(each("", "\"", nine_runs, nine_runs.replace("lost", "\"")))
    outcome = run_command("next c")
    expect outcome.exit_code == 0 and outcome.stderr == ""
    expect rows_of("c/runs.csv").map(row => row[3]) == List.filled(9, "waiting")
  })
}

const fifteen_runs = """
  job,x,y,status,ozone,batch,issued_at,retry_of,note
  0001-a66d8f,0,0,finished,0,1,2026-01-05T09:00:00.123456Z,,
  0002-5b07da,0,2,finished,0,1,2026-01-05T09:00:00.123456Z,,
  0003-ea9dfb,0,4,finished,0,1,2026-01-05T09:00:00.123456Z,,
  0004-664e6d,2,0,finished,20,1,2026-01-05T09:00:00.123456Z,,
  0005-cf21ab,2,2,finished,20,1,2026-01-05T09:00:00.123456Z,,
  0006-d8d2ca,2,4,finished,20,1,2026-01-05T09:00:00.123456Z,,
  0007-8f809d,4,0,finished,40,1,2026-01-05T09:00:00.123456Z,,
  0008-b82bd5,4,2,finished,70,1,2026-01-05T09:00:00.123456Z,,
  0009-36291f,4,4,finished,40,1,2026-01-05T09:00:00.123456Z,,
  0010-e49449,1,0,finished,10,2,2026-01-06T09:00:00.123456Z,,
  0011-f70f15,1,2,finished,10,2,2026-01-06T09:00:00.123456Z,,
  0012-3033a0,1,4,finished,10,2,2026-01-06T09:00:00.123456Z,,
  0013-176010,3,0,finished,30,2,2026-01-06T09:00:00.123456Z,,
  0014-af691a,3,2,finished,30,2,2026-01-06T09:00:00.123456Z,,
  0015-bf2d3f,3,4,finished,30,2,2026-01-06T09:00:00.123456Z,,

  """

const two_regions = "status,x_low,x_high,y_low,y_high\nrough,2,4,0,4\nsettled,0,2,0,4\n"

const took_back_15 = "nextruns: took back 15 jobs from runs.csv\n"

// A record with no jobs. The campaign was split along x before the result of 70 came, which now
// calls for a split along y.
fn restore_before_split() {
  init_campaign(Setup {
    axes: "--axis x=0:4 --axis y=0:4",
    budget: 15,
    tolerance: 3,
    options: "--grid 3 --depth 1 --threshold 15",
  })

  write_file("c/runs.csv", fifteen_runs)
  write_file("c/regions.csv", two_regions)
}

test "a restore keeps a split that wouldn't be chosen again, and its crossings" with scenarios {
  with_machine(() => {
    restore_before_split()
    line = """
      x,y,along,from,to,region
      1.5,0,x,1,2,settled
      1.5,2,x,1,2,settled
      1.5,4,x,1,2,settled

      """
    expect run_command("crossings c") == CommandResult { stdout: line, stderr: took_back_15 }
    stdout = """
      Updated 0 jobs, and issued 0.
      Map: c/map.svg
      Jobs: 15 issued of a budget of 15 (15 finished, 0 waiting, 0 failed, 0 lost)
      Regions:
            1  interpolation misses, 50.0% of the map
            1  settled, 50.0% of the map
      The budget can't pay for what's left. `nextruns set --budget N` raises it.

      """
    expect run_command("next c") == CommandResult { stdout, stderr: took_back_15 }
    expect run_command("crossings c") == CommandResult { stdout: line }
  })
}

test "a restore with only part of the map warns, and goes on with the backup's" with scenarios {
  with_machine(() => {
    restore_before_split()
    write_file("c/regions.csv", two_regions.replace("settled,0,2,0,4\n", ""))
    stdout = """
      Updated 0 jobs, and issued 0.
      Map: c/map.svg
      Jobs: 15 issued of a budget of 15 (15 finished, 0 waiting, 0 failed, 0 lost)
      Regions:
            1  interpolation misses, 100% of the map
      The budget can't pay for what's left. `nextruns set --budget N` raises it.

      """
    expect run_command("next c") == CommandResult { stdout, stderr: took_back_15 + regions_warning }

    // With no job to take back, the file doesn't matter.
    write_file("c/regions.csv", each("", two_regions))
    expect run_command("next c") == CommandResult { stdout }
  })
}

test "without regions.csv, status says that next can make the splits again" with scenarios {
  with_machine(() => {
    restore_before_split()
    write_file("c/runs.csv", fifteen_runs.replace(",finished,70,", ",finished,40,"))
    remove_file("c/regions.csv")
    expect run_command("status c") == CommandResult {
      stdout: """
        Settings: budget 15, tolerance 3, threshold 15, batch 25, lost after 48h, attempts 3
        Jobs: 15 issued of a budget of 15 (15 finished, 0 waiting, 0 failed, 0 lost)
        Regions:
              1  threshold not yet located, 100% of the map
        `nextruns next` would split regions whose results are already in.

        """,
      stderr: took_back_15 + regions_warning,
    }
  })
}

test "each command warns of a regions.csv that it needs and can't read" with scenarios {
  command = each("next c", "status c", "set c --batch 2", "estimate c -", "crossings c")
  with_machine(() => {
    restore_before_split()
    if each(true, false) { remove_file("c/regions.csv") } else { write_file("c/regions.csv", "\"") }
    outcome = run_command(command, "x,y\n")
    expect outcome.exit_code == 0 and outcome.stderr == took_back_15 + regions_warning
  })
}

test "a regions.csv that can't be opened doesn't stop a restore" with scenarios {
  with_machine(() => {
    restore_before_split()
    main_host().edit_disk(disk => { disk.denied = ["c/regions.csv"] })
    expect run_command("crossings c") == CommandResult {
      stdout: "x,y,along,from,to,region\n",
      stderr: took_back_15 + regions_warning,
    }
  })
}

test "estimate and crossings read a restored campaign as status does" with scenarios {
  (command, first_row) = each(
    ("estimate c -", "3.16227766017,0,2,simulated,awaiting"),
    ("crossings c --level 1", "1.77827941004,0,nox,1,3.16227766017,awaiting"),
  )
  with_machine(() => {
    start_campaign()
    backup = text_of("c/campaign.json")
    answer_first_batch(curved)
    expect run_command("next c").exit_code == 0
    for job in rows_of("c/jobs/batch-0002.csv") {
      write_file("c/{job[3]}", if job[1..3] == ["3.16227766017", "0"] { "2\n" } else { "2" })
    }

    write_file("c/campaign.json", backup)
    write_file("c/results/notes", "")
    outcome = run_command(command, "nox,voc\n3.16227766017,0\n")
    expect outcome.exit_code == 1 and outcome.stderr == run_command("status c").stderr
    expect outcome.stderr.starts_with("nextruns: took back 6 jobs from runs.csv\n")
    expect outcome.stdout.lines()[1] == first_row and text_of("c/campaign.json") == backup

    write_file("c/campaign.json", "\{")
    expect run_command(command) == run_command("status c")
  })
}

table Visit | arguments: Str {
  next      | "next c"
  retry     | "next c --retry-failed"
  set       | "set c --budget 40"
}

data Day { seed: u8, restores: u8?, visit: Visit, clears_results: Bool }

test "whichever backups are restored, no job is forgotten" (days: [Day; 6]) with scenarios {
  set_time_limit(120s)
  with_machine(() => {
    init_campaign()
    var lab = Lab {}, backups = List<Text>()
    for day in days {
      backups.push(text_of("c/campaign.json"))
      lab.answer(day.seed)
      move_clock(25h)
      if day.restores is some(choice) {
        write_file("c/campaign.json", backups[choice % backups.size])
      }

      expect run_command(day.visit.arguments).exit_code == 0
      lab.collect_lists()
      lab.audit()
      for job in lab.jobs {
        if day.clears_results { write_file(job.result_path, "") }
      }
    }
  })
}

// What the lab can read of the map as numbers.
fn readings() -> List<Text> {
  sites = List.filled_by(81, at => "{F64(10).pow(F64(at / 9) / 4.1)},{at % 9 * 10}\n")
  commands: List<Text> = ["estimate c -", "crossings c --level 3", "crossings c --level 7"]
  commands.map(command => {
    outcome = run_command(command, "nox,voc\n{sites.join("")}")
    expect outcome.exit_code == 0 and not outcome.stderr.contains("regions.csv")
    outcome.stdout
  })
}

test "whichever backups are restored, the map reads the same" (days: [Day; 4]) with scenarios {
  set_time_limit(120s)
  with_machine(() => {
    init_campaign(Setup { budget: 40 })
    var lab = Lab {}, backups = List<(Int, Text)>()
    for day in days {
      backups.push((lab.jobs.size, text_of("c/campaign.json")))
      expect run_command("next c").exit_code == 0
      lab.collect_lists()
      lab.answer(day.seed)
      expect run_command(day.visit.arguments).exit_code == 0
      lab.collect_lists()

      choice = day.restores else continue
      before = readings()
      older = backups.filter(((jobs, _)) => jobs < lab.jobs.size)
      write_file("c/campaign.json", older[choice % older.size].1)
      expect readings() == before
    }
  })
}

test "whatever fails before or after a restore, no job is forgotten" with scenarios {
  set_time_limit(120s)
  is_restored_first = each(false, true)
  with_machine(() => {
    start_campaign()
    var lab = Lab {}
    backup = text_of("c/campaign.json")
    lab.collect_lists()
    lab.answer(0)
    expect run_command("next c").exit_code == 0
    lab.collect_lists()

    if is_restored_first { write_file("c/campaign.json", backup) }
    _ = simulate(() => run_command("next c --retry-failed"))
    lab.collect_lists()
    if not is_restored_first { write_file("c/campaign.json", backup) }
    expect run_command("next c --retry-failed").exit_code == 0
    lab.collect_lists()
    expect lab.last_batch == 3
    lab.audit()
  })
}

test "whatever fails, the jobs that are taken back have their regions" with scenarios {
  set_time_limit(120s)
  with_machine(() => {
    start_campaign()
    backup = text_of("c/campaign.json")
    answer_first_batch(curved)
    _ = simulate(() => run_command("next c"))
    write_file("c/campaign.json", backup)

    // The power may be cut after the first look, and undo what `next` hadn't synced.
    for _ in 0..2 {
      has_later_jobs = rows_of("c/runs.csv").size > 9
      regions = if has_later_jobs { "2  awaiting results" } else { "1  interpolation misses" }
      expect run_command("status c").stdout.contains(" {regions}, 100% of the map")
    }
  })
}

test "two commands at once restore as if one ran after the other" with scenarios {
  set_time_limit(120s)
  other = each("next c", "status c", "crossings c")
  with_machine(() => {
    restore_before_split()
    write_file("c/campaign.json", text_of("c/campaign.json").replace(`"budget":15`, `"budget":25`))
    check_concurrent("next c", other, reads: ["status c"])
  })
}
