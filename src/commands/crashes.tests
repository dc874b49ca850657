// Crashes, failing disks, job lists that they hold back, and two commands at once.
import server/scenarios {
  CommandResult, check_all_or_nothing, check_concurrent, main_host, move_clock, read_file,
  remove_file, run_command, write_file,
}
import /src/main {
  Setup, answer_first_batch, curved, held_advice, init_campaign, main_as_if_handed_out, result_path,
  rows_of, small, small_settings, start_campaign, waiting_advice, with_machine,
}
import ./audited_lab { Lab }

test "a crash leaves a whole campaign or none" with scenarios {
  with_machine(() => {
    check_all_or_nothing(Setup {}.command(), reads: ["status c"], second_run_lasts: false)
  })
}

test "a crash or a failing disk hands out a job list exactly once" with scenarios {
  scenarios.run(main_as_if_handed_out, autostart: false, () => {
    start_campaign()
    answer_first_batch(curved)
    check_all_or_nothing("next c", reads: ["status c"], ignored_files: ["c/campaign.json"])
  })
}

// With their files gone, these results can't be read again to make up for a lost record.
test "a crash or a failing disk loses no result that only the record holds" with scenarios {
  command = each("next c", "set c --tolerance 2")
  scenarios.run(main_as_if_handed_out, autostart: false, () => {
    start_campaign()
    answer_first_batch(curved[..3])
    expect run_command("next c").stdout.starts_with("Updated 3 jobs, and issued 0.\n")
    answer_first_batch(curved)
    for row in 0..3 { remove_file(result_path(row)) }
    expect run_command("status c").stdout.contains("(9 finished, 0 waiting")
    check_all_or_nothing(command, reads: ["status c"], ignored_files: ["c/campaign.json"])
  })
}

test "whatever fails, a lab that takes its lists away gets each job once" with scenarios {
  // A power cut may come after a second command, which may have synced some of the first's work.
  second = each("status c", "set c --tolerance 2")
  with_machine(() => {
    start_campaign()
    var lab = Lab {}
    answer_first_batch(curved)
    _ = simulate(() => (run_command("next c"), run_command(second)))
    lab.collect_lists()
    expect run_command("next c").exit_code == 0
    lab.collect_lists()
    expect lab.jobs.size == 9 + 6
    expect lab.jobs.map(job => job.name) == rows_of("c/runs.csv").map(row => row[0])
  })
}

// The sync that fails is the one after the draft has moved into jobs/, and the power is then cut.
test "a power cut doesn't bring back a list that the lab has taken" with scenarios {
  with_machine(() => {
    start_campaign()
    answer_first_batch(curved)
    fault = "error(Disk.sync_yielding, 15, failed(other))"
    expect simulate(replay: fault, () => run_command("next c")).stderr.contains(".batch-0002.csv")
    was_taken = read_file("c/jobs/batch-0002.csv") is not none
    if was_taken { remove_file("c/jobs/batch-0002.csv") }
    expect run_command("next c").exit_code == 0
    expect (read_file("c/jobs/batch-0002.csv") is none) == was_taken
  })
}

test "a list that an error held back has its full time from when it goes out" with scenarios {
  with_machine(() => {
    start_campaign()
    answer_first_batch(curved)
    main_host().edit_disk(disk => { disk.denied = ["c/map.svg"] })
    for _ in 0..2 {
      expect run_command("next c").exit_code == 2
      expect read_file("c/jobs/batch-0002.csv") is none
      move_clock(49h)
    }

    main_host().edit_disk(disk => { disk.denied = [] })
    expect run_command("status c").stdout.contains("(9 finished, 6 waiting, 0 failed, 0 lost)")
    expect run_command("next c").stdout
      .starts_with("Updated 0 jobs, and issued 0.\nNew job list: c/jobs/batch-0002.csv\nMap:")
    move_clock(47h)
    expect run_command("next c").stdout.starts_with("Updated 0 jobs, and issued 0.\nMap:")
    move_clock(2h)
    expect run_command("next c").stdout.starts_with("Updated 6 jobs, and issued 5.\n")
  })
}

test "whatever fails, a job is lost just when the lab has had it for 48 hours" with scenarios {
  set_time_limit(120s)
  is_retry = each(false, true)
  pause = each(30h, 49h)
  with_machine(() => {
    start_campaign()
    var lab = Lab {}
    answer_first_batch(if is_retry { List.filled(9, "lost\n") } else { curved })
    _ = simulate(() => run_command("next c"))
    lab.collect_lists()
    for time in [pause, 30h, 19h] {
      lab.wait(time)
      expect run_command("next c").exit_code == 0
      lab.collect_lists()
      expect rows_of("c/runs.csv")[9..].map(row => "{row[0]} {row[3]}")
        == lab.jobs[9..].map(job => "{job.name} {if job.age < 48h { "waiting" } else { "lost" }}")
    }
  })
}

test "status says that a list is held back" with scenarios {
  with_machine(() => {
    init_campaign(small)
    main_host().edit_disk(disk => { disk.denied = ["c/map.svg"] })
    expect run_command("next c").exit_code == 2
    has_lock_file = each(true, false)
    if not has_lock_file { remove_file("c/.lock") }
    standing = """
      Jobs: 9 issued of a budget of 20 (0 finished, 9 waiting, 0 failed, 0 lost)
      Regions:
            1  awaiting results, 100% of the map

      """
    expect run_command("status c")
      == CommandResult { stdout: "{small_settings}{standing}{held_advice}\n" }
    expect (read_file("c/.lock") is not none) == has_lock_file
  })
}

test "whatever fails, status says to wait only for jobs that the lab has" with scenarios {
  with_machine(() => {
    start_campaign()
    var lab = Lab {}
    answer_first_batch(curved)
    _ = simulate(() => run_command("next c"))
    lab.collect_lists()
    report = run_command("status c").stdout
    advice = if lab.jobs.size == 15 {
      waiting_advice
    } else if report.contains("Jobs: 15 issued") {
      held_advice
    } else {
      "`nextruns next` would issue 6 jobs now."
    }

    expect report.ends_with("of the map\n{advice}\n")
  })
}

table Concurrent | arguments: Str {
  next           | "next c"
  set            | "set c --budget 9"
  status         | "status c"
  estimate       | "estimate c sites.csv"
  crossings      | "crossings c --level 5"
}

test "two commands at once act as if one ran after the other" with scenarios {
  set_time_limit(120s)
  first = each(Concurrent.all)
  second = each(Concurrent.all)
  with_machine(() => {
    start_campaign()
    answer_first_batch(curved)
    write_file("sites.csv", "nox,voc\n10,40\n5,5\n")
    check_concurrent(first.arguments, second.arguments, reads: ["status c"])
  })
}
