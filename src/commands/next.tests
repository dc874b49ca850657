// The command `next`: the job lists that it writes, and the result files that it reads.
import server/scenarios {
  CommandResult, move_clock, read_file, remove_file, run_command, write_file,
}
import /src/main {
  Setup, answer_first_batch, curved, refusal, result_path, rows_of, square, start_campaign, text_of,
  waiting_advice, with_machine,
}
import ./records { one_region, write_record }

test "the first job list is the coarse grid" with scenarios {
  with_machine(() => {
    start_campaign()
    expect text_of("c/jobs/batch-0001.csv").lines()[0] == "job,nox,voc,result_file,retry_of"
    rows = rows_of("c/jobs/batch-0001.csv")
    expect rows.map(row => "{row[1]} {row[2]}")
      == ["1 0", "1 40", "1 80", "10 0", "10 40", "10 80", "100 0", "100 40", "100 80"]
    expect rows.all(row => row[3] == "results/{row[0]}.txt" and row[4] == "")
  })
}

test "results lead to the next list, and are remembered without their files" with scenarios {
  with_machine(() => {
    start_campaign()
    answer_first_batch(curved)
    expect run_command("next c").stdout
      .starts_with("Updated 9 jobs, and issued 6.\nNew job list: c/jobs/batch-0002.csv\n")
    expect Set.of(rows_of("c/jobs/batch-0002.csv").map(row => row[1]))
      == Set.of(["3.16227766017", "31.6227766017"])
    for row in 0..9 { remove_file(result_path(row)) }
    expect run_command("next c").stdout.starts_with("Updated 0 jobs, and issued 0.\n")
  })
}

test "the map and the tables follow each change" with scenarios {
  with_machine(() => {
    start_campaign()
    expect text_of("c/map.svg").contains("<title>awaiting results: 1, 0 to 100, 80</title>")
    answer_first_batch(curved)
    expect run_command("set c --tolerance 10").exit_code == 0
    expect rows_of("c/regions.csv") == [["awaiting", "1", "100", "0", "80"]]
    expect text_of("c/map.svg").contains("tolerance 10")
    expect run_command("next c").stdout.contains("Map: c/map.svg\n")
    expect text_of("c/map.svg").contains("<title>settled: 1, 0 to 100, 80</title>")
    expect rows_of("c/regions.csv") == [["settled", "1", "100", "0", "80"]]
    expect rows_of("c/runs.csv").map(row => "{row[4]}\n") == curved
  })
}

test "a job list that was taken away isn't written again" with scenarios {
  with_machine(() => {
    start_campaign()
    remove_file("c/jobs/batch-0001.csv")
    expect run_command("next c").exit_code == 0
    expect read_file("c/jobs/batch-0001.csv") is none
  })
}

test "33.2 between two results of 30.2 is within a tolerance of 3" with scenarios {
  answers: List<Text> = List.filled_by(9, row => if row / 3 == 1 { "33.2" } else { "30.2" })
  (depth, over) = each((3, "rough"), (0, "too_sharp"))
  with_machine(() => {
    start_campaign(square("--depth {depth}"))
    answer_first_batch(answers.map(answer => "{answer}\n"))
    expect run_command("next c") == CommandResult {
      stdout: """
        Updated 9 jobs, and issued 0.
        Map: c/map.svg
        Jobs: 9 issued of a budget of 100 (9 finished, 0 waiting, 0 failed, 0 lost)
        Regions:
              1  settled, 100% of the map
        Every region is settled.

        """,
    }

    write_file(result_path(4), "33.2000001\n")
    expect run_command("estimate c -", "x,y\n4,4\n").stdout.lines()[1]
      == "4,4,33.2000001,simulated,{over}"
  })
}

test "silent jobs are retried, but failed and unreadable ones aren't" with scenarios {
  with_machine(() => {
    start_campaign()
    answer_first_batch(["5\n", "5\n", "5\n", "5\n", "5\n", "failed\n", "5", ""])
    names = rows_of("c/jobs/batch-0001.csv").map(row => row[0])
    move_clock(49h)
    outcome = run_command("next c")
    expect outcome.exit_code == 1
    expect outcome.stderr
      == "nextruns: can't use results/{names[6]}.txt: it doesn't end with a newline, so it may be "
        + "cut short\n"
    expect rows_of("c/jobs/batch-0002.csv").map(row => row[4]) == [names[7], names[8]]

    write_file(result_path(6), "5\n")
    expect run_command("next c --retry-failed").exit_code == 0
    expect rows_of("c/jobs/batch-0003.csv").map(row => row[4]) == [names[5]]
  })
}

test "a job whose file can't be opened is reported, and isn't called lost" with scenarios {
  with_machine(() => {
    start_campaign()
    answer_first_batch(List.filled(8, "5\n"))
    write_file("{result_path(8)}/output", "5\n")  // This makes a folder where the file should be.
    move_clock(49h)
    outcome = run_command("next c")
    expect outcome.exit_code == 1
    expect outcome.stderr.starts_with("nextruns: can't use results/0009-")
    expect outcome.stdout.contains("(8 finished, 1 waiting, 0 failed, 0 lost)")
  })
}

type Row = Int where 0 <= it < 9
type FileChange = number(u8) | failure | loss | cut_short | emptied | removed
type Round = List<(Row, FileChange)> where it.size <= 12

// The budget is spent, so there are only ever these nine jobs.
test "each job has what its own file last reported" (rounds: [Round; 3]) with scenarios {
  with_machine(() => {
    start_campaign()
    expect run_command("set c --budget 9").exit_code == 0
    var expected: List<Text> = List.filled(9, "waiting ")
    for round in rounds {
      for row, change in Map.of_pairs(round) {
        path = result_path(row)
        write_file(path, match change {
          :number(ozone) => "{ozone}\n"
          :failure => "failed\n"
          :loss => "lost\n"
          :cut_short => "4"
          :emptied | :removed => ""
        })

        if change is :removed { remove_file(path) }
        match change {
          :number(ozone) => expected[row] = "finished {ozone}"
          :failure => expected[row] = "failed "
          :loss => expected[row] = "lost "
          :cut_short | :emptied | :removed => {}
        }
      }

      is_cut_short = List.filled_by(9, row => read_file(result_path(row))).has("4")
      expect run_command("next c").exit_code == if is_cut_short { 1 } else { 0 }
      expect rows_of("c/runs.csv").map(row => "{row[3]} {row[4]}") == expected
    }
  })
}

test "a file that no job list names is reported and ignored" with scenarios {
  with_machine(() => {
    start_campaign()
    write_file("c/results/0001.txt", "5\n")
    write_file("c/results/.partial", "5\n")
    outcome = run_command("next c")
    expect outcome.stdout.starts_with("Updated 0 jobs")
    expect outcome.stderr
      == "nextruns: ignored 1 file in results/ that no job list names, such as 0001.txt\n"
  })
}

test "a campaign goes through a loss, a failure, their retries and corrections" with scenarios {
  with_machine(() => {
    start_campaign(Setup { ..square("--depth 1 --attempts 2"), budget: 30 })
    (ten, forty) = ("0.1D+02\n", "4.0E+01\r\n")
    answer_first_batch(["", ten, ten, forty, forty, forty, "10\n", "10\n", "NaN\n"])
    write_file("c/results/notes.txt", "40\n")
    move_clock(49h)
    stderr = "nextruns: ignored 1 file in results/ that no job list names, such as notes.txt\n"
    expect run_command("next c") == CommandResult {
      stdout: """
        Updated 9 jobs, and issued 7.
        New job list: c/jobs/batch-0002.csv
        Map: c/map.svg
        Jobs: 16 issued of a budget of 30 (7 finished, 7 waiting, 1 failed, 1 lost)
        Regions:
              2  awaiting results, 100% of the map
        {waiting_advice}

        """,
      stderr,
    }

    write_file("c/results/0010-a66d8f.txt", "lost\n")
    left: List<Text> = ["0011-664e6d", "0012-d8d2ca", "0013-780224"]
    right: List<Text> = ["0014-4faeac", "0015-f57599", "0016-ae04d8"]
    for job in left + right { write_file("c/results/{job}.txt", "25\n") }
    expect run_command("next c") == CommandResult {
      stdout: """
        Updated 7 jobs, and issued 0.
        Map: c/map.svg
        Jobs: 16 issued of a budget of 30 (13 finished, 0 waiting, 1 failed, 2 lost)
        Regions:
              1  blocked by a failed run, 50.0% of the map
              1  blocked by a lost job, 50.0% of the map
        `nextruns next --retry-failed` retries the blocking points.

        """,
      stderr,
    }

    expect run_command("next c --retry-failed") == CommandResult {
      stdout: """
        Updated 0 jobs, and issued 2.
        New job list: c/jobs/batch-0003.csv
        Map: c/map.svg
        Jobs: 18 issued of a budget of 30 (13 finished, 2 waiting, 1 failed, 2 lost)
        Regions:
              2  awaiting results, 100% of the map
        {waiting_advice}

        """,
      stderr,
    }

    expect run_command("set c --budget 17")
      == refusal("a budget of 17 is less than the 18 jobs already issued")

    for job in ["0017-dee787", "0018-a66d8f"] { write_file("c/results/{job}.txt", "10\n") }
    for job in left { write_file("c/results/{job}.txt", "31\n") }
    expect run_command("status c") == CommandResult {
      stdout: """
        Settings: budget 30, tolerance 3, no threshold, batch 25, lost after 48h, attempts 2
        Jobs: 18 issued of a budget of 30 (15 finished, 0 waiting, 1 failed, 2 lost)
        Regions:
              1  too sharp for the finest step, 50.0% of the map
              1  settled, 50.0% of the map
        More runs wouldn't settle what's too sharp.

        """,
      stderr,
    }
  })
}

test "a record with a repeat that isn't a retry is damaged" with scenarios {
  with_machine(() => {
    write_record(one_region(["x=0:8", "y=0:8"]), [[([0, 0, 0], :lost)], [([0, 0, 0], :waiting)]])
    write_file("c/campaign.json", text_of("c/campaign.json").replace(`"retry_of":0,`, ""))
    expect run_command("next c")
      == refusal(`"c/campaign.json" is damaged: job 2 couldn't have been issued`)
  })
}
