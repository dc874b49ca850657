// The command `crossings`.
import server/scenarios { CommandResult, run_command }
import /src/main { refusal, with_machine }
import ./records { write_settled_map, write_unfinished_map }

test "crossings lists a level, and needs one if there's no threshold" with scenarios {
  with_machine(() => {
    write_settled_map()
    expect run_command("crossings c --level 40") == CommandResult {
      stdout: """
        nox,voc,along,from,to,region
        4,100,nox,0,4,settled
        1.81818181818,10000,nox,0,4,settled
        6,1,nox,4,8,settled
        4,100,voc,1,100,settled

        """,
    }

    expect run_command("crossings c --level -5")
      == CommandResult { stdout: "nox,voc,along,from,to,region\n" }
    expect run_command("crossings c")
      == refusal("the campaign has no threshold, so give a level with --level")
    refused = run_command("crossings c --level {each("nan", "inf", "high")}")
    expect refused.exit_code == 2 and refused.stdout == "" and refused.stderr.contains("--level")
  })
}

test "crossings lists the threshold while jobs are out, unless it's given a level" with scenarios {
  with_machine(() => {
    write_unfinished_map()
    expect run_command("crossings c") == CommandResult {
      stdout: """
        nox,voc,along,from,to,region
        6,0,nox,4,8,awaiting
        5.89473684211,2,nox,4,8,awaiting
        5.25,8,nox,4,6,crossing
        6.33333333333,4,nox,6,8,awaiting

        """,
    }

    expect run_command("crossings c --level 15").stdout.lines()[1..]
      == ["1,0,nox,0,2,settled", "1,4,nox,0,2,settled", "1,8,nox,0,2,settled"]
  })
}

test "a crossing that's printed on a border has the border's status" with scenarios {
  with_machine(() => {
    write_unfinished_map()
    expect run_command("crossings c --level 29.9999999").stdout.lines()[1]
      == "3.99999998,0,nox,2,4,settled"
    expect run_command("crossings c --level 29.9999999999999").stdout.lines()[1]
      == "4,0,nox,2,4,awaiting"
  })
}
