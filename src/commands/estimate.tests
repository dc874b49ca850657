// The command `estimate`, and then its option `--nearest`.
import server/scenarios { CommandResult, read_file, run_command, write_file }
import /src/main {
  answer_first_batch, refusal, rows_of, square, start_campaign, text_of, with_machine,
}
import ./records { write_awaited_map, write_settled_map, write_solid_map, write_unfinished_map }

test "estimate adds three columns to a file's rows" with scenarios {
  with_machine(() => {
    write_settled_map()
    write_file(
      "sites.csv",
      """
        site,voc,nox
        "Hill, north",100,4.0
        farm,10,2
        port,1000,6
        edge,1e4,5
        high,100,8.5
        zero,0,4

        """,
    )
    expect run_command("estimate c sites.csv") == CommandResult {
      stdout: """
        site,voc,nox,estimate,basis,region
        "Hill, north",100,4.0,40,simulated,settled
        farm,10,2,25,interpolated,settled
        port,1000,6,55.5,interpolated,settled
        edge,1e4,5,56.5,interpolated,settled
        high,100,8.5,,none,outside
        zero,0,4,,none,outside

        """,
    }
  })
}

test "estimate works around failures and jobs that are out, and saves nothing" with scenarios {
  with_machine(() => {
    write_unfinished_map()
    before = text_of("c/campaign.json")
    input = "nox,voc\n1,1\n3,1\n4,1\n4,2\n5,1\n6,2\n5,4\n5,5\n6,6\n8,5\n8,7\n4,7\n"
    expect run_command("estimate c -", input) == CommandResult {
      stdout: """
        nox,voc,estimate,basis,region
        1,1,15,interpolated,settled
        3,1,25,interpolated,settled
        4,1,31,interpolated,awaiting
        4,2,32,simulated,awaiting
        5,1,40,interpolated,awaiting
        6,2,50,interpolated,awaiting
        5,4,38,interpolated,awaiting
        5,5,,none,crossing
        6,6,,none,crossing
        8,5,70,interpolated,crossing
        8,7,,none,crossing
        4,7,30,interpolated,crossing

        """,
    }

    expect text_of("c/campaign.json") == before and read_file("c/.lock") is none
  })
}

test "estimate reads three axes, and warns as status does" with scenarios {
  with_machine(() => {
    write_solid_map()
    write_file(
      "q.csv",
      "kelvin,nox,voc\r\n280,1,0\r\n300,3.16227766017,40\r\n\r\n290,1.77827941004,20\r\n"
        + "315,10,50\r\n279,1,0",
    )
    outcome = run_command("estimate c q.csv")
    expect outcome.stdout == """
      kelvin,nox,voc,estimate,basis,region
      280,1,0,28,simulated,awaiting
      300,3.16227766017,40,28,simulated,awaiting
      290,1.77827941004,20,24,interpolated,awaiting
      315,10,50,36.75,interpolated,awaiting
      279,1,0,,none,outside

      """
    expect outcome.exit_code == 1 and outcome.stderr.contains("can't use")
    expect outcome.stderr == run_command("status c").stderr
  })
}

test "a result is written in full, and an interpolated number with 12 digits" with scenarios {
  with_machine(() => {
    start_campaign()
    answer_first_batch(List.filled(9, "41.123456789012345\n"))
    expect run_command("next c").exit_code == 0
    expect run_command("estimate c -", "nox,voc\n10,40\n10,41\n").stdout.lines()[1..] == [
      "10,40,{rows_of("c/runs.csv")[4][4]},simulated,settled",
      "10,41,41.123456789,interpolated,settled",
    ]
  })
}

test "a failed point stays empty while its retry is out, and once that's lost" with scenarios {
  answers: List<Text> = ["0", "4", "8", "40", "failed: stiff", "48", "80", "84", "88"]
  with_machine(() => {
    start_campaign(square("--threshold 30 --attempts 2"))
    answer_first_batch(answers.map(answer => "{answer}\n"))
    expect run_command("set c --batch 1").exit_code == 0
    expect run_command("next c --retry-failed").stdout.starts_with("Updated 9 jobs, and issued 1.")
    expect run_command("estimate c -", "x,y\n4,4\n").stdout.lines()[1] == "4,4,,none,awaiting"
    expect run_command("crossings c") == CommandResult {
      stdout: "x,y,along,from,to,region\n3,0,x,0,4,awaiting\n2.2,8,x,0,4,awaiting\n",
    }

    expect text_of("c/map.svg").count("width='400' height='2' fill='#e4e4e4'") == 200

    write_file("c/results/0010-36291f.txt", "lost\n")
    expect run_command("estimate c - --nearest", "x,y\n4,4\n3,3\n7,4\n2,0\n") == CommandResult {
      stdout: """
        x,y,estimate,basis,region
        4,4,,none,crossing
        3,3,4,nearest,crossing
        7,4,84,nearest,crossing
        2,0,20,interpolated,crossing

        """,
    }

    write_file("c/results/0010-36291f.txt", "44\n")
    expect run_command("estimate c -", "x,y\n4,4\n3,3\n").stdout.lines()[1..]
      == ["4,4,44,simulated,crossing", "3,3,33,interpolated,crossing"]
  })
}

test "bad input stops estimate before it prints anything" with scenarios {
  with_machine(() => {
    write_settled_map()
    expect run_command("estimate c -", "nox,voc\n2,10\n3,NaN\n")
      == refusal("standard input: line 3: voc isn't a finite number")
    expect run_command("estimate c q.csv") == refusal(`"q.csv": no such file or folder`)
    write_file("q.csv", "nox,voc\n2,10,3\n")
    expect run_command("estimate c q.csv")
      == refusal(`"q.csv": line 2 doesn't have as many cells as the header`)
  })
}

test "estimate names an axis that its input lacks" with scenarios {
  with_machine(() => {
    write_solid_map()
    expect run_command("estimate c -", "nox,voc\n2,10\n")
      == refusal("standard input: the header doesn't name the axis kelvin")
  })
}

test "--nearest fills nothing until a simulation has finished" with scenarios {
  with_machine(() => {
    write_awaited_map()
    expect run_command("estimate c - --nearest", "nox,voc\n4,100\n1,5\n9,100\n") == CommandResult {
      stdout: """
        nox,voc,estimate,basis,region
        4,100,,none,awaiting
        1,5,,none,awaiting
        9,100,,none,outside

        """,
    }
  })
}

test "--nearest fills the empty rows inside the ranges, and changes no other" with scenarios {
  with_machine(() => {
    write_awaited_map()
    write_file("c/results/0001-e0363d.txt", "10\n")
    write_file("c/results/0004-46b723.txt", "20\n")
    write_file("c/results/0003-9eebff.txt", "30.123456789012344\n")
    write_file("c/results/0009-c8c2bc.txt", "90\n")
    write_file("c/results/0008-1954bc.txt", "lost\n")
    input = "nox,voc\n0,1\n1,1\n1,5\n1,500\n8,1\n8,100\n7.5,3000\n8.5,10000\n4,0\n"
    expect run_command("estimate c - --nearest", input) == CommandResult {
      stdout: """
        nox,voc,estimate,basis,region
        0,1,10,simulated,awaiting
        1,1,12.5,interpolated,awaiting
        1,5,10,nearest,awaiting
        1,500,30.123456789012344,nearest,awaiting
        8,1,20,nearest,awaiting
        8,100,90,nearest,awaiting
        7.5,3000,90,nearest,awaiting
        8.5,10000,,none,outside
        4,0,,none,outside

        """,
    }

    expect run_command("estimate c -", input) == CommandResult {
      stdout: """
        nox,voc,estimate,basis,region
        0,1,10,simulated,awaiting
        1,1,12.5,interpolated,awaiting
        1,5,,none,awaiting
        1,500,,none,awaiting
        8,1,,none,awaiting
        8,100,,none,awaiting
        7.5,3000,,none,awaiting
        8.5,10000,,none,outside
        4,0,,none,outside

        """,
    }
  })
}

test "--nearest fills the hole around a failed point, but not the point itself" with scenarios {
  with_machine(() => {
    write_awaited_map()
    write_file("c/results/0001-e0363d.txt", "10\n")
    write_file("c/results/0002-4175b3.txt", "15\n")
    write_file("c/results/0003-9eebff.txt", "30.123456789012344\n")
    write_file("c/results/0004-46b723.txt", "20\n")
    write_file("c/results/0005-51d4c1.txt", "failed: the solver diverged\n")
    write_file("c/results/0006-568070.txt", "60\n")
    write_file("c/results/0007-5881c9.txt", "-0.5\n")
    write_file("c/results/0008-1954bc.txt", "70\n")
    write_file("c/results/0009-c8c2bc.txt", "90\n")
    input = "nox,voc\n3,100\n4.5,100\n4,200\n7,2\n2,10\n6,10\n6,1000\n2,1\n"
    expect run_command("estimate c - --nearest", input) == CommandResult {
      stdout: """
        nox,voc,estimate,basis,region
        3,100,15,nearest,failed
        4.5,100,70,nearest,failed
        4,200,60,nearest,failed
        7,2,-0.5,nearest,failed
        2,10,10,nearest,failed
        6,10,20,nearest,failed
        6,1000,60,nearest,failed
        2,1,15,interpolated,failed

        """,
    }

    at_failure = "nox,voc\n4,100\n4.000000000001,100\n4.00000000001,100\n"
    expect run_command("estimate --nearest c -", at_failure).stdout.lines()[1..] == [
      "4,100,,none,failed",
      "4.000000000001,100,,none,failed",
      "4.00000000001,100,70,nearest,failed",
    ]
  })
}

test "--nearest uses a late result until its retry's arrives, and warns as usual" with scenarios {
  with_machine(() => {
    write_awaited_map(retried: [[4, 4, 0]])
    write_file("c/results/0001-e0363d.txt", "10\n")
    write_file("c/results/0005-51d4c1.txt", "40\n")
    expect run_command("estimate c - --nearest", "nox,voc\n5,200\n1,2\n4,100\n") == CommandResult {
      stdout: """
        nox,voc,estimate,basis,region
        5,200,40,nearest,awaiting
        1,2,10,nearest,awaiting
        4,100,40,simulated,awaiting

        """,
    }

    write_file("c/results/0010-51d4c1.txt", "44\n")
    write_file("c/results/0009-c8c2bc.txt", "90")
    input = "nox,voc\n5,200\n7.5,9000\n"
    outcome = run_command("estimate c - --nearest", input)
    expect outcome.stdout.lines()[1..]
      == ["5,200,44,nearest,awaiting", "7.5,9000,44,nearest,awaiting"]
    expect outcome.exit_code == 1 and outcome.stderr.contains("newline")
    expect outcome.stderr == run_command("estimate c -", input).stderr
  })
}

test "--nearest measures along three axes" with scenarios {
  with_machine(() => {
    write_awaited_map(axis_count: 3)
    write_file("c/results/0001-b243b4.txt", "10\n")
    write_file("c/results/0003-d1d6a8.txt", "12\n")
    write_file("c/results/0014-73109b.txt", "50\n")
    write_file("c/results/0019-0cc2d7.txt", "30\n")
    input =
      "nox,voc,kelvin\n0,1,300\n0,1,301\n4,100,281\n" + "4,1,280\n5,1,295\n8,10000,320\n4,100,321\n"
    expect run_command("estimate c - --nearest", input) == CommandResult {
      stdout: """
        nox,voc,kelvin,estimate,basis,region
        0,1,300,11,interpolated,awaiting
        0,1,301,11.05,interpolated,awaiting
        4,100,281,50,nearest,awaiting
        4,1,280,20,interpolated,awaiting
        5,1,295,50,nearest,awaiting
        8,10000,320,50,nearest,awaiting
        4,100,321,,none,outside

        """,
    }
  })
}

test "the help describes --nearest" with scenarios {
  with_machine(() => {
    help = run_command("estimate --help").stdout
    expect help.lines().any(line => line.contains("--nearest") and line.contains("empty estimates"))
  })
}
