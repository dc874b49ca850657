fn read_queries(contents: [u8]) -> Queries {
  parse(contents, [space.parse_axis("nox=0:8"), space.parse_axis("voc=0:8")])
}

fn refusal(contents: [u8]) -> Text {
  _ = read_queries(contents) catch e { return "{e}" }
  "accepted"
}

test "axes are found among other columns, and every cell is kept as it was" {
  ending = each("\n", "\r\n")
  lines: List<Text> = [
    "",
    "note, voc ,note,nox",
    " \t",
    "\"a, \"\"b\"\"\r\nc\",1e1, =x ,\" -2.50 \"",
    "",
    ",+3,,.5",
  ]

  expect read_queries(each("", "\u{feff}") + lines.join(ending) + each("", "\r", "\n", "\r\n\n "))
    == Queries {
      header: ["note", " voc ", "note", "nox"],
      rows: [
        Query { cells: ["a, \"b\"\r\nc", "1e1", " =x ", " -2.50 "], values: [-2.5, 10.0] },
        Query { cells: ["", "+3", "", ".5"], values: [0.5, 3.0] },
      ],
    }
}

test "a header may come alone, and a row may be of any length" {
  expect read_queries("\u{feff}nox,voc") == Queries { header: ["nox", "voc"], rows: [] }
  expect read_queries("nox,voc,log\n1,2,{"x".repeat(1_100_000)}\n").rows.size == 1
}

test "a missing or repeated axis is named" {
  expect refusal(each("", "\n\n", "voc\n1\n", "NOX,voc", "1,2\n"))
    == "the header doesn't name the axis nox"
  expect refusal("nox,voc, voc\n") == "the header names the axis voc more than once"
}

test "the first bad line is named, counting blank lines and those inside cells" {
  before = "nox,voc,note\r\n\r\n1,2,\"a\nb\"\n"
  bad: List<u8> = each(
    concat(["1,2"]),
    concat(["1,2,3,4"]),
    concat(["\"\""]),
    concat([",,"]),
    concat(["1,", each("NaN", "inf", "1e999", "1 2", "0x1", " "), ",x"]),
    concat(["1,x,\"a\nb\""]),
    concat(["1,2,5\" pipe"]),
    concat(["1,2,\"open"]),
    concat(["1,2,caf", [0xe9]]),
  )

  after: List<u8> = each(concat([""]), concat(["\n1,x,y\n"]), concat(["\n1,2,", [0xff], "\n"]))
  message = refusal(concat([before, bad, after]))
  expect message.starts_with("line 5:") or message.starts_with("line 5 ")
}

test "whatever follows a header is refused, or has a finite value for each axis" (rest: List<u8>) {
  queries = read_queries(concat(["voc,nox\n1,2", rest])) catch _ { return }
  expect queries.rows.all(row => row.values.size == 2 and row.values.all(x => x.is_finite()))
}
