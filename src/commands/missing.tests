// How a table's failed sensors are marked, and named by --missing.
import shlex
import server/scenarios { CommandResult, read_file_bytes, run_command }
import /src/degrees
import /src/main { packed, printed, refused, with_tool }
import /src/moorings
import /src/sheet

test "a logger's code for a fault has to be named" with scenarios {
  text = "t,1,2\n0,-999,28.5\n"
  with_tool(() => {
    expect packed(text, "--tolerance 0 --threshold 29.5") == refused(
      1,
      "in: line 2: '-999' is outside -50 to 150 degrees. If it marks a failed sensor, use --missing",
    )
    expect packed("time,2m,9m\n0,28.5,24.0\n60,-999,24.1\n", "--tolerance 0.02 --threshold 29")
      == refused(
        1,
        "in: line 3: '-999' is outside -50 to 150 degrees. If it marks a failed sensor, use --missing",
      )
    expect read_file_bytes("reef") is none
    expect packed(text, "--tolerance 0 --threshold 29.5 --missing -999").exit_code == 0
    expect run_command("unpack reef").stdout == "t,1,2\n0,,28.5\n"
  })
}

test "a code of zero names zero with either sign, and nothing beside it" with scenarios {
  with_tool(() => {
    coarse = "time,2m,9m\n0,30.1,-0.00\n60,-0,+0.0\n120,0.00,-0.1\n"
    expect packed(coarse, "--tolerance 0.02 --threshold 29 --missing 0") == CommandResult {}
    expect run_command("unpack reef") == printed(["time,2m,9m", "0,30.1,", "60,,", "120,,-0.1"])

    fine = "time,2m,9m\n0,30.125,0.00\n60,-0.0,-0.001\n"
    expect packed(fine, "--tolerance 0 --threshold 29 --missing -0") == CommandResult {}
    expect run_command("unpack reef") == printed(["time,2m,9m", "0,30.125,", "60,,-0.001"])
  })
}

test "a list of codes isn't quietly taken for one that no cell can hold" with scenarios {
  text = "t,1,2\n0,85,127\n"
  with_tool(() => {
    expect packed(text, "--tolerance 0 --threshold 29.5 --missing 85,127").exit_code == 2
  })
}

type Pieces = List<u8> where it.size <= 4

test "a code is refused, or else a cell that's written just like it is missing" (pieces: Pieces)
    with scenarios {
  choices = ["85", " ", "\"", ",", "ERR", "\r", "\n", "-"]
  code = pieces.map(piece => choices[piece % 8]).join("")
  text = "t,1,2\n0,{code},28\n"
  with_tool(() => {
    outcome =
      packed(text, shlex.join(["--tolerance", "0", "--threshold", "29.5", "--missing={code}"]))
    expect outcome.exit_code == if code.has(',') or code.has('\n') { 2 } else { 0 }
    if outcome.exit_code == 0 { expect run_command("unpack reef").stdout == "t,1,2\n0,,28\n" }
  })
}

test "whatever marks a failed sensor, none of it reaches the archive" with scenarios {
  record = moorings.wavy(12, 80)
  with_tool(() => {
    archives = ["", "NaN", "85", "+085.000000000", "-999"].map(mark => {
      var text = sheet.heading_line("t", record.heading.sensors.map(sensor => sensor.name))
      for moment in 0..80 {
        text.add("{moment}")
        for sensor, cell in record.row(moment) {
          has_failed = sensor == 0 or (sensor + moment / 8) % 5 == 0
          text.add(if has_failed { ",{mark}" } else { ",{degrees.text(cell else 0)}" })
        }

        text.add("\n")
      }

      expect packed(text, "--tolerance 0.02 --threshold 29.5 --missing 85 --missing -999")
        == CommandResult {}
      read_file_bytes("reef")
    })

    expect archives.all(each => each == archives[0])
    expect run_command("info reef").stdout.contains("profiles   1")
  })
}
