// How `pack --places` rounds a table, and when it refuses to.
import server/scenarios { CommandResult, read_file_bytes, run_command }
import /src/main { exact, heat_titles, packed, printed, refused, sample, with_tool }

const long_readings = """
  time,2m,9m
  2026-03-01T06:00:00Z,30.1218,24.0391
  2026-03-01T07:00:00Z,29.4982,
  2026-03-01T08:00:00Z,27.9990,24.700000000003

  """

test "--places rounds every reading, and heat and info go by the whole tolerance" with scenarios {
  with_tool(() => {
    expect packed(long_readings, "--tolerance 0.006 --threshold 29 --places 2") == CommandResult {}
    expect run_command("unpack reef") == printed([
      "time,2m,9m",
      "2026-03-01T06:00:00Z,30.12,24.04",
      "2026-03-01T07:00:00Z,29.50,",
      "2026-03-01T08:00:00Z,28.00,24.70",
    ])
    expect run_command("heat reef") == printed([
      heat_titles,
      "2m,3.0000,2.0000,1,2.0000,1.6200,1.6080,1.6320",
      "9m,4.0000,0.0000,0,0.0000,0.0000,0.0000,0.0000",
    ])

    expect packed(long_readings, "--tolerance 0.006 --threshold 29", out: "plain")
      == CommandResult {}
    expect run_command("info reef") == run_command("info plain")
    expect run_command("chart reef").stdout.contains(">3 moments.")
  })
}

test "--places leaves times, headings and codes alone, and zero has no sign" with scenarios {
  text = "t,2.75m,10.125m\n0.125,31.2,-1.8\n60.125,84.9,-0.3\n120.125,85.0,NA\n"
  with_tool(() => {
    expect packed(text, "--tolerance 0.6 --threshold 29 --missing 85 --places 0")
      == CommandResult {}
    expect run_command("unpack reef")
      == printed(["t,2.75m,10.125m", "0.125,31,-2", "60.125,85,0", "120.125,,"])
  })
}

test "--places changes nothing if no reading has more" with scenarios {
  text = "time,2m,9m\n0,30.1,24\n60,27.5,23.9\n"
  with_tool(() => {
    expect packed(text, "--tolerance 0.04 --threshold 29") == CommandResult {}
    expect packed(text, "--tolerance 0.04 --threshold 29 --places {each(1, 5, 7)}", out: "same")
      == CommandResult {}
    expect run_command("unpack same") == printed(["time,2m,9m", "0,30.1,24.0", "60,27.5,23.9"])
    expect read_file_bytes("same") == read_file_bytes("reef")
  })
}

test "zeros at a reading's end are places, and need no tolerance to drop" with scenarios {
  text = "t,1,2,3\n0,28.1200,-0.000000000,29.5\n"
  with_tool(() => {
    expect packed(text, "--tolerance 0 --threshold 29.5 --places 2") == CommandResult {}
    expect run_command("unpack reef") == printed(["t,1,2,3", "0,28.12,0.00,29.50"])
  })
}

test "--places is a whole number from 0 to 7, and is in the help" with scenarios {
  with_tool(() => {
    for value in ["8", "-1", "2.0", "1.5", "two", "", "1e0", "99999999999999999999"] {
      outcome = packed(sample, "--tolerance 0.04 --threshold 29.5 --places={value}")
      expect outcome.exit_code == 2 and outcome.stderr.contains("places")
    }

    expect read_file_bytes("reef") is none
    expect run_command("pack --help").stdout.contains("--places N")
    expect run_command("{each("unpack", "chart", "heat", "info")} in --places 2").exit_code == 2
  })
}

test "a table that can't be rounded within the tolerance is refused, with the least that will do"
    with scenarios {
  // The last reading is finer than a tick, which mustn't cost the others any tolerance.
  (cell, needed, restored) = each(
    ("28.125", "0.005", "28.13"),
    ("29.503", "0.007", "29.51"),
    ("29.497", "0.007", "29.49"),
    ("29.500000000001", "0.01", "29.51"),
    ("28.003000000001", "0.003001", "28.00"),
  )
  text = "t,2m,9m\n0,,28.001\n60,{cell},24.700000000003\n"
  options = "--threshold 29.5 --places 2"
  with_tool(() => {
    for tolerance in [exact("0"), exact(needed) - exact("0.000001")] {
      expect packed(text, "{options} --tolerance {tolerance.text().without_trailing_zeros()}")
        == refused(
          1,
          "with --places 2, the reading of '2m' at 60 needs a tolerance of {needed} to be rounded on its side of the threshold",
        )
    }

    expect read_file_bytes("reef") is none
    expect packed(text, "{options} --tolerance {needed}") == CommandResult {}
    expect run_command("unpack reef") == printed(["t,2m,9m", "0,,28.00", "60,{restored},24.70"])
  })
}

test "of two readings that rounding moves, the refusal goes by the one that moves further"
    with scenarios {
  text = "time,2m,9m\n0,28.125,24.0\n60,29.003,24.1\n"
  with_tool(() => {
    expect packed(text, "--tolerance 0.005 --threshold 29 --places 2") == refused(
      1,
      "with --places 2, the reading of '2m' at 60 needs a tolerance of 0.007 to be rounded on its side of the threshold",
    )
  })
}

test "a reading that equals a threshold with more places is refused, and the old archive is kept"
    with scenarios {
  with_tool(() => {
    expect packed(sample, "--tolerance 0 --threshold 29.5") == CommandResult {}
    expect packed(sample, "--tolerance 150 --threshold 29.5 --places 0") == refused(
      1,
      "with --places 0, the reading of '2m' at 2026-03-01T06:01:00Z can't stay equal to the threshold, which has more places",
    )
    expect run_command("unpack reef").stdout == sample
  })
}
