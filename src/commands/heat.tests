// What `heat` reports, and what it refuses.
import server/scenarios { CommandResult, read_file, run_command }
import /src/main { Exact, exact, heat_titles, packed, printed, refused, with_tool }

const night = """
  time,9m,2m,5m
  2026-03-01T21:30:00+10:00,28.0,29.5,
  2026-03-01T22:30:00+10:00,29.7,30.5,NA
  2026-03-01T23:30:00+10:00,,30.0,
  2026-03-02T00:30:00+10:00,29.9,29.0,
  2026-03-02T01:30:00+10:00,28.0,31.0,
  2026-03-02T09:30:00+10:00,28.0,30.0,

  """

const shuffled = """
  time,3m,3
  600,30.0,
  0,29.0,
  300,,30.0
  1260,31.0,
  1260,29.5,
  1860,30.0,
  2460,28.0,
  7171200,30.0,
  7257600,30.0,

  """

const daily_titles = "day,{heat_titles},degree_weeks"

test "heat has a row for each sensor, shallowest first, over all time or between two instants"
    with scenarios {
  with_tool(() => {
    expect packed(night, "--tolerance 0.04 --threshold 29.47") == CommandResult {}
    expect run_command("heat reef") == printed([
      heat_titles,
      "2m,6.0000,5.0000,3,3.0000,3.6500,3.4600,3.8500",
      "5m,0.0000,,,,,,",
      "9m,5.0000,2.0000,2,1.0000,0.6600,0.5800,0.7400",
    ])
    expect run_command("heat reef --from 2026-03-01T13:00:00Z --to 2026-03-02T01:45:00+10:00")
      == printed([
        heat_titles,
        "2m,2.7500,1.7500,2,1.5000,1.4275,1.3575,1.4975",
        "5m,0.0000,,,,,,",
        "9m,1.7500,1.5000,2,1.0000,0.5450,0.4850,0.6050",
      ])
  })
}

test "--interval replaces every sensor's, even one that has a single reading" with scenarios {
  with_tool(() => {
    expect packed(shuffled, "--tolerance 0 --threshold 29") == CommandResult {}
    expect run_command("heat reef --interval 400 --to 86400") == printed([
      heat_titles,
      "3m,0.7222,0.4444,2,0.3333,0.6111,0.6111,0.6112",
      "3,0.1111,0.1111,1,0.1111,0.1111,0.1111,0.1112",
    ])
  })
}

test "a base is from -50 up to the threshold, and an interval is above 0" with scenarios {
  with_tool(() => {
    expect packed("t,1\n0,30\n3600,29\n", "--tolerance 0 --threshold 29.47") == CommandResult {}
    for option in [
      "base 29.470001", "base 150", "base -50.000001", "base 1.0000001", "base warm", "interval 0",
      "interval -1", "interval 1.0000001", "interval 1h",
    ] {
      outcome = run_command("heat reef -o out --{option}")
      expect outcome.exit_code == 2 and outcome.stderr.contains(option.cut(' ').0)
    }

    expect read_file("out") is none
    expect run_command("heat reef --base 29.47") == run_command("heat reef")
    expect run_command("heat reef --base -50")
      == printed([heat_titles, "1,2.0000,1.0000,1,1.0000,80.0000,80.0000,80.0000"])
    expect run_command("heat reef --interval 0.000001")
      == printed([heat_titles, "1,0.0000,0.0000,1,0.0000,0.0000,0.0000,0.0001"])
  })
}

test "heat writes nothing if no time is covered, or if it fails as a chart would" with scenarios {
  with_tool(() => {
    expect packed("t,1,2\n0,30,\n60,30,30\n", "--tolerance 0 --threshold 29") == CommandResult {}
    no_time = refused(1, "there is no covered time to report")
    for period in ["--to 0", "--from 120", "--from 30 --to 30", "--from 40 --to 20"] {
      expect run_command("heat reef -o out {period}") == no_time
      expect run_command("heat reef -o out {period} --daily") == no_time
    }

    expect run_command("heat reef -o out --to noon")
      == refused(2, "'noon' isn't a time like the archive's, such as 0")
    expect run_command("heat in -o out") == refused(1, "in: this isn't a reef archive")
    expect run_command("heat reef -o no/out").exit_code == 3

    timeless = each("t,1\n", "t,1\n0,30\n0,31\n")
    expect packed(timeless, "--tolerance 0 --threshold 29.5").exit_code == 0
    expect run_command("heat reef -o out") == no_time
    expect read_file("out") is none
  })
}

test "heat writes a sensor's heading as unpack does" with scenarios {
  text = "t,\" 2 m\",\"3\rm\",+4.50\n0,30,30,30\n60,30,30,30\n"
  with_tool(() => {
    expect packed(text, "--tolerance 0 --threshold 29") == CommandResult {}
    names = run_command("heat reef").stdout.lines()[1..].map(line => line.cut(',').0)
    expect "t,{names.join(",")}" == run_command("unpack reef").stdout.lines()[0]
  })
}

test "least and most hold readings that are finer than a tick" with scenarios {
  // Each reading covers 100,000 hours, so a hundredth of a tick shows in the last place.
  hundredths = each(1, 99, 101, 899, 901, 999, 1001, 1099, 1899, 1901, 1999)
  excess = Exact.units(hundredths * 1000)
  text = "t,1\n0,{exact("29") + excess}\n"
  with_tool(() => {
    expect packed(text, "--tolerance 0.000001 --threshold 29") == CommandResult {}
    cells = run_command("heat reef --interval 360000000").stdout.lines()[1].split(',').list()
    expect exact(cells[6]) <= excess * 100_000 <= exact(cells[7])
    expect exact(cells[7]) - exact(cells[5]) == exact("0.1")
  })
}

test "the longest interval and the widest degrees overflow nothing" with scenarios {
  text = "t,1\n-62167219200,150\n253402300799,150\n"
  with_tool(() => {
    expect packed(text, "--tolerance 150 --threshold 149.5") == CommandResult {}
    expect run_command("heat reef --base -50 --interval 9223372036854.775807") == printed([
      heat_titles,
      "1,2649705988.0149,2649705988.0149,1,2649705988.0149,529941197602.9875,528616344608.9800,927397095805.2283",
    ])
  })
}

test "--daily cuts a spell at the midnight of the table's own zone" with scenarios {
  with_tool(() => {
    expect packed(night, "--tolerance 0.04 --threshold 29.47") == CommandResult {}
    expect run_command("heat reef --daily --base 28.47") == printed([
      daily_titles,
      "2026-03-01,2m,2.5000,2.5000,1,2.5000,3.8250,3.7350,3.9250,0.0228",
      "2026-03-01,5m,0.0000,,,,,,,",
      "2026-03-01,9m,2.0000,1.0000,1,1.0000,1.2300,1.1900,1.2700,0.0073",
      "2026-03-02,2m,3.5000,2.5000,3,1.0000,4.8250,4.7250,4.9250,0.0515",
      "2026-03-02,5m,0.0000,,,,,,,",
      "2026-03-02,9m,3.0000,1.0000,1,1.0000,1.4300,1.3900,1.4700,0.0158",
    ])
  })
}

test "degree-weeks reach back 83 calendar days, and days with no covered time have no rows"
    with scenarios {
  with_tool(() => {
    expect packed(shuffled, "--tolerance 0 --threshold 29") == CommandResult {}
    expect run_command("heat reef --daily") == printed([
      daily_titles,
      "0,3m,0.8500,0.5167,1,0.5167,0.6833,0.6833,0.6834,0.0041",
      "0,3,0.0000,,,,,,,",
      "83,3m,0.1667,0.1667,1,0.1667,0.1667,0.1666,0.1667,0.0051",
      "83,3,0.0000,,,,,,,",
      "84,3m,0.1667,0.1667,1,0.1667,0.1667,0.1666,0.1667,0.0020",
      "84,3,0.0000,,,,,,,",
    ])
  })
}

test "one reading can cover many days, and its degree-weeks stop growing after 84" with scenarios {
  with_tool(() => {
    expect packed("t,1\n-43200,30\n", "--tolerance 0 --threshold 29") == CommandResult {}
    lines = run_command("heat reef --daily --interval 8640000").stdout.lines()
    expect lines.size == 102
    expect lines[1] == "-1,1,12.0000,12.0000,1,12.0000,12.0000,12.0000,12.0000,0.0714"
    expect lines[84].ends_with(",11.9286")
      and lines[85..101].all(line => line.ends_with(",12.0000"))

    // The interval is cut before it's divided into days.
    expect run_command("heat reef --daily --interval 9223372036854 --from 864000 --to 950400")
      == printed([daily_titles, "10,1,24.0000,24.0000,1,24.0000,24.0000,24.0000,24.0000,0.1429"])
  })
}

test "days keep the first row's zone, even at the calendar's ends" with scenarios {
  text = "t,1\n2026-03-01T23:00-03:30,30\n2026-03-02T03:00Z,30\n0000-01-01T00:00Z,30\n9999-12-31T23:59Z,30\n"
  with_tool(() => {
    expect packed(text, "--tolerance 0 --threshold 29") == CommandResult {}
    lines = run_command("heat reef --daily --interval 14400").stdout.lines()[1..]
    expect lines.map(line => line.split(',').list()[..3].join(" ")) == [
      "-0001-12-31 1 3.5000",
      "0000-01-01 1 0.5000",
      "2026-03-01 1 1.0000",
      "2026-03-02 1 3.5000",
      "9999-12-31 1 3.5167",
      "10000-01-01 1 0.4833",
    ]
  })
}
