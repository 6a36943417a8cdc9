// A table comes back within the tolerance, and on its own side of the threshold.
import server/scenarios { CommandResult, read_file, run_command }
import /src/main { Exact, exact, packed, refused, sample, with_tool }

fn stated_tolerance() -> Exact {
  lines = run_command("info reef").stdout.lines()
  exact(lines.filter_map(line => line.strip_prefix("tolerance"))[0].trim())
}

const failed_cells: List<Text> = ["", "NA", "nan", "-999.000"]

// Packs and unpacks a table of two sensors, and compares the two texts a cell at a time.
fn expect_rules_hold(rows: [[Text; 2]], tolerance: Str, threshold: Str) {
  var text = "t,7m,3m\n"
  for at, row in rows { text.add("{at % 5 * 60},{row[0]},{row[1]}\n") }
  limits = "--tolerance {tolerance} --threshold {threshold}"
  expect packed(text, "{limits} --missing -999") == CommandResult {}
  expect stated_tolerance() == exact(tolerance)

  lines = run_command("unpack reef").stdout.lines()
  expect lines.size == rows.size + 1 and lines[0] == "t,7m,3m"
  for at, row in rows {
    cells = lines[at + 1].split(',').list()
    expect cells.size == 3 and cells[0] == "{at % 5 * 60}"
    for sensor, cell in row {
      expect (cells[sensor + 1] == "") == failed_cells.has(cell)
      if failed_cells.has(cell) { continue }

      (was, now) = (exact(cell), exact(cells[sensor + 1]))
      expect was - exact(tolerance) <= now <= was + exact(tolerance)
      expect (now > exact(threshold)) == (was > exact(threshold))
      expect (now < exact(threshold)) == (was < exact(threshold))
    }
  }
}

test "a tolerance of 0 restores the table exactly" with scenarios {
  with_tool(() => {
    expect packed(sample, "--tolerance 0 --threshold 29.5") == CommandResult {}
    expect run_command("unpack reef") == CommandResult { stdout: sample }
    expect run_command("unpack reef -o back") == CommandResult {}
    expect read_file("back") == sample
  })
}

test "a huge tolerance still keeps each reading's side" with scenarios {
  with_tool(() => {
    expect packed(sample, "--tolerance 10 --threshold 29.5").exit_code == 0
    rows = run_command("unpack reef").stdout
      .lines()[1..]
      .map(line => line.split(',').list()[1].to_float() else 0.0)
    expect rows[0] > 29.5 and rows[1] == 29.5 and 19.49 <= rows[2] < 29.5
  })
}

test "limits finer than six places are refused, and not rounded" with scenarios {
  with_tool(() => {
    expect packed(sample, "--tolerance 0.0000019 --threshold 29.5").exit_code == 2
    expect packed(sample, "--tolerance 1 --threshold 29.0000001").exit_code == 2
  })
}

test "readings finer than a tick need some tolerance, and keep their side" with scenarios {
  text = "t,1\n0,29.500000000000004\n"
  with_tool(() => {
    expect packed(text, "--tolerance 0 --threshold 29.5")
      == refused(1, "some readings have more than 7 decimal places, so the tolerance can't be 0")
    expect packed(text, "--tolerance 0.000001 --threshold 29.5").exit_code == 0
    expect run_command("info reef").stdout.contains("tolerance  0.000001\n")
    restored = run_command("unpack reef").stdout.trim().cut_last(',').1?.to_float() else 0.0
    expect 29.5 < restored <= 29.500001
  })
}

test "a reading that's finer than a tick is within the tolerance that info states" with scenarios {
  with_tool(() => {
    expect packed("t,1\n0,0.00000099\n", "--tolerance 0.000001 --threshold 29.5").exit_code == 0
    restored = exact(run_command("unpack reef").stdout.lines()[1].cut(',').1 else "")
    expect (restored - exact("0.00000099")).abs() <= stated_tolerance()
  })
}

test "readings finer than a tick stay within the tolerance of their text" with scenarios {
  with_tool(() => {
    // These jump about in tenths of a tick, so they meet both edges of a correction's bin.
    rows = List<[Text; 2]>.filled_by(300, at => {
      offset = Exact.units((at * at * 37 % 1009 - 504) * 10_000)
      ["{exact("29.5") + offset}", "{offset}"]
    })

    // The last reading has no finer digits, which mustn't undo that the others have.
    last: [Text; 2] = ["29.5", "0"]
    expect_rules_hold(rows + [last], each("0.000001", "0.000002"), each("29.5", "0"))
  })
}

// A reading is some units of its last place from the threshold, where the rules are tightest.
type Cell = failed(kind: u8) | near(places: FinePlaces, units: i8) | anywhere(Thousandths)
type Logged = Decimal(3)
type FinePlaces = Int where 0 <= it <= 12
type Thousandths = Int where -50_000 <= it <= 150_000
type Rows = List<[Cell; 2]> where it.size <= 12

fn Cell.text(self, threshold: Exact) -> Text {
  match self {
    :failed(kind) => failed_cells[kind % 4]
    :anywhere(thousandths) => "{Logged.units(thousandths)}"
    :near(places, units) => {
      unit = 10.pow(12 - places)
      value = Exact.units((threshold.units / unit + units % 20) * unit)
      value.text().without_trailing_zeros()
    }
  }
}

test "any table's text comes back within the limits on the command line" (
  rows: Rows,
  tolerance: u8,
  threshold: u8,
) with scenarios {
  tolerances = ["0.000001", "0.000015", "0.004", "0.02", "1", "150"]
  thresholds = ["29.5", "0", "-1.800001", "28"]
  chosen = thresholds[Int(threshold) % thresholds.size]
  with_tool(
    () => expect_rules_hold(
      rows.map(row => [row[0].text(exact(chosen)), row[1].text(exact(chosen))]),
      tolerances[Int(tolerance) % tolerances.size],
      chosen,
    )
  )
}
