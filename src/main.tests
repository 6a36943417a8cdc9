// These tests run the real main on a simulated machine.
import file_details
import server/scenarios {
  CommandResult, check_all_or_nothing, main_host, read_file, read_file_bytes, run_command,
  start_command, write_file,
}
import shlex
import system { FakeDisk, FakeEnv }
import ./moorings
import ./pictures

pub const sample = """
  time,2m,5m,9m
  2026-03-01T06:00:00Z,29.51,28.20,24.03
  2026-03-01T06:01:00Z,29.50,,24.90
  2026-03-01T06:02:00Z,29.49,28.77,25.61

  """

pub const heat_titles = "sensor,hours,hot_hours,spells,longest_hours,degree_hours,least,most"

pub fn with_tool(scene: fn()) {
  scenarios.run(main, autostart: false, files: [("in", sample)], scene)
}

// Saves the table as the file `in`, and packs that, in place of any archive that's there. A test
// spells `pack` out only if it's about how the input or the output is given.
pub fn packed(text: [u8], options: Str, out: Str = "reef") -> CommandResult {
  write_file("in", text)
  run_command("pack in -o {out} --force {options}")
}

pub fn printed(lines: [Text]) -> CommandResult { CommandResult { stdout: lines.join("\n") + "\n" } }

pub fn refused(exit_code: Int, message: Str) -> CommandResult {
  CommandResult { exit_code, stderr: "reefcoder: {message}\n" }
}

// The library's decimals share nothing with the program's own reading and writing of temperatures.
pub type Exact = Decimal(12)

pub fn exact(text: Str) -> Exact { Exact.read(text) else panic("{text} is a decimal") }

test "a tolerance of 0 restores the table exactly" with scenarios {
  with_tool(() => {
    expect packed(sample, "--tolerance 0 --threshold 29.5") == CommandResult {}
    expect run_command("unpack reef") == CommandResult { stdout: sample }
    expect run_command("unpack reef -o back") == CommandResult {}
    expect read_file("back") == sample
  })
}

test "a block is 512 moments" with scenarios {
  with_tool(() => {
    expect packed(sample, "--tolerance 0 --threshold 29.5").exit_code == 0
    expect archive.unpack(read_file_bytes("reef") else []).header.block_size == 512
  })
}

test "both commands read standard input" with scenarios {
  with_tool(() => {
    expect run_command("pack - -o reef --tolerance 0 --threshold 29.5", input: sample).exit_code
      == 0
    expect run_command("unpack -", input: read_file_bytes("reef") else []).stdout == sample
  })
}

test "a huge tolerance still keeps each reading's side" with scenarios {
  with_tool(() => {
    expect packed(sample, "--tolerance 10 --threshold 29.5").exit_code == 0
    rows = run_command("unpack reef").stdout
      .lines()[1..]
      .map(line => line.split(',').list()[1].to_float() else 0.0)
    expect rows[0] > 29.5 and rows[1] == 29.5 and 19.49 <= rows[2] < 29.5
  })
}

test "a logger's code for a fault has to be named" with scenarios {
  text = "t,1,2\n0,-999,28.5\n"
  with_tool(() => {
    expect packed(text, "--tolerance 0 --threshold 29.5") == refused(
      1,
      "in: line 2: '-999' is outside -50 to 150 degrees. If it marks a failed sensor, use --missing",
    )
    expect read_file_bytes("reef") is none
    expect packed(text, "--tolerance 0 --threshold 29.5 --missing -999").exit_code == 0
    expect run_command("unpack reef").stdout == "t,1,2\n0,,28.5\n"
  })
}

test "a code of zero names zero with either sign, and nothing beside it" with scenarios {
  with_tool(() => {
    coarse = "time,2m,9m\n0,30.1,-0.00\n60,-0,+0.0\n120,0.00,-0.1\n"
    expect packed(coarse, "--tolerance 0.02 --threshold 29 --missing 0") == CommandResult {}
    expect run_command("unpack reef") == printed(["time,2m,9m", "0,30.1,", "60,,", "120,,-0.1"])

    fine = "time,2m,9m\n0,30.125,0.00\n60,-0.0,-0.001\n"
    expect packed(fine, "--tolerance 0 --threshold 29 --missing -0") == CommandResult {}
    expect run_command("unpack reef") == printed(["time,2m,9m", "0,30.125,", "60,,-0.001"])
  })
}

test "a list of codes isn't quietly taken for one that no cell can hold" with scenarios {
  text = "t,1,2\n0,85,127\n"
  with_tool(() => {
    expect packed(text, "--tolerance 0 --threshold 29.5 --missing 85,127").exit_code == 2
  })
}

type Pieces = List<u8> where it.size <= 4

test "a code is refused, or else a cell that's written just like it is missing" (pieces: Pieces)
    with scenarios {
  choices = ["85", " ", "\"", ",", "ERR", "\r", "\n", "-"]
  code = pieces.map(piece => choices[piece % 8]).join("")
  text = "t,1,2\n0,{code},28\n"
  with_tool(() => {
    outcome =
      packed(text, shlex.join(["--tolerance", "0", "--threshold", "29.5", "--missing={code}"]))
    expect outcome.exit_code == if code.has(',') or code.has('\n') { 2 } else { 0 }
    if outcome.exit_code == 0 { expect run_command("unpack reef").stdout == "t,1,2\n0,,28\n" }
  })
}

test "whatever marks a failed sensor, none of it reaches the archive" with scenarios {
  record = moorings.wavy(12, 80)
  with_tool(() => {
    archives = ["", "NaN", "85", "+085.000000000", "-999"].map(mark => {
      var text = sheet.heading_line("t", record.heading.sensors.map(sensor => sensor.name))
      for moment in 0..80 {
        text.add("{moment}")
        for sensor, cell in record.row(moment) {
          has_failed = sensor == 0 or (sensor + moment / 8) % 5 == 0
          text.add(if has_failed { ",{mark}" } else { ",{degrees.text(cell else 0)}" })
        }

        text.add("\n")
      }

      expect packed(text, "--tolerance 0.02 --threshold 29.5 --missing 85 --missing -999")
        == CommandResult {}
      read_file_bytes("reef")
    })

    expect archives.all(each => each == archives[0])
    expect run_command("info reef").stdout.contains("profiles   1")
  })
}

test "readings finer than a tick need some tolerance, and keep their side" with scenarios {
  text = "t,1\n0,29.500000000000004\n"
  with_tool(() => {
    expect packed(text, "--tolerance 0 --threshold 29.5")
      == refused(1, "some readings have more than 7 decimal places, so the tolerance can't be 0")
    expect packed(text, "--tolerance 0.000001 --threshold 29.5").exit_code == 0
    expect run_command("info reef").stdout.contains("tolerance  0.000001\n")
    restored = run_command("unpack reef").stdout.trim().cut_last(',').1?.to_float() else 0.0
    expect 29.5 < restored <= 29.500001
  })
}

fn stated_tolerance() -> Exact {
  lines = run_command("info reef").stdout.lines()
  exact(lines.filter_map(line => line.strip_prefix("tolerance"))[0].trim())
}

test "a reading that's finer than a tick is within the tolerance that info states" with scenarios {
  with_tool(() => {
    expect packed("t,1\n0,0.00000099\n", "--tolerance 0.000001 --threshold 29.5").exit_code == 0
    restored = exact(run_command("unpack reef").stdout.lines()[1].cut(',').1 else "")
    expect (restored - exact("0.00000099")).abs() <= stated_tolerance()
  })
}

// Packs and unpacks a table of two sensors, and compares the two texts a cell at a time.
fn expect_rules_hold(rows: [[Text; 2]], tolerance: Str, threshold: Str) {
  var text = "t,7m,3m\n"
  for at, row in rows { text.add("{at % 5 * 60},{row[0]},{row[1]}\n") }
  limits = "--tolerance {tolerance} --threshold {threshold}"
  expect packed(text, "{limits} --missing -999") == CommandResult {}
  expect stated_tolerance() == exact(tolerance)

  lines = run_command("unpack reef").stdout.lines()
  expect lines.size == rows.size + 1 and lines[0] == "t,7m,3m"
  for at, row in rows {
    cells = lines[at + 1].split(',').list()
    expect cells.size == 3 and cells[0] == "{at % 5 * 60}"
    for sensor, cell in row {
      expect (cells[sensor + 1] == "") == failed_cells.has(cell)
      if failed_cells.has(cell) { continue }

      (was, now) = (exact(cell), exact(cells[sensor + 1]))
      expect was - exact(tolerance) <= now <= was + exact(tolerance)
      expect (now > exact(threshold)) == (was > exact(threshold))
      expect (now < exact(threshold)) == (was < exact(threshold))
    }
  }
}

const failed_cells: List<Text> = ["", "NA", "nan", "-999.000"]

test "readings finer than a tick stay within the tolerance of their text" with scenarios {
  with_tool(() => {
    // These jump about in tenths of a tick, so they meet both edges of a correction's bin.
    rows = List<[Text; 2]>.filled_by(300, at => {
      offset = Exact.units((at * at * 37 % 1009 - 504) * 10_000)
      ["{exact("29.5") + offset}", "{offset}"]
    })

    // The last reading has no finer digits, which mustn't undo that the others have.
    last: [Text; 2] = ["29.5", "0"]
    expect_rules_hold(rows + [last], each("0.000001", "0.000002"), each("29.5", "0"))
  })
}

// A reading is some units of its last place from the threshold, where the rules are tightest.
type Cell = failed(kind: u8) | near(places: FinePlaces, units: i8) | anywhere(Thousandths)
type Logged = Decimal(3)
type FinePlaces = Int where 0 <= it <= 12
type Thousandths = Int where -50_000 <= it <= 150_000
type Rows = List<[Cell; 2]> where it.size <= 12

fn Cell.text(self, threshold: Exact) -> Text {
  match self {
    :failed(kind) => failed_cells[kind % 4]
    :anywhere(thousandths) => "{Logged.units(thousandths)}"
    :near(places, units) => {
      unit = 10.pow(12 - places)
      value = Exact.units((threshold.units / unit + units % 20) * unit)
      value.text().without_trailing_zeros()
    }
  }
}

test "any table's text comes back within the limits on the command line" (
  rows: Rows,
  tolerance: u8,
  threshold: u8,
) with scenarios {
  tolerances = ["0.000001", "0.000015", "0.004", "0.02", "1", "150"]
  thresholds = ["29.5", "0", "-1.800001", "28"]
  chosen = thresholds[Int(threshold) % thresholds.size]
  with_tool(
    () => expect_rules_hold(
      rows.map(row => [row[0].text(exact(chosen)), row[1].text(exact(chosen))]),
      tolerances[Int(tolerance) % tolerances.size],
      chosen,
    )
  )
}

test "limits finer than six places are refused, and not rounded" with scenarios {
  with_tool(() => {
    expect packed(sample, "--tolerance 0.0000019 --threshold 29.5").exit_code == 2
    expect packed(sample, "--tolerance 1 --threshold 29.0000001").exit_code == 2
  })
}

test "a chart shows the whole record, or a range of its times" with scenarios {
  with_tool(() => {
    expect packed(sample, "--tolerance 0.02 --threshold 29.5").exit_code == 0
    expect run_command("chart reef").stdout.contains(">3 moments.")
    expect run_command("chart reef --from 2026-03-01T06:01Z -o svg") == CommandResult {}
    expect (read_file("svg") else "").contains(">2 moments.")
    expect run_command("chart reef --to 2026-02-01T00:00Z")
      == refused(1, "there are no moments to chart")
    expect run_command("chart reef --to 60")
      == refused(2, "'60' isn't a time like the archive's, such as 1970-01-01T00:00:00Z")
  })
}

test "info counts the hot readings exactly, whatever the tolerance" with scenarios {
  with_tool(() => {
    expect packed(sample, "--tolerance 0.25 --threshold 29.5").exit_code == 0
    expect run_command("info reef").stdout == """
      sensors    3
      moments    3
      readings   8
      missing    1
      tolerance  0.25
      threshold  29.5
      above it   1
      profiles   0

      """
  })
}

test "each kind of failure has its exit code" with scenarios {
  with_tool(() => {
    expect run_command("unpack in") == refused(1, "in: this isn't a reef archive")
    expect run_command("unpack x") == refused(2, "\"x\": no such file or folder")
    expect packed(sample, "--tolerance -0.1 --threshold 29.5").exit_code == 2
    expect packed(sample, "--threshold 29.5").exit_code == 2
    expect run_command("pack in -o no/reef --tolerance 0 --threshold 29").exit_code == 3
  })
}

test "an output never replaces its input" with scenarios {
  force = each("", "--force")
  with_tool(() => {
    expect run_command("pack in -o ./in --tolerance 1 --threshold 29 {force}")
      == refused(2, "--out would replace the input")
    expect run_command("unpack in -o in {force}") == refused(2, "--out would replace the input")
    expect run_command("chart in -o in {force}") == refused(2, "--out would replace the input")
    expect run_command("heat in -o in {force}") == refused(2, "--out would replace the input")
    expect read_file("in") == sample
  })
}

test "an output never replaces an input that was piped in" with scenarios {
  force = each("", "--force")
  with_tool(() => {
    outcome = run_command("pack - -o in --tolerance 1 --threshold 29 {force}", input: sample)
    expect outcome.exit_code == 2 and outcome.stderr.contains("the piped input may have come from")
    expect read_file("in") == sample
  })
}

test "whatever fails, the archive is the old one or the new one" with scenarios {
  with_tool(() => {
    expect packed(sample, "--tolerance 1 --threshold 29.5").exit_code == 0
    check_all_or_nothing("pack in -o reef --force --tolerance 0 --threshold 29.5", reads: [
      "unpack reef",
    ])
  })
}

test "a lossy copy doesn't replace the only exact one" with scenarios {
  with_tool(() => {
    expect packed(sample, "--tolerance 0 --threshold 29.5").exit_code == 0
    outcome = match each(0..3) {
      0 => run_command("pack - -o reef --tolerance 0.1 --threshold 29", input: sample)
      1 => run_command("pack in -o reef --tolerance 0.1 --threshold 29")
      else => run_command("unpack reef -o in")
    }

    expect outcome.exit_code == 2
    expect run_command("unpack reef").stdout == sample and read_file("in") == sample
  })
}

// Each command that can write a file, with the name of its input.
table Job | verb: Str | input: Str | options: Str {
  pack    | "pack"    | "in"       | "--tolerance 0.1 --threshold 29"
  unpack  | "unpack"  | "reef"     | ""
  chart   | "chart"   | "reef"     | ""
  heat    | "heat"    | "reef"     | ""
}

fn Job.command(self, is_piped: Bool) -> Text {
  "{@verb} {if is_piped { "-" } else { @input }} {@options}"
}

fn Job.bytes(self) -> List<u8> { read_file_bytes(@input) else panic("the input is there") }

fn Job.run(self, is_piped: Bool, options: Str) -> CommandResult {
  run_command("{@command(is_piped)} {options}", input: @bytes())
}

type Existing = nothing | other(List<u8>) | archive

test "an output is written just when there's nothing in its file" (
  job: Job,
  is_piped: Bool,
  is_linked: Bool,
  existing: Existing,
) with scenarios {
  set_time_limit(120s)
  with_tool(() => {
    expect packed(sample, "--tolerance 0 --threshold 29.5").exit_code == 0
    expect job.run(false, "-o expected") == CommandResult {}
    held: List<u8>? = match existing {
      :nothing => none
      :other(bytes) => bytes
      :archive => read_file_bytes("reef")
    }

    if held is some(bytes) { write_file("mine", bytes) }
    main_host().run_function(() => file_details.make_symlink("mine", "link"))

    outcome = job.run(is_piped, if is_linked { "-o link" } else { "-o mine" })
    if (held else []).is_empty() {
      expect outcome == CommandResult {} and read_file_bytes("mine") == read_file_bytes("expected")
    } else {
      expect outcome.exit_code == 2 and read_file_bytes("mine") == held
    }
  })
}

test "a file that's filled while a command waits for its input is kept" with scenarios {
  job = each(Job.all)
  with_tool(() => {
    expect packed(sample, "--tolerance 0 --threshold 29.5").exit_code == 0
    if each(false, true) { write_file("mine", "") }
    waiting = start_command("{job.command(true)} -o mine")
    expect waiting.wait_for_exit(1s) is none

    expect run_command("pack in -o mine --tolerance 0 --threshold 29") == CommandResult {}
    waiting.type_bytes(job.bytes())
    waiting.close_input()
    expect waiting.wait_for_exit(10s) == 2
    expect run_command("unpack mine").stdout == sample
  })
}

test "a file that appears while an output is being written is kept"
    with Fs, Disk, FileInfo, FileControl = FakeDisk.new(),
      Env = FakeEnv { arguments: ["-o", "mine"], trusts_arguments: true } {
  output = cli.read<Output>("reefcoder")
  expect emit(output, add => {
    add("an output")
    io.save("mine", "notes")
  }) fails Failure { blame: :bad_command, .. }

  expect io.read_text("mine") == "notes"
}

test "a file is refused by name before the input is read, and --force replaces it" with scenarios {
  job = each(Job.all)
  with_tool(() => {
    expect packed(sample, "--tolerance 0 --threshold 29.5").exit_code == 0

    // A piped input can't have come from a file of the other kind.
    write_file("mine", if job == :pack { Job.unpack.bytes() } else { Job.pack.bytes() })

    // Its input stays open, and nothing comes.
    waiting = start_command("{job.command(true)} -o mine")
    expect waiting.wait_for_exit(1s) == 2
    expect waiting.stderr()
      == "reefcoder: mine already has something in it. To replace it, use --force\n"

    expect job.run(false, "-o expected") == CommandResult {}
    expect job.run(false, "-o mine --force") == CommandResult {}
    expect read_file_bytes("mine") == read_file_bytes("expected")
  })
}

test "a rounded archive is known for one when the input is piped" with scenarios {
  with_tool(() => {
    expect packed(sample, "--tolerance 0.1 --threshold 29.5 --places 1") == CommandResult {}
    job = each(Job.unpack, Job.chart, Job.heat)
    saved = job.bytes()
    outcome = job.run(true, "-o reef --force")
    expect outcome.exit_code == 2 and outcome.stderr.contains("the piped input may have come from")
    expect job.bytes() == saved
    expect Job.pack.run(true, "-o reef --force") == CommandResult {}
  })
}

test "--force does nothing without -o" with scenarios {
  job = each(Job.unpack, Job.chart, Job.heat)
  with_tool(() => {
    expect packed(sample, "--tolerance 0 --threshold 29.5").exit_code == 0
    expect job.run(false, "--force") == CommandResult { stdout: job.run(false, "").stdout }
  })
}

fn warned(name: Str, line: Int) -> CommandResult {
  CommandResult {
    stderr: "reefcoder: {name}: line {line} has no line ending, and may have been cut off\n",
  }
}

const cut_table = "time,2m,9m\n0,29.51,24.03\n60,29.50,2"

test "a table that may have been cut off is packed, with a warning" with scenarios {
  with_tool(() => {
    expect packed(cut_table, "--tolerance 0 --threshold 29.5") == warned("in", 3)
    expect run_command("unpack reef").stdout == "time,2m,9m\n0,29.51,24.03\n60,29.50,2.00\n"
    expect run_command("pack - -o piped --tolerance 0 --threshold 29", input: cut_table)
      == warned("-", 3)
  })
}

test "wherever a table is cut, it's refused, or warned of unless its last line is whole or blank"
    with scenarios {
  set_time_limit(120s)
  whole = "\u{feff}\nt,1,2\r\n \t\r\n0,28.5,\r\n\n60,-1,24.03\n"
  with_tool(() => {
    for size in 0..=whole.size {
      text = whole.bytes[..size]
      ended = packed(concat([text, "\n"]), "--tolerance 0 --threshold 29.5")
      expected = read_file_bytes("reef")

      outcome = packed(text, "--tolerance 0 --threshold 29.5")

      // A heading can't hold a lone carriage return.
      if text.ends_with("t,1,2\r") {
        expect outcome == refused(
          1,
          "in: line 2: the heading needs a time column and then depths, separated by commas",
        )
        continue
      }

      lines = text.split('\n').list()
      if ended.exit_code != 0 or lines[lines.size - 1].trim().is_empty() {
        expect outcome == ended
      } else {
        expect outcome == warned("in", lines.size)
      }

      expect (ended == CommandResult {}) == (ended.exit_code == 0)
      expect read_file_bytes("reef") == expected
    }

    expect run_command("unpack reef").stdout == "t,1,2\n0,28.50,\n60,-1.00,24.03\n"
  })
}

test "a cut table that isn't saved gets only its error" with scenarios {
  with_tool(() => {
    expect packed("t,1\n0,29.500000000000004", "--tolerance 0 --threshold 29.5")
      == refused(1, "some readings have more than 7 decimal places, so the tolerance can't be 0")

    unsaved = run_command("pack in -o no/reef --tolerance 1 --threshold 29")
    expect unsaved.exit_code == 3 and unsaved.stderr.lines().size == 1
  })
}

// Its first two moments share a column of the chart, and only the first is hot.
const brief_peak =
  "time,2m,9m\n0,30.00,24.03\n1,27.00,24.10\n50000,29.00,24.20\n100000,28.00,24.30\n"

test "a table and its archive are both kept when other commands would replace them" with scenarios {
  with_tool(() => {
    expect packed(brief_peak, "--tolerance 0 --threshold 29") == CommandResult {}
    expect run_command("unpack reef -o in")
      == refused(2, "in already has something in it. To replace it, use --force")
    expect run_command("pack - -o reef --tolerance 0.1 --threshold 29", input: "time,5m\n0,26.50\n")
      == refused(2, "reef already has something in it. To replace it, use --force")
    expect run_command("chart reef -o reef --force") == refused(2, "--out would replace the input")
    expect run_command("unpack reef --force") == CommandResult { stdout: brief_peak }
  })
}

test "one hot moment is marked, though its column's mean is cool" with scenarios {
  with_tool(() => {
    expect packed(brief_peak, "--tolerance 0 --threshold 29") == CommandResult {}
    expect run_command("chart reef -o layers.svg") == CommandResult {}
    picture = pictures.read(read_file("layers.svg") else "")
    expect (picture.strip?.marks else []).map(mark => F64(mark.x))
      == [pictures.place(picture.times, 0.0)]
  })
}

test "with --force, a cut table replaces an archive, and the warning names its file"
    with scenarios {
  with_tool(() => {
    expect packed(brief_peak, "--tolerance 0 --threshold 29") == CommandResult {}
    write_file("cut.csv", cut_table)
    expect run_command("pack cut.csv -o reef --force --tolerance 0 --threshold 29")
      == warned("cut.csv", 3)
    expect run_command("unpack reef").stdout == "time,2m,9m\n0,29.51,24.03\n60,29.50,2.00\n"
  })
}
