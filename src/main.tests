// These tests run the real main on a simulated machine. First come the helpers that they share with
// the tests in commands/, which has a file for each subject. Those here are of input and output.
import file_details
import server/scenarios {
  CommandResult, check_all_or_nothing, main_host, read_file, read_file_bytes, run_command,
  start_command, write_file,
}
import system { FakeDisk, FakeEnv }

pub const sample = """
  time,2m,5m,9m
  2026-03-01T06:00:00Z,29.51,28.20,24.03
  2026-03-01T06:01:00Z,29.50,,24.90
  2026-03-01T06:02:00Z,29.49,28.77,25.61

  """

// Its first two moments share a column of the chart, and only the first is hot.
pub const brief_peak =
  "time,2m,9m\n0,30.00,24.03\n1,27.00,24.10\n50000,29.00,24.20\n100000,28.00,24.30\n"

pub const heat_titles = "sensor,hours,hot_hours,spells,longest_hours,degree_hours,least,most"

pub fn with_tool(scene: fn()) {
  scenarios.run(main, autostart: false, files: [("in", sample)], scene)
}

// Saves the table as the file `in`, and packs that, in place of any archive that's there. A test
// spells `pack` out only if it's about how the input or the output is given.
pub fn packed(text: [u8], options: Str, out: Str = "reef") -> CommandResult {
  write_file("in", text)
  run_command("pack in -o {out} --force {options}")
}

pub fn printed(lines: [Text]) -> CommandResult { CommandResult { stdout: lines.join("\n") + "\n" } }

pub fn refused(exit_code: Int, message: Str) -> CommandResult {
  CommandResult { exit_code, stderr: "reefcoder: {message}\n" }
}

// The library's decimals share nothing with the program's own reading and writing of temperatures.
pub type Exact = Decimal(12)

pub fn exact(text: Str) -> Exact { Exact.read(text) else panic("{text} is a decimal") }

// Each command that can write a file, with the name of its input.
table Job | verb: Str | input: Str | options: Str {
  pack    | "pack"    | "in"       | "--tolerance 0.1 --threshold 29"
  unpack  | "unpack"  | "reef"     | ""
  chart   | "chart"   | "reef"     | ""
  heat    | "heat"    | "reef"     | ""
}

fn Job.command(self, is_piped: Bool) -> Text {
  "{@verb} {if is_piped { "-" } else { @input }} {@options}"
}

fn Job.bytes(self) -> List<u8> { read_file_bytes(@input) else panic("the input is there") }

fn Job.run(self, is_piped: Bool, options: Str) -> CommandResult {
  run_command("{@command(is_piped)} {options}", input: @bytes())
}

test "both commands read standard input" with scenarios {
  with_tool(() => {
    expect run_command("pack - -o reef --tolerance 0 --threshold 29.5", input: sample).exit_code
      == 0
    expect run_command("unpack -", input: read_file_bytes("reef") else []).stdout == sample
  })
}

test "each kind of failure has its exit code" with scenarios {
  with_tool(() => {
    expect run_command("unpack in") == refused(1, "in: this isn't a reef archive")
    expect run_command("unpack x") == refused(2, "\"x\": no such file or folder")
    expect packed(sample, "--tolerance -0.1 --threshold 29.5").exit_code == 2
    expect packed(sample, "--threshold 29.5").exit_code == 2
    expect run_command("pack in -o no/reef --tolerance 0 --threshold 29").exit_code == 3
    expect run_command("info in") == refused(1, "in: this isn't a reef archive")

    expect packed(sample, "--tolerance 0 --threshold 29") == CommandResult {}
    lost = run_command("unpack reef -o absent/t.csv")
    expect lost.exit_code == 3 and lost.stderr.contains("couldn't write") and lost.stdout == ""
  })
}

test "an output never replaces its input" with scenarios {
  force = each("", "--force")
  with_tool(() => {
    expect run_command("pack in -o ./in --tolerance 1 --threshold 29 {force}")
      == refused(2, "--out would replace the input")
    expect run_command("unpack in -o in {force}") == refused(2, "--out would replace the input")
    expect run_command("chart in -o in {force}") == refused(2, "--out would replace the input")
    expect run_command("heat in -o in {force}") == refused(2, "--out would replace the input")
    expect read_file("in") == sample
  })
}

test "an output never replaces an input that was piped in" with scenarios {
  force = each("", "--force")
  with_tool(() => {
    outcome = run_command("pack - -o in --tolerance 1 --threshold 29 {force}", input: sample)
    expect outcome.exit_code == 2 and outcome.stderr.contains("the piped input may have come from")
    expect read_file("in") == sample
  })
}

test "a rounded archive is known for one when the input is piped" with scenarios {
  with_tool(() => {
    expect packed(sample, "--tolerance 0.1 --threshold 29.5 --places 1") == CommandResult {}
    job = each(Job.unpack, Job.chart, Job.heat)
    saved = job.bytes()
    outcome = job.run(true, "-o reef --force")
    expect outcome.exit_code == 2 and outcome.stderr.contains("the piped input may have come from")
    expect job.bytes() == saved
    expect Job.pack.run(true, "-o reef --force") == CommandResult {}
  })
}

test "whatever fails, the archive is the old one or the new one" with scenarios {
  with_tool(() => {
    expect packed(sample, "--tolerance 1 --threshold 29.5").exit_code == 0
    check_all_or_nothing("pack in -o reef --force --tolerance 0 --threshold 29.5", reads: [
      "unpack reef",
    ])
  })
}

test "a lossy copy doesn't replace the only exact one" with scenarios {
  with_tool(() => {
    expect packed(sample, "--tolerance 0 --threshold 29.5").exit_code == 0
    outcome = match each(0..3) {
      0 => run_command("pack - -o reef --tolerance 0.1 --threshold 29", input: sample)
      1 => run_command("pack in -o reef --tolerance 0.1 --threshold 29")
      else => run_command("unpack reef -o in")
    }

    expect outcome.exit_code == 2
    expect run_command("unpack reef").stdout == sample and read_file("in") == sample
  })
}

test "a table and its archive are both kept when other commands would replace them" with scenarios {
  with_tool(() => {
    expect packed(brief_peak, "--tolerance 0 --threshold 29") == CommandResult {}
    expect run_command("unpack reef -o in")
      == refused(2, "in already has something in it. To replace it, use --force")
    expect run_command("pack - -o reef --tolerance 0.1 --threshold 29", input: "time,5m\n0,26.50\n")
      == refused(2, "reef already has something in it. To replace it, use --force")
    expect run_command("chart reef -o reef --force") == refused(2, "--out would replace the input")
    expect run_command("unpack reef --force") == CommandResult { stdout: brief_peak }
  })
}

type Existing = nothing | other(List<u8>) | archive

test "an output is written just when there's nothing in its file" (
  job: Job,
  is_piped: Bool,
  is_linked: Bool,
  existing: Existing,
) with scenarios {
  set_time_limit(120s)
  with_tool(() => {
    expect packed(sample, "--tolerance 0 --threshold 29.5").exit_code == 0
    expect job.run(false, "-o expected") == CommandResult {}
    held: List<u8>? = match existing {
      :nothing => none
      :other(bytes) => bytes
      :archive => read_file_bytes("reef")
    }

    if held is some(bytes) { write_file("mine", bytes) }
    main_host().run_function(() => file_details.make_symlink("mine", "link"))

    outcome = job.run(is_piped, if is_linked { "-o link" } else { "-o mine" })
    if (held else []).is_empty() {
      expect outcome == CommandResult {} and read_file_bytes("mine") == read_file_bytes("expected")
    } else {
      expect outcome.exit_code == 2 and read_file_bytes("mine") == held
    }
  })
}

test "a file that's filled while a command waits for its input is kept" with scenarios {
  job = each(Job.all)
  with_tool(() => {
    expect packed(sample, "--tolerance 0 --threshold 29.5").exit_code == 0
    if each(false, true) { write_file("mine", "") }
    waiting = start_command("{job.command(true)} -o mine")
    expect waiting.wait_for_exit(1s) is none

    expect run_command("pack in -o mine --tolerance 0 --threshold 29") == CommandResult {}
    waiting.type_bytes(job.bytes())
    waiting.close_input()
    expect waiting.wait_for_exit(10s) == 2
    expect run_command("unpack mine").stdout == sample
  })
}

test "a file that appears while an output is being written is kept"
    with Fs, Disk, FileInfo, FileControl = FakeDisk.new(),
      Env = FakeEnv { arguments: ["-o", "mine"], trusts_arguments: true } {
  output = cli.read<Output>("reefcoder")
  expect emit(output, add => {
    add("an output")
    io.save("mine", "notes")
  }) fails Failure { blame: :bad_command, .. }

  expect io.read_text("mine") == "notes"
}

test "a file is refused by name before the input is read, and --force replaces it" with scenarios {
  job = each(Job.all)
  with_tool(() => {
    expect packed(sample, "--tolerance 0 --threshold 29.5").exit_code == 0

    // A piped input can't have come from a file of the other kind.
    write_file("mine", if job == :pack { Job.unpack.bytes() } else { Job.pack.bytes() })

    // Its input stays open, and nothing comes.
    waiting = start_command("{job.command(true)} -o mine")
    expect waiting.wait_for_exit(1s) == 2
    expect waiting.stderr()
      == "reefcoder: mine already has something in it. To replace it, use --force\n"

    expect job.run(false, "-o expected") == CommandResult {}
    expect job.run(false, "-o mine --force") == CommandResult {}
    expect read_file_bytes("mine") == read_file_bytes("expected")
  })
}

test "--force does nothing without -o" with scenarios {
  job = each(Job.unpack, Job.chart, Job.heat)
  with_tool(() => {
    expect packed(sample, "--tolerance 0 --threshold 29.5").exit_code == 0
    expect job.run(false, "--force") == CommandResult { stdout: job.run(false, "").stdout }
  })
}
