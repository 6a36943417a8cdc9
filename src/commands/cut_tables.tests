// The warning that a table may have been cut off.
import server/scenarios { CommandResult, read_file_bytes, run_command, write_file }
import /src/main { brief_peak, packed, refused, with_tool }

fn warned(name: Str, line: Int) -> CommandResult {
  CommandResult {
    stderr: "reefcoder: {name}: line {line} has no line ending, and may have been cut off\n",
  }
}

const cut_table = "time,2m,9m\n0,29.51,24.03\n60,29.50,2"

test "a table that may have been cut off is packed, with a warning" with scenarios {
  with_tool(() => {
    expect packed(cut_table, "--tolerance 0 --threshold 29.5") == warned("in", 3)
    expect run_command("unpack reef").stdout == "time,2m,9m\n0,29.51,24.03\n60,29.50,2.00\n"
    expect run_command("pack - -o piped --tolerance 0 --threshold 29", input: cut_table)
      == warned("-", 3)
  })
}

test "wherever a table is cut, it's refused, or warned of unless its last line is whole or blank"
    with scenarios {
  set_time_limit(120s)
  whole = "\u{feff}\nt,1,2\r\n \t\r\n0,28.5,\r\n\n60,-1,24.03\n"
  with_tool(() => {
    for size in 0..=whole.size {
      text = whole.bytes[..size]
      ended = packed(concat([text, "\n"]), "--tolerance 0 --threshold 29.5")
      expected = read_file_bytes("reef")

      outcome = packed(text, "--tolerance 0 --threshold 29.5")

      // A heading can't hold a lone carriage return.
      if text.ends_with("t,1,2\r") {
        expect outcome == refused(
          1,
          "in: line 2: the heading needs a time column and then depths, separated by commas",
        )
        continue
      }

      lines = text.split('\n').list()
      if ended.exit_code != 0 or lines[lines.size - 1].trim().is_empty() {
        expect outcome == ended
      } else {
        expect outcome == warned("in", lines.size)
      }

      expect (ended == CommandResult {}) == (ended.exit_code == 0)
      expect read_file_bytes("reef") == expected
    }

    expect run_command("unpack reef").stdout == "t,1,2\n0,28.50,\n60,-1.00,24.03\n"
  })
}

test "a cut table that isn't saved gets only its error" with scenarios {
  with_tool(() => {
    expect packed("t,1\n0,29.500000000000004", "--tolerance 0 --threshold 29.5")
      == refused(1, "some readings have more than 7 decimal places, so the tolerance can't be 0")

    unsaved = run_command("pack in -o no/reef --tolerance 1 --threshold 29")
    expect unsaved.exit_code == 3 and unsaved.stderr.lines().size == 1
  })
}

test "with --force, a cut table replaces an archive, and the warning names its file"
    with scenarios {
  with_tool(() => {
    expect packed(brief_peak, "--tolerance 0 --threshold 29") == CommandResult {}
    write_file("cut.csv", cut_table)
    expect run_command("pack cut.csv -o reef --force --tolerance 0 --threshold 29")
      == warned("cut.csv", 3)
    expect run_command("unpack reef").stdout == "time,2m,9m\n0,29.51,24.03\n60,29.50,2.00\n"
  })
}
