// What an archive holds, as `info`, `chart` and `unpack` show it.
import server/scenarios { CommandResult, read_file, read_file_bytes, run_command }
import /src/archive
import /src/main { brief_peak, packed, printed, refused, sample, with_tool }
import /src/pictures

test "a block is 512 moments" with scenarios {
  with_tool(() => {
    expect packed(sample, "--tolerance 0 --threshold 29.5").exit_code == 0
    expect archive.unpack(read_file_bytes("reef") else []).header.block_size == 512
  })
}

test "info counts the hot readings exactly, whatever the tolerance" with scenarios {
  with_tool(() => {
    expect packed(sample, "--tolerance 0.25 --threshold 29.5").exit_code == 0
    expect run_command("info reef").stdout == """
      sensors    3
      moments    3
      readings   8
      missing    1
      tolerance  0.25
      threshold  29.5
      above it   1
      profiles   0

      """
  })
}

test "a chart shows the whole record, or a range of its times" with scenarios {
  with_tool(() => {
    expect packed(sample, "--tolerance 0.02 --threshold 29.5").exit_code == 0
    expect run_command("chart reef").stdout.contains(">3 moments.")
    expect run_command("chart reef --from 2026-03-01T06:01Z -o svg") == CommandResult {}
    expect (read_file("svg") else "").contains(">2 moments.")
    expect run_command("chart reef --to 2026-02-01T00:00Z")
      == refused(1, "there are no moments to chart")
    expect run_command("chart reef --to 60")
      == refused(2, "'60' isn't a time like the archive's, such as 1970-01-01T00:00:00Z")
  })
}

test "one hot moment is marked, though its column's mean is cool" with scenarios {
  with_tool(() => {
    expect packed(brief_peak, "--tolerance 0 --threshold 29") == CommandResult {}
    expect run_command("chart reef -o layers.svg") == CommandResult {}
    picture = pictures.read(read_file("layers.svg") else "")
    expect (picture.strip?.marks else []).map(mark => F64(mark.x))
      == [pictures.place(picture.times, 0.0)]
  })
}

test "an untidy table comes back tidy, in its own order and its first row's style" with scenarios {
  text = [
    "\u{feff}time,9m,2.5 m",
    "2026-03-01 06:10+10:00,\"24.5\",29.00",
    "",
    "2026-02-28T20:00:00.50Z, nan ,29.25",
    "2026-03-01T06:20:00+10:00,ERR,+028\r\n",
  ].join("\r\n")
  with_tool(() => {
    expect packed(text, "--tolerance 0 --threshold 29 --missing ERR") == CommandResult {}
    expect run_command("unpack reef") == printed([
      "time,9m,2.5 m",
      "2026-03-01 06:10:00+10:00,24.50,29.00",
      "2026-03-01 06:00:00.5+10:00,,29.25",
      "2026-03-01 06:20:00+10:00,,28.00",
    ])
    expect run_command("info reef").stdout == """
      sensors    2
      moments    3
      readings   4
      missing    2
      tolerance  0
      threshold  29
      above it   1
      profiles   0

      """

    // The earliest moment is half a second later.
    expect run_command("chart reef --to 2026-02-28T20:00:00Z")
      == refused(1, "there are no moments to chart")
  })
}
