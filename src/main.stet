// The command line, and all of the program's input and output.
import cli
import io
import system
import ./archive { BlockSize, Contents }
import ./chart
import ./correction { Limits, Threshold, Tolerance }
import ./degrees
import ./record { Record }
import ./sheet
import ./stamps { Stamp }

// Compresses a string of thermometers as one temperature profile, lifted and lowered by waves.
type Command =
  | pack(readings: cli.FileOrDash, Packing)   // compress a CSV table of temperatures
  | unpack(archive: cli.FileOrDash, Output)   // restore the table
  | chart(archive: cli.FileOrDash, Charting)  // draw the layers' movement as SVG
  | info(archive: cli.FileOrDash)             // say what an archive holds, and within what limits

// This has one place fewer than a tick, so a threshold is an even number of ticks.
type Degrees = Decimal(6)
type ToleranceDegrees = Degrees where 0 <= it <= 150, "has to be from 0 to 150"
type ThresholdDegrees = Degrees where -50 < it < 150, "has to be above -50 and below 150"

data Packing {
  out: cli.File,                // where to save the archive
  tolerance: ToleranceDegrees,  // how far a restored reading may be from the original
  threshold: ThresholdDegrees,  // the heat-stress temperature, which no reading may cross
  missing: List<Text>,          // a cell that marks a failed sensor, such as -999
}

data Output {
  out: cli.File?,  // where to save it, in place of standard output
}

data Charting {
  out: cli.File?,  // where to save it, in place of standard output
  from: Text?,     // the first time to show
  to: Text?,       // the last time to show
}

Command is cli.Cli

Packing is cli.Cli {
  out as "-o --out"
  tolerance as "--tolerance DEGREES"
  threshold as "--threshold DEGREES"
  missing as "--missing CODE"
}

Output is cli.Cli { out as "-o --out" }
Charting is cli.Cli { out as "-o --out", from as "--from TIME", to as "--to TIME" }

table Blame   | exit_code: u8 {
  bad_input   | 1
  bad_command | 2
  lost_output | 3
  bug         | 4
}

data Failure { blame: Blame, message: Text }

fn main() -> u8 {
  command = cli.read<Command>("reefcoder") catch e { return cli.report(e) }
  run(command) catch failure {
    message = system.unquoted_line(failure.message)
    return io.report(failure.blame.exit_code, "reefcoder: {message}")
  }

  0
}

fn run(command: Command) fails Failure {
  match command {
    :pack(readings, packing) => pack(readings, packing)
    :unpack(file, output) => {
      contents = open_archive(file, output.out)
      emit(output.out, add => sheet.write(contents.record, add))
    }
    :chart(file, charting) => draw_chart(file, charting)
    :info(file) => {
      contents = open_archive(file, none)
      emit(none, add => add(describe(contents)))
    }
  }
}

fn pack(file: cli.FileOrDash, packing: Packing) fails Failure {
  refuse_overwrite(file, packing.out)
  (record, is_rounded) = read_sheet(file, packing.missing)

  // Rounding moved some readings by less than a tick, which comes out of the tolerance.
  tolerance = Tolerance.of(packing.tolerance.units * 10 - Int(is_rounded)) else fail Failure {
    blame: :bad_input,
    message: "some readings have more than 7 decimal places, so the tolerance can't be 0",
  }

  limits = Limits { tolerance, threshold: Threshold(packing.threshold.units * 10) }
  packed = archive.pack(record, limits, archive.usual_block_size) catch _ {
    fail Failure { blame: :bug, message: "the archive failed its check, so nothing was saved" }
  }

  emit(packing.out, add => add(packed))
}

fn draw_chart(file: cli.FileOrDash, charting: Charting) fails Failure {
  contents = open_archive(file, charting.out)
  style = contents.record.heading.time_style
  svg = chart.draw(contents, read_time(charting.from, style), read_time(charting.to, style))
    else fail Failure { blame: :bad_input, message: "there are no moments to chart" }
  emit(charting.out, add => add(svg))
}

fn describe(contents: Contents) -> Text {
  (header, record) = (contents.header, contents.record)
  missing = record.readings.count(cell => cell is none)
  hot = record.readings.count(cell => cell is some(reading) and reading > header.limits.threshold)
  """
    sensors    {header.heading.sensors.size}
    moments    {header.moment_count}
    readings   {record.readings.size - missing}
    missing    {missing}
    tolerance  {degrees.text(header.limits.tolerance)}
    threshold  {degrees.text(header.limits.threshold)}
    above it   {hot}
    profiles   {contents.movement.renewals.size}

    """
}

fn read_time(option: Text?, style: stamps.Style) -> Stamp? fails Failure {
  text = try option
  if stamps.parse(text) is some((stamp, its_style)) and its_style.is_comparable(style) {
    return stamp
  }

  fail Failure {
    blame: :bad_command,
    message: "'{text}' isn't a time like the archive's, such as {stamps.text(0, style)}",
  }
}

fn read_sheet(file: cli.FileOrDash, missing_codes: [Text]) -> (Record, Bool) fails Failure {
  {
    var reader = sheet.Reader.new(missing_codes)
    io.reader_or_stdin(file.path()).each_line(line => reader.add_line(line))
    is_rounded = reader.is_rounded
    (reader.finish(), is_rounded)
  } catch e {
    fail match e {
      sheet.Error(mistake) => Failure { blame: :bad_input, message: "{file.text()}: {mistake}" }
      io.Error(reason) => Failure { blame: :bad_command, message: "{reason}" }
    }
  }
}

fn open_archive(file: cli.FileOrDash, out: cli.File?) -> Contents fails Failure {
  refuse_overwrite(file, out)
  packed = io.reader_or_stdin(file.path()).read_all() catch e {
    fail Failure { blame: :bad_command, message: "{e}" }
  }

  archive.unpack(packed) catch refusal {
    fail Failure { blame: :bad_input, message: "{file.text()}: {refusal.message}" }
  }
}

// Packing loses detail, so an output mustn't replace what it was made from.
fn refuse_overwrite(input: cli.FileOrDash, out: cli.File?) fails Failure {
  (some(from), some(to)) = (input.path(), out?.path()) else return
  is_same = io.is_same_file(from, to) catch e {
    fail Failure { blame: :bad_command, message: "{e}" }
  }

  if is_same {
    fail Failure { blame: :bad_command, message: "--out would replace the input" }
  }
}

fn emit(out: cli.File?, fill: fn(fn([u8]) fails io.Error) fails io.Error) fails Failure {
  io.save_or_print(out?.path(), fill) catch e {
    fail Failure { blame: :lost_output, message: "couldn't write the output: {e}" }
  }
}
