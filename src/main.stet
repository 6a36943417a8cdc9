// Runs each command, and does all of the program's input and output.
import cli
import io
import streams
import system
import ./archive { Contents }
import ./chart
import ./correction { Limits }
import ./degrees { Reading }
import ./heat
import ./info
import ./options { BaseDegrees, Charting, Command, Heating, Output, Packing }
import ./promise
import ./sheet
import ./stamps { Stamp }
import ./stress { Gauge, Period }

table Blame   | exit_code: u8 {
  bad_input   | 1
  bad_command | 2
  lost_output | 3
  bug         | 4
}

data Failure { blame: Blame, message: Text }

// No command writes a file without first checking that it isn't the input.
claim before emit(output, _) {
  output.out is none or any open_input(_, checked, _) returned _ { identical(checked, output) }
}

// Without --force, a file is written only if the latest look found nothing in it.
claim before io.save_or_print(out, _) {
  if out is some(path) {
    (any cli.read<Command>(_, _, _, _, _) returned command { is_forced(command) })
      or (last io.stat(asked) returned found
        and identical(asked, path)
        and not (found is some(file) and file.kind is :file and file.size > 0))
  }
}

spec fn is_forced(command: Command) -> Bool {
  match command {
    :pack(_, packing) => packing.force
    :unpack(_, output) => output.force
    :chart(_, charting) => charting.force
    :heat(_, heating) => heating.force
    :info(_) => false
  }
}

claim never uses files except [files.read, emit]
claim never uses files except [files.read, io.save_or_print]

fn main() -> u8 {
  command = cli.read<Command>("reefcoder") catch e { return cli.report(e) }
  run(command) catch failure {
    message = system.unquoted_line(failure.message)
    return io.report(failure.blame.exit_code, "reefcoder: {message}")
  }

  0
}

fn run(command: Command) fails Failure {
  output = command.output()
  match command {
    :pack(readings, packing) => pack(readings, packing, output)
    :unpack(file, _) => {
      contents = open_archive(file, output)
      emit(output, add => sheet.write(contents.record, add))
    }
    :chart(file, charting) => draw_chart(file, charting, output)
    :heat(file, heating) => report_heat(file, heating, output)
    :info(file) => {
      contents = open_archive(file, output)
      emit(output, add => add(info.report(contents)))
    }
  }
}

fn pack(file: cli.FileOrDash, packing: Packing, output: Output) fails Failure {
  (input, unended_line) = read_sheet(file, output, packing.missing)
  packed = promise.pack_table(input, packing) catch e {
    fail match e {
      promise.Unkeepable(reason) => Failure { blame: :bad_input, message: reason.message }
      archive.FailedCheck(_) => Failure {
        blame: :bug,
        message: "the archive failed its check, so nothing was saved",
      }
    }
  }

  emit(output, add => add(packed))
  if unended_line is some(number) {
    name = system.unquoted_line(file.text())
    Log.line("reefcoder: {name}: line {number} has no line ending, and may have been cut off")
  }
}

fn draw_chart(file: cli.FileOrDash, charting: Charting, output: Output) fails Failure {
  contents = open_archive(file, output)
  style = contents.record.heading.time_style
  svg = chart.draw(contents, read_time(charting.from, style), read_time(charting.to, style))
    else fail Failure { blame: :bad_input, message: "there are no moments to chart" }
  emit(output, add => add(svg))
}

fn report_heat(file: cli.FileOrDash, heating: Heating, output: Output) fails Failure {
  contents = open_archive(file, output)
  style = contents.record.heading.time_style
  query = heat.Query {
    period: Period.between(read_time(heating.from, style), read_time(heating.to, style)),
    gauge: read_gauge(contents.header.limits, heating.base),
    interval: heating.interval.map(seconds => seconds.units),
  }

  tabulated = if heating.daily {
    heat.daily(contents.record, query)
  } else {
    heat.totals(contents.record, query)
  }

  report = tabulated
    else fail Failure { blame: :bad_input, message: "there is no covered time to report" }
  emit(output, add => add(report))
}

fn read_gauge(stored: Limits, option: BaseDegrees?) -> Gauge fails Failure {
  // An archive that keeps its own limits keeps these too.
  claim if succeeds {
    result.limits.threshold == stored.threshold and result.limits.tolerance >= stored.tolerance
  }

  base = option.map(given => degrees.to_ticks(given)) else stored.threshold
  if base > stored.threshold {
    fail Failure {
      blame: :bad_command,
      message: "--base can't be above the archive's threshold, {degrees.text(stored.threshold)}",
    }
  }

  Gauge { limits: promise.asked_limits(stored), base: Reading(base) }
}

fn read_time(option: Text?, style: stamps.Style) -> Stamp? fails Failure {
  text = try option
  if stamps.parse(text) is some((stamp, its_style)) and its_style.is_comparable(style) {
    return stamp
  }

  fail Failure {
    blame: :bad_command,
    message: "'{text}' isn't a time like the archive's, such as {stamps.text(0, style)}",
  }
}

const byte_order_mark = "\u{feff}"

// Also returns the last line's number, if that isn't blank and has no line feed.
fn read_sheet(file: cli.FileOrDash, output: Output, missing: [sheet.Code]) -> (sheet.Table, Int?)
    fails Failure {
  var input = open_input(file, output, :readings)
  {
    var reader = sheet.Reader.new(missing), unended_line: Int? = none
    var lines = streams.LineReader.new(system.no_limit)
    while lines.next(() => input.next()) {
      has_mark = lines.number == 1 and lines.line().starts_with(byte_order_mark)
      line = lines.line()[if has_mark { byte_order_mark.size } else { 0 }..]
      reader.add_line(line)

      has_ending = lines.line_with_ending().ends_with("\n")
      if not has_ending and not line.trim().is_empty() { unended_line = lines.number }
    }

    (reader.finish(), unended_line)
  } catch e {
    fail match e {
      sheet.Error(mistake) => Failure { blame: :bad_input, message: "{file.text()}: {mistake}" }
      io.Error(reason) => Failure { blame: :bad_command, message: "{reason}" }
      streams.LineTooLong(_) => panic("a line has no limit")
    }
  }
}

fn open_archive(file: cli.FileOrDash, output: Output) -> Contents fails Failure {
  input = open_input(file, output, :archive)
  packed = input.read_all() catch e { fail Failure { blame: :bad_command, message: "{e}" } }

  archive.unpack(packed) catch refusal {
    fail Failure { blame: :bad_input, message: "{file.text()}: {refusal.message}" }
  }
}

type InputKind = readings | archive

// Packing loses detail, so an output mustn't replace what it was made from.
fn open_input(input: cli.FileOrDash, output: Output, kind: InputKind) -> io.Reader fails Failure {
  claim if succeeds {
    any objection(_, asked, _) returned answer { identical(asked, output.out) and answer is none }
  }

  {
    (reader, source) = open_source(input.path())
    if objection(source, output.out, kind) is some(message) {
      fail Failure { blame: :bad_command, message }
    }

    refuse_if_filled(look_at(output))
    reader
  } catch io.Error(reason) {
    fail Failure { blame: :bad_command, message: "{reason}" }
  }
}

// Also returns what the input is, if it's named or redirected, as by `< in`.
fn open_source(input: Path?) -> (io.Reader, io.Stat?) fails io.Error {
  if input is some(path) { return (io.reader(path), io.stat(path)) }

  redirected = io.open_stdin() else return (io.stdin(), none)
  source = redirected.stat()
  (redirected.into_reader(), source)
}

// Returns why the output can't be written, if it is the input or may be.
fn objection(source: io.Stat?, out: cli.File?, kind: InputKind) -> Text? fails io.Error {
  path = (try out).path()
  target = try io.stat(path)
  if source is some(known) {
    if known.is_same_file(target) { return "--out would replace the input" }
    if known.kind is :file { return none }
  }

  // A pipe doesn't say which file it came from, so any file of the input's kind may be the one.
  if target.kind is not :file or target.size == 0 { return none }
  start = io.open(path).read_exact(0, archive.signature_size)
  is_archive = start is some(bytes) and archive.has_signature(bytes)
  if is_archive != (kind == :archive) { return none }
  "--out would replace a file that the piped input may have come from. If it didn't, remove that file first"
}

// What an output would take the place of. With --force, anything is replaceable.
type Target = free_name | replaceable | filled(name: Text)

fn look_at(output: Output) -> Target fails io.Error {
  file = output.out else return :replaceable
  if output.force { return :replaceable }

  found = io.stat(file.path()) else return :free_name
  if found.kind is :file and found.size > 0 { :filled(file.text()) } else { :replaceable }
}

fn refuse_if_filled(target: Target) fails Failure {
  if target is :filled(name) {
    fail Failure {
      blame: :bad_command,
      message: "{name} already has something in it. To replace it, use --force",
    }
  }
}

fn emit(output: Output, fill: fn(fn([u8]) fails io.Error) fails io.Error) fails Failure {
  {
    // Another program may have filled the file while the input was read, or may while this writes.
    target = look_at(output)
    refuse_if_filled(target)
    io.save_or_print(output.out?.path(), add => {
      fill(add)

      // A file that was there may be written in place, as /dev/stdout is, and so be full by now.
      if target is :free_name { refuse_if_filled(look_at(output)) }
    })
  } catch io.Error(e) {
    fail Failure { blame: :lost_output, message: "couldn't write the output: {e}" }
  }
}
