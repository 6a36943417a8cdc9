// The command line: each command, its options and their help.
import cli
import ./degrees { Degrees, Places, max_places }
import ./sheet

// Compresses a string of thermometers as one temperature profile, lifted and lowered by waves.
pub type Command =
  | pack(readings: cli.FileOrDash, Packing)   // compress a CSV table of temperatures
  | unpack(archive: cli.FileOrDash, Output)   // restore the table
  | chart(archive: cli.FileOrDash, Charting)  // draw the layers' movement as SVG
  | heat(archive: cli.FileOrDash, Heating)    // report the heat stress at each depth as CSV
  | info(archive: cli.FileOrDash)             // say what an archive holds, and within what limits

type ToleranceDegrees = Degrees where 0 <= it <= 150, "has to be from 0 to 150"
type ThresholdDegrees = Degrees where -50 < it < 150, "has to be above -50 and below 150"

pub data Packing {
  out: cli.File,                // where to save the archive
  tolerance: ToleranceDegrees,  // how far a restored reading may be from the original
  threshold: ThresholdDegrees,  // the heat-stress temperature, which no reading may cross
  places: Places = max_places,  // the most decimal places to restore a reading with
  missing: List<sheet.Code>,    // a cell that marks a failed sensor, such as -999
  force: Bool,                  // replace an output file that has something in it
}

pub data Output {
  out: cli.File?,  // where to save it, in place of standard output
  force: Bool,     // replace an output file that has something in it
}

pub data Charting {
  out: cli.File?,  // where to save it, in place of standard output
  from: Text?,     // the first time to show
  to: Text?,       // the last time to show
  force: Bool,     // replace an output file that has something in it
}

pub type BaseDegrees = Degrees
  where -50 <= it < 150, "has to be from -50 up to the archive's threshold"

type Seconds = Decimal(6)
type IntervalSeconds = Seconds where it > 0, "has to be above 0"

pub data Heating {
  out: cli.File?,              // where to save it, in place of standard output
  from: Text?,                 // the instant to count from
  to: Text?,                   // the instant to count up to
  daily: Bool,                 // give each day its own rows, and add degree-weeks
  base: BaseDegrees?,          // where degree-hours are measured from, in place of the threshold
  interval: IntervalSeconds?,  // the usual time between readings, in place of each sensor's median
  force: Bool,                 // replace an output file that has something in it
}

pub Command is cli.Cli

pub Packing is cli.Cli {
  out as "-o --out"
  tolerance as "--tolerance DEGREES"
  threshold as "--threshold DEGREES"
  places as "--places N"
  missing as "--missing CODE"
}

pub Output is cli.Cli { out as "-o --out" }
pub Charting is cli.Cli { out as "-o --out", from as "--from TIME", to as "--to TIME" }

pub Heating is cli.Cli {
  out as "-o --out"
  from as "--from TIME"
  to as "--to TIME"
  base as "--base DEGREES"
  interval as "--interval SECONDS"
}

// Each command has its own fields for these, so that its help lists --out first and --force last.
pub fn Command.output(self) -> Output {
  (out, force): (cli.File?, Bool) = match self {
    :pack(_, packing) => (packing.out, packing.force)
    :unpack(_, output) => (output.out, output.force)
    :chart(_, charting) => (charting.out, charting.force)
    :heat(_, heating) => (heating.out, heating.force)
    :info(_) => (none, false)
  }

  Output { out, force }
}
