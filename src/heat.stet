// Reports each sensor's heat stress as CSV.
import csv
import ./coverage { Length }
import ./degrees { ticks_per_degree }
import ./record { Heading, Record }
import ./stress { Gauge, Period, Tally }

// `interval` replaces each sensor's usual one.
pub data Query { period: Period, gauge: Gauge, interval: Length? }

const titles: List<Text> = [
  "sensor", "hours", "hot_hours", "spells", "longest_hours", "degree_hours", "least", "most",
]

// Returns none if no sensor has any covered time.
pub fn totals(record: Record, query: Query) -> Text? {
  var writer = csv.Writer.for_programs(',', line_ending: :lf), has_time = false
  writer.write_row(titles)
  for column in shallowest_first(record.heading) {
    total = stress.tally(coverage.covers(record, column, query.interval), query.period, query.gauge)
    writer.write_row([record.heading.sensors[column].name] + cells(total))
    if total.covered > 0 { has_time = true }
  }

  if has_time { writer.take_text() } else { none }
}

fn shallowest_first(heading: Heading) -> List<Int> {
  List
    .filled_by(heading.sensors.size, column => column)
    .sorted_by(column => heading.sensors[column].depth)
}

// These are in a Tally's units.
const hour = 3_600_000_000
const degree_hour = ticks_per_degree * hour

// The cells after a sensor's name. With no covered time, zeros would pass for cool water.
fn cells(total: Tally) -> List<Text> {
  hours = "{figure(total.covered, hour, :half_up)}"
  if total.covered == 0 { return [hours, "", "", "", "", "", ""] }

  [
    hours,
    "{figure(total.hot, hour, :half_up)}",
    "{total.spells}",
    "{figure(total.longest, hour, :half_up)}",
    "{figure(total.heat, degree_hour, :half_up)}",
    "{figure(total.least, degree_hour, :floor)}",
    "{figure(total.most, degree_hour, :ceiling)}",
  ]
}

type Figure = Decimal(4)

fn figure(amount: i128, unit: i128, rounding: Round) -> Figure {
  require unit >= 1

  Figure.units(Int((amount * 10_000).div_round(unit, rounding) else never))
}
