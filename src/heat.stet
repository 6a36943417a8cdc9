// Reports each sensor's heat stress as CSV.
import csv
import ./archive { is_faithful_copy }
import ./coverage { Cover, Length, are_covers_of }
import ./degrees { ticks_per_degree }
import ./record { Heading, Record }
import ./stamps
import ./stress { Day, Gauge, Period, Tally, figures_of }

// `interval` replaces each sensor's usual one.
pub data Query { period: Period, gauge: Gauge, interval: Length? }

const titles: List<Text> = [
  "sensor", "hours", "hot_hours", "spells", "longest_hours", "degree_hours", "least", "most",
]

// Returns none if no sensor has any covered time.
pub fn totals(record: Record, query: Query) -> Text? {
  var writer = csv.Writer.for_programs(',', line_ending: :lf), has_time = false
  writer.write_row(titles)
  for column in shallowest_first(record.heading) {
    total = stress.tally(coverage.covers(record, column, query.interval), query.period, query.gauge)
    writer.write_row([record.heading.sensors[column].name] + cells(total))
    if total.covered > 0 { has_time = true }
  }

  if has_time { writer.take_text() } else { none }
}

// Returns none if no sensor has any covered time.
pub fn daily(record: Record, query: Query) -> Text? {
  style = record.heading.time_style
  var sensors = List<(Text, List<Day>)>(), numbers = Set<Int>()
  for column in shallowest_first(record.heading) {
    covers = coverage.covers(record, column, query.interval)
    days = stress.by_day(covers, query.period, style.offset(), query.gauge)
    for day in days { numbers.add(day.number) }
    sensors.push((record.heading.sensors[column].name, days))
  }

  if numbers.is_empty() { return none }

  var writer = csv.Writer.for_programs(',', line_ending: :lf)
  writer.write_row(["day"] + titles + ["degree_weeks"])
  for number in numbers.keys().sorted() {
    date = stamps.day_text(number, style)
    for (name, days) in sensors { writer.write_row([date, name] + daily_cells(days, number)) }
  }

  writer.take_text()
}

fn shallowest_first(heading: Heading) -> List<Int> {
  List
    .filled_by(heading.sensors.size, column => column)
    .sorted_by(column => heading.sensors[column].depth)
}

// These are in a Tally's units.
const hour = 3_600_000_000
const degree_hour = ticks_per_degree * hour
const degree_week = 168 * degree_hour

// The cells after a sensor's name. With no covered time, zeros would pass for cool water.
fn cells(total: Tally) -> List<Text> {
  hours = "{figure(total.covered, hour, :half_up)}"
  if total.covered == 0 { return [hours, "", "", "", "", "", ""] }

  [
    hours,
    "{figure(total.hot, hour, :half_up)}",
    "{total.spells}",
    "{figure(total.longest, hour, :half_up)}",
    "{figure(total.heat, degree_hour, :half_up)}",
    "{figure(total.least, degree_hour, :floor)}",
    "{figure(total.most, degree_hour, :ceiling)}",
  ]
}

fn daily_cells(days: [Day], number: Int) -> List<Text> {
  so_far = days[..days.partition_point(day => day.number <= number)]
  if so_far.last() is some(today) and today.number == number {
    cells(today.total) + ["{figure(stress.recent_heat(so_far), degree_week, :half_up)}"]
  } else {
    cells(Tally {}) + [""]
  }
}

type Figure = Decimal(4)

fn figure(amount: i128, unit: i128, rounding: Round) -> Figure {
  require unit >= 1
  claim {
    excess = result.units * unit - amount * 10_000
    match rounding {
      :floor => -unit < excess <= 0
      :ceiling => 0 <= excess < unit
      :half_up => amount < 0 or -unit < 2 * excess <= unit
      else => true
    }
  }

  Figure.units(Int((amount * 10_000).div_round(unit, rounding) else never))
}

// Whatever the tolerance, a sensor's figures over any period stand for those of the original table.
pub proof fn figures_stand_for_the_original(
  restored: Record,
  original: Record,
  column: Int,
  query: Query,
  restored_covers: [Cover],
  original_covers: [Cover],
) {
  require is_faithful_copy(restored, original, query.gauge.limits)
  require are_covers_of(restored_covers, restored, column, query.interval)
  require are_covers_of(original_covers, original, column, query.interval)
  claim figures_of(restored_covers, query.period, query.gauge)
    .stand_for(figures_of(original_covers, query.period, query.gauge))

  coverage.packing_keeps_covers(
    restored, original, query.gauge.limits, column, query.interval, restored_covers,
    original_covers,
  )
  stress.tolerance_is_harmless(restored_covers, original_covers, query.period, query.gauge)
}
