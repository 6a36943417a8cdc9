// The promise to the user, which runs from a table's text and the command line to the archive.
import ./archive { FailedCheck }
import ./correction { Limits, Threshold, Tolerance }
import ./degrees { max_places }
import ./numerals { compare }
import ./options { Packing }
import ./record { Heading, are_multiples }
import ./rounding { Obstacle }
import ./sheet

// No archive can keep the promise for this table, with these options.
pub data Unkeepable { message: Text }

// How a restored reading compares with the text of its cell, and with the
// limits on the command line. It turns their millionths into ticks by itself, so that a slip in
// `to_ticks` can't change the promise too.
spec fn keeps_promise(restored: Int, cell: [u8], packing: Packing) -> Bool {
  (tolerance, threshold) = (packing.tolerance.units * 10, packing.threshold.units * 10)
  compare(cell, restored - tolerance) >= 0
    and compare(cell, restored + tolerance) <= 0
    and (restored > threshold) == (compare(cell, threshold) > 0)
    and (restored < threshold) == (compare(cell, threshold) < 0)
}

pub fn pack_table(input: sheet.Table, packing: Packing) -> List<u8> fails Unkeepable | FailedCheck {
  claim if succeeds {
    restored = archive.unpack(result).record.readings
    restored.size == input.cells.size and every at in 0..restored.size {
      match (restored[at], input.cells[at]) {
        (some(reading), some(cell)) => keeps_promise(reading, cell, packing)
        (none, none) => true
        else => false
      }
    }
  }

  claim if succeeds {
    restored = archive.unpack(result).record
    (heading, places) = (input.record.heading, min(input.record.heading.places, packing.places))
    restored.times == input.record.times and restored.heading == Heading { ..heading, places }
  }

  // No restored reading has a digit beyond --places.
  claim if succeeds {
    are_multiples(archive.unpack(result).record.readings, degrees.unit(packing.places))
  }

  left = degrees.to_ticks(packing.tolerance) - ticks_set_aside(input, packing)
  tolerance = Tolerance.of(left) else fail Unkeepable {
    message: "some readings have more than 7 decimal places, so the tolerance can't be 0",
  }

  limits = Limits { tolerance, threshold: Threshold(degrees.to_ticks(packing.threshold)) }
  archive.pack(input.record, limits, archive.usual_block_size, packing.places) catch Obstacle(e) {
    fail Unkeepable { message: "with --places {packing.places}, {e.explain(input.record)}" }
  }
}

// A reading with digits finer than a tick was moved to an odd one as it was read, so a tick of the
// tolerance is set aside for that. With fewer places it needn't be: a restored reading and the
// tolerance are both even, so an odd tick that's within the tolerance has one to spare.
fn ticks_set_aside(input: sheet.Table, packing: Packing) -> Int {
  Int(input.has_finer_digits and packing.places == max_places)
}

// Returns the limits that the user gave, by putting back any tick that was set aside.
pub fn asked_limits(stored: Limits) -> Limits {
  Limits { ..stored, tolerance: degrees.round_up_to_option(stored.tolerance) }
}
