// Judges which lifts a chart may show, since a wide gap between sensors gives false waves.
import ./archive { Contents }
import ./profile { Span }
import ./record { Depth, working_depths }

// A lift is hidden if it was measured, but from a profile whose string had a wide gap.
pub type Lift = unmeasured | hidden | shown(meters: F64)

// Returns one for each moment.
pub fn judge_lifts(contents: Contents) -> List<Lift> {
  (record, movement) = (contents.record, contents.movement)
  var lifts = List.filled(movement.lifts.size, Lift.unmeasured)
  for nth, renewal in movement.renewals {
    learned_from = record.block(renewal.moment, contents.header.block_size).readings
    is_hidden = has_wide_gap(renewal.span, working_depths(record.heading.sensors, learned_from))
    for moment in renewal.moment..(movement.renewals.get(nth + 1)?.moment else lifts.size) {
      meters = movement.lifts[moment] else continue
      lifts[moment] = if is_hidden { :hidden } else { :shown(meters) }
    }
  }

  lifts
}

// Whether some of the span that has no sensor is over twice as tall as the middle half of the
// sensors. The lift is a mean over the whole span, and nothing holds it to the water in such a gap.
fn has_wide_gap(span: Span, working: [Depth]) -> Bool {
  var depths = working.sorted()
  depths.dedup()
  if depths.size < 2 { return false }

  quarter = depths.size / 4
  limit = 2 * (depths[depths.size - 1 - quarter] - depths[quarter])

  // In an older archive, the span may reach to a sensor that had failed.
  depths[0] - span.top > limit
    or span.top + span.height - depths[depths.size - 1] > limit
    or any at in 1..depths.size { depths[at] - depths[at - 1] > limit }
}
