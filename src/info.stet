// Says what an archive holds, and within what limits.
import ./archive { Contents }
import ./degrees
import ./promise

pub fn report(contents: Contents) -> Text {
  (header, record) = (contents.header, contents.record)
  limits = promise.asked_limits(header.limits)
  missing = record.readings.count(cell => cell is none)
  hot = record.readings.count(cell => cell is some(reading) and reading > limits.threshold)
  """
    sensors    {header.heading.sensors.size}
    moments    {header.moment_count}
    readings   {record.readings.size - missing}
    missing    {missing}
    tolerance  {degrees.text(limits.tolerance)}
    threshold  {degrees.text(limits.threshold)}
    above it   {hot}
    profiles   {contents.movement.renewals.size}

    """
}
