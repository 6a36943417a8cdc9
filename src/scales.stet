// Goes between a value and how far along a scale it is.
import ./stamps { Stamp }

// How far a time is from `start` to `end`.
pub fn share(stamp: Stamp, start: Stamp, end: Stamp) -> F64 {
  if start == end { 0.0 } else { F64(stamp - start) / F64(end - start) }
}

// The first and last of `width` columns have `start` and `end`, and any other time the nearest.
pub fn column_at(stamp: Stamp, start: Stamp, end: Stamp, width: Size) -> Int {
  (share(stamp, start, end) * F64(width - 1)).round().to_int_clamped(0, width - 1)
}

// Returns the value that's that much of the way from one to the other.
pub fn mix(from: F64, to: F64, way: F64) -> F64 { from + (to - from) * way }
