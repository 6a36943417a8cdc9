// Cuts a column of water into layers, each in one band of temperature.
import ./scales { mix }

// Band 0 is from the threshold up to one interval above it, and band -1 is just below.
pub data Bands { threshold: F64, interval: F64 }

// Water at the threshold isn't above it.
pub fn Bands.of(self, temperature: F64) -> Int {
  intervals = ((temperature - @threshold) / @interval).ceil()
  (intervals.to_int() else panic("temperatures are finite")) - 1
}

// The temperature at which a band begins.
pub fn Bands.edge(self, band: Int) -> F64 { @threshold + F64(band) * @interval }

// A stretch of depths, in meters, whose water is in one band. It has none beside a failed sensor.
pub data Layer { top: F64, bottom: F64, band: Int? }

// Cuts a column into layers. `sensors` has each one's depth and temperature, from the top down.
pub fn layers(sensors: [(F64, F64?)], bands: Bands) -> List<Layer> {
  var found = List<Layer>()
  for at in 1..sensors.size {
    (top, above) = sensors[at - 1]
    (bottom, below) = sensors[at]
    if (above, below) is (some(upper), some(lower)) {
      var depth = top, band = bands.of(upper)
      while band != bands.of(lower) {
        next = band + (bands.of(lower) - band).sign()
        crossing = mix(top, bottom, (bands.edge(max(band, next)) - upper) / (lower - upper))
        extend(edit found, Layer { top: depth, bottom: crossing, band })
        (depth, band) = (crossing, next)
      }

      extend(edit found, Layer { top: depth, bottom, band })
    } else {
      middle = mix(top, bottom, 0.5)
      extend(edit found, Layer { top, bottom: middle, band: above.map(value => bands.of(value)) })
      extend(edit found, Layer { top: middle, bottom, band: below.map(value => bands.of(value)) })
    }
  }

  found
}

fn extend(edit found: List<Layer>, layer: Layer) {
  if found.size > 0 and found[found.size - 1].band == layer.band {
    found[found.size - 1].bottom = layer.bottom
  } else {
    found.push(layer)
  }
}
