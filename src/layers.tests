const bands = Bands { threshold: 28.0, interval: 1.0 }

test "layers meet where the temperature crosses a band's edge, even if it's overturned" {
  expect layers([(0.0, 28.5), (4.0, 26.5), (6.0, 27.5)], bands) == [
    Layer { top: 0.0, bottom: 1.0, band: 0 },
    Layer { top: 1.0, bottom: 3.0, band: -1 },
    Layer { top: 3.0, bottom: 5.0, band: -2 },
    Layer { top: 5.0, bottom: 6.0, band: -1 },
  ]
}

test "no water is made up for a failed sensor" {
  expect layers([(0.0, 28.0), (2.0, none), (4.0, 26.5)], bands) == [
    Layer { top: 0.0, bottom: 1.0, band: -1 },
    Layer { top: 1.0, bottom: 3.0, band: none },
    Layer { top: 3.0, bottom: 4.0, band: -2 },
  ]
}
