const greens = Greens { east_west: 25, north_south: 12 }

fn shown(signal: Signal) -> Text {
  signal.spans(60).map(span => "{span.light.name} {span.from}-{span.to}").join(", ")
}

test "a green that starts late in the cycle runs on into the next" {
  expect shown(facing(:east_west, 60, 50, greens, 3))
    == "green 0-15, amber 15-18, red 18-50, green 50-60"
}

test "the cross street's green follows the first amber" {
  expect shown(facing(:north_south, 60, 50, greens, 3))
    == "red 0-18, green 18-30, amber 30-33, red 33-60"
}
