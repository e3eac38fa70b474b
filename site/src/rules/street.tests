fn example() -> Street {
  Street {
    name: "Quay",
    axis: :east_west,
    stops: [
      Stop { junction: 1 },
      Stop { junction: 2, link: Link { meters: 201, forward: 15, backward: 20 } },
      Stop { junction: 3, link: Link { meters: 400, forward: 30, backward: 42 } },
    ],
  }
}

test "each direction has its own travel times" {
  street = example()
  expect [0, 1, 2].map(at => street.reach(at, :forward)) == [0, 15, 45]
  expect [0, 1, 2].map(at => street.reach(at, :backward)) == [62, 42, 0]
  expect street.junction_after(0, :backward) == 3
}

test "a car meets the junctions in its own order" {
  street = example()
  expect street.junctions_along(:forward, 1, 3) == [2, 3]
  expect street.junctions_along(:backward, 1, 3) == [2, 1]
  expect [1, 2, 3, 4].map(id => street.passed_at(id, :backward)) == [2, 1, 0, none]
}

test "a junction in the middle comes and goes without changing the whole trip" {
  var street = example()
  street.insert(1, 9)
  expect street.stops[1].link == Link { meters: 101, forward: 8, backward: 10 }
  expect (street.length(), street.reach(3, :forward)) == (601, 45)
  street.remove(9)
  expect street == example()
}

test "a junction at either end makes the street one usual block longer" {
  var street = example()
  street.remove(1)
  street.insert(0, 8)
  street.insert(3, 9)
  expect [0, 1, 2, 3].map(at => street.meters_to(at)) == [0, 300, 700, 1000]
}

fn street_of(links: [Link]) -> Street {
  stops = List.filled_by(links.size, at => Stop { junction: at, link: links[at] })
  Street { name: "Quay", axis: :east_west, stops }
}

// Returns the roads between the stops, as their meters and their two travel times.
fn roads(street: Street) -> List<(Int, Int, Int)> {
  List.filled_by(
    max(street.stops.size - 1, 0),
    at => (
      street.meters_to(at + 1) - street.meters_to(at),
      street.reach(at + 1, :forward) - street.reach(at, :forward),
      street.reach(at, :backward) - street.reach(at + 1, :backward),
    ),
  )
}

test "removing a junction joins its two roads, up to the limits" (links: List<Link>, pick: u8) {
  if links.is_empty() { return }
  var street = street_of(links)
  var expected = roads(street)
  gone = Int(pick) % links.size
  if 0 < gone < links.size - 1 {
    (first, second) = (expected[gone - 1], expected.remove(gone))
    expected[gone - 1] =
      (min(first.0 + second.0, 9999), min(first.1 + second.1, 999), min(first.2 + second.2, 999))
  } else if links.size > 1 {
    _ = expected.remove(max(gone - 1, 0))
  }

  street.remove(gone)
  expect roads(street) == expected
  expect street.stops.map(it => it.junction)
    == List.filled_by(links.size, at => Int(at)).filter(id => id != gone)
}

test "adding a junction halves one road, or adds a usual one" (links: List<Link>, pick: u8) {
  var street = street_of(links)
  var expected = roads(street)
  at = Int(pick) % (links.size + 1)
  if 0 < at < links.size {
    (meters, forward, backward) = expected[at - 1]
    expected[at - 1] = ((meters + 1) / 2, (forward + 1) / 2, (backward + 1) / 2)
    expected.insert(at, (max(meters / 2, 1), max(forward / 2, 1), max(backward / 2, 1)))
  } else if links.size > 0 {
    expected.insert(max(at - 1, 0), (300, 25, 25))
  }

  street.insert(at, -1)
  expect roads(street) == expected
}
