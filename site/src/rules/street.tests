fn example() -> Street {
  Street {
    name: "Quay",
    axis: :east_west,
    stops: [
      Stop { junction: 1 },
      Stop { junction: 2, link: Link { meters: 201, forward: 15, backward: 20 } },
      Stop { junction: 3, link: Link { meters: 400, forward: 30, backward: 42 } },
    ],
  }
}

test "each direction has its own travel times" {
  street = example()
  expect [0, 1, 2].map(at => street.reach(at, :forward)) == [0, 15, 45]
  expect [0, 1, 2].map(at => street.reach(at, :backward)) == [62, 42, 0]
  expect street.junction_after(0, :backward) == 3
}

test "a junction in the middle comes and goes without changing the whole trip" {
  var street = example()
  street.insert(1, 9)
  expect street.stops[1].link == Link { meters: 101, forward: 8, backward: 10 }
  expect (street.length(), street.reach(3, :forward)) == (601, 45)
  street.remove(9)
  expect street == example()
}

test "a junction at either end makes the street one usual block longer" {
  var street = example()
  street.remove(1)
  street.insert(0, 8)
  street.insert(3, 9)
  expect [0, 1, 2, 3].map(at => street.meters_to(at)) == [0, 300, 700, 1000]
}
