const least = Minimums { east_west: 15, north_south: 10, walk: 17, amber: 4 }
const greens = Greens { east_west: 40, north_south: 20 }

test "pedestrians get what the greens and ambers leave" {
  expect split(90, greens, 4) == Split { east_west: 40, north_south: 20, walk: 22, amber: 4 }
}

test "greens that overrun the cycle are cut, and the ambers are kept" {
  expect split(60, greens, 4) == Split { east_west: 40, north_south: 12, walk: 0, amber: 4 }
  expect split(30, greens, 4) == Split { east_west: 22, north_south: 0, walk: 0, amber: 4 }
}

test "a cycle is flagged from one second under the minimum phases" {
  tight = Greens { east_west: 15, north_south: 10 }
  expect faults_of(50, tight, least).is_empty()
  expect faults_of(49, tight, least) == [:cycle_too_short(50)]
}

test "a cycle that's long enough can still be shared out badly" {
  expect faults_of(60, greens, least) == [:greens_overrun(8)]
  expect faults_of(84, greens, least) == [:walk_too_short(16, 17)]
  expect faults_of(85, greens, least).is_empty()
  expect faults_of(90, Greens { ..greens, east_west: 14 }, least)
    == [:green_too_short(:east_west, 14, 15)]
  expect faults_of(90, Greens { ..greens, north_south: 9 }, least)
    == [:green_too_short(:north_south, 9, 10)]
}

test "the walk or the overrun comes first, and then each green at the length that it's cut to" {
  expect faults_of(50, Greens { east_west: 14, north_south: 20 }, least)
    == [:walk_too_short(8, 17), :green_too_short(:east_west, 14, 15)]
  expect faults_of(50, greens, least)
    == [:greens_overrun(18), :green_too_short(:north_south, 2, 10)]
  expect faults_of(50, Greens { east_west: 14, north_south: 9 }, least)
    == [:green_too_short(:east_west, 14, 15), :green_too_short(:north_south, 9, 10)]
}

test "fitting shares the spare seconds two to one, as the greens were" {
  expect fit_greens(62, greens, least) == Greens { east_west: 23, north_south: 14 }
  expect fit_greens(49, greens, least) is none
}
