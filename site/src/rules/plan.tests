const greens = Greens { east_west: 30, north_south: 15 }
const harbor = 1
const quay = 2
const mill = 3
const ferry = 4

// The harbor district holds the quay corridor, which holds two junctions.
fn example() -> Plan {
  var plan = Plan(120)
  plan.add(harbor, Node { role: :district("Harbor"), cycle: 90, offset: 70 })
  plan.add(quay, Node { role: :corridor("Quay"), parent: harbor, offset: 30 })
  plan.add(mill, Node { role: :junction(greens), parent: quay, offset: 7 })
  plan.add(ferry, Node { role: :junction(greens), parent: quay, cycle: 60, offset: 5 })
  plan
}

test "a junction takes the nearest cycle above it, and adds up the offsets" {
  plan = example()
  expect plan.lineage(mill) == [harbor, quay, mill]
  expect (plan.cycle_of(mill), plan.total_offset(mill), plan.start_of(mill)) == (90, 107, 17)
}

test "the sum is wrapped once, to the junction's own cycle" {
  // Wrapping at the corridor first would give 15.
  expect example().start_of(ferry) == 45
}

test "a junction in no group follows the plan's clock" {
  var plan = example()
  plan.add(5, Node { role: :junction(greens), offset: 240 })
  expect (plan.cycle_of(5), plan.start_of(5)) == (120, 0)
}

test "a node isn't added under its own tier, a missing group or an id that's taken" {
  var plan = example()
  expect not plan.add(5, Node { role: :corridor("Inner"), parent: quay })
  expect not plan.add(5, Node { role: :junction(greens), parent: 99 })
  expect not plan.add(mill, Node { role: :junction(greens) })
  expect plan == example()
}

test "a junction that's regrouped keeps its offset, and inherits the rest afresh" {
  var plan = example()
  plan.add(5, Node { role: :district("Hill"), cycle: 50, offset: 45 })
  expect plan.move(mill, 5)
  expect (plan.cycle_of(mill), plan.start_of(mill)) == (50, 2)
}

test "a corridor takes its junctions with it" {
  var plan = example()
  expect plan.move(quay, none)
  expect (plan.cycle_of(mill), plan.start_of(mill)) == (120, 37)
}

test "a move can put a row before another" {
  var plan = example()
  plan.move(ferry, quay, before: mill)
  expect plan.ids_in_order() == [harbor, quay, ferry, mill]
}

test "nothing moves into itself, or into what it holds" {
  var plan = example()
  expect not plan.move(quay, quay) and not plan.move(harbor, quay) and not plan.move(mill, ferry)
}

test "the members of a group that's removed move up" {
  var plan = example()
  plan.remove(quay)
  expect plan.lineage(mill) == [harbor, mill] and plan.start_of(mill) == 77
}

test "setting a start allows for what's inherited" {
  var plan = example()
  plan.set_start(mill, -1)
  expect (plan.nodes[mill].offset, plan.start_of(mill)) == (79, 89)
}
