part of protection

// A window of the gates is a window of the course, since that holds for each of its cars.
proof fn has_the_same_window(
  gates: [Gate],
  town: City,
  road: Street,
  course: Course,
  from: Int,
  width: Int,
) {
  require are_gates_of(gates, town, road, course)
  claim window.meets_only_green(gates, from, width) == is_window_of(town, road, course, from, width)

  spec (first, last) = road.ends_of(course)
  prove every enters in from..from + width {
    window.passes(gates, enters)
      == entered.gets_through(town, course.peak, road, course.direction, enters, first, last + 1)
  } by {
    survey.gates_stand_for_junctions(
      gates, town, course.peak, road, course.direction, first, enters,
    )
  }
}

// A window that lasts a whole period runs on into its next repeat, and so never closes.
proof fn never_closes(run: Run, need: Need) {
  require run.window.width == run.period
  claim every second in run.window.from..run.window.from + need {
    window.passes(run.gates, second)
  } by {
    spec turns = (second - run.window.from).floor_div(run.period)
    window.stays_green(run.gates, run.window.from, run.window.width, run.period, turns)
  }
}

proof fn is_met_by_its_window(run: Run, town: City, road: Street, course: Course, need: Need) {
  require are_gates_of(run.gates, town, road, course)
  claim (run.window.width >= need or run.window.width == run.period)
    == any from: Int { is_window_of(town, road, course, from, need) }

  prove every from: Int {
    window.meets_only_green(run.gates, from, need) == is_window_of(town, road, course, from, need)
  } by {
    has_the_same_window(run.gates, town, road, course, from, need)
  }

  if run.window.width == run.period { never_closes(run, need) }
  if run.window.width >= need or run.window.width == run.period {
    prove window.meets_only_green(run.gates, run.window.from, need)
    prove is_window_of(town, road, course, run.window.from, need)
  } else {
    prove every from: Int { not window.meets_only_green(run.gates, from, need) } by {
      prove not window.meets_only_green(run.gates, from, run.window.width + 1)
    }
  }
}
