// Measures each protected run by its own junctions, wherever the chart's runs end.
import ./city { City, Peak }
import ./entered
import ./runs { Run }
import ./street { Course, Need, Protected, Street }
import ./survey
import ./window { Gate, GreenWindow }

part proofs/protection

// `street` is an index. `through` has the run's widest window, or is none if its cycles drift.
pub data Standing { street: Size, course: Course, need: Need, through: Run? }

spec fn is_laid_out(town: City, road: Street, course: Course) -> Bool {
  road.carries(course) and entered.is_in(town, road)
}

spec fn is_in_step(town: City, road: Street, course: Course) -> Bool {
  require is_laid_out(town, road, course)

  (first, last) = road.ends_of(course)
  entered.keeps_in_step(town, course.peak, road, course.direction, first, last + 1)
}

// Every car that enters the street in the `width` seconds from `from` meets green along the course.
spec fn is_window_of(town: City, road: Street, course: Course, from: Int, width: Int) -> Bool {
  require is_laid_out(town, road, course)

  (first, last) = road.ends_of(course)
  every enters in from..from + width {
    entered.gets_through(town, course.peak, road, course.direction, enters, first, last + 1)
  }
}

// This is what it means to be met, by the numbers that were entered.
pub spec fn is_delivered(town: City, road: Street, course: Course, need: Int) -> Bool {
  is_laid_out(town, road, course)
    and is_in_step(town, road, course)
    and any from: Int { is_window_of(town, road, course, from, need) }
}

// The gates are the course's own lights, in the order and at the times that a car meets them.
spec fn are_gates_of(gates: [Gate], town: City, road: Street, course: Course) -> Bool {
  if not is_laid_out(town, road, course) { return false }
  (first, last) = road.ends_of(course)
  gates.size == last + 1 - first
    and survey.are_gates_along(gates, town, course.peak, road, course.direction, first)
}

pub spec fn is_true_of(it: Standing, town: City) -> Bool {
  road = town.streets.get(it.street) else return false
  is_laid_out(town, road, it.course)
    and it.is_met() == is_delivered(town, road, it.course, it.need)
    and match it.through {
      some(run) => run.first == road.ends_of(it.course).0
        and are_gates_of(run.gates, town, road, it.course)
        and is_in_step(town, road, it.course)
      none => not is_in_step(town, road, it.course)
    }
}

pub fn standings(town: City, peak: Peak) -> List<Standing> {
  claim every it in result { is_true_of(it, town) and it.course.peak == peak }
  claim every index, road in town.streets {
    every run in road.protected {
      run.course.peak != peak or any it in result {
        it.street == index and it.course == run.course and it.need == run.need
      }
    }
  }

  var measured = List<Standing>()
  for index, road in town.streets {
    for run in road.protected {
      if run.course.peak == peak { measured.push(measure(town, index, run)) }
    }
  }

  measured
}

pub fn measure(town: City, index: Size, run: Protected) -> Standing {
  require index < town.streets.size and town.streets[index].carries(run.course)
  claim result.street == index and result.course == run.course and result.need == run.need
  claim is_true_of(result, town)

  (road, course) = (town.streets[index], run.course)
  (first, last) = road.ends_of(course)
  gates = survey.gates_along(road, course.direction, first, last + 1, position => {
    survey.signal_at(town, course.peak, road.stops[position].junction, road.axis)
  })

  through = runs.steady_run(gates, first)
  proof survey.gates_keep_step_as_junctions_do(
    gates, town, course.peak, road, course.direction, first,
  )
  proof if through is some(it) { is_met_by_its_window(it, town, road, course, run.need) }
  Standing { street: index, course, need: run.need, through }
}

pub fn Standing.width(self) -> Size { @through?.window.width else 0 }

// Such a window never closes, though its width is given as one period.
pub fn Standing.is_always_green(self) -> Bool {
  @through is some(run) and run.window.width == run.period
}

pub fn Standing.is_met(self) -> Bool { @width() >= @need or @is_always_green() }

// A car that sets off in any window that the chart is given to mark meets only green along the run.
pub proof fn marked_windows_never_cross_red(
  it: Standing,
  town: City,
  run: Run,
  until: Size,
  shown: GreenWindow,
) {
  require is_true_of(it, town) and it.through == run
  require run.windows(until) returns _ and run.windows(until).has(shown)
  claim shown.width == it.width()
  claim is_window_of(town, town.streets[it.street], it.course, shown.from, shown.width)

  has_the_same_window(run.gates, town, town.streets[it.street], it.course, shown.from, shown.width)
}

// The width is that of a window, and no window is wider, unless the lights are always green.
pub proof fn width_is_the_widest(it: Standing, town: City, run: Run, from: Int) {
  require is_true_of(it, town) and it.through == run

  spec road = town.streets[it.street]
  claim is_window_of(town, road, it.course, run.window.from, it.width())
  claim it.is_always_green() or not is_window_of(town, road, it.course, from, it.width() + 1)

  has_the_same_window(run.gates, town, road, it.course, run.window.from, it.width())
  has_the_same_window(run.gates, town, road, it.course, from, it.width() + 1)
}
