// Measures each protected run by its own junctions, wherever the chart's runs end.
import ./city { City, Peak }
import ./runs { Run }
import ./street { Course, Need, Protected, Street }
import ./survey
import ./window { Gate }

// `street` is an index. `through` has the run's widest window, or is none if its cycles drift.
pub data Standing { street: Size, course: Course, need: Need, through: Run? }

pub fn standings(town: City, peak: Peak) -> List<Standing> {
  var found = List<Standing>()
  for index, road in town.streets {
    for run in road.protected {
      if run.course.peak == peak { found.push(measure(town, index, run)) }
    }
  }

  found
}

pub fn measure(town: City, index: Size, run: Protected) -> Standing {
  require index < town.streets.size and town.streets[index].carries(run.course)

  (road, course) = (town.streets[index], run.course)
  (first, last) = road.ends_of(course)
  gates = List.filled_by(last + 1 - first, at => gate_after(town, road, course, first + at))
  Standing { street: index, course, need: run.need, through: runs.steady_run(gates, first) }
}

fn gate_after(town: City, road: Street, course: Course, passed: Size) -> Gate {
  junction = road.junction_after(passed, course.direction)
  Gate {
    signal: survey.signal_at(town, course.peak, junction, road.axis),
    reach: road.reach(road.position_after(passed, course.direction), course.direction),
  }
}

pub fn Standing.width(self) -> Size { @through?.window.width else 0 }

// Such a window never closes, though its width is given as one period.
pub fn Standing.is_always_green(self) -> Bool {
  @through is some(run) and run.window.width == run.period
}

pub fn Standing.is_met(self) -> Bool { @width() >= @need or @is_always_green() }
