// Lines up a street in a city, taking along the junctions that protected runs tie to it.
import ./chains
import ./city { City, Peak }
import ./line_up { Goal, Hold, Tie }
import ./plan { Id }
import ./protection { Standing, is_delivered }
import ./street { Protected }
import ./survey { Survey }

pub type Refusal = no_window | in_the_way(List<Standing>)

// `street` is the index of the street that was surveyed.
data Job { town: read City, street: Size, surveyed: Survey, goal: Goal }

pub fn line_up_street(edit town: City, peak: Peak, index: Size, goal: Goal) -> Refusal? {
  claim if result is not none { identical(town, old town) }
  claim identical(town.streets, (old town).streets)
    and identical(town.junctions, (old town).junctions)
  claim identical(town.plan(peak.other()), (old town).plan(peak.other()))

  // A met run is never turned into a missed one.
  claim every road in town.streets {
    every run in road.protected {
      if run.course.peak == peak and is_delivered(old town, road, run.course, run.need) {
        is_delivered(town, road, run.course, run.need)
      }
    }
  }

  met = protection.standings(town, peak).filter(it => it.is_met())
  job = Job {
    town,
    street: index,
    surveyed: survey.of_street(town, peak, town.streets[index]),
    goal,
  }

  if job.moves([]) is none { return :no_window }

  // The street's own runs only have a say if its usual offsets would miss one.
  var missed = List<Standing>()
  for heeded in [met.filter(it => it.street != index), met] {
    moves = job.moves(heeded) else return :in_the_way(job.obstacles(heeded))
    var tried = copy town
    tried.change_plan(peak, it => {
      for junction, seconds in moves { it.shift_start(junction, seconds) }
    })

    missed = missed_in(tried, met)
    if missed.is_empty() {
      town = tried
      return none
    }
  }

  :in_the_way(missed)
}

fn missed_in(town: City, runs: [Standing]) -> List<Standing> {
  claim if result.is_empty() {
    every it in runs {
      is_delivered(town, town.streets[it.street], it.course, it.need)
    }
  }

  var missed = List<Standing>()
  for it in runs {
    now = protection.measure(town, it.street, Protected { course: it.course, need: it.need })
    if not now.is_met() { missed.push(it) }
  }

  missed
}

// Returns the seconds by which to move each junction, heeding just these protected runs.
fn Job.moves(self, heeded: [Standing]) -> Map<Id, Int>? {
  road = @surveyed.street
  tied = chains.joined(
    heeded
      .filter(it => it.street != @street)
      .map(it => @town.streets[it.street].junctions_of(it.course))
  )
  ties: List<Tie> = tied.map(chain => chain.keys().filter_map(id => road.position_of(id)).sorted())

  // Both ways gives up nothing for a run, and is refused if it would miss one.
  holds = heeded
    .filter(it => it.street == @street and @goal is :one_way(_))
    .filter_map(it => it.through.map(run => Hold {
      direction: it.course.direction,
      run,
      need: it.need,
    }))

  shifts = try line_up.shifts(@surveyed, @goal, ties: ties, holds: holds)
  var moves = Map<Id, Int>()
  for position, stop in road.stops { moves[stop.junction] = shifts[position] }
  for at, chain in tied {
    position = ties[at].first() else continue
    for junction in chain { moves[junction] = shifts[position] }
  }

  moves
}

// Returns the runs that leave no window. Each is part of a clash that it takes all of its runs to
// make, and without all of those there would be a window.
fn Job.obstacles(self, heeded: [Standing]) -> List<Standing> {
  var rest: List<Standing> = heeded
  while @moves(rest) is none {
    var clash = copy rest
    for run in rest {
      fewer = clash.filter(it => it != run)
      if @moves(fewer) is none { clash = fewer }
    }

    rest.retain(it => not clash.has(it))
  }

  heeded.filter(it => not rest.has(it))
}
