// A street is a row of junctions on the ground. It's the same in every plan.
import json { Json }
import ./city { Peak }
import ./entered
import ./phases { Axis }
import ./plan { Id, Name }

pub const max_meters = 9999
pub const max_travel = 999
pub const max_need = 240

pub type Meters = Int where 1 <= it <= max_meters
pub type Travel = Int where 1 <= it <= max_travel
pub type Need = Int where 1 <= it <= max_need

// Forward is from west to east, or from north to south.
pub type Direction = forward | backward
pub Direction is Json

pub data Link is Json { meters: Meters = 300, forward: Travel = 25, backward: Travel = 25 }

// `link` is the road from the stop before this one, so the first stop's isn't used.
pub data Stop is Json { junction: Id, link: Link = Link {} }

// A protected run is known by its plan, its direction and its ends. It holds all that lies between.
pub data Course is Json { peak: Peak, direction: Direction, first: Id, last: Id }

pub data Protected is Json { course: Course, need: Need }

pub data Street is Json {
  name: Name,
  axis: Axis,
  stops: List<Stop> = [],
  protected: List<Protected> = [],
}

pub table heading(axis: Axis, direction: Direction) -> Str {
  :east_west   | :forward  => "Eastbound"
  :east_west   | :backward => "Westbound"
  :north_south | :forward  => "Southbound"
  :north_south | :backward => "Northbound"
}

pub fn Street.position_of(self, junction: Id) -> Size? {
  @stops.find_where(stop => stop.junction == junction)
}

pub fn Street.has(self, junction: Id) -> Bool { @position_of(junction) is not none }

pub fn Street.has_no_repeats(self) -> Bool {
  claim result == every later in 0..@stops.size {
    every earlier in 0..later { @stops[earlier].junction != @stops[later].junction }
  }

  for later in 0..@stops.size {
    for earlier in 0..later {
      if @stops[earlier].junction == @stops[later].junction { return false }
    }
  }

  true
}

// Returns how many other stops a car has passed when it comes to a junction.
pub fn Street.passed_at(self, junction: Id, direction: Direction) -> Size? {
  @passed_before(try @position_of(junction), direction)
}

// Says that both ends are on the street, and that a car comes to the first before the last.
pub fn Street.carries(self, course: Course) -> Bool {
  first = @passed_at(course.first, course.direction) else return false
  last = @passed_at(course.last, course.direction) else return false
  first < last
}

// Returns how many stops a car has passed at each end of a course.
pub fn Street.ends_of(self, course: Course) -> (Size, Size) {
  require @carries(course)
  claim result.0 < result.1 < @stops.size
  claim entered.junction_reached(self, course.direction, result.0) == course.first
  claim entered.junction_reached(self, course.direction, result.1) == course.last

  first = @passed_at(course.first, course.direction) else panic("it's on the street")
  last = @passed_at(course.last, course.direction) else panic("it's on the street")
  (first, last)
}

// Returns the junctions that a course holds, in the order that a car meets them.
pub fn Street.junctions_of(self, course: Course) -> List<Id> {
  require @carries(course)

  (first, last) = @ends_of(course)
  @junctions_along(course.direction, first, last + 1)
}

pub fn Street.has_sound_runs(self) -> Bool {
  @protected.all(run => @carries(run.course)) and are_distinct(@protected)
}

fn are_distinct(runs: [Protected]) -> Bool {
  claim result == every later in 0..runs.size {
    every earlier in 0..later { runs[earlier].course != runs[later].course }
  }

  for later in 0..runs.size {
    for earlier in 0..later {
      if runs[earlier].course == runs[later].course { return false }
    }
  }

  true
}

pub fn Street.need_of(self, course: Course) -> Need? {
  @protected.first_where(run => run.course == course)?.need
}

// Protecting the same run again only sets its need.
pub fn Street.protect(edit self, run: Protected) {
  match @protected.find_where(it => it.course == run.course) {
    some(at) => @protected[at] = run
    none => @protected.push(run)
  }
}

// Returns the course without one junction, or none if that would leave it a single one.
fn Street.shrunk(self, course: Course, junction: Id) -> Course? {
  require @carries(course)
  claim if course.first != junction and course.last != junction { result == course }
  claim if @has_no_repeats() and result is some(it) {
    @carries(it) and it.first != junction and it.last != junction
  }

  var (first, last) = @ends_of(course)
  if course.first == junction { first += 1 } else if course.last == junction { last -= 1 }
  if first >= last { return none }
  Course {
    ..course,
    first: @junction_after(first, course.direction),
    last: @junction_after(last, course.direction),
  }
}

// Two runs that become one keep the greater need.
fn Street.runs_without(self, junction: Id) -> List<Protected> {
  claim are_distinct(result)
  claim every run in @protected {
    if @shrunk(run.course, junction) is some(course) {
      any it in result { it.course == course and it.need >= run.need }
    }
  }

  claim if @has_no_repeats() {
    every run in result {
      @carries(run.course) and run.course.first != junction and run.course.last != junction
    }
  }

  var kept = List<Protected>()
  for run in @protected {
    course = @shrunk(run.course, junction) else continue
    match kept.find_where(it => it.course == course) {
      some(at) => kept[at].need = max(kept[at].need, run.need)
      none => kept.push(Protected { course, need: run.need })
    }
  }

  kept
}

pub fn Street.meters_to(self, position: Size) -> Int {
  @stops[1..position + 1].sum(stop => stop.link.meters)
}

pub fn Street.length(self) -> Int {
  if @stops.is_empty() { 0 } else { @meters_to(@stops.size - 1) }
}

// Returns the position of the stop that a car comes to after it has passed `passed` others.
pub fn Street.position_after(self, passed: Size, direction: Direction) -> Size {
  if direction == :forward { passed } else { @stops.size - 1 - passed }
}

// Returns how many others a car has passed when it comes to the stop at `position`. Going backward
// reverses the stops, and reversing them twice puts them back, so `position_after` undoes itself.
pub fn Street.passed_before(self, position: Size, direction: Direction) -> Size {
  require position < @stops.size
  claim result < @stops.size and @position_after(result, direction) == position

  @position_after(position, direction)
}

pub fn Street.junction_after(self, passed: Size, direction: Direction) -> Id {
  require passed < @stops.size
  claim result == entered.junction_reached(self, direction, passed)

  @stops[@position_after(passed, direction)].junction
}

// Returns junctions in the order that a car meets them, from its `first` up to its `next`.
pub fn Street.junctions_along(self, direction: Direction, first: Size, next: Size) -> List<Id> {
  require first <= next <= @stops.size

  List.filled_by(next - first, at => @junction_after(first + at, direction))
}

// Returns the seconds that a car takes to reach a stop, from the end where it enters the street.
pub fn Street.reach(self, position: Size, direction: Direction) -> Int {
  require position < @stops.size
  spec passed = if direction == :forward { position } else { @stops.size - 1 - position }
  claim result == entered.travel(self, direction, passed)

  match direction {
    :forward => @stops[1..position + 1].sum(stop => stop.link.forward)
    :backward => @stops[position + 1..].sum(stop => stop.link.backward)
  }
}

// A junction that goes between two others halves the road between them.
pub fn Street.insert(edit self, position: Size, junction: Id) {
  require position <= @stops.size
  claim every stop in @stops { stop.junction == junction or (old self).has(stop.junction) }
  claim @axis == old @axis and @stops.size == old @stops.size + 1
  claim @protected == old @protected
  claim every at, stop in @stops {
    stop.junction
      == if at == position {
        junction
      } else {
        (old @stops)[if at < position { at } else { at - 1 }].junction
      }
  }

  var link = Link {}
  if 0 < position < @stops.size {
    (link, @stops[position].link) = @stops[position].link.halves()
  } else if position < @stops.size {
    @stops[position].link = link
  }

  @stops.insert(position, Stop { junction, link })
}

// The roads on either side of the junction become one, and a protected run that it ends shrinks.
pub fn Street.remove(edit self, junction: Id) {
  claim every stop in @stops { stop.junction != junction and (old self).has(stop.junction) }
  claim every stop in old @stops { stop.junction == junction or @has(stop.junction) }
  claim if not (old self).has(junction) { identical(self, old self) }
  claim @axis == old @axis
  claim if (old self).has_no_repeats() { @has_no_repeats() }
  claim if (old self).has_no_repeats() and (old self).has_sound_runs() { @has_sound_runs() }

  // A protected run that the junction doesn't end is kept, and its need doesn't fall.
  claim every run in old @protected {
    run.course.first == junction
      or run.course.last == junction
      or any it in @protected { it.course == run.course and it.need >= run.need }
  }

  position = @position_of(junction) else return
  @protected = @runs_without(junction)
  if position + 1 < @stops.size {
    @stops[position + 1].link = @stops[position].link.joined(@stops[position + 1].link)
  }

  @stops.retain(stop => stop.junction != junction)
}

spec fn are_halves(first: Int, second: Int, whole: Int) -> Bool {
  first + second == max(whole, 2) and 0 <= first - second <= 1
}

fn Link.halves(self) -> (Link, Link) {
  // No half is less than 1, so a road of 1 second or 1 meter becomes one of 2.
  claim are_halves(result.0.meters, result.1.meters, @meters)
  claim are_halves(result.0.forward, result.1.forward, @forward)
  claim are_halves(result.0.backward, result.1.backward, @backward)

  first = Link {
    meters: @meters.ceil_div(2),
    forward: @forward.ceil_div(2),
    backward: @backward.ceil_div(2),
  }

  second = Link {
    meters: max(@meters / 2, 1),
    forward: max(@forward / 2, 1),
    backward: max(@backward / 2, 1),
  }

  (first, second)
}

fn Link.joined(self, next: Link) -> Link {
  Link {
    meters: min(@meters + next.meters, max_meters),
    forward: min(@forward + next.forward, max_travel),
    backward: min(@backward + next.backward, max_travel),
  }
}
