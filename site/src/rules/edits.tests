// Edits for tests to draw, and the code that makes them. Each test keeps its own model of what
// should follow, and narrows Edit to the kinds that its model covers.
import ./city { City, Junction, Peak, usual_minimums }
import ./findings { Finding }
import ./phases { Cycle, Greens, Minimums }
import ./plan { Id }
import ./retiming
import ./street { Course, Direction, Link, Protected }

pub type Kind =
  | regroup
  | set_offset
  | set_cycle
  | set_greens
  | copy_plan
  | line_up
  | set_amber
  | set_walk
  | set_travel
  | rename
  | add_junction
  | cross
  | leave
  | delete_junction
  | add_street
  | delete_street
  | protect
  | unprotect
  | set_need
  | dismiss
  | dismiss_all
  | bring_back

// `street` and `target` pick what the edit is made to, and `first` and `second` what it sets.
pub data Edit {
  kind: Kind,
  street: u8 = 0,
  target: u8 = 0,
  direction: Direction = :forward,
  first: u8 = 0,
  second: u8 = 0,
}

// This is what an edit picked, for the models that have to follow it. `street` is an index.
pub type Made =
  | added_junction(street: Size, position: Size, junction: Id)
  | left(street: Size, junction: Id)
  | deleted_junction(Id)
  | deleted_street(Size)
  | asked_to_protect(street: Size, run: Protected, was_accepted: Bool)
  | unprotected(street: Size, at: Size)
  | dismissed(List<Finding>)
  | brought_back
  | other

// Some of these go into others, and some drift.
const cycles: List<Cycle> = [40, 60, 80, 81, 100, 120]

fn pick<T: Copy>(items: [T], number: u8) -> T { items[Int(number) % items.size] }

pub fn Edit.make(self, edit town: City, peak: Peak) -> ignorable Made {
  if town.junctions.size == 0 or town.streets.is_empty() { return :other }

  match @kind {
    :regroup | :set_offset | :set_cycle | :set_greens | :copy_plan => @retime(edit town, peak)
    :set_amber | :set_walk | :rename => @change_junction(edit town)
    :protect | :unprotect | :set_need => return @change_protection(edit town, peak)
    :dismiss | :dismiss_all | :bring_back => return @change_dismissals(edit town, peak)
    :line_up => _ = retiming.line_up_street(edit town, peak, @street_in(town), :one_way(@direction))
    else => return @change_streets(edit town)
  }

  :other
}

fn Edit.street_in(self, town: City) -> Size { Int(@street) % town.streets.size }

fn Edit.junction_in(self, town: City) -> Id { pick(town.junctions.keys(), @target) }

fn Edit.retime(self, edit town: City, peak: Peak) {
  nodes = town.plan(peak).nodes.keys()
  (node, junction) = (pick(nodes, @target), @junction_in(town))
  group = pick(nodes.filter(id => not town.junctions.has(id)), @first)
  greens = Greens { east_west: 1 + Int(@first) % 120, north_south: 1 + Int(@second) % 40 }
  other_plan = copy town.plan(peak.other())
  town.change_plan(peak, it => match @kind {
    :regroup => { it.move(node, group) }
    :set_offset => it.set_offset(node, Int(@first))
    :set_cycle => it.set_cycle(node, pick(cycles, @first))
    :set_greens => it.set_greens(junction, greens)
    else => it = copy other_plan
  })
}

// Only renaming gives two junctions, or two streets, the same name.
fn Edit.change_junction(self, edit town: City) {
  id = @junction_in(town)
  var junction = copy town.junctions[id]
  match @kind {
    :set_amber => junction.minimums = Minimums { ..usual_minimums, amber: Int(@first) % 10 }
    :set_walk => junction.minimums = Minimums { ..usual_minimums, walk: Int(@first) % 60 }
    else => {
      junction.name = "Twin"
      town.rename_street(@street_in(town), "Twin Street")
    }
  }

  town.set_junction(id, junction)
}

fn Edit.change_streets(self, edit town: City) -> Made {
  (index, junction) = (@street_in(town), @junction_in(town))
  road = copy town.streets[index]
  gap = Int(@second) % (road.stops.size + 1)
  match @kind {
    :set_travel => if not road.stops.is_empty() {
      link = Link { forward: 1 + Int(@first), backward: 1 + Int(@second) }
      town.set_link(index, Int(@target) % road.stops.size, link)
    }
    :add_junction => {
      added = Junction { ..town.junctions[junction], name: "Junction {town.unused_id()}" }
      id = town.add_junction(added, junction)
      town.join(index, gap, id)
      return :added_junction(index, gap, id)
    }
    :cross => town.join(index, gap, junction)
    :leave => if not road.stops.is_empty() {
      id = pick(road.stops, @target).junction
      town.leave(index, id)
      return :left(index, id)
    }
    :delete_junction => {
      town.remove_junction(junction)
      return :deleted_junction(junction)
    }
    :add_street => if not town.streets.any(it => it.name == "Street {@first}") {
      _ = town.add_street("Street {@first}", road.axis)
    }
    else => {
      town.remove_street(index)
      return :deleted_street(index)
    }
  }

  :other
}

fn Edit.change_protection(self, edit town: City, peak: Peak) -> Made {
  index = @street_in(town)
  road = copy town.streets[index]
  need = 1 + Int(@target) % 60
  if @kind == :protect and not road.stops.is_empty() {
    (first, last) = (pick(road.stops, @first).junction, pick(road.stops, @second).junction)
    run = Protected { course: Course { peak, direction: @direction, first, last }, need }
    return :asked_to_protect(index, run, town.protect(index, run))
  }

  if road.protected.is_empty() { return :other }
  at = Int(@first) % road.protected.size
  if @kind == :set_need {
    run = Protected { ..road.protected[at], need }
    return :asked_to_protect(index, run, town.protect(index, run))
  }

  town.unprotect(index, road.protected[at].course)
  :unprotected(index, at)
}

fn Edit.change_dismissals(self, edit town: City, peak: Peak) -> Made {
  if @kind == :bring_back {
    town.bring_back(peak)
    return :brought_back
  }

  all = findings.of_plan(town, peak)
  chosen = if @kind == :dismiss_all or all.is_empty() { all } else { [pick(all, @target)] }
  town.dismiss(peak, chosen)
  :dismissed(chosen)
}
