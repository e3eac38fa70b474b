// The town that a first visit shows. Each plan has a good wave to look at, and some things to mend.
import ./city { City, Junction, Peak, usual_minimums }
import ./phases { Axis, Cycle, Green, Greens, Minimums }
import ./plan { Id, Name, Node, Offset, Role }
import ./street { Link, Meters, Travel }

pub fn town() -> City {
  var built = City()
  lay_streets(edit built)
  time_morning(edit built)
  time_evening(edit built)
  built
}

// Returns the id of a junction or a group of the sample.
pub fn id_of(built: City, name: Str, peak: Peak = :morning) -> Id {
  built.plan(peak).nodes.keys().first_where(id => built.name_of(peak, id) == name)
    else panic("the sample has no such name")
}

fn lay_streets(edit built: City) {
  lay(edit built, "Harbor Avenue", :east_west, "Mill Gate", [
    ("Canal Bridge", 450, 36, 38), ("Market Cross", 520, 42, 43), ("Union Square", 400, 33, 35),
    ("Chapel Corner", 500, 41, 42), ("Ferry Landing", 460, 37, 39),
  ])
  lay(edit built, "Orchard Road", :east_west, "Elm School", [
    ("Orchard Cross", 360, 29, 30), ("Library", 420, 33, 33), ("Infirmary", 480, 37, 38),
  ])
  lay(edit built, "Station Street", :north_south, "North Station", [
    ("Orchard Cross", 360, 28, 28), ("Market Cross", 480, 38, 38), ("South Quay", 360, 29, 31),
  ])
  lay(edit built, "Chapel Lane", :north_south, "Infirmary", [("Chapel Corner", 480, 40, 40)])
}

fn time_morning(edit built: City) {
  waterfront = group(edit built, :morning, :district("Waterfront"), offset: 10, cycle: 80)
  west = group(edit built, :morning, :corridor("Harbor West"), offset: 5, parent: waterfront)
  east = group(edit built, :morning, :corridor("Harbor East"), offset: 40, parent: waterfront)
  old_town = group(edit built, :morning, :district("Old Town"), cycle: 60)
  orchard = group(edit built, :morning, :corridor("Orchard"), offset: 8, parent: old_town)
  fill(edit built, :morning, west, [
    ("Mill Gate", 0, 40, 18), ("Canal Bridge", 37, 40, 18), ("Market Cross", 81, 36, 22),
  ])
  fill(edit built, :morning, east, [
    ("Union Square", 0, 40, 18), ("Chapel Corner", 40, 40, 18), ("Ferry Landing", 78, 40, 18),
  ])
  fill(edit built, :morning, waterfront, [("South Quay", 55, 24, 34)])
  fill(edit built, :morning, orchard, [
    ("Elm School", 0, 26, 12), ("Orchard Cross", 29, 26, 14), ("Library", 62, 26, 14),
    ("Infirmary", 99, 26, 14),
  ])
  fill(edit built, :morning, old_town, [("North Station", 15, 18, 22)])
}

fn time_evening(edit built: City) {
  center = group(edit built, :evening, :district("Town Center"), cycle: 80)
  west = group(edit built, :evening, :corridor("Harbor West"), offset: 15, parent: center)
  station = group(edit built, :evening, :corridor("Station"), offset: 20, parent: center)
  orchard = group(edit built, :evening, :corridor("Orchard"), offset: 30, parent: center)
  ferry = group(edit built, :evening, :district("Ferry Port"), offset: 10, cycle: 100)
  fill(edit built, :evening, west, [
    ("Mill Gate", 0, 40, 18), ("Canal Bridge", 40, 40, 18), ("Union Square", 40, 40, 18),
  ])
  fill(edit built, :evening, station, [
    ("North Station", 16, 24, 34), ("Orchard Cross", 38, 32, 26), ("Market Cross", 76, 32, 26),
    ("South Quay", 30, 24, 34),
  ])
  fill(edit built, :evening, orchard, [
    ("Elm School", 58, 32, 14), ("Library", 72, 38, 20), ("Infirmary", 34, 38, 20),
  ])
  fill(edit built, :evening, ferry, [("Chapel Corner", 42, 56, 22), ("Ferry Landing", 0, 56, 22)])
}

table minimums_at(name: Str) -> Minimums {
  "Elm School"   => Minimums { east_west: 20, north_south: 10, walk: 28, amber: 3 }
  "Market Cross" => Minimums { east_west: 22, north_south: 18, walk: 16, amber: 3 }
  else           => usual_minimums
}

// Each of `rest` has its distance and its two travel times from the junction before it.
fn lay(
  edit built: City,
  name: Name,
  axis: Axis,
  first: Name,
  rest: [(Name, Meters, Travel, Travel)],
) {
  index = built.add_street(name, axis)
  extend(edit built, index, first)
  for at, (next, meters, forward, backward) in rest {
    extend(edit built, index, next)
    built.set_link(index, at + 1, Link { meters, forward, backward })
  }
}

fn extend(edit built: City, index: Size, name: Name) {
  known = built.junctions.keys().first_where(id => built.junctions[id].name == name)
  junction = known else built.add_junction(Junction { name, minimums: minimums_at(name) })
  built.join(index, built.streets[index].stops.size, junction)
}

fn group(
  edit built: City,
  peak: Peak,
  role: Role,
  offset: Offset = 0,
  cycle: Cycle? = none,
  parent: Id? = none,
) -> Id {
  id = built.unused_id()
  built.change_plan(peak, timing => { timing.add(id, Node { role, parent, cycle, offset }) })
  id
}

// Each member has its offset, and then its east–west and north–south greens.
fn fill(edit built: City, peak: Peak, parent: Id, members: [(Str, Offset, Green, Green)]) {
  for (name, offset, east_west, north_south) in members {
    id = id_of(built, name, peak)
    built.change_plan(peak, timing => {
      timing.move(id, parent)
      timing.set_offset(id, offset)
      timing.set_greens(id, Greens { east_west, north_south })
    })
  }
}
