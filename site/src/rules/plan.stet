// A timing plan is an outline of districts, corridors and junctions. Each takes its cycle from the
// group that it's in, unless it has its own, and starts a set number of seconds after that group.
import json { Json }
import ./phases { Cycle, Greens }

pub const max_name_length = 60
pub const max_offset = 999

pub type Id = Int

pub type Name = Text where not it.is_blank() and it.char_count() <= max_name_length

pub type Offset = Int where 0 <= it <= max_offset

pub type Role = district(Name) | corridor(Name) | junction(Greens)
pub Role is Json

// A node with no parent is at the top of the outline, and follows the plan's own clock.
pub data Node is Json { role: Role, parent: Id? = none, cycle: Cycle? = none, offset: Offset = 0 }

table tier(role: Role) -> Int {
  :district(_) => 0
  :corridor(_) => 1
  :junction(_) => 2
}

// `order` only sorts the rows of the outline, and has no effect on any timing.
pub type Plan { pub readonly cycle: Cycle, pub readonly nodes: Map<Id, Node>, order: List<Id> }
  // Every parent exists and is of a higher tier, so nothing can be inside itself.
  claim every _, node in @nodes { can_hold(@nodes, node.parent, node.role) }

pub Plan is Json

fn can_hold(nodes: Map<Id, Node>, parent: Id?, role: Role) -> Bool {
  id = parent else return true
  nodes.get(id) is some(group) and tier(group.role) < tier(role)
}

pub fn Plan.new(cycle: Cycle) -> Plan { Plan { cycle, nodes: Map(), order: [] } }

pub fn Plan.has_junction(self, id: Id) -> Bool {
  @nodes.get(id) is some(node) and node.role is :junction(_)
}

// Returns the groups that a node is in, from the outermost, and then the node itself.
pub fn Plan.lineage(self, id: Id) -> List<Id> {
  require @nodes.has(id)
  claim every member in result { @nodes.has(member) }

  parent = @nodes[id].parent else return [id]
  grandparent = @nodes[parent].parent else return [parent, id]
  [grandparent, parent, id]
}

pub spec fn inherited_cycle(plan: Plan, id: Id) -> Int {
  require plan.nodes.has(id)
  claim result > 0
  decreases tier(plan.nodes[id].role)

  node = plan.nodes[id]
  if node.cycle is some(own) { return own }
  if node.parent is some(parent) { inherited_cycle(plan, parent) } else { plan.cycle }
}

pub spec fn inherited_offsets(plan: Plan, id: Id) -> Int {
  require plan.nodes.has(id)
  decreases tier(plan.nodes[id].role)

  node = plan.nodes[id]
  node.offset + (if node.parent is some(parent) { inherited_offsets(plan, parent) } else { 0 })
}

pub fn Plan.cycle_of(self, id: Id) -> Cycle {
  require @nodes.has(id)
  claim result == inherited_cycle(self, id)
  claim terminates
  decreases tier(@nodes[id].role)

  node = @nodes[id]
  if node.cycle is some(own) { return own }
  if node.parent is some(parent) { @cycle_of(parent) } else { @cycle }
}

// Returns the cycle that a group hands down, or that the plan does if `group` is none.
pub fn Plan.cycle_within(self, group: Id?) -> Cycle {
  require if group is some(id) { @nodes.has(id) }
  claim result == if group is some(id) { inherited_cycle(self, id) } else { @cycle }

  if group is some(id) { @cycle_of(id) } else { @cycle }
}

pub fn Plan.total_offset(self, id: Id) -> Int {
  require @nodes.has(id)
  claim result == inherited_offsets(self, id)

  @lineage(id).sum(member => @nodes[member].offset)
}

// Returns the second of the plan's clock at which a node's first cycle begins.
pub fn Plan.start_of(self, id: Id) -> Int {
  require @nodes.has(id)
  claim result == inherited_offsets(self, id).floor_mod(inherited_cycle(self, id))
  claim 0 <= result < @cycle_of(id)

  @total_offset(id).floor_mod(@cycle_of(id))
}

// Wrapping never shifts a member against a group whose cycle it shares.
pub proof fn starts_its_offset_after_its_group(plan: Plan, id: Id, group: Id) {
  require plan.nodes.has(id) and plan.nodes[id].parent == group
  require plan.cycle_of(id) == plan.cycle_of(group)
  claim plan.start_of(id)
    == (plan.start_of(group) + plan.nodes[id].offset).floor_mod(plan.cycle_of(id))
}

pub fn Plan.ids_in_order(self) -> List<Id> {
  claim is_permutation(result, @nodes.keys())

  @nodes.keys().sorted_by(id => @order.find(id) else @order.size)
}

// Adds a node as the last in its group. Returns false if its id is taken or it can't go there.
pub fn Plan.add(edit self, id: Id, take node: Node) -> ignorable Bool {
  claim if result { @nodes.get(id) == node } else { identical(self, old self) }
  claim every other: Id { other == id or @nodes.get(other) == (old @nodes).get(other) }

  if @nodes.has(id) or not can_hold(@nodes, node.parent, node.role) { return false }
  @nodes[id] = node
  @order.push(id)
  true
}

// Moves a node, with all that it holds, into `parent`, where it comes just before `before` or last.
// It keeps its own offset and cycle. Returns false if it can't go there.
pub fn Plan.move(edit self, id: Id, parent: Id?, before: Id? = none) -> ignorable Bool {
  claim result == ((old @nodes).get(id) is some(node) and can_hold(old @nodes, parent, node.role))
  claim if result { @nodes.get(id) == Node { ..(old @nodes)[id], parent } }
  claim if not result { identical(self, old self) }
  claim every other: Id { other == id or @nodes.get(other) == (old @nodes).get(other) }
  claim @cycle == old @cycle

  if not @can_move(id, parent) { return false }
  @nodes[id].parent = parent
  @order.retain(other => other != id)
  @order.insert(@order.find_where(other => before == other) else @order.size, id)
  true
}

pub fn Plan.can_move(self, id: Id, parent: Id?) -> Bool {
  @nodes.get(id) is some(node) and can_hold(@nodes, parent, node.role)
}

// Removes one node. Its members stay, and move up into its own group.
pub fn Plan.remove(edit self, id: Id) {
  claim not @nodes.has(id)
  claim every other: Id {
    other == id or @has_junction(other) == (old self).has_junction(other)
  }

  claim @cycle == old @cycle
  claim every other, node in old @nodes {
    parent = if node.parent == id { (old @nodes)[id].parent } else { node.parent }
    other == id or @nodes.get(other) == Node { ..node, parent }
  }

  parent = (@nodes.get(id) else return).parent
  for _, edit node in @nodes {
    if node.parent == id { node.parent = parent }
  }

  _ = @nodes.swap_remove(id)
  @order.retain(other => other != id)
}

pub fn Plan.set_base_cycle(edit self, cycle: Cycle) { @cycle = cycle }

// With none, the node goes back to inheriting its cycle.
pub fn Plan.set_cycle(edit self, id: Id, cycle: Cycle?) {
  if edit @nodes.get(id) is some(node) { node.cycle = cycle }
}

pub fn Plan.set_offset(edit self, id: Id, offset: Offset) {
  if edit @nodes.get(id) is some(node) { node.offset = offset }
}

pub spec fn differs_only_in_offset(after: Plan, before: Plan, id: Id) -> Bool {
  after.cycle == before.cycle and every other: Id {
    if other == id and before.nodes.get(id) is some(node) {
      after.nodes.get(id) is some(now) and now == Node { ..node, offset: now.offset }
    } else {
      after.nodes.get(other) == before.nodes.get(other)
    }
  }
}

// Gives a node the smallest offset that makes it start at `start`, or a whole number of cycles
// away.
pub fn Plan.set_start(edit self, id: Id, start: Int) {
  require @nodes.has(id)
  claim @nodes.has(id) and @start_of(id) == start.floor_mod(@cycle_of(id))
  claim @cycle_of(id) == (old self).cycle_of(id)
  claim differs_only_in_offset(self, old self, id)

  cycle = @cycle_of(id)
  inherited = @total_offset(id) - @nodes[id].offset
  offset = offset_to_reach(start, inherited, cycle)
  @nodes[id].offset = offset
  prove @cycle_of(id) == cycle
  prove @total_offset(id) == inherited + offset
}

// A shift by whole cycles leaves the offset as it was entered.
pub fn Plan.shift_start(edit self, id: Id, seconds: Int) {
  claim differs_only_in_offset(self, old self, id)
  claim if (old @nodes).has(id) {
    @start_of(id) == ((old self).start_of(id) + seconds).floor_mod((old self).cycle_of(id))
  }

  if @nodes.has(id) and seconds % @cycle_of(id) != 0 { @set_start(id, @start_of(id) + seconds) }
}

fn offset_to_reach(start: Int, inherited: Int, cycle: Cycle) -> Offset {
  claim (inherited + result).floor_mod(cycle) == start.floor_mod(cycle)

  (start - inherited).floor_mod(cycle)
}

pub fn Plan.greens_of(self, id: Id) -> Greens {
  require @has_junction(id)
  claim @nodes[id].role == :junction(result)

  :junction(greens) = @nodes[id].role else panic("only a junction has greens")
  greens
}

pub fn Plan.set_greens(edit self, id: Id, greens: Greens) {
  if @has_junction(id) { @nodes[id].role = :junction(greens) }
}

pub fn Plan.rename_group(edit self, id: Id, name: Name) {
  match (@nodes.get(id) else return).role {
    :district(_) => @nodes[id].role = :district(name)
    :corridor(_) => @nodes[id].role = :corridor(name)
    :junction(_) => {}
  }
}
