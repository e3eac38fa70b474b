// The outline of districts, corridors and junctions, whose rows are dragged to regroup them.
import icons { Icon }
import extra/tree_view
import extra/tree_view/movable
import extra/viewers/trees
import widgets/toasts
import ../rules/plan { Id, Node, Role }
import ../selection
import ../state

pub view Outline() {
  live rows = trees.from_records(
    state.timing.ids_in_order(),
    id => item_for(id),
    id => row_id(state.timing.nodes[id].parent),
  )
  live selected_row = row_id(selection.node)
  live tree = tree_view.tree(
    @rows,
    selected: @selected_row,
    selects_branches: true,
    on.select: selection.select(value.to_int()),
  )

  <section class="outline" aria-label="Timing groups">
    <div class="heading">
      <h2>"Timing groups"</h2>
      <button
        class="small ghost"
        aria-label="Add district"
        on.click={add_group(:district("New district"))}
      >
        <Icon name={icons.plus}/>"District"
      </button>
      <button
        class="small ghost"
        aria-label="Add corridor"
        on.click={add_group(:corridor("New corridor"))}
      >
        <Icon name={icons.plus}/>"Corridor"
      </button>
    </div>
    <p class="hint">
      "Drag a junction into another group, and see what it does to the green lights."
    </p>
    <div class="titles" aria-hidden="true">
      <span class="name">"In seconds"</span>
      <span class="figure">"Cycle"</span>
      <span class="figure">"Offset"</span>
      <span class="figure">"Start"</span>
    </div>
    if state.timing.nodes.is_empty() {
      <p class="hint">"Junctions appear here once they're on a street."</p>
    }
    <movable.Movable tree={@tree} label="Outline" class="rows" on.move={drop(value)}>
      view text(row) {
        if row.id.to_int() is some(id) { <RowText id={id} is_open={row.is_open else false}/> }
      }
    </movable.Movable>
  </section>
}

view RowText(id: Id, is_open: Bool) {
  node = state.timing.nodes.get(id) else return

  <span class="entry" class.group={node.role is not :junction(_)}>
    <span class="title">
      <RoleIcon role={node.role}/>
      <span class="name">{state.name_of(id)}</span>
      // A closed group carries the flags of the junctions that it hides.
      if not is_open and state.flagged.any(it => state.timing.lineage(it).has(id)) {
        <span class="flag" role="img" aria-label="Phases don't fit" data-tip="Phases don't fit">
          <Icon name={icons.footprints}/>
        </span>
      }
    </span>
    <span class="figures">
      <span class="figure cycle" class.own={node.cycle is not none}>
        "{state.timing.cycle_of(id)}"
      </span>
      <span class="figure offset">"+{node.offset}"</span>
      <span class="figure start">"{state.timing.start_of(id)}"</span>
    </span>
  </span>
}

pub view RoleIcon(role: Role) {
  match role {
    :district(_) => <Icon name={icons.building_2}/>
    :corridor(_) => <Icon name={icons.route}/>
    :junction(_) => <Icon name={icons.circle_dot}/>
  }
}

fn row_id(id: Id?) -> Text? { id.map(it => "{it}") }

fn item_for(id: Id) -> trees.Item {
  is_branch = not state.timing.has_junction(id)
  trees.Item { id: "{id}", label: state.name_of(id), is_branch, starts_open: true }
}

fn drop(move: movable.Move) {
  id = move.id.to_int() else return
  parent = move.parent?.to_int()
  if state.timing.can_move(id, parent) {
    state.change_plan(it => { it.move(id, parent, before: move.before?.to_int()) })
    selection.select(id)
  } else {
    toasts.show(
      "A corridor can only go in a district, and a district stays at the top.",
      kind: :warning,
    )
  }
}

// A new corridor goes in the district of whatever is selected.
fn add_group(role: Role) {
  id = state.town.unused_id()
  district = selection.node.map(it => state.timing.lineage(it)[0])
  state.change_plan(it => {
    it.add(id, Node { role })
    it.move(id, district)
  })

  selection.select(id)
}
