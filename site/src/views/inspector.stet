// The settings of whatever is selected, or of the whole plan.
import icons { Icon }
import widgets/toasts
import ../rules/city { Junction }
import ../rules/plan { Id, Name, Role }
import ../selection
import ../state
import ./name_field { NameField }
import ./number_field { NumberField, NumberInput }
import ./outline { RoleIcon }
import ./phase_editor { PhaseEditor }

table kind_of(role: Role) -> Str {
  :district(_) => "District"
  :corridor(_) => "Corridor"
  :junction(_) => "Junction"
}

pub view Inspector(id: Id) {
  node = state.timing.nodes.get(id) else return
  name = state.name_of(id)

  <section class="inspector" id="inspector" aria-label="Settings of {name}">
    <div class="heading">
      <h2><RoleIcon role={node.role}/>{kind_of(node.role)}</h2>
      <button
        class="ghost icon small"
        aria-label="Delete {name}"
        data-tip="Delete"
        on.click={delete(id)}
      >
        <Icon name={icons.trash_2}/>
      </button>
      <button
        class="ghost icon small"
        aria-label="Close settings"
        data-tip="Close"
        on.click={selection.select(none)}
      >
        <Icon name={icons.x}/>
      </button>
    </div>
    <div class="fields">
      <NameField label="Name" name={name} on.rename={rename(id, value)}/>
      if node.role is not :district(_) { <GroupChoice id={id} parent={node.parent}/> }
    </div>
    <div class="fields">
      <label>
        "Own cycle"
        <NumberInput
          label="Own cycle"
          measure={:cycle}
          number={node.cycle}
          when_blank="inherits {state.timing.cycle_within(node.parent)}"
          on.set={state.change_plan(it => it.set_cycle(id, value))}
          on.clear={state.change_plan(it => it.set_cycle(id, none))}
        />
      </label>
      <NumberField
        label="Offset"
        measure={:offset}
        number={node.offset}
        on.set={state.change_plan(it => it.set_offset(id, value))}
      />
    </div>
    <StartSum id={id}/>
    if node.role is :junction(greens) {
      <PhaseEditor id={id} greens={greens} cycle={state.timing.cycle_of(id)}/>
    }
  </section>
}

// This does what a drag in the outline does.
view GroupChoice(id: Id, parent: Id?) {
  <label>
    "Group"
    <select
      aria-label="Group"
      value={parent}
      on.change={state.change_plan(it => { it.move(id, value) })}
    >
      <option value="">"None"</option>
      for group in state.timing.ids_in_order() {
        if state.timing.can_move(id, group) {
          <option value={group}>{state.name_of(group)}</option>
        }
      }
    </select>
  </label>
}

view StartSum(id: Id) {
  if not state.timing.nodes.has(id) { return }

  total = state.timing.total_offset(id)
  cycle = state.timing.cycle_of(id)
  terms = state.timing.lineage(id).map(it => "{state.name_of(it)} {state.timing.nodes[it].offset}")

  <div class="start-sum">
    <strong>"Starts at second {state.timing.start_of(id)} of {cycle}"</strong>
    <p class="hint">
      "{terms.join(" + ")} = {total}"
      if total >= cycle { ", less {(total / cycle).with_noun("cycle", "cycles")}" }
    </p>
  </div>
}

pub view PlanSettings() {
  live other = selection.peak.other()

  fn copy_other_plan() {
    if not state.change_plan(it => it = copy state.town.plan(@other)) { return }
    toasts.show("This plan is now a copy of the {@other.name} plan. Undo brings the old one back.")
  }

  <section class="inspector">
    <h2>"{selection.peak.label} plan"</h2>
    <div class="fields">
      <NumberField
        label="Default cycle"
        measure={:cycle}
        number={state.timing.cycle}
        on.set={state.change_plan(it => it.set_base_cycle(value))}
      />
      <button on.click={copy_other_plan()}>"Copy {@other.name}"</button>
    </div>
    <p class="hint">"The default is inherited wherever no group sets a cycle of its own."</p>
  </section>
}

fn rename(id: Id, name: Name) {
  if state.town.junctions.get(id) is some(junction) {
    state.change(it => it.set_junction(id, Junction { ..junction, name }))
  } else {
    state.change_plan(it => it.rename_group(id, name))
  }
}

fn delete(id: Id) {
  name = state.name_of(id)
  selection.select(none)
  if state.timing.has_junction(id) {
    if not state.change(it => it.remove_junction(id)) { return }
    toasts.show("Deleted {name} from its streets and from both plans.")
  } else {
    if not state.change_plan(it => it.remove(id)) { return }
    toasts.show("Deleted {name}. Whatever it held has moved up a level.")
  }
}
