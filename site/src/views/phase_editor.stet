// A junction's green times and minimum phases, and how they fill its cycle.
import icons { Icon }
import ../rules/city { Junction }
import ../rules/phases { Cycle, Greens, Minimums, Split }
import ../rules/plan { Id }
import ../state
import ../words
import ./number_field { NumberField }

pub view PhaseEditor(id: Id, greens: Greens, cycle: Cycle) {
  least = (state.town.junctions.get(id) else return).minimums

  <div class="fields">
    <NumberField
      label="East–west green"
      measure={:green}
      number={greens.east_west}
      on.set={set_greens(id, Greens { ..greens, east_west: value })}
    />
    <NumberField
      label="North–south green"
      measure={:green}
      number={greens.north_south}
      on.set={set_greens(id, Greens { ..greens, north_south: value })}
    />
  </div>
  <SplitBar split={phases.split(cycle, greens, least.amber)}/>
  <h3>"Minimum phases " <small class="hint">"in both plans"</small></h3>
  <MinimumFields id={id} least={least}/>
  if state.faults.get(id) is some(faults) {
    <div class="faults" role="alert">
      for at, fault in faults key at {
        <p><b>"{words.fault_title(fault)}. "</b>{words.about_fault(fault, cycle)}</p>
      }
      if phases.fit_greens(cycle, greens, least) is some(fitted) {
        <button class="small" on.click={set_greens(id, fitted)}>
          "Fit the greens to the cycle"
        </button>
      }
    </div>
  }
}

view MinimumFields(id: Id, least: Minimums) {
  <div class="fields">
    <NumberField
      label="Minimum east–west green"
      caption="E–W"
      measure={:green}
      number={least.east_west}
      on.set={set_minimums(id, Minimums { ..least, east_west: value })}
    />
    <NumberField
      label="Minimum north–south green"
      caption="N–S"
      measure={:green}
      number={least.north_south}
      on.set={set_minimums(id, Minimums { ..least, north_south: value })}
    />
    <NumberField
      label="Minimum walk"
      caption="Walk"
      measure={:walk}
      number={least.walk}
      on.set={set_minimums(id, Minimums { ..least, walk: value })}
    />
    <NumberField
      label="Each amber"
      caption="Amber ×2"
      measure={:amber}
      number={least.amber}
      on.set={set_minimums(id, Minimums { ..least, amber: value })}
    />
  </div>
}

view SplitBar(split: Split) {
  <div>
    <div class="phases" aria-hidden="true">
      <span class="go" style.flex-grow={split.east_west}><Icon name={icons.move_horizontal}/></span>
      <span class="change" style.flex-grow={split.amber}></span>
      <span class="go" style.flex-grow={split.north_south}><Icon name={icons.move_vertical}/></span>
      <span class="change" style.flex-grow={split.amber}></span>
      <span class="walk" style.flex-grow={split.walk}><Icon name={icons.footprints}/></span>
    </div>
    <p class="hint shares">
      "Runs {split.east_west} s E–W, {split.north_south} s N–S, and leaves {split.walk} s to walk."
    </p>
  </div>
}

fn set_greens(id: Id, greens: Greens) { state.change_plan(it => it.set_greens(id, greens)) }

fn set_minimums(id: Id, minimums: Minimums) {
  junction = Junction { ..state.town.junctions[id], minimums }
  state.change(it => it.set_junction(id, junction))
}
