// What the latest change did on every street, including those that aren't on the chart.
import icons { Icon }
import ../effects
import ../selection
import ../state

pub view LastChange() {
  live lines = state.earlier_town.map(it => effects.between(it, state.town, selection.peak)) else []

  <section class="last-change">
    <h3>"What the last change did"</h3>
    <ul class="notes" aria-live="polite">
      for at, effect in @lines key at {
        <li class="note {effect.tone.name}">
          match effect.tone {
            :worse => <Icon name={icons.trending_down}/>
            :changed => <Icon name={icons.move_right}/>
            :better => <Icon name={icons.trending_up}/>
          }
          <b>"{effect.subject} "</b>
          <small>{effect.outcome}</small>
        </li>
      }
    </ul>
    if @lines.is_empty() {
      <p class="hint">"When a change breaks, narrows or mends a run, it's listed here."</p>
    }
  </section>
}
