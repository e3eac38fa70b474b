// One junction's lights along the chart's time axis. Sliding the bar changes its offset.
import ../rules/plan { Id }
import ../rules/signal { Signal }
import ../slide
import ../state
import ./shapes { percent }

pub view LightBar(id: Id, light: Signal, horizon: Size) {
  if not state.timing.nodes.has(id) { return }

  <slide.Handle
    junction={id}
    horizon={horizon}
    class="bar"
    role="slider"
    tabindex="0"
    aria-label="Start of {state.name_of(id)}"
    aria-valuemin="0"
    aria-valuemax={light.cycle - 1}
    aria-valuenow={state.timing.start_of(id)}
    on.keydown={press_key(id, event)}
  >
    for at, span in light.spans(horizon) key at {
      <i
        class="lit-{span.light.name}"
        style.left="{percent(span.from, horizon)}%"
        style.width="{percent(span.to - span.from, horizon)}%"
      ></i>
    }
  </slide.Handle>
}

fn press_key(id: Id, press: KeyEvent) {
  step = if press.shift { 5 } else { 1 }
  match press.key {
    "ArrowLeft" => state.shift_start(id, -step)
    "ArrowRight" => state.shift_start(id, step)
    else => return
  }

  press.prevent_default()
}
