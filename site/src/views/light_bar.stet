// One junction's lights along the chart's time axis. Sliding the bar changes its offset.
import ../rules/plan { Id }
import ../rules/signal { Signal }
import ../selection
import ../state
import ./shapes { percent }

pub view LightBar(id: Id, light: Signal, horizon: Size) {
  var grabbed_x = 0.0

  fn grab(press: PointerEvent) {
    if press.button != 0 { return }
    @grabbed_x = press.client_x
    selection.select(id)
    state.begin_slide(id)
  }

  fn follow(pointer: PointerEvent) {
    seconds = (pointer.client_x - @grabbed_x) * F64(horizon) / pointer.width
    state.slide_by(id, seconds.round().to_int() else return)
  }

  // Only this bar can hear her let go. So its slide is dropped if the bar goes or shows another
  // junction, or if she leaves the window.
  task drop_cut_off_slide {
    restart on id

    shown = id
    _exit = on_exit(() => state.cancel_slide_of(shown))
    loop {
      await Window.wait_for(["blur", "visibilitychange"])
      state.cancel_slide_of(shown)
    }
  }

  if not state.timing.nodes.has(id) { return }

  <div
    class="bar"
    role="slider"
    tabindex="0"
    aria-label="Start of {state.name_of(id)}"
    aria-valuemin="0"
    aria-valuemax={light.cycle - 1}
    aria-valuenow={state.timing.start_of(id)}
    on.pointerdown={grab(event)}
    on.pointermove={follow(event)}
    on.pointerup={state.finish_slide(id)}
    on.pointercancel={state.cancel_slide_of(id)}
    on.lostpointercapture={state.cancel_slide_of(id)}
    on.keydown={press_key(id, event)}
  >
    for at, span in light.spans(horizon) key at {
      <i
        class="lit-{span.light.name}"
        style.left="{percent(span.from, horizon)}%"
        style.width="{percent(span.to - span.from, horizon)}%"
      ></i>
    }
  </div>
}

fn press_key(id: Id, press: KeyEvent) {
  step = if press.shift { 5 } else { 1 }
  match press.key {
    "ArrowLeft" => state.shift_start(id, -step)
    "ArrowRight" => state.shift_start(id, step)
    "Escape" => state.cancel_slide()
    else => return
  }

  press.prevent_default()
}
