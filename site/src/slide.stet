// Sliding a row of lights along the chart. The page shows the result at once, but it's only an edit
// if she lets go. Each of the other ways in which a slide can end is in this file, and drops it.
import ./rules/city { City }
import ./rules/plan { Id }
import ./selection
import ./state

// `view_number` is what the selection's was when the slide began.
data Slide { junction: Id, seconds: Int, view_number: Int }

// There's only one, so a second finger that takes another row drops the first one's slide.
var latest: Slide? = none

// Choosing a plan or a street drops a slide too.
live held: Slide? = if @latest is some(it) and it.view_number == selection.view_number {
  it
} else {
  none
}

// Returns the city as it would be if she let go now.
pub fn tried_on(saved: City) -> City {
  var tried = copy saved
  if @held is some(it) {
    tried.change_plan(selection.peak, timing => timing.shift_start(it.junction, it.seconds))
  }

  tried
}

// A row of lights is slid by this, which is as wide as `horizon` seconds.
pub view Handle(junction: Id, horizon: Size, children: view(), ...div) {
  var grabbed_x = 0.0

  fn grab(press: PointerEvent) {
    if press.button != 0 { return }
    @grabbed_x = press.client_x
    selection.select(junction)
    @latest = Slide { junction, seconds: 0, view_number: selection.view_number }
  }

  fn follow(pointer: PointerEvent) {
    seconds = (pointer.client_x - @grabbed_x) * F64(horizon) / pointer.width
    move(junction, seconds.round().to_int() else return)
  }

  // Only this handle can hear her let go. So its slide is dropped if the handle goes or is given
  // another junction, or if she leaves the window.
  task drop_cut_off_slide {
    restart on junction

    shown = junction
    _exit = on_exit(() => drop(shown))
    loop {
      await Window.wait_for(["blur", "visibilitychange"])
      drop(shown)
    }
  }

  <div
    on.pointerdown={grab(event)}
    on.pointermove={follow(event)}
    on.pointerup={let_go(junction)}
    on.pointercancel={drop(junction)}
    on.lostpointercapture={drop(junction)}
    on.keydown={drop_on_escape(event)}
    ...
  >
    children()
  </div>
}

// A handle leaves alone a slide that another finger has begun since its own.
fn slide_of(junction: Id) -> Slide? {
  if @held?.junction == junction { @held } else { none }
}

fn move(junction: Id, seconds: Int) {
  if slide_of(junction) is some(it) { @latest = Slide { ..it, seconds } }
}

fn let_go(junction: Id) {
  seconds = slide_of(junction)?.seconds else return
  @latest = none
  state.shift_start(junction, seconds)
}

fn drop(junction: Id) {
  if slide_of(junction) is not none { @latest = none }
}

// The focus may have moved to another row's handle, so this drops any row's slide.
fn drop_on_escape(press: KeyEvent) {
  if press.key != "Escape" { return }
  @latest = none
  press.prevent_default()
}
