import browser
import icons { Icon }
import extra/panes { Pane, Panes }
import widgets/dialog
import widgets/shortcuts
import widgets/tabs
import widgets/toasts
import widgets/tooltips
import ./history
import ./rules/city { Peak }
import ./rules/findings as finding_rules
import ./saving
import ./selection
import ./state
import ./typing
import ./views/file_menu { FileDialog, FileMenu }
import ./views/findings { Findings }
import ./views/help { Help }
import ./views/inspector { Inspector, PlanSettings }
import ./views/last_change { LastChange }
import ./views/outline { Outline }
import ./views/protected_runs { ProtectForm, ProtectedRuns }
import ./views/street_editor { StreetForms }
import ./views/street_panel { StreetPanel }
import ./views/town_map { TownMap }
import ./window_size

const columns = [
  Pane { label: "Groups", size: 330, least: 280 },
  Pane { label: "Street", least: 420 },
  Pane { label: "Details", size: 340, least: 320, collapses: true },
]

var listener = shortcuts.Listener()
var shows_help = false

fn press_key(press: KeyEvent) {
  command = @listener.press(press, help.commands) else return
  match command {
    :undo => history.step_back()
    :redo => history.step_forward()
    :help => @shows_help = true
  }
}

view Page() {
  <div class="app" on.keydown={press_key(event)} on.mount={typing.watch_presses(element)}>
    <TopBar/>
    if saving.is_unreadable {
      <p class="alert warning" role="alert">
        "The city that was saved here couldn't be read, so this is the sample town. "
        "The City menu can save the unreadable one to a file."
      </p>
    }
    <tabs.Panel id="plans" class="workspace"><main><Columns/></main></tabs.Panel>
    if @shows_help { <Help on.close={@shows_help = false}/> }
    <FileDialog/>
    <StreetForms/>
    <ProtectForm/>
    <dialog.ConfirmDialog/>
    <toasts.ToastList/>
    <tooltips.Tooltips popup_class="tip"/>
  </div>
}

view Columns() {
  if window_size.is_wide {
    <Panes panes={columns}>
      view pane(index) { <Column index={index}/> }
    </Panes>
  } else {
    <div class="stacked">
      for index in 0..columns.size { <Column index={index}/> }
    </div>
  }
}

view Column(index: Int) {
  match index {
    0 => <div class="column groups"><Outline/><LastChange/></div>
    1 => <div class="column street"><StreetPanel/></div>
    else => <div class="column details"><Details/></div>
  }
}

view Details() {
  <TownMap/>
  if selection.node is some(id) { <Inspector id={id} key={(selection.peak, id)}/> }
  <ProtectedRuns/>
  <Findings/>
  <PlanSettings key={selection.peak}/>
}

view TopBar() {
  <header class="top-bar dark">
    <h1>
      <span class="lamps" aria-hidden="true"><i></i><i></i><i></i></span>
      "Green Run"
      <small class="wide-only">"Traffic signal timing groups"</small>
    </h1>
    <tabs.Tabs
      id="plans"
      class="plans"
      aria-label="Plans"
      items={Peak.all}
      selected={selection.peak}
      on.select={selection.show_peak(value)}
    >
      view label(peak) {
        <Icon name={if peak == :morning { icons.sunrise } else { icons.sunset }}/>
        {peak.label}
        // Minimum phases are shared, so an edit can raise a flag in the plan that isn't showing.
        if not finding_rules.flagged(state.town, peak).is_empty() {
          <span class="flag" data-tip="Some phases in this plan don't fit">
            <Icon name={icons.footprints}/>
          </span>
        }
        if finding_rules.flags_a_miss(state.town, peak) {
          <span class="flag missed" data-tip="A protected run in this plan is missed">
            <Icon name={icons.shield_alert}/>
          </span>
        }
      }
    </tabs.Tabs>
    <div class="tools">
      <button
        class="ghost icon"
        aria-label="Undo"
        data-tip="Undo"
        disabled={not history.can_undo}
        on.click={history.step_back()}
      >
        <Icon name={icons.undo_2}/>
      </button>
      <button
        class="ghost icon"
        aria-label="Redo"
        data-tip="Redo"
        disabled={not history.can_redo}
        on.click={history.step_forward()}
      >
        <Icon name={icons.redo_2}/>
      </button>
      <FileMenu/>
      <button
        class="ghost icon"
        aria-label="Help"
        data-tip="How it works"
        on.click={@shows_help = true}
      >
        <Icon name={icons.info}/>
      </button>
    </div>
  </header>
}
