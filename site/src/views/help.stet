import widgets/dialog
import widgets/shortcuts

pub type Action = undo | redo | help

pub const commands = [
  shortcuts.Command { id: Action.undo, label: "Undo", keys: "mod+z" },
  shortcuts.Command { id: Action.redo, label: "Redo", keys: "mod+shift+z" },
  shortcuts.Command { id: Action.help, label: "Show this help", keys: "?" },
]

pub view Help(on.close) {
  <dialog.Dialog aria-label="How it works" on.close={on.close()}>
    <div class="stack">
      <div class="heading">
        <h2>"How it works"</h2>
        <button class="small" on.click={on.close()}>"Close"</button>
      </div>
      <p>
        <b>"Groups hand down their timing. "</b>
        "A junction repeats on the nearest cycle that's set above it, which is bold in the outline. "
        "Its start is the sum of the offsets down to it, wrapped to that cycle."
      </p>
      <p>
        <b>"A cycle has three phases. "</b>
        "East–west green begins at the start, and north–south green follows, each with an amber. "
        "Pedestrians get the rest. A junction is flagged if any phase is under its minimum."
      </p>
      <p>
        <b>"A band on the chart is a green window. "</b>
        "It's the longest time in which cars can set off and meet only green, cycle after cycle, "
        "if they keep to the travel times. Amber counts as a stop, and queues aren't modeled."
      </p>
      <p>
        <b>"Lining up keeps the runs that you protect. "</b>
        "A protected run is met while its window is as wide as it needs. A met one on another street "
        "moves as a whole, and if one would be missed, nothing changes. Your own edits are never refused."
      </p>
      <p>
        <b>"Dismiss a finding that you can live with. "</b>
        "It leaves the list and takes its red marks along, until an edit changes what it says. A cycle "
        "that's too short for its minimum phases is always flagged, so it can't be dismissed."
      </p>
      <p>
        <b>"Try it in the sample town. "</b>
        "Drag Union Square into Harbor West, and the westbound run breaks. Line up the greens to "
        "mend it. Then drag Market Cross into Old Town, whose cycle is shorter."
      </p>
      <shortcuts.Sheet commands={commands}/>
      <p class="hint">
        "In the outline, Alt, Shift and an arrow move a row. On a row of lights, Left and Right "
        "move its start by a second, or by five with Shift."
      </p>
    </div>
  </dialog.Dialog>
}
