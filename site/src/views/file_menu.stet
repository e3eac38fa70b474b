// Taking a city out of the browser and back in, and starting afresh.
import browser
import icons { Icon }
import json
import uploads
import widgets/dialog
import widgets/menus
import ../rescue
import ../rules/city { City }
import ../rules/sample
import ../saving
import ../state

var is_opening = false

pub view FileMenu() {
  <menus.Menu class="ghost" aria-label="City">
    view label() {
      <Icon name={icons.folder}/><span class="wide-only">"City"</span>
    }
    <menus.MenuItem on.click={download()}>"Save to a file"</menus.MenuItem>
    <menus.MenuItem on.click={@is_opening = true}>"Open a file…"</menus.MenuItem>
    <menus.MenuItem on.click={replace_with(City())}>"Start an empty city"</menus.MenuItem>
    <menus.MenuItem on.click={replace_with(sample.town())}>"Load the sample town"</menus.MenuItem>
    if rescue.has_unreadable_city {
      <menus.MenuItem on.click={download_unreadable()}>
        "Save the unreadable city to a file"
      </menus.MenuItem>
    }
  </menus.Menu>
}

// This is drawn apart from the menu, so that it doesn't take the top bar's colors.
pub view FileDialog() {
  if @is_opening { <OpenFile on.close={@is_opening = false}/> }
}

view OpenFile(on.close) {
  var was_refused = false

  action open(file: File) {
    skip if running

    text = await Files.read_text(file)
    if text is some(it) and json.try_decode<City>(it) is some(opened) {
      state.replace_town(opened)
      await on.close()
    } else {
      @was_refused = true
    }
  }

  <dialog.Dialog aria-label="Open a file" on.close={on.close()}>
    <div class="stack">
      <h2>"Open a file"</h2>
      <p>"It takes the place of this city, and of both its plans."</p>
      <uploads.DropZone class="empty" on.files={for file in value { open(file) }}>
        <p>"Drop a saved city here."</p>
        <uploads.FileButton
          accept=".json"
          multiple={false}
          on.files={for file in value { open(file) }}
        >
          "Choose a file"
        </uploads.FileButton>
      </uploads.DropZone>
      if @was_refused {
        <p class="alert danger" role="alert">
          "That isn't a city that this page saved. Nothing has changed."
        </p>
      }
      <footer><button on.click={on.close()}>"Cancel"</button></footer>
    </div>
  </dialog.Dialog>
}

fn download() {
  Files.download(File([json.encode(saving.town)], "signal-timings.json"))
}

fn download_unreadable() {
  for at, text in rescue.unreadable_cities() {
    Files.download(File([text], "unreadable-city-{at + 1}.json"))
  }
}

action replace_with(fresh: City) {
  skip if running

  detail = "Its streets and both plans will go. Undo brings them back until you leave the page."
  if await dialog.confirm(
    "Replace this city?",
    detail: detail,
    accept: "Replace",
    is_destructive: true,
  ) {
    state.replace_town(fresh)
  }
}
