// The city that's kept in the browser, which every tab shares.
import storage
import widgets/toasts
import ./history
import ./rules/city { City }
import ./rules/sample

pub const city_key = "city"

// Undo would erase another tab's work, so the history ends when one saves.
live store = storage.slot(city_key, sample.town(), on.outside_change: history.forget())

pub live town: City = @store.value
pub live is_unreadable = @store.is_unreadable

// Returns false if another tab got there first. A tab that was frozen may not have heard of that.
// Its edit names streets by position, so it isn't made to a city that nobody has seen here.
pub fn save(edited: City) -> ignorable Bool {
  seen = copy @store.value
  was_newest = @store.change(newest => {
    is_same = newest == seen
    if is_same { newest = copy edited }
    is_same
  })

  if not was_newest {
    history.forget()
    toasts.show(
      "Another tab changed this city, so that wasn't done. This tab is up to date now.",
      kind: :warning,
    )
  }

  was_newest
}
