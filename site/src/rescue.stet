// Saved cities that couldn't be read, whose text is kept so that she can take it away in a file.
import storage
import ./saving

// Before the slot saves over text that it couldn't read, it copies that to this key. If the key is
// taken, it adds a number.
const set_aside_key = "city.unread"

live set_aside = storage.slot(set_aside_key, "", from_text: as_it_is)

pub live has_unreadable_city = saving.is_unreadable or @set_aside.found is not none

fn as_it_is(text: Str) -> Text? { text }

pub fn unreadable_cities() -> List<Text> {
  var keys = Storage.keys(:local).filter(key => key.starts_with(set_aside_key))
  if saving.is_unreadable { keys.push(saving.city_key) }
  keys.filter_map(key => Storage.get(:local, key))
}
