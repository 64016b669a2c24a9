// Saved seasons that couldn't be read. Each may be the only copy of a harvest, so it's kept and
// offered until someone discards it.
import storage
import ./books { slot_key }

// Before the slot saves over such a text, it copies it to a new key that begins this way.
const copy_prefix = "{slot_key}.unread"

pub var texts = List<Text>()

live other_tabs = storage.watch(slot_key, on.outside_change: look_again())

task follow_the_slot {
  restart on books.is_unreadable

  look_again()
}

fn copy_keys() -> List<Text> {
  Storage.keys(:unsent).filter(key => key.starts_with(copy_prefix))
}

pub fn look_again() {
  var found = Set.of(copy_keys().filter_map(key => Storage.get(:unsent, key)))
  if books.is_unreadable and Storage.get(:unsent, slot_key) is some(text) { found.add(text) }
  @texts = found.keys()
}

pub fn discard(text: Str) {
  for key in copy_keys() {
    if Storage.get(:unsent, key) == text { _ = Storage.set(:unsent, key, none) }
  }

  if Storage.get(:unsent, slot_key) == text {
    // The open season may have entries that there was no room to save beside that text.
    season = copy books.season
    _ = Storage.set(:unsent, slot_key, none)
    books.save(season)
  }

  look_again()
}
