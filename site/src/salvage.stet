// Keeps the saved texts that can't be read as a sheet. The slot won't save over one until there's a
// copy under "sheet.unread", "sheet.unread.2" or the like, so the same keys are used here.
import json
import ./rules/sheet { Sheet }

const first_copy = "sheet.unread"

// Gives every damaged text. One in the slot is copied now, since another writer may replace it.
pub fn rescue() -> List<Text> {
  keys = copy_keys()
  var texts = Set.of(keys.filter_map(key => Storage.get(:local, key)))
  if Storage.get(:local, "sheet") is some(text) and json.try_decode<Sheet>(text) is none {
    // If there's no room for a copy, it's still in the slot.
    if not texts.has(text) { _ = Storage.set(:local, free_key(keys), text) }
    texts.add(text)
  }

  texts.map(text => text)
}

// The slot's own goes first, or another tab could copy it again.
pub fn discard(texts: [Text]) {
  for key in ["sheet"] + copy_keys() {
    if Storage.get(:local, key) is some(text) and texts.has(text) {
      _ = Storage.set(:local, key, none)
    }
  }
}

fn copy_keys() -> List<Text> {
  Storage.keys(:local).filter(key => key.starts_with(first_copy))
}

fn free_key(taken: [Text]) -> Text {
  var key = "{first_copy}", number = 1
  while taken.has(key) {
    number += 1
    key = "{first_copy}.{number}"
  }

  key
}
