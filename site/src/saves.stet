// Keeps the shelf in the browser, where every window shares it.
//
// A window hears of another's writes late, so any key that both wrote could lose one's work. No key
// is written twice. A save is a new copy of the shelf, under a name of its own, and it removes only
// the copies that it has taken in. Windows that save at once leave a copy each, which are read as
// one.
import json
import page
import storage
import ./play/shelf { Shelf }

// Older pages saved under this key. It's read as one more copy, and never changed.
const older_key = "shelf"

// A copy's name begins with the older key, so that one watch hears of both.
const prefix = "{older_key}/"

live older = storage.slot(older_key, Shelf())

pub var shelf = read_copies(@older.value).shelf

// While this is true, `shelf` has work that's in no copy.
pub var has_failed = false

// Tells its owner when another window has saved, whether that's running this page or an older one.
pub helper watch(on.outside_change) {
  live keys = storage.watch(older_key, on.outside_change: on.outside_change())
}

data Copies { shelf: Shelf, names: List<Text> = [] }

// A copy that can't be read isn't named, so it's never removed.
fn read_copies(take first: Shelf) -> Copies {
  var found = Copies { shelf: first }
  for name in Storage.keys(:local).filter(name => name.starts_with(prefix)) {
    text = Storage.get(:local, name) else continue
    found.shelf.add(json.try_decode<Shelf>(text) else continue)
    found.names.push(name)
  }

  found
}

// Returns whether the new copy was stored.
fn replace_copies(copies: Copies) -> Bool {
  // Only the copies that were read are removed, and only once the new one is stored.
  claim before Storage.set(_, name, text) {
    text is not none
      or (copies.names.has(name)
        and any Storage.set(_, _, stored) returned true { stored is not none })
  }

  if not Storage.set(:local, "{prefix}{page.uuid()}", json.encode(copies.shelf)) { return false }
  for name in copies.names { _ = Storage.set(:local, name, none) }
  true
}

fn newest() -> Copies {
  @older.read_again()
  var found = read_copies(@older.value)
  if @has_failed { found.shelf.add(@shelf) }
  found
}

pub fn read_again() { @shelf = newest().shelf }

pub fn change(make_change: fn(edit Shelf)) {
  var found = newest()
  make_change(edit found.shelf)
  @has_failed = not replace_copies(found)
  @shelf = found.shelf
}
