// A locker carries a copy of the tab's save from one visit to the next, in local storage.
//
// Session storage can't do that alone. Chromium has a copy of it in each process, and never brings
// those up to date, so going Back finds it as that visit left it. Local storage is the same in
// every process.
//
// This file never touches the save itself. The diary passes it in, as none if the tab has no save.
import page

// A locker's key is left in session storage only between visits, so a tab that's duplicated doesn't
// get it.
const key_place = "locker"

// `save` is what this visit last knew to be in it.
pub type Locker { key: Text, pub readonly save: Text? }

// Picks up the key that the last visit left, if it left one, and opens its locker. One that hasn't
// been filled is taken to hold this visit's own save, since the visit that's just been left may be
// about to put that there.
pub fn Locker.take_over(own_save: Text?) -> Locker? {
  key = try Storage.get(:session, key_place)
  _ = Storage.set(:session, key_place, none)
  stored = Storage.get(:local, key) else return Locker { key, save: own_save }
  Locker { key, save: from_stored(stored) }
}

pub fn Locker.holding(save: Text?) -> Locker { filled(new_key(), save) }

pub fn Locker.update(edit self, save: Text?) {
  found = Storage.get(:local, @key)
  if found is not none and found != to_stored(@save) {
    // A tab that's duplicated between visits shares the locker, until one finds the other's save.
    self = Locker.holding(save)
  } else if found != to_stored(save) {
    // A visit can leave after the next has saved, so it mustn't write what's there already.
    self = filled(@key, save)
  }
}

// If the browser won't save, the locker is removed, since what's in it is out of date.
fn filled(take key: Text, save: Text?) -> Locker {
  if not Storage.set(:local, key, to_stored(save)) { _ = Storage.set(:local, key, none) }
  Locker { key, save }
}

// A visit that has no locker leaves the key to one that's yet to be filled.
pub fn leave_key(locker: Locker?) {
  key = locker?.key else new_key()
  if not Storage.set(:session, key_place, key) { _ = Storage.set(:local, key, none) }
}

// This process can't see a key that another has left, and only removes what it can see.
pub fn clear_key() {
  _ = Storage.set(:session, key_place, "")
  _ = Storage.set(:session, key_place, none)
}

fn new_key() -> Text { "night-{page.uuid()}" }

// In local storage, a locker with no save is empty text, which tells it from one that isn't there.
fn to_stored(save: Text?) -> Text { save else "" }

fn from_stored(stored: Str) -> Text? {
  if stored.is_empty() { none } else { stored }
}
