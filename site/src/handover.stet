// Hands the diary's save from one visit to the next, in the same tab.
//
// Session storage can't do that alone. Chromium has a copy of it in each process, and never brings
// those up to date, so going Back finds it as that visit left it. Local storage is the same in
// every process. So a tab that may be come back to has a locker there, with its latest save.
import browser
import page

pub const save_key = "night"

// The locker's key is left here only between visits, so a tab that's duplicated doesn't get it.
const between_visits = "locker"

// `contents` is what this visit last knew to be in it. It's empty if the tab has no save.
type Locker { key: Text, contents: Text }

var locker = take_over()
var is_showing = true

fn take_over() -> Locker? {
  key = try Storage.get(:session, between_visits)
  _ = Storage.set(:session, between_visits, none)

  // The visit that's just been left may be about to fill it for the first time, with this same
  // save.
  contents = Storage.get(:local, key)
    else return Locker { key, contents: Storage.get(:session, save_key) else "" }
  if contents.is_empty() or not Storage.set(:session, save_key, contents) { forget_save() }
  Locker { key, contents }
}

// For a visit that the browser has kept, and now shows again. With no locker to say what has
// happened since, its own save can't be trusted.
pub fn come_back() {
  forget_save()
  @locker = take_over()
  @is_showing = true
}

fn forget_save() { _ = Storage.set(:session, save_key, none) }

pub fn copy_save() {
  some(Locker { key, contents }) = @locker else return

  // A tab that's duplicated between visits shares the locker, until one finds the other's save.
  found = Storage.get(:local, key)
  if found is not none and found != contents { return fill(new_key()) }

  // A visit can leave after the next has saved, so it mustn't write what's there already.
  if found != (Storage.get(:session, save_key) else "") { fill(key) }
}

fn new_key() -> Text { "night-{page.uuid()}" }

// If the browser won't save, the locker is removed, since what's in it is out of date.
fn fill(take key: Text) {
  save = Storage.get(:session, save_key) else ""
  if not Storage.set(:local, key, save) { _ = Storage.set(:local, key, none) }
  @locker = Locker { key, contents: save }
}

task hand_over_on_leaving { window.on_pagehide(event => leave(event.persisted)) }

// A tab that's only ever played and closed leaves nothing behind.
fn leave(is_kept: Bool) {
  @is_showing = false
  if is_kept and @locker is none { fill(new_key()) } else { copy_save() }
  key = @locker?.key else new_key()
  if not Storage.set(:session, between_visits, key) { _ = Storage.set(:local, key, none) }
}

// In a jump straight from one visit to another, the first leaves its key after the second has come.
// This process can't see it there, and only removes what it can see.
task clear_a_late_key {
  run while @is_showing

  await sleep(500ms)
  _ = Storage.set(:session, between_visits, "")
  _ = Storage.set(:session, between_visits, none)
}
