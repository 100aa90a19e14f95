// A saved value that always shows what's really in the browser's storage.
import json { Json }
import storage

// The browser had no room for a save. The page has said so, and what's stored hasn't changed.
pub data NoRoom {}

// A slot whose save fails keeps the change, and stops heeding other tabs. So this saves through
// `slot`, and reads through a second one with the same key, default and `from_text`. The caller
// makes the first, since `stet check` only guards a key that a slot is given as a constant.
pub helper stored<T: Json + Copy + Owned>(
  slot: storage.slot<T>,
  key: Str,
  default: T,
  from_text: fn(Str) -> T?,
  on.other_tab_saved,
) {
  // The reader hears this tab's writes just as it hears another's.
  var is_writing = false

  live reader = storage.slot(
    key,
    default,
    from_text: from_text,
    on.outside_change: if not @is_writing { on.other_tab_saved() },
  )

  pub live value = @reader.value

  pub fn read_again() { @reader.read_again() }

  pub fn save(value: T) {
    write(() => slot.set(value))
    if slot.has_failed { fail NoRoom {} }
  }

  // This takes no room.
  pub fn erase() { write(() => _ = Storage.set(:local, key, none)) }

  fn write(change: fn()) {
    @is_writing = true
    change()
    read_again()
    @is_writing = false
  }
}
