// A value in the browser's storage that several tabs write, and whose saves may fail.
import json { Json }
import storage

// The caller makes `reader`, since Stet only checks that old saves still load where a slot's key is
// a constant.
pub helper shared<T: Json + Copy + Owned>(reader: storage.slot<T>, key: Str, default: T) {
  // A slot whose save has failed holds on to that value, and stops hearing other tabs. So `reader`
  // never saves, and this second slot does.
  live writer = storage.slot<T>(key, default)

  // What's really stored, as this tab last heard it.
  pub live value = reader.value

  // What's stored right now. A tab that has been asleep may not have heard of it.
  pub fn read_newest() -> T {
    reader.read_again()
    reader.value
  }

  // Returns false if it couldn't be saved, which leaves `value` as it was.
  pub fn save(value: T) -> Bool {
    @writer.set(value)
    not @writer.has_failed
  }

  // Stet's slots can't remove their key. Unlike a save, that works when the storage is full.
  pub fn erase() { _ = Storage.set(:local, key, none) }
}
