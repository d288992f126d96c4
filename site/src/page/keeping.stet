// Keeps the map in the browser, from one visit to the next.
import widgets/toasts
import ../world/saved_map { SavedMap }
import ../world/world { World }

const key = "map"

// What the browser held when this tab last read or wrote it.
var stored: Text? = none

// The kept map, and whether settlers may come to it.
pub fn bring_back() -> (World, Bool)? {
  @stored = Storage.get(:local, key)
  text = try @stored
  {
    saved = SavedMap.read(text)
    (saved.open(), saved.settlers_may_come)
  } catch fault {
    toasts.show("The kept map couldn't be opened. {fault.reason()}", kind: :error, duration: 0s)
    none
  }
}

pub fn keep(saved: SavedMap) {
  text = saved.text()
  if text != @stored and Storage.set(:local, key, text) { @stored = text }
}
