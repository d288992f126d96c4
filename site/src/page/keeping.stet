// Keeps the map in the browser, from one visit to the next.
import router
import storage
import widgets/toasts
import ../world/saved_map { SavedMap }
import ../world/world { World }
import ./hand
import ./session { Command }

const key = "map"

pub table Lapse | reason: Str {
  another_tab   | "Another tab has changed the kept map."
  no_room       | "This browser's storage is full, or turned off."
  too_large     | "It has grown too large to be opened again."
}

// Why the map isn't being kept, if it isn't.
pub var lapse: Lapse? = none

// What the browser held when this tab last read or wrote it.
var stored: Text? = none

// The kept map, and whether settlers may come to it.
pub fn bring_back() -> (World, Bool)? {
  @stored = Storage.get(:local, key)
  text = try @stored
  {
    saved = SavedMap.read(text)
    (saved.open(), saved.settlers_may_come)
  } catch fault {
    toasts.show("The kept map couldn't be opened. {fault.reason()}", kind: :error, duration: 0s)
    none
  }
}

// ## When the map is kept

// The map as of the last frame, or none before the first. This lets it be kept between frames,
// which a hidden tab never gets.
var latest: SavedMap? = none

pub fn saved_map() -> SavedMap? {
  SavedMap { ..try @latest, settlers_may_come: session.settlers_may_come }
}

// Call this at each frame, before it's shown. Dabs are only kept once the brush has been let go,
// and any other change is kept at once.
pub fn catch_up(scene: World, obeyed: [Command]) {
  has_dabs = obeyed.any(command => command is :dab(_, _))
  has_other_changes = @latest?.is_abreast_of(scene) != true
    or obeyed.any(command => command is :undo | :new_country(_) | :open(_, _))

  if has_dabs or has_other_changes { @latest = SavedMap.of(scene, session.settlers_may_come) }
  if has_other_changes or (has_dabs and not hand.is_sculpting) { keep() }
}

// The end of a stroke and the settlers' switch don't wait for a frame.
task keep_between_strokes {
  run while not hand.is_sculpting
  restart on session.settlers_may_come

  keep()
}

// ## Writing it

fn keep() {
  // Another tab's map is never written over, even if this tab hasn't heard of it yet.
  claim never uses Storage.set except [Storage.set_if_unchanged]

  if @lapse == :another_tab { return }
  saved = saved_map() else return
  if saved.is_too_large() {
    @lapse = :too_large
    return
  }

  text = saved.text()
  if text == @stored or Storage.set_if_unchanged(:local, key, @stored, text) { @stored = text }
  @lapse = if @stored == text { none } else { :no_room }
  look_for_another_tab()
}

live other_tabs = storage.watch(key, on.outside_change: look_for_another_tab())

fn look_for_another_tab() {
  if Storage.get(:local, key) != @stored { @lapse = :another_tab }
}

task guard_the_map {
  run while @lapse is not none

  await router.ask_before_leaving("Leave this country?")
}
