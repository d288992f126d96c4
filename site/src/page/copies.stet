// Saving the map in a file, opening one, and asking for a picture.
import uploads
import widgets/toasts
import ../world/saved_map { Fault, SavedMap, most_bytes }
import ../world/world { World }
import ./controls { may_leave }
import ./keeping
import ./screen
import ./session

fn save_a_copy() {
  saved = keeping.saved_map() else return
  Files.download(Files.from_bytes("{session.town_name}.json", "application/json", saved.text()))
}

fn read_map(file: File) -> (World, Bool) {
  if Files.size(file) > most_bytes { fail Fault.too_large }
  saved = SavedMap.read(await Files.read_text(file) else fail Fault.not_a_map)
  (saved.open(), saved.settlers_may_come)
}

var chosen: File? = none

// This isn't an action, because the button's field is replaced once it has been used, and a
// question that it had led to would be withdrawn.
task open_a_map {
  restart on @chosen

  file = @chosen else return
  (scene, settlers_may_come) = await read_map(file) catch fault {
    toasts.show("That file couldn't be opened. {fault.reason()}", kind: :error, duration: 10s)
    return
  }

  if await may_leave() { session.send(:open(scene, settlers_may_come)) }
}

pub view Copies() {
  <div class="copies">
    <button class="small" on.click={save_a_copy()}>"Save a copy"</button>
    <uploads.FileButton
      class="small"
      accept=".json"
      multiple={false}
      on.files={@chosen = value.first()}
    >
      "Open a map"
    </uploads.FileButton>
    <button class="small" disabled={screen.has_gpu != true} on.click={session.send(:save_picture)}>
      "Save a picture"
    </button>
  </div>
}
