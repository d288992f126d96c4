// Runs the world. It's large and changes at every frame, so it isn't in a var: the views send it
// commands, and it sends them reports.
import shading { Vec2 }
import widgets/toasts
import ../country/brush { Brush }
import ../country/names
import ../world/lettering { Label }
import ../world/orders { Order }
import ../world/report { Report }
import ../world/verdict { Findings }
import ../world/world { Refusal, World }
import ./hand
import ./keeping
import ./pointer
import ./printing
import ./screen { Side }
import ./typeface { set_labels }

pub type Command =
  | place_farm(Vec2)
  | begin_stroke
  | dab(held: Brush, seconds: F32)
  | end_stroke
  | undo
  | grant
  | new_country(seed: Size)
  | open(scene: World, settlers_may_come: Bool)
  | compare(order: Order, seed: Size)
  | move_their_farm(from: Size, to: Size)
  | stop_comparing
  | save_picture

// Settlers stop coming as soon as the person does something to the map.
fn Command.stops_the_settlers(self) -> Bool {
  self is :place_farm(_) | :dab(_, _) | :undo | :compare(_, _)
}

pub var ours: Report? = none
pub var theirs: Report? = none
pub var findings: Findings? = none
pub var labels = Map<Side, List<Label>>()
pub var town_name = ""
pub var settlers_may_come = true
pub var has_a_stroke_to_undo = false
var inbox: List<Command> = []

// The size of type that the labels were placed for, or none if they have to be placed again.
var lettered_for: F32? = none

pub fn send(command: Command) { @inbox.push(command) }

pub fn invite_settlers(may_come: Bool) { @settlers_may_come = may_come }

task play {
  (opening, may_come) = keeping.bring_back() else (World(1), true)
  @settlers_may_come = may_come
  var scene = opening, last_frame = await Window.next_frame()
  loop {
    now = await Window.next_frame()

    // A hidden tab gets no frames, so the gap is limited.
    seconds = F32(min(now - last_frame, 100.0) / 1000.0)
    pointer.use_brush(seconds, last_frame)
    obeyed = obey_inbox(edit scene)
    advance(edit scene, seconds)
    last_frame = now
    keeping.catch_up(scene, obeyed)
    publish(scene)
    screen.draw(scene)
    letter(scene)
  }
}

fn advance(edit scene: World, seconds: F32) {
  claim scene.map.county.follows(old scene.map.county)
  claim scene.map.county.budget == old scene.map.county.budget

  if @settlers_may_come and not hand.is_sculpting { scene.welcome_settlers() }
  scene.step(seconds)
}

// Returns the commands that counted. The keys can ask for an undo when there's none to be had.
fn obey_inbox(edit scene: World) -> List<Command> {
  commands = replace(edit @inbox, [])
  var obeyed = List<Command>()
  for command in take commands {
    if command is :undo and not scene.can_undo() { continue }
    if command.stops_the_settlers() { @settlers_may_come = false }
    obey(edit scene, command)
    obeyed.push(command)
  }

  obeyed
}

fn obey(edit scene: World, command: Command) {
  claim command is :new_country(_) | :open(_, _) or scene.map.county.follows(old scene.map.county)
  claim command is :new_country(_) | :open(_, _) | :grant
    or scene.map.county.budget == old scene.map.county.budget
  claim if command is :save_picture { identical(scene, old scene) }

  match command {
    :place_farm(place) => scene.place_farm(place) catch refusal { toasts.show(explain(refusal)) }
    :begin_stroke => scene.begin_stroke()
    :dab(held, seconds) => scene.dab(held, seconds)
    :end_stroke => scene.end_stroke()
    :undo => scene.undo()
    :grant => scene.grant()
    :new_country(seed) => move_to(edit scene, World(seed))
    :open(other, may_come) => {
      @settlers_may_come = may_come
      move_to(edit scene, other)
    }
    :compare(order, seed) => scene.compare(order, seed)
    :move_their_farm(from, to) => scene.move_their_farm(from, to)
    :stop_comparing => scene.stop_comparing()
    :save_picture => printing.save_picture(scene.map.once_settled(), names.town_name(scene.seed))
  }
}

fn move_to(edit scene: World, take other: World) {
  // The brush may still be held, and then its stroke goes on in the new country.
  if scene.is_in_a_stroke() { other.begin_stroke() }
  (scene, @lettered_for) = (other, none)
}

table explain(refusal: Refusal) -> Str {
  :off_the_map => "That's off the edge of the map."
  :in_the_lake => "A farm needs dry land."
  :too_close   => "That's too close to a neighbor."
}

// The views are only disturbed when there's something new.
fn publish(scene: World) {
  (first, second) = (Report.of(scene.map), scene.theirs.map(other => Report.of(other)))
  if @ours != first or @theirs != second { @lettered_for = none }
  if @ours != first { @ours = first }
  if @theirs != second { @theirs = second }
  found = Findings.of(scene)
  if @findings != found { @findings = found }
  @town_name = names.town_name(scene.seed)
  @has_a_stroke_to_undo = scene.has_a_stroke_to_undo()
}

fn letter(scene: World) {
  em = screen.shown.em()
  if @lettered_for == em { return }

  @lettered_for = em
  @labels[:ours] = set_labels(scene.map, @town_name, scene.theirs is not none, em)
  if scene.theirs is some(other) { @labels[:theirs] = set_labels(other, @town_name, true, em) }
}
