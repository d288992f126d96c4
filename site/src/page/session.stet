// Runs the world. It's large and changes at every frame, so it isn't in a var: the views send it
// commands, and it sends them reports.
import shading { Vec2 }
import widgets/toasts
import ../country/brush { Brush }
import ../country/names
import ../world/lettering { Label }
import ../world/orders { Order }
import ../world/report { Report }
import ../world/saved_map { SavedMap }
import ../world/verdict { Findings }
import ../world/world { Refusal, World }
import ./hand
import ./keeping
import ./printing
import ./screen { Side }
import ./typeface { set_labels }

pub type Command =
  | place_farm(Vec2)
  | begin_stroke
  | dab(held: Brush, seconds: F32)
  | end_stroke
  | undo
  | grant
  | new_country(seed: Size)
  | open(scene: World, settlers_may_come: Bool)
  | compare(order: Order, seed: Size)
  | move_their_farm(from: Size, to: Size)
  | stop_comparing
  | save_picture

pub var ours: Report? = none
pub var theirs: Report? = none
pub var findings: Findings? = none
pub var labels = Map<Side, List<Label>>()
pub var town_name = ""
pub var settlers_may_come = true
pub var has_a_stroke_to_undo = false
var inbox: List<Command> = []

// The size of type that the labels were placed for, or none if they have to be placed again.
var lettered_for: F32? = none

// The map as of the last frame. This lets it be kept between frames, which a hidden tab never gets.
var latest: SavedMap? = none

pub fn send(command: Command) { @inbox.push(command) }

pub fn invite_settlers(may_come: Bool) { @settlers_may_come = may_come }

task play {
  (opening, may_come) = keeping.bring_back() else (World(1), true)
  @settlers_may_come = may_come
  var scene = opening, last_frame = await Window.next_frame()
  loop {
    now = await Window.next_frame()

    // A hidden tab gets no frames, so the gap is limited.
    seconds = F32(min(now - last_frame, 100.0) / 1000.0)
    hand.use_brush(seconds, last_frame)
    for command in replace(edit @inbox, []) { obey(edit scene, command) }
    advance(edit scene, seconds)
    last_frame = now
    record(scene)
    publish(scene)
    screen.draw(scene)
    letter(scene)
  }
}

// A farm, a road, a grant or an undo is kept before it's shown.
fn record(scene: World) {
  has_grown = @latest?.is_abreast_of(scene) != true
  if has_grown or hand.is_sculpting { @latest = SavedMap.of(scene, @settlers_may_come) }
  if has_grown { keep() }
}

// A brush stroke is kept when it ends.
task keep_between_strokes {
  run while not hand.is_sculpting
  restart on @settlers_may_come

  keep()
}

fn keep() {
  if saved_map() is some(saved) { keeping.keep(saved) }
}

pub fn saved_map() -> SavedMap? {
  SavedMap { ..try @latest, settlers_may_come: @settlers_may_come }
}

fn advance(edit scene: World, seconds: F32) {
  claim scene.map.county.follows(old scene.map.county)
  claim scene.map.county.budget == old scene.map.county.budget

  if @settlers_may_come and not hand.is_sculpting { scene.welcome_settlers() }
  scene.step(seconds)
}

// Settlers stop coming as soon as the person does something to the map.
fn obey(edit scene: World, command: Command) {
  claim command is :new_country(_) | :open(_, _) or scene.map.county.follows(old scene.map.county)
  claim command is :new_country(_) | :open(_, _) | :grant
    or scene.map.county.budget == old scene.map.county.budget
  claim if command is :save_picture { identical(scene, old scene) }

  match command {
    :place_farm(place) => {
      @settlers_may_come = false
      scene.place_farm(place) catch refusal { toasts.show(explain(refusal)) }
    }
    :begin_stroke => scene.begin_stroke()
    :dab(held, seconds) => {
      @settlers_may_come = false
      scene.dab(held, seconds)

      // A brief touch has ended before its dabs come, so the map has to be kept again.
      if not hand.is_sculpting { @latest = none }
    }
    :end_stroke => scene.end_stroke()
    :undo => if scene.can_undo() {
      (@settlers_may_come, @latest) = (false, none)
      scene.undo()
    }
    :grant => scene.grant()
    :new_country(seed) => move_to(edit scene, World(seed))
    :open(other, may_come) => {
      @settlers_may_come = may_come
      move_to(edit scene, other)
    }
    :compare(order, seed) => {
      @settlers_may_come = false
      scene.compare(order, seed)
    }
    :move_their_farm(from, to) => scene.move_their_farm(from, to)
    :stop_comparing => scene.stop_comparing()
    :save_picture => printing.save_picture(scene.map.once_settled(), names.town_name(scene.seed))
  }
}

fn move_to(edit scene: World, take other: World) {
  // The brush may still be held, and then its stroke goes on in the new country.
  if scene.is_in_a_stroke() { other.begin_stroke() }
  (scene, @latest, @lettered_for) = (other, none, none)
}

table explain(refusal: Refusal) -> Str {
  :off_the_map => "That's off the edge of the map."
  :in_the_lake => "A farm needs dry land."
  :too_close   => "That's too close to a neighbor."
}

// The views are only disturbed when there's something new.
fn publish(scene: World) {
  (first, second) = (Report.of(scene.map), scene.theirs.map(other => Report.of(other)))
  if @ours != first or @theirs != second { @lettered_for = none }
  if @ours != first { @ours = first }
  if @theirs != second { @theirs = second }
  found = Findings.of(scene)
  if @findings != found { @findings = found }
  @town_name = names.town_name(scene.seed)
  @has_a_stroke_to_undo = scene.has_a_stroke_to_undo()
}

fn letter(scene: World) {
  em = screen.shown.em()
  if @lettered_for == em { return }

  @lettered_for = em
  @labels[:ours] = set_labels(scene.map, @town_name, scene.theirs is not none, em)
  if scene.theirs is some(other) { @labels[:theirs] = set_labels(other, @town_name, true, em) }
}
