// Everything that the page shows, and the things that a person can do to it.
import shading { Vec2 }
import ../country/brush { Brush }
import ../country/mountains { new_country }
import ../country/names { farm_name }
import ../country/settlers { settlers_choice, solitude }
import ../rules/county { County }
import ../rules/grid { Peg }
import ../rules/land { Land, is_known_by_its_heights }
import ./history { History }
import ./orders { Order, differ_only_in_order, first_to_last, keeps_its_terms, replay, start_again }
import ./places { peg_near }
import ./sheet { Sheet, stations_surveyed_in }

pub const first_budget = 50_000
pub const grant_size = 5000

// A farm is at least this many pegs from the town and from any other.
pub const least_solitude = 3

pub type Refusal = off_the_map | in_the_lake | too_close

// The other map is made this many times as fast as the first.
const their_haste = 3

// `theirs` is the other map, which the same farms make in another order. It's judged against
// `afresh`, which is the person's own order built on the same terms, and is never drawn.
pub type World {
  pub readonly seed: Size,
  pub readonly map: Sheet,
  pub readonly theirs: Sheet? = none,
  pub readonly afresh: County? = none,
  history: History = History(),
}
  claim (@theirs is none) == (@afresh is none)
  claim if @afresh is some(own) {
    differ_only_in_order(@map.county, own) and own.sites() == @map.county.sites()
  }
  claim if @theirs is some(other) { differ_only_in_order(@map.county, other.county) }
  // No two farms share a peg, which is how the ledger pairs them up.
  claim @map.county.sites().all_distinct(site => site.1)
  claim @history.leads_to(@map.county.roads)
  // Farms, grants, roads and comparisons leave the strokes to be undone.
  claim every method except [begin_stroke, end_stroke, undo] { @history == old @history }
  // A stroke has one way to begin, and one way to end.
  claim every method except [begin_stroke, end_stroke] {
    @is_in_a_stroke() == old @is_in_a_stroke()
  }
  // No method can put another map in this one's place.
  claim every method { @map.county.follows(old @map.county) }
  claim every method except [grant] { @map.county.budget == old @map.county.budget }
  claim every method except [step] { @map.county.roads.pieces == old @map.county.roads.pieces }
  claim every method except [step, dab, undo] { @map.county.roads == old @map.county.roads }
  // The other map's roads and farms are permanent too, until it starts again.
  claim every method except [compare, move_their_farm, grant] {
    if @theirs is some(now) { old @theirs is some(was) and now.county.follows(was.county) }
  }
  // Both orders have had today's land and all of today's money since before their first answers.
  claim every method {
    if @theirs is some(now) { keeps_its_terms(old @theirs?.county, now.county) }
  }
  claim every method {
    if @afresh is some(now) { keeps_its_terms(old @afresh, now) }
  }

pub fn World.new(seed: Size) -> World {
  country = new_country(seed)
  World { seed, map: Sheet(County(country.land, country.town, first_budget)) }
}

pub fn World.restored(seed: Size, take map: Sheet) -> World {
  proved require map.county.sites().all_distinct(site => site.1)

  World { seed, map }
}

fn World.land(self) -> read Land { @map.county.roads.land }

pub fn World.is_busy(self) -> Bool {
  @map.is_busy() or @theirs?.is_busy() == true or @afresh?.next_farm() is not none
}

fn World.shows_a_survey(self) -> Bool { @map.is_surveying() or @theirs?.is_surveying() == true }

pub fn World.step(edit self, seconds: F32) {
  claim @land() == old @land()
  claim if @is_in_a_stroke() {
    @map.county == old @map.county
  } else {
    @map.has_got_on(old @map)
      and if old @theirs is some(was) { @theirs is some(now) and now.has_got_on(was) }
  }

  claim if not @is_in_a_stroke() and old @afresh is some(was) and was.next_farm() is not none {
    @shows_a_survey() or @afresh is some(now) and now.work_left() < was.work_left()
  }

  // A road would hold its ground as the stroke has left it so far, where no undo could move it.
  if @is_in_a_stroke() { return @map.pass_time(seconds) }

  @map.step(seconds)
  if edit @theirs is some(other) { other.step(seconds, haste: their_haste) }

  // The survey that nobody sees waits for a lull, so that it doesn't slow the frames of the others.
  if not @shows_a_survey() and edit @afresh is some(own) {
    _ = own.work(10_000, stations_surveyed_in(seconds))
  }
}

// A stroke is one `begin_stroke`, any number of dabs, and one `end_stroke`. Nothing is surveyed or
// undone in between, whether or not the brush is on the land.
pub fn World.is_in_a_stroke(self) -> Bool { @history.is_in_a_stroke() }

pub fn World.begin_stroke(edit self) {
  require not @is_in_a_stroke()

  @history.begin_stroke(@land())
}

// Sculpts as much as the brush does in this long. Time itself only passes in `step`.
pub fn World.dab(edit self, held: Brush, seconds: F32) {
  require @is_in_a_stroke()

  // The two maps share their land, and the other's roads wouldn't suit the new shape.
  @stop_comparing()
  @map.sculpt(held, seconds)
}

pub fn World.end_stroke(edit self) {
  require @is_in_a_stroke()

  @history.end_stroke(@land())
}

// This is true during a stroke too, if there would be one as soon as it ended.
pub fn World.has_a_stroke_to_undo(self) -> Bool {
  @theirs is none and @history.has_a_stroke(@land())
}

pub fn World.can_undo(self) -> Bool { @has_a_stroke_to_undo() and not @is_in_a_stroke() }

// Takes back the latest stroke, except under any road that has been bought since.
pub fn World.undo(edit self) {
  spec was = old @map.county
  spec latest = (old @history).latest()
  spec is_barred = old @theirs is not none or old @is_in_a_stroke()
  claim if is_barred or latest is none { identical(self, old self) }
  claim if not is_barred and latest is some(stroke) {
    not @map.is_blank()
      and @map.county.farms == was.farms.map(farm => farm.reconsidered())
      and every peg: Peg {
        wanted = if was.roads.stands_on(peg) { was.roads.land } else { stroke.before }
        @land().height(peg) == wanted.height(peg)
      }
  }

  // It moves no ground that its stroke didn't.
  claim every peg: Peg {
    @land().height(peg) == was.roads.land.height(peg)
      or latest is some(stroke) and stroke.before.height(peg) != stroke.after.height(peg)
  }

  if @can_undo() { @map.reshape(@history.take_back()) }
}

// Undoing a stroke as soon as it ends gives back exactly the land from before it. The page makes
// the same calls, and has no brush for a frame when the pointer is off the map.
pub fn sculpt_and_undo(edit scene: World, frames: [(Brush?, F32)]) {
  require not scene.is_in_a_stroke()
  claim scene.land() == old scene.land()

  scene.begin_stroke()
  before = copy scene.land()
  for (held, seconds) in frames {
    invariant scene.map.county.follows(old scene.map.county)
    invariant scene.map.county.roads.pieces == old scene.map.county.roads.pieces
    invariant scene.is_in_a_stroke()
    invariant scene.history.land_before(scene.land()) == before
    invariant scene.theirs is none or scene.land() == before

    if held is some(tool) { scene.dab(tool, seconds) }
    scene.step(seconds)
  }

  scene.end_stroke()
  if scene.land() == before { return }
  scene.undo()
  proof is_known_by_its_heights(scene.land(), before)
}

pub fn World.compare(edit self, order: Order, shuffle_seed: Size) {
  claim identical(@map, old @map)
  claim @theirs?.county == replay(@map.county, order.arrange(@map.county, shuffle_seed))

  @theirs = Sheet(replay(@map.county, order.arrange(@map.county, shuffle_seed)))
  if @afresh is none { @afresh = start_again(@map.county) }
}

// Starts the other map again, with one of its farms at another place in the order.
pub fn World.move_their_farm(edit self, from: Size, to: Size) {
  claim identical(@map, old @map)
  claim if old @theirs is some(was) {
    @theirs is some(now)
      and now.county.sites()[to] == was.county.sites()[from]
      and now.county.sites().without(to) == was.county.sites().without(from)
  }

  other = @theirs else return
  var positions = first_to_last(other.county)
  positions.insert(to, positions.remove(from))
  @theirs = Sheet(replay(other.county, positions))
}

pub fn World.stop_comparing(edit self) {
  claim identical(@map, old @map)

  (@theirs, @afresh) = (none, none)
}

// Both orders start again, so that they have all the money from the start.
pub fn World.grant(edit self) {
  claim @map.county.budget == old @map.county.budget + grant_size
  claim @theirs?.county.sites() == old @theirs?.county.sites()

  @map.grant(grant_size)
  if edit @theirs is some(other) {
    other.grant(grant_size)
    other = Sheet(start_again(other.county))
    @afresh = start_again(@map.county)
  }
}

pub fn World.place_farm(edit self, place: Vec2) {
  claim if fails {
    identical(self, old self)
  } else {
    @map.county.farms.size == old @map.county.farms.size + 1
      and @map.county.farms.last()?.peg == peg_near(place)
  }

  peg = peg_near(place) else fail Refusal.off_the_map
  shire = @map.county
  if not shire.roads.land.is_dry(peg) { fail Refusal.in_the_lake }
  if solitude(shire, peg) < least_solitude { fail Refusal.too_close }
  @add_farm(peg)
}

// A settler comes once the road builders have had a rest, unless the money has run out.
pub fn World.welcome_settlers(edit self) {
  shire = @map.county
  rested_at = (@map.roads.last()?.opens() else -1) + 1.6
  if @map.is_busy() or @map.time < rested_at { return }
  if shire.farms.any(farm => farm.answer is :short(_, _)) { return }
  if settlers_choice(shire, @seed) is some(peg) { @add_farm(peg) }
}

fn World.add_farm(edit self, peg: Peg) {
  proved require every farm in @map.county.farms { farm.peg != peg }

  name = farm_name(@seed, @map.county.farms.size)
  @map.add_farm(name, peg)
  if edit @theirs is some(other) { other.add_farm(name, peg) }
  if edit @afresh is some(own) { own.add_farm(name, peg) }
}
