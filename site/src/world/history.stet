// The brush strokes that can still be taken back.
import ../rules/grid { Peg }
import ../rules/land { Land }
import ../rules/network { Network }

const most_strokes = 20

// The land as a stroke found it, and as it left it.
pub data Stroke { before: Land, after: ProofOnly<Land> }

// `strokes` has the oldest first. `began` is the land from before a stroke that isn't listed yet,
// because the brush may add to it.
pub type History { strokes: List<Stroke> = [], began: Land? = none }
  claim @strokes.size <= most_strokes

pub fn History.new() -> History { History {} }

// The stroke that an undo would take back, if the land is now like this.
pub spec fn History.latest(self, land: Land) -> Stroke? {
  if @began is some(before) and before != land {
    Stroke { before, after: proof_only(land) }
  } else {
    @strokes.last()
  }
}

// The land from before the stroke that the brush may add to.
pub spec fn History.land_before(self, land: Land) -> Land { @began else land }

// The ground is as each stroke left it until the next begins, except where a road holds it.
pub spec fn History.leads_to(self, roads: Network) -> Bool {
  every k, stroke in @strokes {
    next = if k + 1 < @strokes.size { @strokes[k + 1].before } else { @land_before(roads.land) }
    every peg: Peg {
      roads.stands_on(peg) or stroke.after.height(peg) == next.height(peg)
    }
  }
}

pub fn History.is_in_a_stroke(self) -> Bool { @began is not none }

// This does nothing if a stroke is open already.
pub fn History.open_stroke(edit self, land: Land) {
  if @began is none { @began = land }
}

// Any more dabs will be another stroke. A press that changed no height doesn't take up a place.
pub fn History.close_stroke(edit self, land: Land) {
  claim @latest(land) == (old self).latest(land)

  before = @began.take() else return
  if before == land { return }
  if @strokes.size == most_strokes { _ = @strokes.remove(0) }
  @strokes.push(Stroke { before, after: proof_only(land) })
}

pub fn History.has_a_stroke(self, land: Land) -> Bool {
  claim result == (@latest(land) is not none)

  not @strokes.is_empty() or @began is some(before) and before != land
}

// Forgets the latest stroke, and returns the land from before it.
pub fn History.take_back(edit self, land: Land) -> Land {
  proved require @has_a_stroke(land)
  claim result == (old self).latest(land)?.before

  @close_stroke(land)
  @strokes.remove(@strokes.size - 1).before
}
