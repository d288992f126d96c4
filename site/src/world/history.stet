// The brush strokes that can still be taken back.
import ../rules/grid { Peg }
import ../rules/land { Land }
import ../rules/network { Network }

const most_strokes = 20

// The land as a stroke found it, and as it left it.
pub data Stroke { before: Land, after: ProofOnly<Land> }

// `strokes` has those that have ended, oldest first. `began` is the land from before the one that's
// under way.
pub type History { strokes: List<Stroke> = [], began: Land? = none }
  claim @strokes.size <= most_strokes

pub fn History.new() -> History { History {} }

// The stroke that an undo would take back.
pub spec fn History.latest(self) -> Stroke? { @strokes.last() }

// The land from before the stroke that's under way, if one is.
pub spec fn History.land_before(self, land: Land) -> Land { @began else land }

// The ground is as each stroke left it until the next begins, except where a road holds it.
pub spec fn History.leads_to(self, roads: Network) -> Bool {
  every k, stroke in @strokes {
    next = if k + 1 < @strokes.size { @strokes[k + 1].before } else { @land_before(roads.land) }
    every peg: Peg {
      roads.stands_on(peg) or stroke.after.height(peg) == next.height(peg)
    }
  }
}

pub fn History.is_in_a_stroke(self) -> Bool { @began is not none }

pub fn History.begin_stroke(edit self, land: Land) {
  proved require not @is_in_a_stroke()

  @began = land
}

// A press that changed no height doesn't take up a place.
pub fn History.end_stroke(edit self, land: Land) {
  proved require @is_in_a_stroke()
  spec found = (old self).land_before(land)
  claim not @is_in_a_stroke()
  claim @latest()
    == if found == land {
      (old self).latest()
    } else {
      Stroke { before: found, after: proof_only(land) }
    }

  before = @began.take() else panic("a stroke is under way")
  if before == land { return }
  if @strokes.size == most_strokes { _ = @strokes.remove(0) }
  @strokes.push(Stroke { before, after: proof_only(land) })
}

// The one that's under way counts too, if it has changed the land to this.
pub fn History.has_a_stroke(self, land: Land) -> Bool {
  claim result == (@latest() is not none or @land_before(land) != land)

  not @strokes.is_empty() or @began is some(before) and before != land
}

// Forgets the latest stroke, and returns the land from before it.
pub fn History.take_back(edit self) -> Land {
  proved require not @is_in_a_stroke() and @latest() is not none
  claim result == (old self).latest()?.before

  @strokes.remove(@strokes.size - 1).before
}
