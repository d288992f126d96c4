// The brush strokes that can still be taken back.
import ../rules/land { Land }

const most_strokes = 20

// The land as a stroke found it, and as it left it.
pub data Change { before: Land, after: ProofOnly<Land> }

// `strokes` has the oldest first. `began` is the land from before a stroke that isn't listed yet,
// because the brush may add to it.
pub type History { strokes: List<Change> = [], began: Land? = none }

pub fn History.new() -> History { History {} }

// Call this with the land as it is before each dab of the brush.
pub fn History.note_dab(edit self, land: Land) {
  if @began is none { @began = land }
}

// Any more dabs will be another stroke. A press that changed no height doesn't take up a place.
pub fn History.close_stroke(edit self, land: Land) {
  before = @began.take() else return
  if before == land { return }
  if @strokes.size == most_strokes { _ = @strokes.remove(0) }
  @strokes.push(Change { before, after: proof_only(land) })
}

pub fn History.has_a_stroke(self, land: Land) -> Bool {
  not @strokes.is_empty() or @began is some(before) and before != land
}

// Forgets the latest stroke, and returns the land from before it.
pub fn History.take_back(edit self, land: Land) -> Land {
  proved require @has_a_stroke(land)

  @close_stroke(land)
  @strokes.remove(@strokes.size - 1).before
}
