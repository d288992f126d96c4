// What a survey looks like: the ground that it has covered, and the tree of the best routes that it
// has found to a scatter of pegs.
import shading { Vec2, random }
import ../rules/grid { Peg, columns, rows }
import ../rules/stations { Station, StationIndex }
import ../rules/survey { Survey }
import ./places { place_of, stride_of }

pub data Thread { from: Vec2, to: Vec2, found_at: F32 }

// Only every other peg of every other row is watched, which is enough to draw from.
pub const watched_columns = columns / 2
pub const watched_rows = rows / 2

// `reached_at` has a time for each watched peg.
pub type Tracery {
  pub readonly threads: List<Thread> = [],
  pub readonly reached_at: List<F32?>,
  pub readonly last_grown: F32 = 0,
  traced: Set<StationIndex> = Set(),
}

pub fn Tracery.new() -> Tracery {
  Tracery { reached_at: List<F32?>.filled(watched_columns * watched_rows, none) }
}

pub fn Tracery.follow(edit self, search: Survey, time: F32) {
  @last_grown = time
  for k in 0..@reached_at.size {
    if @reached_at[k] is not none { continue }
    peg = Peg { x: k % watched_columns * 2, y: k / watched_columns * 2 }
    stop = search.best_stop_at(peg) else continue
    @reached_at[k] = time
    if random(k) < 0.3 { @trace(search, stop, time) }
  }
}

// Goes back from a station until it meets a road, or a thread that's already there. Each thread is
// dated a little earlier than the last, so that only the tip looks new.
fn Tracery.trace(edit self, search: Survey, end: Station, time: F32) {
  var here = end, found_at = time
  while not @traced.has(here.index()) and search.piece_into(here) is some(piece) {
    @traced.add(here.index())
    @threads.push(Thread { from: just_before(piece.from), to: just_before(here), found_at })
    (here, found_at) = (piece.from, found_at - 0.1)
  }
}

// Threads join the middles of strides, which takes the edge off their corners.
fn just_before(station: Station) -> Vec2 { place_of(station.peg) - stride_of(station.heading) / 2 }
