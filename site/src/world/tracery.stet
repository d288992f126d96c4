// What a survey looks like: the tree of the best routes that it has found to a scatter of pegs.
import shading { Vec2, random }
import ../rules/grid { Peg, peg_count }
import ../rules/stations { Station, StationIndex }
import ../rules/survey { Survey }
import ./places { place_of, stride_of }

pub data Thread { from: Vec2, to: Vec2, found_at: F32 }

pub type Tracery {
  pub readonly threads: List<Thread> = [],
  pub readonly last_grown: F32 = 0,
  traced: Set<StationIndex> = Set(),
  unreached: List<Peg>,
}

pub fn Tracery.new() -> Tracery {
  pegs = List.filled_by(peg_count, k => Peg.numbered(k))
  Tracery { unreached: pegs.filter(peg => random(peg.index()) < 0.075) }
}

pub fn Tracery.follow(edit self, search: Survey, time: F32) {
  @last_grown = time
  for peg in replace(edit @unreached, []) {
    if search.best_stop_at(peg) is some(stop) { @trace(search, stop) } else { @unreached.push(peg) }
  }
}

// Goes back from a station until it meets a road, or a thread that's already there.
fn Tracery.trace(edit self, search: Survey, end: Station) {
  var here = end
  while not @traced.has(here.index()) and search.piece_into(here) is some(piece) {
    @traced.add(here.index())
    @threads.push(Thread {
      from: just_before(piece.from),
      to: just_before(here),
      found_at: @last_grown,
    })

    here = piece.from
  }
}

// Threads join the middles of strides, which takes the edge off their corners.
fn just_before(station: Station) -> Vec2 { place_of(station.peg) - stride_of(station.heading) / 2 }
