// Where the rain goes. It carves the valleys of a new country, and is drawn as streams.
import ../rules/grid { Peg, PegIndex, peg_count }

// `order` has each peg after the one that it drains into, which is its `outlet`. A peg in a lake is
// its own outlet. `flow` counts the pegs whose rain passes through each one.
pub data Drainage { order: List<PegIndex>, outlet: List<PegIndex>, flow: List<Int> }

pub fn Drainage.of(heights: [F64]) -> Drainage {
  (order, outlet) = flood(heights)
  var flow = List.filled(peg_count, 1)
  for k in reverse order {
    if outlet[k] != k { flow[outlet[k]] += flow[k] }
  }

  Drainage { order, outlet, flow }
}

// Water rises from the lakes, or from the lowest peg if there are none. Each peg drains by the
// steepest of the ways that the water came, so even a hollow has a way out.
fn flood(heights: [F64]) -> (List<PegIndex>, List<PegIndex>) {
  bottom = max(heights.min() else 0.0, -1.0)
  var outlet = List<PegIndex>.filled_by(peg_count, k => k), order = List<PegIndex>()
  var is_wet = heights.map(height => height <= bottom)
  var is_settled = copy is_wet
  var shore = Heap.of(outlet.filter(k => is_wet[k]), (a, b) => heights[a] < heights[b])
  while shore.pop((a, b) => heights[a] < heights[b]) is some(here) {
    order.push(here)
    is_settled[here] = true
    for heading in 0..16 by 2 {
      next = Peg.numbered(here).ahead(heading, 1)?.index() else continue
      if not is_wet[next] {
        (is_wet[next], outlet[next]) = (true, here)
        shore.push(next, (a, b) => heights[a] < heights[b])
      } else if not is_settled[next]
          and fall(heights, next, here) > fall(heights, next, outlet[next]) {
        outlet[next] = here
      }
    }
  }

  (order, outlet)
}

fn fall(heights: [F64], from: PegIndex, to: PegIndex) -> F64 {
  (heights[from] - heights[to]) / F64(Peg.numbered(from).squared_distance(Peg.numbered(to))).sqrt()
}
