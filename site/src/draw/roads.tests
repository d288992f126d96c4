import ../rules/county { County }
import ../rules/grid { Peg }
import ../rules/islands { island, town }
import ../rules/pieces { Kind, Piece }
import ../world/places { place_of }

fn distance_from(piece: Piece, place: Vec2) -> F32 {
  distance_to_stroke(place, place_of(piece.from.peg), place_of(piece.to.peg))
}

// There's a river, a ridge and then a pillar, and the last farm is too dear.
test "every piece that was paid for is paved as what it is, and nothing else is paved" {
  country = island(30, 8, peg => match peg.x {
    4 => -50
    8..=10 => 900
    20 if peg.y == 1 => 900
    else => 50
  })

  var map = Sheet(County(country, town, 17_300))
  for (x, y) in [(15, 1), (15, 5), (20, 1), (28, 6)] { map.add_farm("Farm", Peg { x, y }) }
  while map.is_busy() { map.step(0.1) }
  (paid_for, strokes) = (map.county.roads.pieces, pavings(map).map(paving => paving.stroke))
  expect map.county.farms.map(farm => farm.is_refused()) == [false, false, false, true]
  expect Set.of(paid_for.map(piece => piece.kind)) == Set.of(Kind.all)

  for piece in paid_for {
    middle = place_of(piece.from.peg).mix(place_of(piece.to.peg), 0.5)
    expect strokes.any(
      stroke => stroke.kind == piece.kind
        and distance_to_stroke(middle, stroke.from, stroke.to) < 0.001
    )
  }

  // A corner is cut by a quarter of a peg at most, and a line begins half a stride behind the town.
  for stroke in strokes {
    expect paid_for.any(piece => distance_from(piece, stroke.to) < 0.25)
      or (stroke.to - place_of(town)).length() < 0.5
  }
}
