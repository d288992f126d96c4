import ../rules/county { County }
import ../rules/grid { Peg }
import ../rules/islands { island, town }
import ../rules/pieces { Kind, Piece }
import ../world/drafts { flat_map_with, hook, straight }
import ../world/places { place_of, stride_of }

fn distance_from(piece: Piece, place: Vec2) -> F32 {
  distance_to_segment(place, place_of(piece.from.peg), place_of(piece.to.peg))
}

// There's a river, a ridge and then a pillar, and the last farm is too dear.
test "every piece that was paid for is paved as what it is, and nothing else is paved" {
  country = island(30, 8, peg => match peg.x {
    4 => -50
    8..=10 => 900
    20 if peg.y == 1 => 900
    else => 50
  })

  var map = Sheet(County(country, town, 17_300))
  for (x, y) in [(15, 1), (15, 5), (20, 1), (28, 6)] { map.add_farm("Farm", Peg { x, y }) }
  while map.is_busy() { map.step(0.1) }
  (paid_for, segments) =
    (map.county.roads.pieces, layout_of(map).pavings.map(paving => paving.segment))
  expect map.county.farms.map(farm => farm.is_refused()) == [false, false, false, true]
  expect Set.of(paid_for.map(piece => piece.kind)) == Set.of(Kind.all)

  for piece in paid_for {
    middle = place_of(piece.from.peg).mix(place_of(piece.to.peg), 0.5)
    expect segments.any(
      segment => segment.kind == piece.kind
        and distance_to_segment(middle, segment.from, segment.to) < 0.001
    )
  }

  // A corner is cut by a quarter of a peg at most, and a line begins half a stride behind the town.
  for segment in segments {
    expect paid_for.any(piece => distance_from(piece, segment.to) < 0.25)
      or (segment.to - place_of(town)).length() < 0.5
  }
}

// A canvas has from 2 pixels to a peg, on a phone, to 64 on a fine screen at the closest zoom.
test "a spiral is paved from end to end, and its rim has no gaps, on any heading and at any zoom" {
  (ahead, pixel_size) = (stride_of(each(0..16)), F32(1) / each(2, 8, 64))
  segment = Segment { from: -ahead, to: ahead, start: 0, kind: :spiral, level: 0, piece: 0 }
  paving = Paving { segment, color: stone, half_width: 0.17 }
  center = segment.direction().perpendicular() * 1.25
  for k in 0..=60 {
    expect paving.surface(segment.from.mix(segment.to, F32(k) / 60), pixel_size).a > 0.8
    around = shading.direction(F32(k) / 9.5)
    expect paving.edges(center + around * 1.55, pixel_size).a > 0.9
  }

  // The paint ends before the quads that it's drawn on do.
  expect paving.edges(center / 1.25 * 3.8, pixel_size).a == 0
  expect paving.surface(center / 1.25 * 3, pixel_size).a == 0

  // Where a tunnel's portal would be, there's at most the tower's shadow.
  expect paving.edges(segment.from - center * 0.36, 1.0 / 64.0).a <= 0.5
}

test "where level roads cross, the later one's edges are unbroken, and at a fork neither's are" {
  map = flat_map_with([hook(0), straight(0)])
  layout = layout_of(map)

  // This is a little to the side of the later road, and on the earlier one.
  expect paving_at(layout, vec2(10, 10.23)) < 0.01 and paving_at(layout, vec2(10, 10.5)) > 0.99
  expect paving_at(layout, vec2(10.23, 10)) > 0.99
  expect paving_at(layout, vec2(5.3, 10.23)) > 0.99
}

fn paving_at(layout: Layout, at: Vec2) -> F32 {
  layout.pavings
      .map(paving => {
        room = paving.room_at(at, layout.pavings, layout.covers, 0.02)
        paving.surface(at, 0.02).a * coverage(-room, 0.02)
      })
      .max()
    else 0
}
