// Helpers that work out where the page's roads should be, so that a test knows where to look.
import shading { Vec2 }
import ../rules/county { County, answer_every_farm }
import ../rules/pieces { Kind, Piece }
import ../world/places { place_of, stride_of }
import ../world/saved_map { SavedMap }
import ../world/world { World }

// The county as it will be once farms at these places have had their answers.
pub fn county_with(farms: [Vec2]) -> County {
  var scene = World(1)
  for place in farms { scene.place_farm(place) }
  var shire = scene.map.county
  answer_every_farm(edit shire)
  shire
}

pub fn middle_of(piece: Piece) -> Vec2 { place_of(piece.from.peg).mix(place_of(piece.to.peg), 0.5) }

pub fn beside(piece: Piece, distance: F32) -> Vec2 {
  middle_of(piece) + stride_of(piece.to.heading).normalize_or_zero().perpendicular() * distance
}

pub fn longest(shire: County, kind: Kind) -> Piece {
  shire.roads.pieces.filter(piece => piece.kind == kind).max_by(piece => piece.meters())
    else panic("there's no {kind.name}")
}

// The place on one county's roads that's farthest from all of the other's.
pub fn road_only_in(shire: County, other: County) -> Vec2 {
  shire.roads.pieces.map(middle_of).max_by(place => {
    other.roads.pieces
        .map(piece => (middle_of(piece) - place).length_squared().to_int_clamped())
        .min()
      else 0
  }) else panic("there are no roads")
}

// The map that those farms make, as the browser would keep it. Surveying is far slower in a test's
// browser than it is here.
pub fn saved_map_with(farms: [Vec2]) -> SavedMap {
  var scene = World(1)
  for place in farms { scene.place_farm(place) }
  while scene.is_busy() { scene.step(1) }
  SavedMap.of(scene, false)
}
