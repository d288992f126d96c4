import ./county { County, answer_every_farm }
import ./islands { island, town }
import ./pieces { Kind }
import ./stations { Station }

// There's a river, a ridge and then a pillar, so the road to the pillar has every kind of piece.
fn ground(peg: Peg) -> Int {
  match peg.x {
    4 => -50
    8..=10 => 900
    20 if peg.y == 1 => 900
    else => 50
  }
}

const pillar = Peg { x: 20, y: 1 }

fn road_to_the_pillar() -> Route {
  var shire = County(island(24, 5, ground), town, 50_000)
  shire.add_farm("Top", pillar)
  answer_every_farm(edit shire)
  :served(road) = shire.farms[0].answer else panic("there's money enough")
  road
}

fn flaw_on(road: Route, height_at: fn(Peg) -> Int) -> Flaw? {
  flaw_in(road, Network(island(24, 5, height_at), town), pillar)
}

fn position_of(kind: Kind, road: Route) -> Size {
  road.pieces.find_last_where(piece => piece.kind == kind) else panic("there's no {kind.name}")
}

test "a road that was bought passes, and only a spiral's price is looked at" {
  var road = road_to_the_pillar()
  expect flaw_on(road, ground) is none
  kind = each(Kind.all)
  road.pieces[position_of(kind, road)].price -= 1
  expect flaw_on(road, ground) == if kind == :spiral { some(Flaw.not_on_offer) } else { none }
}

test "a road is refused if the ground under it is too steep or wet, or a tunnel has no cover" {
  road = road_to_the_pillar()
  spot = road.pieces[position_of(:road, road)].to.peg
  expect flaw_on(road, peg => if peg == spot { 100 } else { ground(peg) }) == :too_steep
  expect flaw_on(road, peg => if peg == spot { -1 } else { ground(peg) }) == :in_the_water
  expect flaw_on(road, peg => if peg.x == 9 { 79 } else { ground(peg) }) == :not_on_offer
}

test "a road is refused if any piece of it is left out" {
  whole = road_to_the_pillar()
  for k in 0..whole.pieces.size {
    road = Route { ..whole, pieces: whole.pieces[..k] + whole.pieces[k + 1..] }
    expect flaw_on(road, ground)
      == if k == road.pieces.size { Flaw.ends_elsewhere } else { :joined_to_nothing }
  }

  expect flaw_on(Route { start: whole.pieces[1].from, pieces: whole.pieces[1..] }, ground)
    == :joined_to_nothing
}

test "a road can't turn a right angle, or call a bridge a road" {
  start = Station { peg: town, heading: 0, level: 0 }
  to = Station { peg: Peg { x: 1, y: 2 }, heading: 4, level: 0 }
  corner = Piece { from: start, to, kind: :road, strides: 1, price: 20 }
  expect flaw_on(Route { start, pieces: [corner] }, ground) == :turns_too_tightly

  var road = road_to_the_pillar()
  road.pieces[position_of(:bridge, road)].kind = :road
  expect flaw_on(road, ground) == :in_the_water
}
