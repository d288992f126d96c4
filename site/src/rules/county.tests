import ./islands { island, town }

fn plain(budget: Size) -> County { County(island(16, 8, _ => 50), town, budget) }

fn settle(edit shire: County, x: Int, y: Int) {
  shire.add_farm("Farm", Peg { x, y })
  answer_every_farm(edit shire)
}

fn missing(farm: Farm) -> Int? {
  if farm.answer is :short(_, crowns) { crowns } else { none }
}

test "a road can be bought with the very last crown" {
  var shire = plain(200)
  settle(edit shire, 11, 1)
  expect shire.farms[0].paid() == 200 and shire.funds() == 0 and shire.roads.pieces.size == 10
}

test "a farm that's too dear is told what's missing, and gets its road once that's granted" {
  var shire = plain(150)
  settle(edit shire, 11, 1)
  expect missing(shire.farms[0]) == 50 and shire.spent == 0
  shire.grant(49)
  answer_every_farm(edit shire)
  expect missing(shire.farms[0]) == 1
  shire.grant(1)
  answer_every_farm(edit shire)
  expect shire.farms[0].paid() == 200
}

test "what's missing is worked out again after money goes to another farm" {
  var shire = plain(150)
  settle(edit shire, 11, 1)
  settle(edit shire, 1, 5)
  expect shire.spent == 80 and missing(shire.farms[0]) == 130
}

test "farms are answered as they came, and a new one goes before any that were refused" {
  var shire = plain(100), answered = List<Int>()
  for x in [15, 13] { settle(edit shire, x, 1) }
  shire.grant(10)
  for y in [4, 2] { shire.add_farm("Farm", Peg { x: 1, y }) }
  while shire.next_farm() is not none {
    if shire.work(7, 100) is some(k) { answered.push(k) }
  }

  expect answered == [2, 3, 0, 1]
}

test "a survey that's given the least that it can be, time after time, comes to the same answers" {
  var slow = County(island(7, 3, _ => 50), town, 70)
  for x in [5, 40, 3] { slow.add_farm("Farm", Peg { x, y: 1 }) }
  var quick = copy slow
  answer_every_farm(edit quick)
  while slow.next_farm() is not none { _ = slow.work(1, 1) }
  expect slow.farms == quick.farms
  expect missing(slow.farms[0]) == 10 and slow.farms[1].answer == :cut_off and slow.spent == 40
}

test "a farm that's cut off is served once it's raised from the lake" {
  var shire = County(island(8, 4, peg => if peg.x == 7 { -10 } else { 50 }), town, 1000)
  settle(edit shire, 7, 1)
  expect shire.farms[0].answer == :cut_off
  shire.reshape(island(10, 4, _ => 50))
  answer_every_farm(edit shire)
  expect shire.farms[0].paid() == 120
}

test "a farm on a high bank beyond a river isn't sold a spiral across the water" {
  (heights, depth) = ([10, 10, 10, 10, -100, -100, 400, 400], each(1, 6))
  var shire = County(island(8, depth, peg => heights[peg.x]), Peg { x: 0, y: 0 }, 50_000)
  settle(edit shire, 7, 0)
  expect shire.farms[0].answer == :cut_off
}

test "a ridge that's raised during a survey is paid for" {
  var shire = plain(1000)
  shire.add_farm("Farm", Peg { x: 11, y: 1 })
  expect shire.work(150, 100_000) is none
  shire.reshape(island(16, 8, peg => if peg.x == 2 { 900 } else { 50 }))
  answer_every_farm(edit shire)
  expect shire.spent == 40 * 6 + 8 * 20
}

test "the same farms cost more in one order than in another" {
  var near_first = plain(1000), far_first = plain(1000)
  settle(edit near_first, 5, 5)
  settle(edit near_first, 15, 1)
  settle(edit far_first, 15, 1)
  settle(edit far_first, 5, 5)
  expect near_first.spent != far_first.spent
}

type Place = Int where 0 <= it < 36
type Event = farm(Place) | grant(u8) | hill(Place, u8) | work(u8) | finish

fn peg_at(place: Place) -> Peg { Peg { x: place % 6, y: place / 6 } }

test "whatever happens, and in whatever order, every farm gets an answer" (events: [Event; 10]) {
  set_time_limit(120s)
  var shire = County(island(6, 6, _ => 50), town, 150)
  for event in events {
    match event {
      :farm(place) => shire.add_farm("Farm", peg_at(place))
      :grant(crowns) => shire.grant(crowns)
      :hill(place, height) =>
        shire.reshape(island(6, 6, peg => Int(height) - peg.squared_distance(peg_at(place)) * 8))
      :work(crowns) => _ = shire.work(crowns, 100)
      :finish => answer_every_farm(edit shire)
    }
  }

  answer_every_farm(edit shire)
  expect shire.farms.all(farm => farm.is_refused() or farm.paid() is not none)
  expect shire.spent == shire.farms.sum(farm => farm.paid() else 0)
}

fn restored(budget: Size, answered: Size, bought: [Purchase]) -> County {
  sites = [(11, 1), (1, 5), (5, 1)].map(((x, y)) => (Text("Farm"), Peg { x, y }))
  County.restored(island(16, 8, _ => 50), town, budget, sites, answered, bought)
}

fn purchase_for(shire: County, farm: Size) -> Purchase {
  :served(road) = shire.farms[farm].answer else panic("it has no road")
  Purchase { farm, route: road }
}

// The last farm is on the first one's road, and costs nothing.
test "a county is restored from its purchases, unless they don't add up" {
  var shire = plain(280)
  for (x, y) in [(11, 1), (1, 5), (5, 1)] { settle(edit shire, x, y) }
  (far, south, on_the_way) =
    (purchase_for(shire, 0), purchase_for(shire, 1), purchase_for(shire, 2))
  again = restored(280, 3, [far, south, on_the_way])
  expect again.roads == shire.roads and again.farms == shire.farms and again.spent == 280

  expect restored(279, 3, [far, south]) fails Breach.overspent
  expect restored(999, 3, [far, far]) fails Breach.spare_road
  expect restored(999, 1, [south]) fails Breach.spare_road
  expect restored(999, 3, [Purchase { ..far, farm: 3 }]) fails Breach.spare_road
  expect restored(999, 3, [on_the_way, far]) fails Breach.flawed_road(2, :joined_to_nothing)
  expect restored(999, 3, [Purchase { ..far, farm: 1 }]) fails Breach.flawed_road(
    1,
    :ends_elsewhere,
  )
}

test "in a restored county, a new farm still goes before one that was refused" {
  var shire = restored(200, 1, [])
  answer_every_farm(edit shire)
  expect shire.farms.map(farm => farm.paid()) == [none, some(80), some(80)]
}
