// The county has one budget, and buys each farm its road in turn.
import ./farms { Farm, are_kept }
import ./grid { Peg }
import ./inspection { Flaw, flaw_in }
import ./land { Land }
import ./network { Network }
import ./route { Route, price_of }
import ./survey { Survey }

pub type County {
  pub readonly roads: Network,
  pub readonly budget: Int,
  pub readonly spent: Int = 0,
  pub readonly farms: List<Farm> = [],
  pub readonly survey: Survey? = none,
}
  // Money spent is the sum of the pieces built, and the county is never in debt.
  claim @spent == price_of(@roads.pieces) and @spent <= @budget
  // It all went on the farms' roads.
  claim @spent == @farms.sum(farm => farm.cost())
  claim every farm in @farms { farm.is_told_the_truth(@roads, @budget - @spent) }
  claim if @survey is some(under_way) { under_way.network == @roads }
  // No farm gets its first answer before one that came earlier.
  claim every later, farm in @farms {
    farm.answer is :waiting or every earlier in 0..later { @farms[earlier].answer is not :waiting }
  }
  claim every method { @follows(old self) }
  claim every method except [add_farm] { @farms.size == old @farms.size }
  claim every method except [grant] { @budget == old @budget }
  claim every method except [reshape] { @roads.land == old @roads.land }
  claim every pub method except [work] { @roads.pieces == old @roads.pieces }

// The town, the roads and the farms are permanent, and so is the ground under the town and roads.
pub spec fn County.follows(self, earlier: County) -> Bool {
  @roads.town == earlier.roads.town
    and earlier.roads.pieces.is_prefix_of(@roads.pieces)
    and are_kept(earlier.farms, @farms)
    and every peg: Peg {
      if earlier.roads.stands_on(peg) { @roads.land.height(peg) == earlier.roads.land.height(peg) }
    }
}

pub fn County.new(take country: Land, town: Peg, budget: Size) -> County {
  claim result.roads.land == country and result.roads.town == town and result.budget == budget
  claim result.roads.pieces.is_empty() and result.farms.is_empty()

  County { roads: Network(country, town), budget }
}

// `farm` is a position in the county's list.
pub data Purchase { farm: Size, route: Route }

pub type Breach = flawed_road(farm: Size, flaw: Flaw) | spare_road | overspent

// The county that made these purchases, in this order. The first `answered` of its farms have had
// an answer, so those of them that have no road are surveyed after any that are new.
pub fn County.restored(
  take country: Land,
  town: Peg,
  budget: Size,
  sites: [(Text, Peg)],
  answered: Size,
  bought: [Purchase],
) -> County {
  proved require answered <= sites.size
  proved require every purchase in bought { purchase.route.pieces.size <= 1_000_000 }
  claim never panics
  claim if succeeds {
    result.roads.land == old country
      and result.roads.town == town
      and result.budget == budget
      and result.sites() == sites
      and result.has_answered(answered)
      and result.has_bought(bought)
      and every piece in result.roads.pieces { route.fits(result.roads.land, piece) }
  }

  farms = List.filled_by(sites.size, k => Farm {
    name: sites[k].0,
    peg: sites[k].1,
    answer: if k < answered { :reopened } else { :waiting },
  })

  var shire = County { roads: Network(country, town), budget, farms }
  for done, purchase in bought {
    invariant shire.roads.land == old country and shire.roads.town == town
    invariant shire.budget == budget and shire.sites() == sites
    invariant shire.has_answered(answered) and shire.has_bought(bought[..done])
    invariant every piece in shire.roads.pieces { route.fits(shire.roads.land, piece) }

    Purchase { farm: k, route: road } = purchase
    if shire.farms.get(k)?.answer != :reopened { fail Breach.spare_road }
    if flaw_in(road, shire.roads, shire.farms[k].peg) is some(flaw) {
      fail Breach.flawed_road(k, flaw)
    }

    if road.price() > shire.funds() { fail Breach.overspent }
    shire.buy(k, road)
  }

  shire
}

pub spec fn County.has_answered(self, count: Int) -> Bool {
  every k, farm in @farms { (farm.answer is :waiting) == (k >= count) }
}

// These are all of its roads, in the order that they were built, and each is for a different farm.
pub spec fn County.has_bought(self, bought: [Purchase]) -> Bool {
  @roads.pieces == bought.flat_map(purchase => purchase.route.pieces)
    and (every later, purchase in bought {
      @farms.get(purchase.farm)?.answer == :served(purchase.route)
        and route.is_drivable(purchase.route.pieces)
        and every earlier in 0..later { bought[earlier].farm != purchase.farm }
    })
    and every k, farm in @farms {
      if farm.answer is :served(_) {
        any purchase in bought { purchase.farm == k }
      }
    }
}

pub spec fn County.sites(self) -> List<(Text, Peg)> { @farms.map(farm => farm.site()) }

pub spec fn County.is_unsurveyed(self) -> Bool {
  @roads.pieces.is_empty() and every farm in @farms { farm.answer is :waiting }
}

pub fn County.funds(self) -> Int { @budget - @spent }

// How many farms have had their first answer.
pub fn County.farms_answered(self) -> Size {
  claim result <= @farms.size and @has_answered(result)

  @farms.find_where(farm => farm.answer is :waiting) else @farms.size
}

pub fn County.add_farm(edit self, name: Str, peg: Peg) {
  claim @farms == old @farms + [Farm { name, peg, answer: :waiting }]

  @farms.push(Farm { name, peg })
}

pub fn County.grant(edit self, crowns: Size) {
  claim @budget == old @budget + crowns
  claim @farms == (old @farms).map(farm => farm.reconsidered())

  reopen(edit @farms)
  @budget += crowns
}

pub fn County.reshape(edit self, take wanted: Land) {
  claim @farms == (old @farms).map(farm => farm.reconsidered())

  reopen(edit @farms)
  @survey = none
  @roads.reshape(wanted)
}

// The farm that the survey is for. New farms go before those that have been refused once.
pub fn County.next_farm(self) -> Size? {
  claim (result is none) == every farm in @farms { farm.is_answered() }
  claim if result is some(k) { k < @farms.size and not @farms[k].is_answered() }
  claim if result is some(k) and @farms.get(k)?.answer != :waiting {
    every other, farm in @farms {
      farm.answer != :waiting and (other >= k or farm.is_answered())
    }
  }

  @farms.find_where(farm => farm.answer is :waiting)
    else @farms.find_where(farm => farm.answer is :reopened)
}

// These are compared from the left, and none can fall for ever. Buying a road reopens other farms,
// but leaves fewer to be served.
pub spec fn County.work_left(self) -> (Int, Int, Int, Int) {
  (
    @farms.count(farm => farm.answer is not :served(_)),
    @farms.count(farm => not farm.is_answered()),
    Int(@survey is none),
    if @survey is some(under_way) { under_way.crowns_to_go() } else { 0 },
  )
}

// Surveys for the next farm, until that has gone so many crowns further or has looked at so many
// stations. If that settles the matter, this returns the farm's position in the list.
pub fn County.work(edit self, crowns: Size, stations: Size) -> Size? {
  // Only the farm whose turn it is gets an answer.
  claim if result is some(k) {
    k == old @next_farm() and @farms.get(k) is some(farm) and farm.is_answered()
  }

  claim every k, farm in old @farms {
    result == k
      or @farms.get(k) == farm
      or (result is not none and @farms.get(k) == farm.reconsidered())
  }

  // The only roads that are built are the cheapest that the farm could have had.
  claim if result is some(k) and @farms.get(k) is some(farm) and farm.answer is :served(road) {
    (old @roads).is_cheapest(farm.peg, road) and @roads.pieces == old @roads.pieces + road.pieces
  } else {
    @roads == old @roads
  }

  // Each call gets somewhere, however little it's allowed to do.
  claim terminates
  claim never panics
  claim if crowns > 0 and stations > 0 and old @next_farm() is not none {
    @work_left() < old @work_left()
  }

  under_way = @survey.take()
  k = try @next_farm()
  var search = under_way else Survey(@roads)
  search.spread_toward(@farms[k].peg, crowns, stations)
  found = search.route_to(@farms[k].peg)
  is_exhausted = search.is_exhausted()
  @survey = search

  // The survey is of the roads as they are now. Saying so here keeps the proof quick.
  prove if found is some(line) { @roads.is_cheapest(@farms[k].peg, line) }
  match found {
    some(road) if road.price() <= @funds() => @buy(k, road)
    some(line) => @farms[k].answer = :short(line, line.price() - @funds())
    none if is_exhausted => @farms[k].answer = :cut_off
    none => return none
  }

  k
}

// Every survey ends, and every farm gets its answer. The page makes the same calls, one a frame.
pub fn answer_every_farm(edit shire: County) {
  claim terminates
  claim shire.follows(old shire) and every farm in shire.farms { farm.is_answered() }

  while shire.next_farm() is not none {
    decreases (shire.work_left().0, shire.work_left().1, shire.work_left().2, shire.work_left().3)

    _ = shire.work(500, 100_000)
  }
}

fn County.buy(edit self, k: Size, road: Route) {
  proved require k < @farms.size and @roads.could_have_served(@farms[k].peg, road)
  proved require price_of(road.pieces) <= @budget - @spent
  proved require not @farms[k].is_answered()
  proved require every earlier in 0..k { @farms[earlier].answer is not :waiting }
  claim @roads.pieces == old @roads.pieces + road.pieces
  claim every at, farm in old @farms {
    @farms.get(at)
      == if at == k { Farm { ..farm, answer: :served(road) } } else { farm.reconsidered() }
  }

  // This is why the work that's left falls, though other farms are reopened.
  claim @work_left().0 < old @work_left().0

  reopen(edit @farms)
  @survey = none
  @roads.build(road)
  @spent += road.price()
  @farms[k].answer = :served(road)
}

fn reopen(edit all: List<Farm>) {
  claim all == (old all).map(farm => farm.reconsidered())
  claim all.sum(farm => farm.cost()) == (old all).sum(farm => farm.cost())

  for edit farm in all {
    if farm.is_refused() { farm.answer = :reopened }
  }
}
