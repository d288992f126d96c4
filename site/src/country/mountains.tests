import ../rules/survey { Survey }

test "a new country has a lake, mountains, and a town on low dry ground" {
  country = new_country(each(1, 2, 77, 999_999))
  heights = country.land.heights
  expect 200 < heights.count(height => height < 0) < 2000
  expect heights.count(height => height > 1200) > 1000
  expect 0 <= country.land.height(country.town) < 200
}

expect new_country(1).land != new_country(2).land

// A claim about the cheapest route would still hold if the rules allowed too few pieces to get
// there.
test "every dry peg in a new country has a price, right up to its summits and its corners" {
  set_time_limit(120s)
  country = new_country(each(1, 3))
  var search = Survey(country)
  pegs = List.filled_by(peg_count, k => Peg.numbered(k))
  lake = pegs.first_where(peg => not country.land.is_dry(peg)) else panic("there's no lake")
  while not search.is_exhausted() { search.spread_toward(lake, 10_000, 1_000_000) }
  expect pegs.all(peg => (search.best_stop_at(peg) is not none) == country.land.is_dry(peg))
}
