test "a new country has a lake, mountains, and a town on low dry ground" {
  country = new_country(each(1, 2, 77, 999_999))
  heights = country.land.heights
  expect 200 < heights.count(height => height < 0) < 2000
  expect heights.count(height => height > 1200) > 1000
  expect 0 <= country.land.height(country.town) < 200
}

expect new_country(1).land != new_country(2).land
