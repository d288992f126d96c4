test "settlers keep to dry land, and away from each other" {
  seed = each(1, 2, 3)
  country = mountains.new_country(seed)
  var shire = County(country.land, country.town, 0)
  for _ in 0..12 {
    site = settlers_choice(shire, seed) else panic("there's room for a dozen")
    expect country.land.is_dry(site)
    expect shire.farms.all(farm => farm.peg.squared_distance(site) >= 13 * 13)
    shire.add_farm("Farm", site)
  }
}

expect not has_room_for_fields(Land.shaped_by(peg => 3000 - (peg.x - 20).abs() * 150), Peg {
  x: 20,
  y: 20,
})
