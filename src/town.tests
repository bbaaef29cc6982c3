fn new_town(seed: Int = 1) -> Town {
  var rng = random.new(seed)
  Town.new(edit rng)
}

expect Weather.all.map(sky => new_town().daily_need(sky))
  == [250, 275, 215, 337, 215].map(gallons => 179 * gallons)

expect house_height(:hill, 1) == 8500 and house_height(:hill, 45) == 10_800

test "every house wants some water in every hour" {
  expect new_town().taps(each(Weather.all), each(0..24)).size == 179
}

test "every empty street opens, and never before its feeder" (seed: u32) {
  var town = new_town(seed)
  for day in 1..30 {
    if town.open_street(day) is some(street) {
      expect street.route().all(main => town.homes_on(main) > 0)
    }
  }

  expect town.size() == 179 + 4 * first_families
}

test "the town grows only on settled streets with a main, until their lots are gone" {
  var town = new_town(), rng = random.new(1)
  expect town.grow(3, [:broad, :ferry, :depot], edit rng) == 3
  expect town.grow(100, [:broad, :ferry, :depot], edit rng) == 9
  expect town.homes_on(:broad) == 40 and town.homes_on(:ferry) == 5 and town.size() == 191
}
