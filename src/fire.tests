import ./flow { flow_of }

test "a fire is judged by how much of its water it got" {
  outcomes = [48_000, 45_000, 24_000, 21_000].map(
    drawn => Fire { blaze: :house, street: :hill, start: 3, drawn }.outcome()
  )
  expect outcomes == [:saved, :damaged, :damaged, :lost]
}

test "a fire is where people live, and has all its hours before midnight" (seed: u32) {
  var rng = random.new(seed)
  homes = Town.new(edit rng)
  for day in 1..40 {
    fire = on_day(day, homes, edit rng) else continue
    expect homes.homes_on(fire.street) > 0
    expect List.filled_by(24, hour => fire.taps(hour).size * hose_gallons).sum() == fire.needed()
  }
}

test "about one day in six has a fire, and day 15 can have the largest" {
  var rng = random.new(1), blazes = List<Blaze>()
  homes = Town.new(edit rng)
  for _ in 0..6000 {
    if on_day(15, homes, edit rng) is some(fire) { blazes.push(fire.blaze) }
  }

  expect 910 < blazes.size < 1090 and blazes.has(:row)
}

test "a fire blames the tower only if a hose went without, and the tower couldn't feed it" {
  var fire = Fire { blaze: :kitchen, street: :broad, start: 3 }
  fire.note(3, flow_of(hoses(:broad, 2), left: 0))
  fire.note(5, flow_of([], left: 0))
  expect fire.causes == []

  fire.note(4, flow_of(hoses(:broad, 1), left: 2999))
  expect fire.causes == [:empty_tower]

  fire.note(4, flow_of(hoses(:broad, 1), left: 3000))
  expect fire.causes == [:empty_tower, :low_pressure]
}
