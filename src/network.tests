// Broad and Market hold water from minute 0, and the tower from minute 60.
fn two_mains() -> Network {
  var network = Network.empty()
  _ = network.pump(1468 + 913, tower.capacity, 0)
  network.lay(:broad, :six)
  network.lay(:market, :four)
  _ = network.pump(50_000, tower.capacity, 60)
  network
}

test "fresh water reaches a street only after all that was in its route" {
  var network = two_mains()
  expect network.draw(:market, 2400, :home)
    == [Slug { gallons: 2381, pumped_at: 0 }, Slug { gallons: 19, pumped_at: 60 }]
  expect network.meters == Meters { pumped: 52_381, homes: 2400 }
  expect network.tower.gallons == 47_600
}

test "a dead end stays old while the street above it draws" {
  var network = two_mains()
  _ = network.draw(:broad, 5000, :home)
  expect network.water(:broad) == [Slug { gallons: 1468, pumped_at: 60 }]
  expect network.water(:market) == [Slug { gallons: 913, pumped_at: 0 }]
}

test "a new main is filled through its feeder, and the old one's water is flushed" {
  var network = two_mains()
  network.lay(:market, :six)
  expect network.water(:market)
    == [Slug { gallons: 1468, pumped_at: 0 }, Slug { gallons: 588, pumped_at: 60 }]
  expect network.meters.flushed == 913
}

test "a main needs a feeder, and water to fill it" {
  var network = Network.empty()
  expect network.lay(:market, :four) fails :no_feeder(:broad)
  expect network.lay(:broad, :six) fails :too_little_water(1468)
}

test "only the taps that the pressure reaches draw water, each on its own meter" {
  var network = two_mains()
  low = Tap { use: :home, street: :market, number: 1, height: 4000, gallons: 30 }
  high = Tap { ..low, number: 2, height: 15_000 }
  leak = Tap { ..high, use: :leak, gallons: 7 }
  expect network.deliver([low, high, leak])
    == [Delivery { tap: low, pumped_at: 0 }, Delivery { tap: leak, pumped_at: 0 }]
  expect network.meters == Meters { pumped: 52_381, homes: 30, leaked: 7 }
}

test "a full tower lifts water to 190 feet, and no higher" {
  var network = two_mains()
  _ = network.pump(200_000, tower.capacity, 60)

  // A trickle loses a hundredth of a foot, and 20 psi is 46.2 feet.
  highest = Tap { use: :home, street: :broad, number: 1, height: 19_000 - 1 - 4620, gallons: 1 }
  expect network.deliver([Tap { ..highest, height: highest.height + 1 }]) == []
  expect network.deliver([highest]).size == 1
}

test "a delivery is as old as its oldest gallon" {
  var network = two_mains()
  tap = Tap { use: :home, street: :broad, number: 1, height: 0, gallons: 1467 }
  expect network.deliver([tap, tap, tap]).map(delivery => delivery.pumped_at) == [0, 0, 60]
}

test "the tower's drain moves no main's water, and what's left keeps its age" {
  var network = two_mains()
  network.drain_tower(20_000)
  expect network.tower.gallons == 30_000 and network.tower.pumped_at() == 60
  expect network.meters == Meters { pumped: 52_381, flushed: 20_000 }
  expect network.mains == two_mains().mains
}
