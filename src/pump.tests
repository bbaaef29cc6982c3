fn nights(fill_to: Percent) -> Settings {
  Settings { hours: hours_in([Span { from: 22, to: 6 }]), fill_to }
}

test "a span runs past midnight, and stops as its last hour begins" {
  hour = each(0..24)
  expect nights(100).hours[hour] == (hour >= 22 or hour < 6)
}

test "spans that touch are shown as one" {
  hours = hours_in([Span { from: 0, to: 6 }, Span { from: 22, to: 24 }, Span { from: 3, to: 5 }])
  expect spans_of(hours) == [Span { from: 22, to: 6 }]
}

test "any hours can be written as spans" (hours: [Bool; 24]) {
  expect hours_in(spans_of(hours)) == hours
}

test "the float switch stops the pump, and the bill with it" {
  var network = Network.empty()
  expect nights(7).run(edit network, :mild, 1, 0).cents == 1400
  expect nights(7).run(edit network, :mild, 1, 1).cents == 1050
  expect nights(7).run(edit network, :mild, 1, 2).cents == 0
  expect network.tower.gallons == 14_000
}

test "nothing is pumped in a power cut" {
  var network = Network.empty()
  settings = Settings { ..nights(100), reserve: each(0, 50) }
  expect settings.run(edit network, :stormy, 1, 3) == Bill {}
  expect network.tower.gallons == 0
}

test "water is dated from the start of the hour when it's pumped" {
  var network = Network.empty()
  _ = nights(100).run(edit network, :mild, 3, 23)
  expect network.tower.pumped_at() == (2 * 24 + 23) * 60
}

// An hour's gallons and cents, and then the reserve's share of each.
fn hour_from(
  in_tower: Int,
  fill_to: Percent,
  reserve: Percent,
  hour: Hour,
) -> (Int, Int, Int, Int) {
  var network = Network.empty()
  _ = network.pump(in_tower, in_tower, 0)
  bill = Settings { ..nights(fill_to), reserve }.run(edit network, :mild, 1, hour)
  (network.tower.gallons - in_tower, bill.cents, bill.top_up.gallons, bill.top_up.cents)
}

test "outside my hours, the pump aims for the reserve alone" {
  expect hour_from(0, fill_to: 100, reserve: 10, hour: 16) == (8000, 6000, 8000, 6000)
  expect hour_from(19_000, fill_to: 100, reserve: 10, hour: 16) == (1000, 750, 1000, 750)
  expect hour_from(20_000, fill_to: 100, reserve: 10, hour: 16) == (0, 0, 0, 0)
}

test "in my hours, the reserve answers only for what the fill level didn't ask" {
  expect hour_from(0, fill_to: 10, reserve: 50, hour: 0) == (8000, 1400, 0, 0)
  expect hour_from(19_000, fill_to: 11, reserve: 10, hour: 0) == (3000, 525, 0, 0)
  expect hour_from(19_000, fill_to: 10, reserve: 11, hour: 0) == (3000, 525, 2000, 350)

  // The first 3 gallons alone would have been billed as nothing.
  expect hour_from(19_997, fill_to: 10, reserve: 50, hour: 0) == (8000, 1400, 7997, 1400)
}
