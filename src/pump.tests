fn nights(fill_to: Percent) -> Schedule {
  Schedule { hours: hours_in([Span { from: 22, to: 6 }]), fill_to }
}

test "a span runs past midnight, and stops as its last hour begins" {
  hour = each(0..24)
  expect nights(100).hours[hour] == (hour >= 22 or hour < 6)
}

test "spans that touch are shown as one" {
  hours = hours_in([Span { from: 0, to: 6 }, Span { from: 22, to: 24 }, Span { from: 3, to: 5 }])
  expect spans_of(hours) == [Span { from: 22, to: 6 }]
}

test "any hours can be written as spans" (hours: [Bool; 24]) {
  expect hours_in(spans_of(hours)) == hours
}

test "the float switch stops the pump, and the bill with it" {
  var network = Network.empty()
  expect nights(7).run(edit network, :mild, 1, 0) == 1400
  expect nights(7).run(edit network, :mild, 1, 1) == 1050
  expect nights(7).run(edit network, :mild, 1, 2) == 0
  expect network.tower.gallons == 14_000
}

test "nothing is pumped in a power cut" {
  var network = Network.empty()
  expect nights(100).run(edit network, :stormy, 1, 3) == 0
  expect network.tower.gallons == 0
}

test "water is dated from the start of the hour when it's pumped" {
  var network = Network.empty()
  _ = nights(100).run(edit network, :mild, 3, 23)
  expect network.tower.pumped_at() == (2 * 24 + 23) * 60
}
