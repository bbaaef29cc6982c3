import ./network { Use }
import ./pressure { Tap }

test "the closing account puts each gallon under its own heading" {
  var state = Game { ..Game.new(1), day: 43 }
  for (use, drawn) in [(Use.home, 1000), (Use.fire, 200), (Use.flush, 30), (Use.leak, 4)] {
    _ = state.network.deliver([Tap { use, street: :broad, number: 0, height: 0, gallons: drawn }])
  }

  expect ending(state) == [
    "=== After 42 days: 179 homes, $4,000, trust 50 ===",
    "Pumped      120,000 gal",
    "Stored      118,766 gal",
    "Used          1,200 gal",
    "Flushed          30 gal",
    "Leaked            4 gal",
    "",
    "The council thanks you, and advertises the job anyway.",
    "Your score is 1,295. To try this town again, use --seed 1.",
  ]
}

test "the status gives the tower, two days' weather, the plan and the next street" {
  var state = Game { ..Game.new(7), day: 6 }
  state.usual_settings.hours = [true; 24]
  expect status(state) == [
    "--- Before day 6 of 42: 179 homes, $4,000, trust 50 ---",
    "Tower     [##########..........] 52%, 105,666 gal, 6.0 days old",
    "Forecast  stormy, with no power from 00:00 to 10:00",
    "Then      mild",
    "Power     22-6 $12, 6-10 $40, 10-16 $40, 16-22 $60 for each hour pumped",
    "Pump      0-24, filling to 100%",
    "          That's up to 112,000 gal, and homes will want 38,485.",
    "To do     Orchard will need a main by day 7.",
  ]

  day_before = status(Game { ..state, day: 5 })
  expect day_before[3] == "Then      stormy, with no power from 00:00 to 10:00"
  expect day_before[6].contains("up to 192,000 gal")
}

test "a street that has opened without a main is listed, and so is the next" {
  var state = Game { ..Game.new(7), day: 7 }
  _ = state.town.open_street(7)
  expect reminders(state)
    == ["Orchard has families, and no main.", "Depot will need a main by day 14."]
}

test prices {
  :mild   => "22-6 $14, 6-10 $36, 10-16 $28, 16-22 $60 for each hour pumped"
  :sunny  => "22-6 $18, 6-10 $36, 10-16 $6, 16-22 $60 for each hour pumped"
  :rainy  => "22-6 $12, 6-10 $40, 10-16 $40, 16-22 $60 for each hour pumped"
  :hot    => "22-6 $20, 6-10 $44, 10-16 $52, 16-22 $110 for each hour pumped"
  :stormy => "22-6 $12, 6-10 $40, 10-16 $40, 16-22 $60 for each hour pumped"
}
