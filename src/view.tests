import ./network { Use }
import ./pressure { Tap }

test "the closing account puts each gallon under its own heading" {
  var state = Game { ..Game.new(1), day: 43 }
  for (use, drawn) in [(Use.home, 1000), (Use.fire, 200), (Use.flush, 30), (Use.leak, 4)] {
    _ = state.network.deliver([Tap { use, street: :broad, number: 0, height: 0, gallons: drawn }])
  }

  expect ending(state) == [
    "=== After 42 days: 179 homes, $4,000, trust 50 ===",
    "Pumped      120,000 gal",
    "Stored      118,766 gal",
    "Used          1,200 gal",
    "Flushed          30 gal",
    "Leaked            4 gal",
    "",
    "The council thanks you, and advertises the job anyway.",
    "Your score is 1,295. To try this town again, use --seed 1.",
  ]
}
