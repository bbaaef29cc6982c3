import random
import ./game { Game }
import ./pressure { Tap }

fn printed_day(edit state: Game) -> Text { lines(day.run(edit state)).join("\n") }

// Hill is built up to its crest, and the pump is off.
fn crowded_town(in_tower: Int) -> Game {
  var state = Game.new(1), rng = random.new(1)
  _ = state.town.grow(100, [:church, :hill], edit rng)
  state.schedule.hours = [false; 24]
  gallons = state.network.tower.gallons - in_tower
  _ = state.network.deliver([Tap { use: :flush, street: :broad, number: 0, height: 0, gallons }])
  expect state.network.tower.gallons == in_tower
  state
}

test "homes that the pressure doesn't reach don't blame the tower" {
  var state = crowded_town(in_tower: 80_000)
  text = printed_day(edit state)
  expect text.contains("Hill: 7 homes ran dry at 07:00. The pressure was too low.")
  expect not text.contains("empty")
}

test "a street that runs dry for two reasons in a day is told each, with its own hour" {
  var state = crowded_town(in_tower: 45_000)
  text = printed_day(edit state)
  expect text.contains("Hill: 12 homes ran dry at 07:00. The pressure was too low.")
  expect text.contains("Hill: 45 homes ran dry at 19:00. The tower was empty.")
  expect text.count("The pressure was too low.") == 1
}

test "homes with no main say so, even when the tower is empty" {
  var state = crowded_town(in_tower: each(80_000, 45_000))
  street = state.town.open_street(7) else panic("a street opens on day 7")
  text = printed_day(edit state)
  expect text.contains("{street.title}: 8 homes ran dry at 00:00. There's no main.")
  expect text.count("{street.title}:") == 1
}
