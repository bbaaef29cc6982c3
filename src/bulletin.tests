import random
import ./council { Mark }
import ./fixtures { set_tower }
import ./game { Game }
import ./leaks { Leaks }
import ./pressure { Tap }

fn printed_day(edit state: Game) -> Text { lines(day.run(edit state)).join("\n") }

// Hill is built up to its crest, and the pump is off.
fn crowded_town(in_tower: Int) -> Game {
  var state = Game.new(1), rng = random.new(1)
  _ = state.town.grow(100, [:church, :hill], edit rng)
  state.usual_settings.hours = [false; 24]
  set_tower(edit state, in_tower)
  state
}

test "homes that the pressure doesn't reach don't blame the tower" {
  var state = crowded_town(in_tower: 80_000)
  text = printed_day(edit state)
  expect text.contains("Hill: 7 homes ran dry at 07:00. The pressure was too low.")
  expect not text.contains("empty")
}

test "a street that runs dry for two reasons in a day is told each, with its own hour" {
  var state = crowded_town(in_tower: 45_000)
  text = printed_day(edit state)
  expect text.contains("Hill: 12 homes ran dry at 07:00. The pressure was too low.")
  expect text.contains("Hill: 45 homes ran dry at 19:00. The tower was empty.")
  expect text.count("The pressure was too low.") == 1
}

test "homes with no main say so, even when the tower is empty" {
  var state = crowded_town(in_tower: each(80_000, 45_000))
  street = state.town.open_street(7) else panic("a street opens on day 7")
  text = printed_day(edit state)
  expect text.contains("{street.title}: 8 homes ran dry at 00:00. There's no main.")
  expect text.count("{street.title}:") == 1
}

test "each meter's reading is printed under its own name, for that day alone" {
  var state = Game.new(1)
  for _ in 0..2 {
    homes = (state.town.size() * 250).with_commas()
    state.leaks = Leaks.none_yet()
    state.leaks.spring(:tannery, 300)
    state.flushes.book(:pond, :once, state.day)
    _ = state.network.deliver([
      Tap { use: :fire, street: :broad, number: 0, height: 0, gallons: 3000 },
    ])
    expect printed_day(edit state)
      .contains("homes {homes}, fires 3,000, flushed 2,643, unaccounted for 7,200\n")
  }
}

test "a surfaced leak and a flush show in the night flow, the wages and the calls" {
  var state = Game.new(1)
  state.leaks.spring(:tannery, 1000)
  state.flushes.book(:pond, :once, 1)
  report = lines(day.run(edit state))
  expect report.has("Meters    pumped 40,000 gal, from storage 31,393")
  expect report.has("          flow at 03:00 1,179 gal/h, though the homes drew only 179")
  expect report.has("Money     sales $335, power $164, wages $140")
  expect report.has("Calls     Tannery: water is bubbling up through the road.")
  expect report.has("Trust     -1 leaks")
  expect not report.any(line => line.contains("flushing"))
}

test "a flush that can't be finished is reported, and is free if it drew nothing" {
  (in_tower, wages, line) = each(
    (1000, "wages $120", "Pond wasn't flushed, for want of water or pressure. No charge."),
    (3000, "wages $140", "There wasn't the water or the pressure to finish flushing Pond."),
  )
  var state = crowded_town(in_tower)
  state.flushes.book(:pond, :once, 1)
  report = day.run(edit state)
  expect news(report).filter(item => item.contains("flush")) == [line]
  expect accounts(report).ends_with(wages)
}

test "the gauges give the tower's lowest level and the weakest street" {
  var state = Game.new(1)

  // The tower is lowest just before the pump starts at 07:00, with 105,666 - 179 * 38 gallons.
  expect printed_day(edit state).contains("tower down to 49%, lowest pressure 29 psi on Hill\n")
}

test "a fire's story says how it ended, and why" {
  story = Fire { blaze: :kitchen, street: :pond, start: 9 }
  expect fire_story(Fire { ..story, drawn: 12_000 }) == [
    "A kitchen fire on Pond at 09:00!",
    "Its 2 hoses got 12,000 of 12,000 gal.",
    "It was put out with little harm, and the town cheers the waterworks.",
  ]
  expect fire_story(Fire { ..story, drawn: 6000, causes: [:low_pressure] })[1..] == [
    "Its 2 hoses got 6,000 of 12,000 gal.",
    "The pressure fell short.",
    "It was put out, but only after the roof fell in.",
  ]
  expect fire_story(Fire { ..story, drawn: 3000, causes: [:empty_tower] })[1..]
    == ["Its 2 hoses got 3,000 of 12,000 gal.", "The tower ran dry.", "It burned to the ground."]
}

test "stale water, new homes, a new street and trust are each told with their own figures" {
  var state = Game.new(1)
  var report = Report { ..day.run(edit state), new_homes: 3, opened: :vista }
  report.service[Int(Street.pond)] = day.Service { stale: Set.of([1, 4]), oldest: 5 * 1440 }
  report.marks = [Mark { reason: "no complaints", points: 1 }, Mark { reason: "debt", points: -3 }]
  expect lines(report).last_items(4) == [
    "Calls     Pond: 2 homes had water 5.0 days old. \"It smells of pennies.\"",
    "News      3 new homes paid $75 to be hooked up.",
    "          The first families have moved to Vista.",
    "Trust     +1 no complaints, -3 debt",
  ]
}
