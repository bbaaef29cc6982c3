// Fires: why hoses go without, what a reserve does for them, and the hoses that the map promises.
import ../game { Game }
import ../session { answer }
import ./player { figures, left_alone_until, say, say_all }

// Runs a day, and returns what's said of its fire.
fn fire_story(take state: Game) -> Text {
  (_, some(rest)) = say(edit state, "next").cut_text("FIRE") else panic("the day has a fire")
  rest.cut_text("Calls").0
}

test "a fire that's short of water says why" {
  var state = Game { ..Game.new(938_239_236), day: 5 }
  expect say(edit state, "next")
    .contains("Its 4 hoses got 12,000 of 48,000 gal.\n          The pressure fell short.\n")
}

test "a fire on a street with no main says so" {
  story = fire_story(left_alone_until(7, seed: 69, orders: ["pump 22-6"]))
  expect story.contains("A house fire on Orchard at 05:00!")
  expect story.contains("There's no main.") and not story.contains("pressure")
}

test "a fire that's short of pressure says so, even if the tower runs dry later" {
  // Church's main feeds one hose of the four, for three hours, and then the tower is empty.
  story = fire_story(left_alone_until(5, seed: 1090, orders: ["pump 0-3"]))
  expect story.contains("Its 4 hoses got 9,000 of 48,000 gal.")
  expect story.contains("The pressure fell short. The tower ran dry.")
}

test "a flush that drains the tower isn't why a hose went without" {
  var state = Game.new(92)
  _ = say_all(edit state, ["pump off", "next", "next", "next", "next"])
  text = say_all(edit state, ["pump 0-24", "fill 4", "flush pond", "next"])
  expect text.contains("gal.\n          The pressure fell short.\n")
  expect not text.contains("The tower ran dry.")
  expect text.contains("fires 12,000, flushed 2,643,")
}

test "without a reserve, a fire leaves the whole town dry" {
  var state = Game.new(70)
  text = say_all(edit state, ["next"; 5])
  expect text.contains("A house fire on Tannery") and text.contains("got 30,000 of 48,000 gal.")
  dry = text.lines().filter(line => line.contains("The tower was empty."))
  expect dry.sum(line => figures(line)[0]) == 191 and state.trust == 32
}

test "with a reserve, the same fire is put out and nobody goes dry" {
  var state = Game.new(70)
  _ = say(edit state, "reserve 30")
  for _ in 1..=3 { expect not say(edit state, "next").contains("The reserve") }

  text = say_all(edit state, ["next", "next"])
  expect text.contains("pumped 114,964 gal") and text.contains("fires 48,000,")
  expect text.contains("power $587,") and text.contains("tower down to 15%")
  expect not text.contains("ran dry") and state.trust == 56
  expect text.contains("The reserve called for 74,964 gal more pumping, costing $423.")
}

// The map's Hoses for Broad, Market, Tannery, Ferry, Church, Hill, School and Pond.
fn hoses_shown(edit state: Game) -> Text {
  rows = answer(edit state, "map").lines
  state.piped_streets().map(street => rows[Int(street) + 1].last_bytes(1)).join(" ")
}

test "the map doesn't promise a fourth hose that the morning's fire won't get" {
  var state = Game.new(449)
  _ = say_all(edit state, ["pump 22-6", "lay broad 4", "next", "next", "next", "next"])
  expect hoses_shown(edit state) == "3 3 3 3 1 0 3 3"

  text = say(edit state, "next")
  expect text.contains("A house fire on Ferry") and text.contains("got 36,000 of 48,000 gal.")
}

test "the map's hoses share the mains and the tower with the showers" {
  var state = Game.new(1)
  expect hoses_shown(edit state) == "6 6 4 4 1 0 6 6"
  _ = say(edit state, "flush tower 5")
  expect hoses_shown(edit state) == "1 1 1 1 0 0 1 1"
}
