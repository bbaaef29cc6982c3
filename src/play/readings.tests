// What the gauges, the map, `look` and the balance show.
import ../game { Game }
import ./player { say, say_all }

test "an empty tower shows no pressure" {
  var state = Game.new(1)
  _ = say(edit state, "pump off")
  expect say_all(edit state, ["next 2", "next"]).contains("Gauges    tower empty, and no pressure")
  expect say(edit state, "map").count(" 0 psi") == 8
}

test "a tower that's under 1% full still shows its pressure" {
  var state = Game.new(1)
  _ = say_all(edit state, ["pump 22-24", "fill 1", "next 2", "next"])
  expect say(edit state, "status").contains("] 0%, 1,216 gal")
  expect not say(edit state, "map").contains(" 0 psi")
}

test "the gauge doesn't show enough pressure at a home that ran dry for want of it" {
  var state = Game.new(25)
  _ = say_all(edit state, [
    "pump 22-7", "fill 45", "fl f every 1", "fl p every 1", "lay d 3", "lay o 4",
  ])
  _ = say_all(edit state, ["next"; 6])
  text = say(edit state, "next")
  expect text.contains("Hill: 1 home ran dry at 07:00. The pressure was too low.")
  expect text.contains("lowest pressure 19 psi on Hill")
}

test "a debt of under a dollar is shown, since it costs trust" {
  var state = Game.new(1)
  _ = say_all(edit state, ["pump 7-8", "lay depot 4", "lay church 8"])
  _ = say_all(edit state, ["repair hill"; 3])
  text = say(edit state, "next")
  expect text.contains("-3 debt") and text.contains("184 homes, -$0.38, trust 48")
}

test "the first street is fed by the tower" {
  var state = Game.new(1)
  expect say(edit state, "look broad")
    .starts_with("--- Broad: 1,000 ft long, fed by the tower ---\n")
}
