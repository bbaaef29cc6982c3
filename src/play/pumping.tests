// The usual settings: the pump's hours, the fill level and the reserve.
import ../game { Game }
import ../town
import ./player { say, say_all }

test "the pump's hours are shown as the fewest spans, and midnight ends one as 24" {
  (typed, shown, most) = each(("22-0", "22-24", "16,000"), ("0-12 12-24", "0-24", "192,000"))
  var state = Game.new(1)
  expect say(edit state, "pump {typed}")
    .starts_with("Pump      {shown}, filling to 100%\n          That's up to {most} gal,")
}

test "the pump stops at the level that was typed, however low" {
  percent = each(0, 1, 5, 10)
  var state = Game.new(1)
  _ = say_all(edit state, ["pump off", "next 2", "next", "pump 0-3", "fill {percent}"])
  before = state.network.meters.pumped
  dregs = state.network.tower.gallons

  // By its third hour, the pump has also made up for what homes and leaks drew in the first two.
  per_home = [0, 1].sum(hour => town.gallons_per_home(state.sky(), hour))
  drawn_meanwhile = state.town.size() * per_home + 2 * state.leaks.beyond(:broad)
  _ = say(edit state, "next")
  expect state.network.meters.pumped - before
    == if percent == 0 { 0 } else { 2000 * percent - dregs + drawn_meanwhile }
}

test "topping up the tower every hour doesn't make its water stale early" {
  var state = Game.new(19)
  _ = say_all(edit state, ["pump 0-24", "fill 95"])
  _ = say_all(edit state, ["next"; 7])

  // School's oldest water on day 8 is just short of four days old.
  text = say(edit state, "next")
  expect text.contains("=== Day 8") and not text.contains("School:")
}

test "the reserve runs the pump after `pump off`, and the news says what that cost" {
  var state = Game.new(1)
  expect say_all(edit state, ["pump off", "reserve 40"]) == """
    Pump      off, reserve 40%
              That's up to 0 gal plus top-ups, and homes will want 44,750.
    """

  text = say(edit state, "next")
  expect text.contains("pumped 18,547 gal") and text.contains("power $118,")
  expect text.contains("News      The reserve called for 18,547 gal more pumping, costing $118.\n")
  expect state.network.tower.gallons == 79_463
  expect say(edit state, "reserve off").starts_with("Pump      off\n          That's up to 0 gal, ")
}

test "a reserve above the fill level answers for all of the pumping" {
  var state = Game.new(1)
  text = say_all(edit state, ["fill 30", "reserve 60", "next"])
  expect text.contains("pumped 58,547 gal") and state.network.tower.gallons == 119_463
  expect text.contains("The reserve called for 58,547 gal more pumping, costing $247.")
}
