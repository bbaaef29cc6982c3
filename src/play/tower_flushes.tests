// `flush tower`: its water and its price, and how the reserve stops it.
import ../council
import ../fixtures { set_tower }
import ../game { Game }
import ../pump { Percent }
import ../streets { Street }
import ../tower
import ./player { readme_opening, say, say_all }

test "the tower is flushed at once, and the next report counts the water but not the wage" {
  var state = Game.new(1)
  expect say(edit state, "flush tower 40")
    == "The crew lets 25,666 gal out of the tower, leaving 80,000. You have $3,980."
  expect say(edit state, "status").contains("] 40%, 80,000 gal, 1.0 days old\n")

  text = say(edit state, "next")
  expect text.contains("pumped 40,000 gal, from storage 30,416\n")
  expect text.contains("homes 44,750, fires 0, flushed 25,666,") and text.contains("wages $120")
  expect state.network.tower.gallons == 75_250 and text.contains("$4,156, trust")
  expect say(edit state, "next").contains("flushed 0,")
}

test "each flush of the tower is paid for, and adds to the day's other flushing" {
  var state = Game.new(1)
  expect say(edit state, "flush tower 53") == "The tower has no water to spare."
  expect say(edit state, "flush tower 52")
    == "The crew lets 1,666 gal out of the tower, leaving 104,000. You have $3,980."
  expect say(edit state, "flush tower 52") == "The tower has no water to spare."
  expect say(edit state, "fl to 45%")
    == "The crew lets 14,000 gal out of the tower, leaving 90,000. You have $3,960."

  text = say_all(edit state, ["flush ferry", "lay hill 6", "next"])
  expect text.contains("flushed 19,411,") and text.contains("wages $140")
  expect state.network.tower.gallons == 79_963
}

test "the closing account counts the tower's flush, once" {
  var state = Game { ..Game.new(1), day: each(41, 42) }
  var text = say_all(edit state, ["pump 0-24", "flush tower 40"])
  while not council.is_over(state) { text.add(say(edit state, "next")) }
  expect text.count("flushed 25,666,") == 1 and text.contains("\nFlushed      25,666 gal\n")
}

test "flushing the tower may run into debt" {
  var state = Game.new(1)
  _ = say_all(edit state, ["lay tannery 8", "lay church 4"])
  _ = say_all(edit state, ["repair hill"; 3])
  expect say(edit state, "listen hill").ends_with("You have $0.")
  expect say(edit state, "flush tower 50")
    == "The crew lets 1,489 gal out of the tower, leaving 100,000. You have -$20."
}

test "flushing the tower leaves the settings and the booked flushes alone" {
  var state = Game.new(1)
  _ = say_all(edit state, ["pump 22-6", "fill 65", "flush pond every 2", "flush tower 30"])
  text = say(edit state, "next")
  expect text.contains("pumped 64,000 gal") and text.contains("flushed 48,309,")
  expect text.contains("power $112, wages $140") and text.contains("tower down to 30%")
  expect say(edit state, "plan") == "Usual           pump 22-6, fill 65%, reserve off"
}

fn stale_streets(report: Str) -> List<Street> {
  calls = report.lines().filter(line => line.contains("had water"))
  Street.all.filter(street => calls.any(call => call.contains("{street.title}:")))
}

test "flushing the tower after a storm keeps the town's water from going stale" {
  var state = Game.new(7)
  _ = say_all(edit state, ["pump 22-16", "flush ferry every 1", "flush pond every 1"])
  _ = say_all(edit state, ["next"; 6])
  ferry = say_all(edit state, ["lay orchard 4", "look ferry"])
  expect say(edit state, "flush tower 25")
    == "The crew lets 148,427 gal out of the tower, leaving 50,000. You have $3,185."
  expect say(edit state, "look ferry") == ferry

  seventh = say(edit state, "next")
  expect seventh.contains("pumped 144,000 gal") and seventh.contains("flushed 154,301,")
  expect seventh.contains("129,996 gal, 1.3 days old\n")
  expect stale_streets(seventh) == [:ferry, :pond]
  expect stale_streets(say(edit state, "next")) == [:ferry, :pond]
  expect say(edit state, "next").contains("Calls     no complaints") and state.trust == 53
}

test "with no reserve the tower can be emptied, and homes have water once the pump runs" {
  (hours, calls) = each(("0-24", "no complaints"), ("7-24", "dry at 00:00. The tower was empty."))
  var state = Game.new(1)
  expect say(edit state, "flush tower 0").contains("105,666 gal out of the tower, leaving 0.")
  expect say(edit state, "status").contains("] 0%, 0 gal\n")
  expect say_all(edit state, ["pump {hours}", "next"]).contains(calls)
}

test "flushing the tower stops at the reserve, and is refused at or below it" {
  var state = Game.new(1)
  expect say_all(edit state, ["reserve 50", "flush tower 40"]) == """
    The crew lets 5,666 gal out of the tower, leaving 100,000. You have $3,980.
    It stopped at the reserve of 50%.
    """

  reserve = each(50, 60)
  _ = say(edit state, "reserve {reserve}")
  before = copy state
  expect say(edit state, "flush tower 0")
    == "The tower has no water to spare above the reserve of {reserve}%."
  expect state == before
}

test "flushing the tower keeps the coming day's reserve, which a plan may raise or lower" {
  (order, left) = each(
    ("reserve 45 when mild", 90_000),
    ("reserve off when mild", 20_000),
    ("reserve 45 when hot", 60_000),
  )
  var state = Game.new(1)
  _ = say_all(edit state, ["reserve 30", order, "flush tower 10"])
  expect state.network.tower.gallons == left
}

test "flushing the tower names the reserve that stopped it, before any warning" {
  var state = readme_opening()
  expect say_all(edit state, ["next 5", "reserve 5", "flush tower 0"]) == """
    The crew lets 95,440 gal out of the tower, leaving 10,000. You have $4,895.
    It stopped at the reserve of 5%.
    Homes alone would empty the tower at 07:00.
    """
}

test "a refusal to flush the tower names the reserve if nothing else is in the way" {
  var state = Game.new(1)
  expect say_all(edit state, ["reserve 50 when mild", "flush tower 40"]) == """
    The crew lets 5,666 gal out of the tower, leaving 100,000. You have $3,980.
    It stopped at the reserve of 50%.
    """
  expect say(edit state, "flush tower 40")
    == "The tower has no water to spare above the reserve of 50%."
  expect say(edit state, "flush tower 50") == "The tower has no water to spare."
}

test "`flush tower` names the day's reserve just when it would have gone further without one" (
  level: Percent,
  reserve: Percent,
) {
  ending = each("", "when mild")
  for (asked, kept) in [(level, reserve), (reserve, level), (level, level)] {
    for gallons in [0, 2000 * asked, 2000 * asked + 1, 2000 * kept, 2000 * kept + 1, 200_000] {
      if gallons > tower.capacity { continue }
      var unreserved = Game.new(1)
      set_tower(edit unreserved, gallons)
      var state = copy unreserved
      _ = say(edit unreserved, "flush tower {asked}")
      reply = say_all(edit state, ["reserve 30", "reserve {kept} {ending}", "flush tower {asked}"])
      left = state.network.tower.gallons
      if left == unreserved.network.tower.gallons {
        expect not reply.contains("reserve")
      } else if left == gallons {
        expect reply == "The tower has no water to spare above the reserve of {kept}%."
      } else {
        expect reply.lines().get(1) == "It stopped at the reserve of {kept}%."
      }
    }
  }
}
