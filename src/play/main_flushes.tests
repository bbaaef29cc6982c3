// `flush STREET`: the nights that are booked, and when a flush has to wait.
import ../game { Game }
import ./player { left_alone_until, readme_opening, say, say_all }

// The gallons flushed on each of the first four nights, after these orders.
fn flushed_after(lines: [Str]) -> List<Int> {
  var state = Game.new(1), nights = List<Int>()
  _ = say_all(edit state, lines)
  for _ in 0..4 {
    _ = say(edit state, "next")
    nights.push(state.network.meters.flushed - nights.sum())
  }

  nights
}

// Pond's main holds 2,643 gallons, and Ferry's 3,231.
test flushed_after {
  ["flush pond", "flush pond"]                            => [2643, 0, 0, 0]
  ["flush pond", "flush pond off"]                        => [0, 0, 0, 0]
  ["flush pond every 2", "flush pond"]                    => [2643, 0, 2643, 0]
  ["flush pond every 1", "flush pond every 3"]            => [2643, 0, 0, 2643]
  ["flush pond every 1", "flush ferry", "flush pond off"] => [3231, 0, 0, 0]
}

test "the replies and the status say what the crew will flush" {
  var state = Game.new(1)
  expect say(edit state, "flush hill") == "The crew will flush Hill tonight, for $20."
  expect say(edit state, "flush pond every 2")
    == "The crew will start flushing Pond tonight, for $20 each time."
  expect say(edit state, "status")
    .contains("Flushing  Hill, tonight\n          Pond, every 2 days, including tonight\n")
  expect say(edit state, "next").contains("Flushing  Pond, every 2 days\n")
  expect say(edit state, "flush pond off") == "The crew won't flush Pond."
  expect not say(edit state, "status").contains("Flushing")
}

test "a street's new order is listed last, and a single flush is extra to a standing order" {
  var state = Game.new(1)
  expect say_all(edit state, ["flush pond every 3", "flush ferry", "flush pond every 2", "status"])
    .contains("Flushing  Ferry, tonight\n          Pond, every 2 days, including tonight\n")
  first = say(edit state, "next")
  expect first.contains("flushed 5,874,") and first.contains("wages $160")

  expect say_all(edit state, ["flush pond", "status"])
    .contains("Flushing  Pond, every 2 days\n          Pond, tonight\n")
  second = say(edit state, "next")
  expect second.contains("flushed 2,643,") and second.contains("wages $140")
}

test "flushes that have room run every night, as in the README's opening" {
  var state = readme_opening()
  text = say_all(edit state, ["next"; 5])
  expect text.contains("flushed 5,874,") and text.contains("wages $160")
  expect text.contains("198 homes, $4,915, trust 55")
}

test "flushes take turns, and leave the hill its pressure" {
  var state = Game.new(1)
  text = say_all(edit state, ["lay hill 6", "lay orchard 6", "flush hill", "flush orchard", "next"])
  expect text.contains("homes 44,750, fires 0, flushed 4,773,") and text.contains("wages $160")
  expect text.contains("Calls     no complaints") and state.trust == 51
  expect not text.contains("finish flushing") and not text.contains("wasn't flushed")
}

test "a flush waits for a hose, and finishes after the fire" {
  var state = left_alone_until(5, seed: 617)
  text = say_all(edit state, ["flush hill", "next"])
  expect text.contains("got 6,000 of 12,000 gal.") and text.contains("after the roof fell in")
  expect text.contains("flushed 514,") and text.contains("wages $140")
  expect text.contains("Hill: 25 homes ran dry at 00:00.") and state.trust == 42
}

fn not_flushed(street: Str) -> Text {
  "{street} wasn't flushed, for want of water or pressure. No charge."
}

test "a flush that a fire leaves no room for is free, and isn't carried over" {
  var state = left_alone_until(5, seed: 92)
  text = say_all(edit state, ["flush church", "next"])
  expect text.contains("homes 47,995, fires 12,000, flushed 0,") and text.contains("wages $120")
  expect text.contains("News      {not_flushed("Church")}\n")
  expect text.contains("Hill: 2 homes ran dry") and state.trust == 38

  later = say_all(edit state, ["pump 0-24", "next"])
  expect later.contains("flushed 0,") and later.contains("wages $120")
  expect later.count("flush") == 1
}

test "a standing order keeps its nights after a missed flush" {
  var state = left_alone_until(5, seed: 92)
  missed = say_all(edit state, ["flush church every 2", "next"])
  expect missed.contains("flushed 0,") and missed.contains("wages $120")

  between = say_all(edit state, ["pump 0-24", "next"])
  expect between.contains("flushed 0,") and between.contains("wages $120")

  due = say(edit state, "next")
  expect due.contains("flushed 587,") and due.contains("wages $140")
}

test "the last water goes to the flush that the status lists first, and only that is paid for" {
  (first, second) = each(("Pond", "Ferry"), ("Ferry", "Pond"))
  var state = Game.new(1)
  _ = say_all(edit state, ["pump off", "flush {first} every 1", "flush {second} every 1"])
  status = say_all(edit state, ["next", "next", "status"])
  expect status.contains("3,168 gal")
  expect status.contains("Flushing  {first}, every night\n          {second}, every night\n")

  text = say(edit state, "next")
  expect text.contains("homes 734, fires 0, flushed 2,000, unaccounted for 434\n")
  expect text.contains("wages $140")
  expect text.contains(
    "News      There wasn't the water or the pressure to finish flushing {first}.\n"
      + "          {not_flushed(second)}\n"
  )
}

test "a short main is flushed after a long one has had to wait, and the news keeps their order" {
  var state = Game.new(1)
  _ = say_all(edit state, ["pump off", "next 2", "next", "pump 0-1", "fill 1"])
  text = say_all(edit state, ["flush pond", "flush hill", "flush ferry", "next"])
  expect text.contains("flushed 514,") and text.contains("wages $140")
  expect text.contains("News      {not_flushed("Pond")}\n          {not_flushed("Ferry")}\n")
}

test "a flush from an empty tower is free" {
  var state = Game.new(1)
  text = say_all(edit state, ["pump off", "next", "next", "next", "flush pond", "next"])
  expect text.contains("flushed 0,") and text.contains("wages $120")
  expect text.contains(not_flushed("Pond")) and not text.contains("finish flushing")
}

test "flushes stop at the reserve, and the news says so" {
  var state = Game.new(1)
  text = say_all(edit state, ["pump off", "reserve 51", "flush ferry", "flush pond", "next"])
  expect text.contains("pumped 42,547 gal") and text.contains("flushed 2,000,")
  expect text.contains("wages $140")
  expect text.contains("""
    News      The reserve called for 42,547 gal more pumping, costing $218.
              Ferry's flush was cut short, to keep the reserve.
              Pond wasn't flushed, to keep the reserve. No charge.
    """)
}

test "a flush that waits for the reserve and then finishes isn't news" {
  var state = Game.new(1)
  text = say_all(edit state, ["pump 1-6", "reserve 52", "flush pond", "next"])
  expect text.contains("flushed 2,643,") and not text.contains("keep the reserve")
}
