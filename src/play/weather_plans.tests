// Plans for the weather: how they're set, listed and removed, and the days that they apply to.
import ../game { Game }
import ../plans { Timing }
import ../pump { Percent }
import ../view
import ../weather { Weather }
import ./player { SettingOrder, readme_opening, say, say_all }

pub fn planned_for_a_storm() -> Game {
  var state = readme_opening()
  _ = say_all(edit state, ["fill 80 before stormy", "pump 10-16 when st", "fill 55 when rainy"])
  _ = say(edit state, "pump 0-6 10-16 when rainy")
  state
}

// Days 1 to 3 are mild, and 4 to 6 rainy.
fn planned_for_rain() -> Game {
  var state = Game.new(12)
  _ = say_all(edit state, ["pump 22-6", "fill 60", "reserve 50"])
  _ = say_all(edit state, ["fill 70 before rainy", "reserve off when rainy"])
  state
}

test "the plans are listed by weather, in reply to `plan` and to any change" {
  var state = planned_for_a_storm()
  expect say(edit state, each("plan", "pump 0-6 10-16 when rainy")) == """
    Usual           pump 22-6, fill 65%, reserve off
    When rainy      pump 0-6 10-16, fill 55%
    When stormy     pump 10-16
    Before stormy   fill 80%
    """
}

test "a plan keeps the last of each setting, and lists one that's off" {
  var state = Game.new(1)
  _ = say_all(edit state, ["reserve 20 when hot", "fill 0 when hot", "pump off when hot"])
  expect say(edit state, "reserve 0 when hot")
    .ends_with("\nWhen hot        pump off, fill 0%, reserve off")
}

test "a plan's spans are joined where they overlap" {
  var state = Game.new(1)
  expect say(edit state, "pump 3-5 4-8 when hot").ends_with("\nWhen hot        pump 3-8")
}

test "a plan is removed once, and the others stay" {
  var state = planned_for_rain()
  expect say_all(edit state, ["next", "next", "next", "next", "plan off when rainy"]) == """
    Usual           pump 22-6, fill 60%, reserve 50%
    Before rainy    fill 70%
    """

  status = say(edit state, "status")
  expect status.contains("Pump      22-6, filling to 60%, reserve 50%\n")
  expect not status.contains("Plan")

  before = copy state
  expect say(edit state, "plan off when rainy") == "There's no such plan."
  expect state == before
}

test "the Pump lines show the coming day's settings, and name the plans that apply" {
  var state = planned_for_a_storm()
  _ = say(edit state, "next 4")
  expect say(edit state, each("status", "fill 20")).contains("""
    Pump      0-6 10-16, filling to 80%
              That's up to 96,000 gal, and homes will want 41,925.
    Plan      before stormy, when rainy
    """)
}

test "a `before` plan is for the day before its weather begins, and `off` overrides the usual" {
  var state = planned_for_rain()
  expect say_all(edit state, ["next", "next"])
    .contains("Pump      22-6, filling to 70%, reserve 50%\n")

  third = say(edit state, "next")
  expect third.contains("pumped 60,495 gal") and third.contains("power $176,")
  expect third.contains("The reserve called for 12,292 gal more pumping, costing $92.")
  expect third.contains("Pump      22-6, filling to 60%\n")
    and third.contains("Plan      when rainy\n")

  fourth = say(edit state, "next")
  expect fourth.contains("pumped 29,441 gal") and fourth.contains("power $44,")
  expect fourth.contains("tower down to 35%") and not fourth.contains("The reserve")
}

fn day_report(reply: Str) -> Text { reply.cut_text("--- Before").0 }

test "a day under a plan goes just as if its settings had been typed that midnight" (
  seed: u32,
  orders: [(SettingOrder, Timing, Weather); 16],
  tower_levels: [Percent?; 3],
) {
  set_time_limit(120s)

  // Days 8 to 10 can have any weather, and it can turn twice.
  var planned = Game { ..Game.new(seed), day: 8 }
  _ = say(edit planned, "flush pond every 1")
  var typed = copy planned
  usual = ["pump 22-6", "fill 70", "reserve 45"]
  _ = say_all(edit planned, usual)
  for (order, timing, sky) in orders {
    _ = say(edit planned, "{order.line()} {timing.name} {sky.name}")
  }

  for today in 8..=10 {
    // What's typed last wins.
    _ = say_all(edit typed, usual)
    for (order, timing, sky) in orders {
      if timing is :when and sky == weather.on_day(seed, today) {
        _ = say(edit typed, order.line())
      }
    }

    for (order, timing, sky) in orders {
      is_coming = sky == weather.on_day(seed, today + 1) and sky != weather.on_day(seed, today)
      if timing is :before and is_coming { _ = say(edit typed, order.line()) }
    }

    expect view.pump_lines(planned).filter(line => not line.starts_with("Plan"))
      == view.pump_lines(typed)
    if tower_levels[today - 8] is some(level) {
      expect say(edit planned, "flush tower {level}") == say(edit typed, "flush tower {level}")
    }

    expect day_report(say(edit planned, "next")) == day_report(say(edit typed, "next"))
    expect Game { ..planned, usual_settings: typed.usual_settings, plans: typed.plans } == typed
  }
}
