// These tests play whole games, through the commands that a player types.
import ./play/player {
  SettingOrder, figures, left_alone_until, readme_opening, say, say_all, warned_hour,
}
import ./play/whole_games { Few, Habits, prepare_day }
import ./pump
import ./streets { Bore, Street }
import ./town
import ./weather { Hour }

test "a run of days stops when trust falls sharply" {
  var state = Game { ..Game.new(1), cents: -1000 * 100 }
  for street in [Street.hill, Street.pond] { state.leaks.spring(street, 1000) }
  _ = say(edit state, "next 5")
  expect state.day == 2
}

test "a run of days stops just when the rules say, and plays them as single days do" {
  set_time_limit(120s)
  var state = Game.new(each(1, 2)), quiet_days = 0
  while state.day < 41 {
    prepare_day(edit state, Habits {})
    var hurried = copy state
    _ = say(edit hurried, "next 2")

    sky = state.sky()
    text = say(edit state, "next")
    trust =
      text.lines().first_where(line => line.starts_with("Trust")) else panic("a report has one")
    must_stop = ["FIRE", "ran dry at", "first families", "Homes alone"].any(
      news => text.contains(news)
    )
      or figures(trust).sum() <= -3
      or (state.sky() is :hot | :stormy and state.sky() != sky)
    var expected = copy state
    if not must_stop {
      _ = say(edit expected, "next")
      quiet_days += 1
    }

    expect hurried == expected
  }

  expect 0 < quiet_days < 40
}

test "a top-up doesn't stop a run of days, and has to wait for power" {
  var state = Game.new(7)
  _ = say_all(edit state, ["pump off", "reserve 40", "next 6"])
  expect state.day == 6

  text = say(edit state, "next")
  expect text.contains("pumped 42,561 gal") and text.contains("power $239,")
  expect text.contains("tower down to 30%")
}

fn planned_for_a_storm() -> Game {
  var state = readme_opening()
  _ = say_all(edit state, ["fill 80 before stormy", "pump 10-16 when st", "fill 55 when rainy"])
  _ = say(edit state, "pump 0-6 10-16 when rainy")
  state
}

test "the plans are listed by weather, in reply to `plan` and to any change" {
  var state = planned_for_a_storm()
  expect say(edit state, each("plan", "pump 0-6 10-16 when rainy")) == """
    Usual           pump 22-6, fill 65%, reserve off
    When rainy      pump 0-6 10-16, fill 55%
    When stormy     pump 10-16
    Before stormy   fill 80%
    """
}

test "a plan keeps the last of each setting, and lists one that's off" {
  var state = Game.new(1)
  _ = say_all(edit state, ["reserve 20 when hot", "fill 0 when hot", "pump off when hot"])
  expect say(edit state, "reserve 0 when hot")
    .ends_with("\nWhen hot        pump off, fill 0%, reserve off")
}

test "the Pump lines show the coming day's settings, and name the plans that apply" {
  var state = planned_for_a_storm()
  _ = say(edit state, "next 4")
  expect say(edit state, each("status", "fill 20")).contains("""
    Pump      0-6 10-16, filling to 80%
              That's up to 96,000 gal, and homes will want 41,925.
    Plan      before stormy, when rainy
    """)
}

// Days 1 to 3 are mild, and 4 to 6 rainy.
fn planned_for_rain() -> Game {
  var state = Game.new(12)
  _ = say_all(edit state, ["pump 22-6", "fill 60", "reserve 50"])
  _ = say_all(edit state, ["fill 70 before rainy", "reserve off when rainy"])
  state
}

test "a `before` plan is for the day before its weather begins, and `off` overrides the usual" {
  var state = planned_for_rain()
  expect say_all(edit state, ["next", "next"])
    .contains("Pump      22-6, filling to 70%, reserve 50%\n")

  third = say(edit state, "next")
  expect third.contains("pumped 60,495 gal") and third.contains("power $176,")
  expect third.contains("The reserve called for 12,292 gal more pumping, costing $92.")
  expect third.contains("Pump      22-6, filling to 60%\n")
    and third.contains("Plan      when rainy\n")

  fourth = say(edit state, "next")
  expect fourth.contains("pumped 29,441 gal") and fourth.contains("power $44,")
  expect fourth.contains("tower down to 35%") and not fourth.contains("The reserve")
}

fn day_report(reply: Str) -> Text { reply.cut_text("--- Before").0 }

test "a day under a plan goes just as if its settings had been typed that midnight" (
  seed: u32,
  orders: [(SettingOrder, plans.Timing, weather.Weather); 16],
  tower_levels: [pump.Percent?; 3],
) {
  set_time_limit(120s)

  // Days 8 to 10 can have any weather, and it can turn twice.
  var planned = Game { ..Game.new(seed), day: 8 }
  _ = say(edit planned, "flush pond every 1")
  var typed = copy planned
  usual = ["pump 22-6", "fill 70", "reserve 45"]
  _ = say_all(edit planned, usual)
  for (order, timing, sky) in orders {
    _ = say(edit planned, "{order.line()} {timing.name} {sky.name}")
  }

  for today in 8..=10 {
    // What's typed last wins.
    _ = say_all(edit typed, usual)
    for (order, timing, sky) in orders {
      if timing is :when and sky == weather.on_day(seed, today) {
        _ = say(edit typed, order.line())
      }
    }

    for (order, timing, sky) in orders {
      is_coming = sky == weather.on_day(seed, today + 1) and sky != weather.on_day(seed, today)
      if timing is :before and is_coming { _ = say(edit typed, order.line()) }
    }

    expect view.pump_lines(planned).filter(line => not line.starts_with("Plan"))
      == view.pump_lines(typed)
    if tower_levels[today - 8] is some(level) {
      expect say(edit planned, "flush tower {level}") == say(edit typed, "flush tower {level}")
    }

    expect day_report(say(edit planned, "next")) == day_report(say(edit typed, "next"))
    expect Game { ..planned, schedule: typed.schedule, plans: typed.plans } == typed
  }
}

test "a plan is removed once, and the others stay" {
  var state = planned_for_rain()
  expect say_all(edit state, ["next", "next", "next", "next", "plan off when rainy"]) == """
    Usual           pump 22-6, fill 60%, reserve 50%
    Before rainy    fill 70%
    """

  status = say(edit state, "status")
  expect status.contains("Pump      22-6, filling to 60%, reserve 50%\n")
  expect not status.contains("Plan")

  before = copy state
  expect say(edit state, "plan off when rainy") == "There's no such plan."
  expect state == before
}

test "a run of days goes on through a storm that has a plan" {
  var state = planned_for_a_storm()
  days = say(edit state, "next 6").split_text("=== Day ").list()
  expect days.size == 7
  for (number, sky, pumped, power) in [
    (4, "rainy", "40,527", 144),
    (5, "rainy", "96,000", 312),
    (6, "stormy", "19,662", 98),
  ] {
    expect days[number].starts_with("{number}, {sky} ===\nMeters    pumped {pumped} gal")
    expect days[number].contains("power ${power},")
  }

  expect state.network.tower.gallons == 113_566 and days[6].contains("$4,744, trust 56")
}

test "either kind of plan lets a run of days into its own weather, and no other" {
  sky = each(weather.Weather.stormy, weather.Weather.hot)
  planned_sky = each(weather.Weather.all)
  eve = if sky is :stormy { 8 } else { 9 }
  var seed = 0
  while weather.on_day(seed, eve + 1) != sky or weather.on_day(seed, eve) == sky { seed += 1 }

  // The town is as new, so nothing else stops the run.
  var state = Game { ..Game.new(seed), day: eve, network: Network.empty() }
  _ = state.network.pump(150_000, 150_000, state.now())
  for (street, _, bore) in town.founded { state.network.lay(street, bore) }
  _ = say_all(edit state, ["fill 90 {each("when", "before")} {planned_sky.name}", "next 2"])
  expect state.day == eve + if planned_sky == sky { 2 } else { 1 }
}

test "a plan leaves the other reasons to stop" {
  var state = Game.new(7)
  warned = say_all(edit state, ["pump off when mild", "fill 80 before stormy", "next 6"])
  expect state.day == 3 and warned_hour(warned) is not none

  text = say_all(edit state, ["pump 0-24", "next 6"])
  expect state.day == 4 and text.contains("ran dry") and warned_hour(text) is none
}

test "a run of days stops before the homes empty the tower, and the Pump lines say when" {
  var state = Game.new(1)
  for line in ["pump 22-6", "fill 15"] { expect warned_hour(say(edit state, line)) is none }
  text = say(edit state, "next 5")
  expect state.day == 3 and state.network.tower.gallons == 29_448
  expect text.count("Homes alone") == 1 and text.contains("""
    Pump      22-6, filling to 15%
              That's up to 64,000 gal, and homes will want 47,250.
              Homes alone would empty the tower at 16:00.
    """)
  expect warned_hour(say(edit state, "reserve 10")) is none
}

test "a run of days never goes on into a day with a warning, even if that has a plan" (
  seed: u32,
  from: Hour,
  hours: Few,
) {
  set_time_limit(120s)
  var state = Game.new(seed)
  _ = say(edit state, "pump {from}-{(from + hours) % 24}")
  for sky in weather.Weather.all { _ = say(edit state, "fill 90 when {sky.name}") }
  var hurried = copy state
  _ = say(edit hurried, "next 6")
  while state.day + 1 < hurried.day { expect warned_hour(say(edit state, "next")) is none }
}
