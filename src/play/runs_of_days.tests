// `next DAYS`: what stops a run of days, and what doesn't.
import ../game { Game }
import ../network { Network }
import ../streets { Street }
import ../town
import ../weather { Hour, Weather }
import ./player { figures, say, say_all, warned_hour }
import ./weather_plans { planned_for_a_storm }
import ./whole_games { Habits, prepare_day }

test "a run of days stops just when the rules say, and plays them as single days do" {
  set_time_limit(120s)
  var state = Game.new(each(1, 2)), quiet_days = 0
  while state.day < 41 {
    prepare_day(edit state, Habits {})
    var hurried = copy state
    _ = say(edit hurried, "next 2")

    sky = state.sky()
    text = say(edit state, "next")
    trust =
      text.lines().first_where(line => line.starts_with("Trust")) else panic("a report has one")
    must_stop = ["FIRE", "ran dry at", "first families", "Homes alone"].any(
      news => text.contains(news)
    )
      or figures(trust).sum() <= -3
      or (state.sky() is :hot | :stormy and state.sky() != sky)
    var expected = copy state
    if not must_stop {
      _ = say(edit expected, "next")
      quiet_days += 1
    }

    expect hurried == expected
  }

  expect 0 < quiet_days < 40
}

test "a run of days stops when trust falls sharply" {
  var state = Game { ..Game.new(1), cents: -1000 * 100 }
  for street in [Street.hill, Street.pond] { state.leaks.spring(street, 1000) }
  _ = say(edit state, "next 5")
  expect state.day == 2
}

test "a top-up doesn't stop a run of days, and has to wait for power" {
  var state = Game.new(7)
  _ = say_all(edit state, ["pump off", "reserve 40", "next 6"])
  expect state.day == 6

  text = say(edit state, "next")
  expect text.contains("pumped 42,561 gal") and text.contains("power $239,")
  expect text.contains("tower down to 30%")
}

test "a run of days goes on through a storm that has a plan" {
  var state = planned_for_a_storm()
  days = say(edit state, "next 6").split_text("=== Day ").list()
  expect days.size == 7
  for (number, sky, pumped, power) in [
    (4, "rainy", "40,527", 144),
    (5, "rainy", "96,000", 312),
    (6, "stormy", "19,662", 98),
  ] {
    expect days[number].starts_with("{number}, {sky} ===\nMeters    pumped {pumped} gal")
    expect days[number].contains("power ${power},")
  }

  expect state.network.tower.gallons == 113_566 and days[6].contains("$4,744, trust 56")
}

test "either kind of plan lets a run of days into its own weather, and no other" {
  sky = each(Weather.stormy, Weather.hot)
  planned_sky = each(Weather.all)
  eve = if sky is :stormy { 8 } else { 9 }
  var seed = 0
  while weather.on_day(seed, eve + 1) != sky or weather.on_day(seed, eve) == sky { seed += 1 }

  // The town is as new, so nothing else stops the run.
  var state = Game { ..Game.new(seed), day: eve, network: Network.empty() }
  _ = state.network.pump(150_000, 150_000, state.now())
  for (street, _, bore) in town.founded { state.network.lay(street, bore) }
  _ = say_all(edit state, ["fill 90 {each("when", "before")} {planned_sky.name}", "next 2"])
  expect state.day == eve + if planned_sky == sky { 2 } else { 1 }
}

test "a plan leaves the other reasons to stop" {
  var state = Game.new(7)
  warned = say_all(edit state, ["pump off when mild", "fill 80 before stormy", "next 6"])
  expect state.day == 3 and warned_hour(warned) is not none

  text = say_all(edit state, ["pump 0-24", "next 6"])
  expect state.day == 4 and text.contains("ran dry") and warned_hour(text) is none
}

test "a run of days stops before the homes empty the tower, and the Pump lines say when" {
  var state = Game.new(1)
  for line in ["pump 22-6", "fill 15"] { expect warned_hour(say(edit state, line)) is none }
  text = say(edit state, "next 5")
  expect state.day == 3 and state.network.tower.gallons == 29_448
  expect text.count("Homes alone") == 1 and text.contains("""
    Pump      22-6, filling to 15%
              That's up to 64,000 gal, and homes will want 47,250.
              Homes alone would empty the tower at 16:00.
    """)
  expect warned_hour(say(edit state, "reserve 10")) is none
}

test "a run of days always runs its first, even after a warning" {
  var state = Game.new(1)
  expect warned_hour(say(edit state, "flush tower 0")) == 0

  text = say(edit state, "next 5")
  expect state.day == 2 and text.contains("homes 37,948,")
  dry = text.lines().filter(line => line.contains("ran dry at 00:00."))
  expect dry.sum(line => figures(line)[0]) == 179 and state.trust == 35
  expect state.network.tower.gallons == 2052 and warned_hour(text) == 5
}

type FewHours = Int where 1 <= it <= 4

test "a run of days never goes on into a day with a warning, even if that has a plan" (
  seed: u32,
  from: Hour,
  hours: FewHours,
) {
  set_time_limit(120s)
  var state = Game.new(seed)
  _ = say(edit state, "pump {from}-{(from + hours) % 24}")
  for sky in Weather.all { _ = say(edit state, "fill 90 when {sky.name}") }
  var hurried = copy state
  _ = say(edit hurried, "next 6")
  while state.day + 1 < hurried.day { expect warned_hour(say(edit state, "next")) is none }
}
