// Long games, played first by simulated players with good or bad habits, and then at random.
import ../council
import ../day
import ../game { Game }
import ../orders
import ../plans { Timing }
import ../pump { Percent }
import ../session { answer }
import ../streets { Bore, Street }
import ../tower
import ../weather { Hour, Weather }
import ./player { SettingOrder, figures, say }

// The ways that a simulated player looks after the waterworks.
pub data Habits {
  fill_to: Int = 70,
  minds_prices: Bool = true,
  widens_mains: Bool = true,
  mends_leaks: Bool = true,
  flushes: Bool = true,
}

// Pumps enough for the day and to refill the tower, but a shortfall can wait for a cheap hour.
fn schedule_pump(edit state: Game, habits: Habits) {
  sky = state.sky()
  is_storm_next = weather.on_day(state.seed, state.day + 1) is :stormy
  fill_to = if is_storm_next { 100 } else { habits.fill_to }
  shortfall = tower.capacity * (fill_to - 15) / 100 - state.network.tower.gallons
  needed = state.town.daily_need(sky) + 24 * state.leaks.beyond(:broad) + max(shortfall, 0)
  hours = List
    .filled_by(24, hour => hour)
    .filter(hour => sky.has_power(hour))
    .sorted_by(hour => sky.price(weather.band(hour)))
    .first_items(if habits.minds_prices { needed / pump.gallons_per_hour + 1 } else { 24 })
    .map(hour => "{hour}-{hour + 1}")
  _ = say(edit state, "pump {hours.join(" ")}")
  _ = say(edit state, "fill {fill_to}")
}

// Follows the sound of a leak down the branches.
fn hunt_leak(edit state: Game, street: Street) {
  for branch in state.piped_streets() {
    if streets.feeder(branch) == street
        and not say(edit state, "listen {branch.name}").contains("nothing") {
      return hunt_leak(edit state, branch)
    }
  }

  _ = say(edit state, "repair {street.name}")
}

pub fn prepare_day(edit state: Game, habits: Habits) {
  for street in Street.all {
    if state.town.homes_on(street) > 0 and state.network.bore(street) is none {
      if habits.widens_mains { _ = say(edit state, "lay {street.name} 6") }
      if state.network.bore(street) is none { _ = say(edit state, "lay {street.name} 4") }
    }
  }

  // It keeps enough in hand for the next new street.
  for street in [Street.church, Street.hill] {
    can_afford = state.cents > orders.main_price(street, :six) + 1200 * 100
    if habits.widens_mains and can_afford { _ = say(edit state, "lay {street.name} 6") }
  }

  if habits.mends_leaks and state.leaks.beyond(:broad) > 0 { hunt_leak(edit state, :broad) }
  for street in state.piped_streets() {
    age = state.now() - state.network.water(street)[0].pumped_at
    if habits.flushes and age > 3 * day.minutes_per_day {
      _ = say(edit state, "flush {street.name}")
    }
  }

  schedule_pump(edit state, habits)
}

fn play_day(edit state: Game, habits: Habits) -> Text {
  prepare_day(edit state, habits)
  say(edit state, "next")
}

fn play_term(seed: Int, habits: Habits) -> Game {
  var state = Game.new(seed)
  while not council.is_over(state) { _ = play_day(edit state, habits) }
  state
}

test "a careful player serves the whole term, and is well thought of" {
  set_time_limit(120s)
  state = play_term(each(1..=4), Habits {})
  expect state.day == 43 and state.trust >= 70 and state.town.size() > 350
}

test "every part of the job matters to the score" {
  set_time_limit(120s)
  careless = each(
    Habits { fill_to: 100 },
    Habits { fill_to: 40 },
    Habits { minds_prices: false },
    Habits { widens_mains: false },
    Habits { mends_leaks: false },
    Habits { flushes: false },
  )
  expect council.score(play_term(5, careless)) < council.score(play_term(5, Habits {}))
}

test "a player who does nothing is dismissed" {
  var state = Game.new(each(1..=3))
  while not council.is_over(state) { _ = say(edit state, "next") }
  expect state.trust == 0
}

test "a term's daily reports add up to its closing account" {
  set_time_limit(120s)
  var state = Game.new(1), text = ""
  while not council.is_over(state) {
    // A leak that's mended at once never reaches the meters.
    text.add(play_day(edit state, Habits { mends_leaks: state.day % 3 == 0 }) + "\n")
  }

  lines = text.lines()
  daily = lines.filter(line => line.contains("unaccounted for")).map(line => figures(line))
  [homes, fires, flushed, leaked] =
    List.filled_by(4, at => daily.sum(each => each[at])) else panic("there are four meters")
  expect daily.size == 42 and fires > 0 and flushed > 0 and leaked > 0

  // The player starts with 120,000 gallons that were pumped before the term.
  pumped = 120_000 + lines.filter(line => line.starts_with("Meters")).sum(line => figures(line)[0])
  stored = pumped - homes - fires - flushed - leaked
  expect lines.last_items(8)[..5].flat_map(line => figures(line))
    == [pumped, stored, homes + fires, flushed, leaked]
}

type Few = Int where 1 <= it <= 4

type Move =
  | next(Few)
  | set(SettingOrder)
  | empty_span(Hour)
  | plan(SettingOrder, Timing, Weather)
  | remove_plan(Timing, Weather)
  | lay(Street, Bore)
  | flush(Street, Few?)
  | stop_flushing(Street)
  | flush_tower(Percent)
  | listen(Street)
  | repair(Street)
  | look(Street)
  | map
  | help

fn Move.line(self) -> Text {
  match self {
    :next(days) => "next {days}"
    :set(order) => order.line()
    :empty_span(hour) => "pump {hour}-{hour}"
    :plan(order, timing, sky) => "{order.line()} {timing.name} {sky.name}"
    :remove_plan(timing, sky) => "plan off {timing.name} {sky.name}"
    :lay(street, bore) => "lay {street.name} {bore.inches}"
    :flush(street, none) => "flush {street.name}"
    :flush(street, some(days)) => "flush {street.name} every {days}"
    :stop_flushing(street) => "flush {street.name} off"
    :flush_tower(percent) => "flush tower {percent}"
    :listen(street) => "listen {street.name}"
    :repair(street) => "repair {street.name}"
    :look(street) => "look {street.name}"
    :map => "map"
    :help => "help"
  }
}

// Checks that each day's printed readings balance, and returns what they say went into storage.
fn printed_storage(lines: [Text]) -> Int {
  var total = 0
  for index, line in lines {
    if not line.starts_with("Meters") { continue }
    [pumped, change] = figures(line) else panic("the first line has two figures")
    stored = if line.contains("from storage") { -change } else { change }
    expect pumped == stored + figures(lines[index + 1]).sum()
    total += stored
  }

  total
}

fn expect_sound_mains(state: Game) {
  for street in Street.all {
    water = state.network.water(street)
    held = water.sum(slug => slug.gallons)
    expect held == (state.network.bore(street).map(bore => streets.capacity(street, bore)) else 0)

    // A delivery's age is read from its first slug, so the oldest water has to come first.
    expect water.map(slug => slug.pumped_at).is_sorted()
    expect water.all(slug => slug.pumped_at <= state.now())
  }
}

test "whatever is played, the readings balance, the mains stay full and the lines fit" (
  seed: u32,
  moves: [Move; 12],
) {
  set_time_limit(120s)
  var state = Game { ..Game.new(seed), day: 5 }
  var stored = state.network.stored()
  for move in moves {
    reply = answer(edit state, move.line())
    stored += printed_storage(reply.lines)
    if move is :next(_) { expect stored == state.network.stored() }
    expect_sound_mains(state)
    expect reply.lines.filter(line => line.size > 80) == []
    if reply.is_last { break }
  }
}
