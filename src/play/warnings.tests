// The warning that homes alone would empty the tower: where it's shown, and that it comes true.
import ../day
import ../fixtures { set_tower }
import ../game { Game }
import ../plans { Timing }
import ../pump { Settings }
import ../session { answer }
import ../streets { Street }
import ../tower
import ../weather { Weather }
import ./player { SettingOrder, say, say_all, warned_hour }

test "flushing the tower too far gets a warning, which follows the pump's settings" {
  var state = Game.new(1)
  expect warned_hour(say(edit state, "flush tower 4")) is none
  expect say(edit state, "flush tower 3") == """
    The crew lets 2,000 gal out of the tower, leaving 6,000. You have $3,960.
    Homes alone would empty the tower at 06:00.
    """
  expect warned_hour(say(edit state, "pump 22-6")) is none
  expect warned_hour(say(edit state, "fill 0")) == 6
}

test "the warning counts the day's plans, and comes before the Plan line" {
  var state = Game.new(1)
  expect say_all(edit state, ["flush tower 3", "pump off when mild", "pump 0-24"]) == """
    Pump      off
              That's up to 0 gal, and homes will want 44,750.
              Homes alone would empty the tower at 06:00.
    Plan      when mild
    """
}

test "the warning goes and comes back with a plan, though the list of plans never has it" {
  var state = Game.new(1)
  expect warned_hour(say(edit state, "flush tower 3")) == 6
  expect warned_hour(say_all(edit state, ["pump 22-6 when mild", "status"])) is none
  expect say(edit state, "plan off when mild")
    == "Usual           pump 7-12, fill 100%, reserve off"
  expect warned_hour(say(edit state, "status")) == 6
}

// A game in any weather, with any settings and plans, and a new street with a main or without.
data Midnight {
  seed: u32,
  usual_settings: Settings,
  plans: [(SettingOrder, Timing); 2],
  is_new_street_piped: Bool,
}

fn Midnight.game(self, sky: Weather) -> Game {
  // Day 9 can have any weather.
  var seed = Int(@seed)
  while weather.on_day(seed, 9) != sky { seed += 1 }
  var state = Game { ..Game.new(seed), day: 9, usual_settings: @usual_settings }
  street = state.town.open_street(7) else panic("a street opens on day 7")
  if @is_new_street_piped { state.network.lay(street, :four) }
  for (order, timing) in @plans {
    planned_sky = if timing is :when { sky } else { state.next_sky() }
    _ = say(edit state, "{order.line()} {timing.name} {planned_sky.name}")
  }

  state
}

test "every reply that should warn gives the status's warning, in its place" (
  midnight: Midnight,
  sky: Weather,
  order: SettingOrder,
) {
  var state = midnight.game(sky)
  _ = say(edit state, "reserve off")
  flushed = answer(edit state, "flush tower 0").lines
  if flushed[0].starts_with("The crew") {
    expect warned_hour(flushed[flushed.size - 1]) == warned_hour(say(edit state, "status"))
  }

  pump_lines = answer(edit state, order.line()).lines
  expect warned_hour(pump_lines.get(2) else "") == warned_hour(say(edit state, "status"))
}

fn is_warned(take state: Game, in_tower: Int) -> Bool {
  set_tower(edit state, in_tower)
  warned_hour(say(edit state, "status")) is not none
}

// Holds the status against the day that follows it.
fn expect_day_as_foretold(take state: Game, in_tower: Int) {
  set_tower(edit state, in_tower)
  warning = warned_hour(say(edit state, "status"))
  is_leaking = state.leaks.beyond(:broad) > 0
  report = day.run(edit state)
  outages = report.service.flat_map(
    service => service.outages.filter(outage => outage.cause is not :no_main)
  )
  if warning is some(hour) { expect outages.any(outage => outage.start <= hour) }
  if report.fire is none and report.flushes.is_empty() and not is_leaking {
    for outage in outages {
      if outage.cause is :empty_tower { expect warning is some(hour) and hour <= outage.start }
    }
  }
}

test "a warning comes true by its hour, and homes alone never empty the tower without one" (
  midnight: Midnight,
  is_leaking: Bool,
  flushed: Street?,
) {
  set_time_limit(120s)
  for sky in Weather.all {
    quiet = midnight.game(sky)
    var troubled = copy quiet
    if is_leaking { troubled.leaks.spring(:market, 600) }
    if flushed is some(street) { _ = say(edit troubled, "flush {street.name}") }

    // Closes in on the level at which the warning stops, to the gallon.
    var low = 0, high = tower.capacity
    while high - low > 1 {
      middle = (low + high) / 2
      if is_warned(quiet, middle) { low = middle } else { high = middle }
    }

    for in_tower in [low / 2, low, high] { expect_day_as_foretold(quiet, in_tower) }
    expect_day_as_foretold(troubled, low)
  }
}
