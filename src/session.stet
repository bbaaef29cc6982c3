// Answers each line of input with lines of output. It uses no ports, so the same seed and the same
// lines give the same game.
import ./bulletin
import ./commands { Command, Mistake }
import ./council
import ./day
import ./flushing
import ./game { Game }
import ./network { Network }
import ./orders { Refusal }
import ./outlook
import ./plans
import ./pump { Percent }
import ./survey
import ./view

pub data Reply { lines: List<Text>, is_last: Bool = false }

pub fn greeting(state: Game) -> List<Text> uses nothing {
  view.welcome(state.seed) + [""] + view.status(state)
}

// False for a question, and for an order that's refused.
spec fn takes_effect(state: Game, command: Command) -> Bool {
  match command {
    :next(_) | :set(_, _) => true
    :remove_plan(occasion) => state.plans.get(occasion) is not none
    :lay(street, bore) => orders.can_lay(state, street, bore)
    :flush(street, _) | :repair(street) => orders.has_main(state, street)
    :listen(street) => orders.can_listen(state, street)
    :flush_tower(level) => orders.can_flush_tower(state, level)
    :plans | :map | :look(_) | :status | :help | :quit => false
  }
}

// What an order does to the game, and that it leaves the rest alone.
spec fn is_carried_out(was: Game, now: Game, command: Command) -> Bool {
  match command {
    :next(days) => now.flushes == was.flushes
      and identical(now.plans, was.plans)
      and if days > 0 { 0 < now.day - was.day <= days }
    :set(_, none) => identical(now, Game { ..was, usual_settings: now.usual_settings })
    :set(setting, some(occasion)) => identical(now, Game { ..was, plans: now.plans })
      and plans.is_set(was.plans, now.plans, occasion, setting)
    :remove_plan(occasion) => identical(now, Game { ..was, plans: now.plans })
      and plans.is_removed(was.plans, now.plans, occasion)
    :lay(street, bore) => orders.is_laid(was, now, street, bore)
    :flush(_, _) => identical(now, Game { ..was, flushes: now.flushes })
    :flush_tower(level) => orders.is_tower_flushed(was, now, level)
    :listen(_) => now.cents == was.cents - 4000 and identical(now, Game { ..was, cents: now.cents })
    :repair(street) => orders.is_repaired(was, now, street)
    :plans | :map | :look(_) | :status | :help | :quit => identical(now, was)
  }
}

pub fn answer(edit state: Game, line: Str) -> Reply uses nothing {
  // The claims below are about this line, and wouldn't notice if it were never read.
  claim commands.parse.calls.size == 1
  claim before commands.parse(text) { text == line }

  // A refused order, a mistake, a blank line or a question costs nothing, and changes nothing.
  claim identical(state, old state)
    or (last commands.parse returned some(order) and takes_effect(old state, order))

  // Any other order is carried out, once, at its price.
  claim if last commands.parse returned some(order) and takes_effect(old state, order) {
    is_carried_out(old state, state, order)
  }

  // The usual settings are what I last asked for, and nothing else changes them or runs the pump.
  claim if last commands.parse returned some(:set(:pump(spans), none)) {
    every hour in 0..24 {
      state.usual_settings.hours[hour] == spans.any(span => span.covers(hour))
    }
  } else {
    state.usual_settings.hours == old state.usual_settings.hours
  }

  claim if last commands.parse returned some(:set(:fill(percent), none)) {
    state.usual_settings.fill_to == percent
  } else {
    state.usual_settings.fill_to == old state.usual_settings.fill_to
  }

  claim if last commands.parse returned some(:set(:reserve(percent), none)) {
    state.usual_settings.reserve == percent
  } else {
    state.usual_settings.reserve == old state.usual_settings.reserve
  }

  claim before day.run(now) {
    now.usual_settings == old state.usual_settings and identical(now.plans, old state.plans)
  }

  claim never uses Network.pump except [day.run]

  // A flush is booked, or canceled, as I asked.
  claim if last commands.parse returned some(:flush(street, frequency))
      and orders.has_main(old state, street) {
    flushing.is_booked(old state.flushes, state.flushes, street, frequency, state.day)
  }

  parsed = commands.parse(line) catch mistake { return Reply { lines: [explain(mistake)] } }
  command = parsed else return Reply { lines: [] }
  lines = obey(edit state, command) catch refusal { [refuse(refusal, state)] }
  Reply { lines, is_last: command is :quit or council.is_over(state) }
}

fn obey(edit state: Game, command: Command) -> List<Text> {
  claim if takes_effect(old state, command) {
    succeeds and is_carried_out(old state, state, command)
  }

  match command {
    :next(days) => run_days(edit state, days)
    :set(setting, none) => {
      state.usual_settings = setting.applied_to(state.usual_settings)
      view.pump_lines(state)
    }
    :set(setting, some(occasion)) => {
      state.plans.set(occasion, setting)
      view.plan_list(state)
    }
    :plans => view.plan_list(state)
    :remove_plan(occasion) => if state.plans.remove(occasion) {
      view.plan_list(state)
    } else {
      ["There's no such plan."]
    }
    :lay(street, bore) => {
      orders.lay(edit state, street, bore)
      paid = view.dollars(orders.main_price(street, bore))
      ["The crew lays {bore.inches}-inch pipe along {street.title} for {paid}. {balance(state)}"]
    }
    :flush(street, frequency) => {
      orders.flush(edit state, street, frequency)
      price = view.dollars(flushing.price)
      [
        match frequency {
          :once => "The crew will flush {street.title} tonight, for {price}."
          :repeating(_) =>
            "The crew will start flushing {street.title} tonight, for {price} each time."
          :stop => "The crew won't flush {street.title}."
        },
      ]
    }
    :flush_tower(level) => flush_tower(edit state, level)
    :listen(street) => {
      rate = orders.listen(edit state, street)
      heard = if rate == 0 { "nothing" } else { "{rate.with_commas()} gal/h" }
      ["The crew hears {heard} leaking from {street.title} or beyond it. {balance(state)}"]
    }
    :repair(street) => {
      rate = orders.repair(edit state, street)
      found = if rate == 0 { "finds no leak" } else { "stops {rate.with_commas()} gal/h" }
      ["The crew digs up {street.title} and {found}. {balance(state)}"]
    }
    :map => survey.map(state)
    :look(street) => survey.look(state, street)
    :status => view.status(state)
    :help => view.help()
    :quit => ["You hang the valve key back on its nail."]
  }
}

fn flush_tower(edit state: Game, level: Percent) -> List<Text> {
  gallons = orders.flush_tower(edit state, level).with_commas()
  left = state.network.tower.gallons.with_commas()
  var lines = List<Text>()
  lines.push("The crew lets {gallons} gal out of the tower, leaving {left}. {balance(state)}")
  reserve = state.todays_settings().reserve
  if reserve > level { lines.push("It stopped at the reserve of {reserve}%.") }
  if view.empty_tower_warning(state) is some(warning) { lines.push(warning) }
  lines
}

// Stops early after a day that the player should see, before weather that calls for a plan and has
// none, or before a day when the homes would empty the tower.
fn run_days(edit state: Game, days: Int) -> List<Text> {
  claim if days > 0 { 0 < state.day - old state.day <= days }

  var lines = List<Text>()
  for _ in 0..days {
    report = day.run(edit state)
    lines.append(bulletin.lines(report))
    if council.is_over(state) { return lines + [""] + view.ending(state) }
    is_weather_turning = state.sky() != report.sky and state.sky() is :hot | :stormy
    is_unprepared = is_weather_turning and not state.plans.has_any_for(state.sky())
    if report.is_eventful() or is_unprepared or outlook.empty_hour(state) is not none { break }
  }

  lines + [""] + view.status(state)
}

fn explain(mistake: Mistake) -> Text {
  match mistake {
    :unknown_verb => "That isn't a command. Type `help` for the list."
    :unknown_street => "There's no such street. Type `map` to see them all."
    :misused(verb) => {
      usage = verb.usage.replace("PLAN", "when|before WEATHER")
      "Write `{usage}` to {verb.purpose}."
    }
    :ambiguous(word, choices) => {
      last = choices.size - 1
      "`{word}` could be {choices[..last].join(", ")} or {choices[last]}."
    }
  }
}

fn balance(state: Game) -> Text { "You have {view.dollars(state.cents)}." }

fn refuse(refusal: Refusal, state: Game) -> Text {
  match refusal {
    :too_costly(cents) => "That costs {view.dollars(cents)}. {balance(state)}"
    :no_main => "That street has no main."
    :no_spare_water => "The tower has no water to spare."
    :only_reserve_left(level) => "The tower has no water to spare above the reserve of {level}%."
    :too_dry_to_listen => "There's too little water in the tower to hear a leak."
    :already_laid => "That street has a main of that width already."
    :obstacle(:no_feeder(street)) => "{street.title} needs a main first."
    :obstacle(:too_little_water(gallons)) =>
      "It takes {gallons.with_commas()} gal to fill that main, and the tower has less."
  }
}
