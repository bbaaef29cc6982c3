// Answers each line of input with lines of output. It uses no ports, so the same seed and the same
// lines give the same game.
import ./bulletin
import ./commands { Command }
import ./council
import ./day { Report }
import ./flushing
import ./game { Game }
import ./network { Network }
import ./orders
import ./outlook
import ./plans
import ./replies
import ./survey
import ./view

pub data Reply { lines: List<Text>, is_last: Bool = false }

pub fn greeting(state: Game) -> List<Text> uses nothing {
  view.welcome(state.seed) + [""] + view.status(state)
}

// False for a question, and for an order that's refused.
spec fn takes_effect(state: Game, command: Command) -> Bool {
  match command {
    :next(_) | :set(_, _) => true
    :remove_plan(occasion) => state.plans.get(occasion) is not none
    :lay(street, bore) => orders.can_lay(state, street, bore)
    :flush(street, _) | :repair(street) => orders.has_main(state, street)
    :listen(street) => orders.can_listen(state, street)
    :flush_tower(level) => orders.can_flush_tower(state, level)
    :plans | :map | :look(_) | :status | :help | :quit => false
  }
}

// What an order does to the game, and that it leaves the rest alone. For what happens within each
// day of a `next`, see the claims on `day.run`.
spec fn is_carried_out(was: Game, now: Game, command: Command) -> Bool {
  match command {
    :next(days) => now.flushes == was.flushes
      and now.usual_settings == was.usual_settings
      and identical(now.plans, was.plans)
      and if days > 0 { 0 < now.day - was.day <= days }
    :set(setting, none) => identical(now, Game { ..was, usual_settings: now.usual_settings })
      and plans.is_applied(was.usual_settings, now.usual_settings, setting)
    :set(setting, some(occasion)) => identical(now, Game { ..was, plans: now.plans })
      and plans.is_set(was.plans, now.plans, occasion, setting)
    :remove_plan(occasion) => identical(now, Game { ..was, plans: now.plans })
      and plans.is_removed(was.plans, now.plans, occasion)
    :lay(street, bore) => orders.is_laid(was, now, street, bore)
    :flush(street, frequency) => identical(now, Game { ..was, flushes: now.flushes })
      and flushing.is_booked(was.flushes, now.flushes, street, frequency, was.day)
    :flush_tower(level) => orders.is_tower_flushed(was, now, level)
    :listen(_) => now.cents == was.cents - 4000 and identical(now, Game { ..was, cents: now.cents })
    :repair(street) => orders.is_repaired(was, now, street)
    :plans | :map | :look(_) | :status | :help | :quit => identical(now, was)
  }
}

pub fn answer(edit state: Game, line: Str) -> Reply uses nothing {
  // The claims below are about this line, and wouldn't notice if it were never read.
  claim commands.parse.calls.size == 1
  claim before commands.parse(text) { text == line }

  // A refused order, a mistake, a blank line or a question costs nothing, and changes nothing.
  claim identical(state, old state)
    or (last commands.parse returned some(order) and takes_effect(old state, order))

  // Any other order is carried out, once, at its price.
  claim if last commands.parse returned some(order) and takes_effect(old state, order) {
    is_carried_out(old state, state, order)
  }

  // Each day of a run has the settings and plans that I left, and only a day runs the pump.
  claim before day.run(now) {
    now.usual_settings == old state.usual_settings and identical(now.plans, old state.plans)
  }

  claim never uses Network.pump except [day.run]

  parsed = commands.parse(line) catch mistake { return Reply { lines: [replies.explain(mistake)] } }
  command = parsed else return Reply { lines: [] }
  lines = obey(edit state, command) catch refusal { [replies.refused(state, refusal)] }
  Reply { lines, is_last: command is :quit or council.is_over(state) }
}

fn obey(edit state: Game, command: Command) -> List<Text> {
  claim if takes_effect(old state, command) {
    succeeds and is_carried_out(old state, state, command)
  }

  match command {
    :next(days) => run_days(edit state, days)
    :set(setting, none) => {
      state.usual_settings = setting.applied_to(state.usual_settings)
      view.pump_lines(state)
    }
    :set(setting, some(occasion)) => {
      state.plans.set(occasion, setting)
      view.plan_list(state)
    }
    :plans => view.plan_list(state)
    :remove_plan(occasion) => if state.plans.remove(occasion) {
      view.plan_list(state)
    } else {
      ["There's no such plan."]
    }
    :lay(street, bore) => {
      orders.lay(edit state, street, bore)
      replies.laid(state, street, bore)
    }
    :flush(street, frequency) => {
      orders.flush(edit state, street, frequency)
      replies.flush_booked(street, frequency)
    }
    :flush_tower(level) => {
      flush = orders.flush_tower(edit state, level)
      replies.tower_flushed(state, flush)
    }
    :listen(street) => {
      rate = orders.listen(edit state, street)
      replies.listened(state, street, rate)
    }
    :repair(street) => {
      rate = orders.repair(edit state, street)
      replies.repaired(state, street, rate)
    }
    :map => survey.map(state)
    :look(street) => survey.look(state, street)
    :status => view.status(state)
    :help => view.help()
    :quit => ["You hang the valve key back on its nail."]
  }
}

fn run_days(edit state: Game, days: Int) -> List<Text> {
  claim if days > 0 { 0 < state.day - old state.day <= days }

  var lines = List<Text>()
  for _ in 0..days {
    report = day.run(edit state)
    lines.append(bulletin.lines(report))
    if council.is_over(state) { return lines + [""] + view.ending(state) }
    if needs_attention(report, state) { break }
  }

  lines + [""] + view.status(state)
}

// Every reason that `next DAYS` stops early in a game that isn't over. `report` is of the day that
// has just ended, and `state` is the game before the next.
fn needs_attention(report: Report, state: Game) -> Bool {
  coming = state.sky()
  is_bad_weather_starting = coming != report.sky and coming is :hot | :stormy
  report.marks.sum(mark => mark.points) <= -3
    or report.fire is not none
    or report.opened is not none
    or report.service.any(service => not service.dry.is_empty())
    or (is_bad_weather_starting and not state.plans.has_any_for(coming))
    or outlook.empty_hour(state) is not none
}
