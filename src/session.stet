// Answers each line of input with lines of output. It uses no ports.
import ./bulletin
import ./commands { Command, Mistake }
import ./day
import ./game { Game }
import ./pump
import ./survey
import ./view

pub data Reply { lines: List<Text>, is_last: Bool = false }

pub fn greeting(state: Game) -> List<Text> { view.welcome(state.seed) + [""] + view.status(state) }

pub fn answer(edit state: Game, line: Str) -> Reply {
  parsed = commands.parse(line) catch mistake { return Reply { lines: [explain(mistake)] } }
  command = parsed else return Reply { lines: [] }
  Reply { lines: obey(edit state, command), is_last: command is :quit }
}

fn obey(edit state: Game, command: Command) -> List<Text> {
  match command {
    :next(days) => run_days(edit state, days)
    :pump(spans) => {
      state.schedule.hours = pump.hours_in(spans)
      view.plan(state)
    }
    :fill(percent) => {
      state.schedule.fill_to = percent
      view.plan(state)
    }
    :map => survey.map(state)
    :look(street) => survey.look(state, street)
    :status => view.status(state)
    :help => view.help()
    :quit => ["You hang the valve key back on its nail."]
  }
}

// Stops early after a day that the player should see, or before weather that calls for a plan.
fn run_days(edit state: Game, days: Int) -> List<Text> {
  var lines = List<Text>()
  for _ in 0..days {
    report = day.run(edit state)
    lines.append(bulletin.lines(report))
    is_weather_turning = state.sky() != report.sky and state.sky() is :hot | :stormy
    if report.is_eventful() or is_weather_turning { break }
  }

  lines + [""] + view.status(state)
}

fn explain(mistake: Mistake) -> Text {
  match mistake {
    :unknown_verb => "That isn't a command. Type `help` for the list."
    :unknown_street => "There's no such street. Type `map` to see them all."
    :misused(verb) => "Write `{verb.usage}` to {verb.purpose}."
  }
}
