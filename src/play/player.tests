// The tests in this folder play games through the lines that a player types, with a file for each
// subject. These helpers type the lines and read the replies.
import ../game { Game }
import ../pump { Percent }
import ../session
import ../weather { Hour }

pub fn say(edit state: Game, line: Str) -> Text {
  session.answer(edit state, line).lines.join("\n")
}

// Returns the reply to the last of these lines.
pub fn say_all(edit state: Game, lines: [Str]) -> Text {
  var reply = ""
  for line in lines { reply = say(edit state, line) }
  reply
}

// A game that gets these orders at the start, and no more until this day is about to begin.
pub fn left_alone_until(day: Int, seed: Int, orders: [Str] = []) -> Game {
  var state = Game.new(seed)
  _ = say_all(edit state, orders)
  while state.day < day { _ = say(edit state, "next") }
  state
}

// The game in README.md, before its first day is run. Days 4 and 5 are rainy, and day 6 is stormy.
pub fn readme_opening() -> Game {
  var state = Game.new(7)
  _ = say_all(edit state, ["pump 22-6", "fill 65", "flush ferry every 1", "flush pond every 1"])
  state
}

// The whole numbers in a line.
pub fn figures(line: Str) -> List<Int> {
  line.replace(",", "").words().filter_map(word => word.to_int())
}

// The hour that a reply warns of, if it has a warning.
pub fn warned_hour(reply: Str) -> Int? {
  rest = try reply.cut_text("Homes alone would empty the tower at ").1
  rest.cut_text(":00.").0.to_int() else panic("a warning names an hour")
}

pub type SpanLength = Int where 1 <= it <= 23

// An order that changes one of the three settings, for tests to generate.
pub type SettingOrder =
  | pump(Hour, SpanLength)
  | pump_off
  | fill(Percent)
  | reserve(Percent)
  | reserve_off

pub fn SettingOrder.line(self) -> Text {
  match self {
    :pump(from, length) => "pump {from}-{(from + length) % 24}"
    :pump_off => "pump off"
    :fill(percent) => "fill {percent}"
    :reserve(percent) => "reserve {percent}"
    :reserve_off => "reserve off"
  }
}
