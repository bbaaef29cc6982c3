// Reads a line of input as a command.
import ./flushing { Frequency }
import ./plans { Occasion, Setting, Timing }
import ./pump { Percent, Span }
import ./streets { Bore, Street }
import ./weather { Hour, Weather }

pub type Command =
  | next(days: Int)
  | set(Setting, Occasion?)  // With no occasion, it's the usual setting.
  | plans
  | remove_plan(Occasion)
  | lay(Street, Bore)
  | flush(Street, Frequency)
  | flush_tower(Percent)
  | listen(Street)
  | repair(Street)
  | map
  | look(Street)
  | status
  | help
  | quit

// These are in the help's order. PLAN stands for `when WEATHER` or `before WEATHER`.
pub table Verb | usage: Str                   | purpose: Str {
  next         | "next [DAYS]"                | "run a day, or several until something needs you"
  pump         | "pump 22-6 10-14 [PLAN]"     | "set pump hours, or `pump off`"
  fill         | "fill PERCENT [PLAN]"        | "stop the pump at this level"
  lay          | "lay STREET INCHES"          | "lay or replace a main: 3, 4, 6 or 8 inches"
  flush        | "flush STREET [every N|off]" | "flush a main tonight, or every N days ($20)"
  flush_tower  | "flush tower PERCENT"        | "let the tower down to this level ($20)"
  listen       | "listen STREET"              | "measure the leaks on a main and beyond it ($40)"
  repair       | "repair STREET"              | "dig up one main and mend any leak ($200)"
  reserve      | "reserve PERCENT|off [PLAN]" | "keep the tower this full"
  plan         | "plan [off PLAN]"            | "list the plans, or remove one"
  map          | "map"                        | "show every main, with its water's age and pressure"
  look         | "look STREET"                | "show a street, its water and what a main costs"
  status       | "status"                     | "show the tower, the schedule and the forecast"
  help         | "help"                       | "show this"
  quit         | "quit"                       | "leave the game"
}

fn Verb.word(self) -> Text { @usage.cut(' ').0 }

pub type Mistake =
  | unknown_verb
  | unknown_street
  | misused(Verb)
  | ambiguous(word: Text, choices: List<Text>)

// Returns none for a blank line.
pub fn parse(line: Str) -> Command? {
  lower = line.lower_ascii()
  words = lower.words().list()
  first = try words.first()
  verb = verb_of(first, words.get(1)) else fail Mistake.unknown_verb
  with_operands(verb, words[1..]) else fail Mistake.misused(verb)
}

fn verb_of(first: Str, second: Str?) -> Verb? {
  verb = try Verb.from_name(try in_full(first, Verb.all.map(verb => verb.word())))
  if verb is :flush and second is some(word) and is_tower(word) { :flush_tower } else { verb }
}

// The one name that starts with `word`, or none if no name does. It fails if several do.
fn in_full(word: Str, names: [Text]) -> Text? {
  var choices = List<Text>()
  for name in names {
    if name.starts_with(word) { choices.push_unique(name) }
  }

  if choices.size > 1 { fail Mistake.ambiguous(word, choices) }
  choices.pop()
}

// `tower` may be cut short, but `t` alone is Tannery.
fn is_tower(word: Str) -> Bool { word.size > 1 and "tower".starts_with(word) }

fn with_operands(verb: Verb, operands: [Str]) -> Command? {
  match (verb, operands) {
    (:next, []) => :next(1)
    (:next, [days]) => :next(try positive(days))
    (:pump | :fill | :reserve, _) => {
      occasion = occasion_of(operands.last_items(2))
      end = operands.size - if occasion is none { 0 } else { 2 }
      :set(try setting_of(verb, operands[..end]), occasion)
    }
    (:plan, []) => :plans
    (:plan, ["off", ..]) => :remove_plan(try occasion_of(operands[1..]))
    (:lay, [name, inches]) => :lay(street_named(name), try bore_of(inches))
    (:flush, [name]) => :flush(street_named(name), :once)
    (:flush, [name, "every", days]) => :flush(street_named(name), :repeating(try positive(days)))
    (:flush, [name, "off"]) => :flush(street_named(name), :stop)
    (:flush_tower, [_, level]) => :flush_tower(try percent(level))
    (:listen, [name]) => :listen(street_named(name))
    (:repair, [name]) => :repair(street_named(name))
    (:map, []) => :map
    (:look, [name]) => :look(street_named(name))
    (:status, []) => :status
    (:help, _) => :help
    (:quit, []) => :quit
    else => none
  }
}

fn setting_of(verb: Verb, operands: [Str]) -> Setting? {
  match (verb, operands) {
    (:pump, ["off"]) => :pump([])
    (:pump, [_, ..]) => :pump(try spans(operands))
    (:fill, [level]) => :fill(try percent(level))
    (:reserve, ["off"]) => :reserve(0)
    (:reserve, [level]) => :reserve(try percent(level))
    else => none
  }
}

// A word is read as a weather only after `when` or `before`.
fn occasion_of(words: [Str]) -> Occasion? {
  [first, second] = words else return none
  timing = try Timing.from_name(first)
  name = try in_full(second, Weather.all.map(sky => "{sky.name}"))
  Occasion { timing, sky: try Weather.from_name(name) }
}

// A street's name may be cut short too, and each has its own first letter.
fn street_named(word: Str) -> Street {
  Street.all.first_where(street => street.name.starts_with(word)) else fail Mistake.unknown_street
}

fn bore_of(word: Str) -> Bore? {
  inches = try word.trim_suffix("\"").to_int()
  Bore.all.first_where(bore => bore.inches == inches)
}

fn percent(word: Str) -> Percent? { Percent.of(try word.trim_suffix("%").to_int()) }

fn positive(word: Str) -> Int? {
  number = try word.to_int()
  if number > 0 { number } else { none }
}

fn spans(words: [Str]) -> List<Span>? {
  var found = List<Span>()
  for word in words {
    (start, end) = word.trim_suffix(",").cut('-')
    from = try Hour.of(try start.to_int())
    to = try (try end).to_int()
    if not (0 <= to <= 24) or from == to { return none }
    found.push(Span { from, to })
  }

  found
}
