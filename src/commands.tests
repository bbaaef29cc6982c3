import ./orders

expect parse(" \t") is none
expect parse("N") == :next(1)
expect parse("next 7") == :next(7)
expect parse("next 1") == :next(1)
expect parse("pump off") == :set(:pump([]), none)

expect parse("pu 22-6, 10-24")
  == :set(:pump([Span { from: 22, to: 6 }, Span { from: 10, to: 24 }]), none)

expect parse("fill 80%") == :set(:fill(80), none)
expect parse("reserve off") == :set(:reserve(0), none)
expect parse("lay hill 6") == :lay(:hill, :six)
expect parse("flush pond every 1") == :flush(:pond, :repeating(1))
expect parse("flush pond every 2") == :flush(:pond, :repeating(2))
expect parse("flush pond") == :flush(:pond, :once)
expect parse("flush pond off") == :flush(:pond, :stop)
expect parse("dance") fails :unknown_verb

test "operands that make no sense are refused" {
  line = each(
    "next 0",
    "next -1",
    "next 99999999999999999999",
    "next 1 2",
    "pump",
    "pump 6",
    "pump 6-6",
    "pump 24-3",
    "pump 3-25",
    "pump 3--1",
    "pump 1-2 off",
    "fill",
    "fill 101",
    "fill off",
    "reserve",
    "reserve 101",
    "reserve -1",
    "fill 50 when",
    "fill 50 when foggy",
    "fill 50 w hot",
    "fill 50 s",
    "fill 50 when hot before stormy",
    "fill when hot 50",
    "pump when hot",
    "reserve 101 when hot",
    "flush pond when hot",
    "plan hot",
    "plan when hot",
    "plan off hot",
    "plan off when hot now",
    "lay hill",
    "lay hill 5",
    "flush pond every 0",
    "quit now",
  )
  expect parse(line) fails :misused(_)
}

test "a street is named by its title, or its first letter" {
  street = each(Street.all)
  expect parse("look {street.title}") == :look(street)
  expect parse("look {street.title.first_bytes(1)}") == :look(street)
  expect parse("look {street.title}x") fails :unknown_street
}

test "the help gives the prices that are charged" {
  expect Verb.flush.purpose.ends_with("(${flushing.price / 100})")
  expect Verb.flush_tower.purpose.ends_with("(${flushing.price / 100})")
  expect Verb.listen.purpose.ends_with("(${orders.listen_price / 100})")
  expect Verb.repair.purpose.ends_with("(${orders.repair_price / 100})")
}

test "every level is read as it's written" {
  level = each(0..=100)
  sign = each("", "%")
  expect parse("fill {level}{sign}") == :set(:fill(level), none)
  expect parse("reserve {level}{sign}") == :set(:reserve(level), none)
  expect parse("flush tower {level}{sign}") == :flush_tower(level)
}

test "every span is read as it's written" {
  for from in 0..24 {
    for to in 0..=24 {
      if from != to {
        expect parse("pump {from}-{to}") == :set(:pump([Span { from, to }]), none)
      }
    }
  }
}

test "every order is read with its own street and width" {
  street = each(Street.all)
  for (inches, bore) in [(3, Bore.three), (4, Bore.four), (6, Bore.six), (8, Bore.eight)] {
    expect parse("lay {street.name} {inches}") == :lay(street, bore)
  }

  expect parse("listen {street.name}") == :listen(street)
  expect parse("repair {street.name}") == :repair(street)
}

type Count = Int where it > 0

test "any number of days is read as it's written" (days: Count) {
  expect parse("next {days}") == :next(days)
  expect parse("flush pond every {days}") == :flush(:pond, :repeating(days))
}

test "a short verb means the only one that starts that way" {
  expect parse("fi 50") == :set(:fill(50), none) and parse("fl p") == :flush(:pond, :once)
  expect parse("la h 6") == :lay(:hill, :six)
  expect parse("li h") == :listen(:hill) and parse("lo h") == :look(:hill)
  expect parse("rep h") == :repair(:hill)
  expect parse("res 5") == :set(:reserve(5), none)
  expect parse("pu off") == :set(:pump([]), none) and parse("pl") == :plans
  for line in ["f 50", "l h 6", "r h", "re h", "p off"] {
    expect parse(line) fails :ambiguous(_, _)
  }
}

test "each setting may end in any plan" {
  occasion = Occasion { timing: each(Timing.all), sky: each(Weather.all) }
  ending = "{occasion.timing.name} {occasion.sky.name}"
  expect parse("pump 0-6 10-16 {ending}")
    == :set(:pump([Span { from: 0, to: 6 }, Span { from: 10, to: 16 }]), occasion)
  expect parse("pump off {ending}") == :set(:pump([]), occasion)
  expect parse("fill 80% {ending}") == :set(:fill(80), occasion)
  expect parse("reserve off {ending}") == :set(:reserve(0), occasion)
  expect parse("plan off {ending}") == :remove_plan(occasion)
}

test "a short weather means the only one that fits" {
  expect ["m", "su", "r", "h", "st"].filter_map(name => occasion_of(["when", name])?.sky)
    == [:mild, :sunny, :rainy, :hot, :stormy]
  expect occasion_of(["when", "s"]) fails :ambiguous(_, _)
}

test "`tower` can be cut short to `to`, and only `flush` takes it" {
  word = each("to", "tow", "towe", "tower", "Tower")
  expect parse("fl {word} 45") == :flush_tower(45)
  expect parse("fi {word} 45") fails :misused(:fill)
  for line in ["look {word}", "listen {word}", "repair {word}", "lay {word} 4"] {
    expect parse(line) fails :unknown_street
  }
}

test "nothing else means the tower" {
  expect parse("flush t") == :flush(:tannery, :once)
  expect parse("flush t 40") fails :misused(:flush)
  expect parse("flush towers 40") fails :misused(:flush)
  expect parse("flush_tower tower 40") fails :unknown_verb
}
