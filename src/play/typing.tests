// Reading what's typed: mistakes, short forms, and the help that explains the commands.
import ../commands
import ../game { Game }
import ../session { answer }
import ../view
import ../weather { Weather }
import ./player { say, say_all }

test "no line of input makes the game panic" (line: Text) {
  var state = Game.new(1)
  _ = answer(edit state, line)
}

test "a bad percent, weather or ending gets the command's usage, and changes nothing" {
  line = each(
    "reserve 101",
    "reserve",
    "fill 50 when",
    "fill 50 when foggy",
    "pump when hot",
    "fill 50 when hot before stormy",
    "plan off",
  )
  var state = Game.new(1)
  usage = say(edit state, line)
  expect usage.starts_with("Write `{line.cut(' ').0}") and usage.size <= 80
  expect state == Game.new(1)
  expect say(edit state, "plan") == "Usual           pump 7-12, fill 100%, reserve off"
}

test "anything but one percent after `flush tower` gets its usage, and changes nothing" {
  rest = each("", "101", "-1", "off", "every 2", "40 when hot", "40 50")
  var state = Game.new(1)
  expect say(edit state, "flush tower {rest}")
    == "Write `flush tower PERCENT` to let the tower down to this level ($20)."
  expect state == Game.new(1)
}

test "a short form with one meaning is carried out" {
  var state = Game.new(4)
  usual = say(edit state, "plan")
  expect say_all(edit state, ["fill 80 when hot", "pl off when h"]) == usual
  expect say(edit state, "fi 90 before st") == "{usual}\nBefore stormy   fill 90%"
  expect say(edit state, "fl t") == "The crew will flush Tannery tonight, for $20."
  expect say(edit state, "s") == say(edit state, "status")
  expect say(edit state, "h").contains("A word that fits more than one command or weather")
}

test "a letter more tells apart the words that share a start" {
  var state = Game.new(1)
  expect say(edit state, "pu 22-6").starts_with("Pump      22-6, filling to 100%\n")
  expect say(edit state, "rep hill").starts_with("The crew digs up Hill")
  expect say(edit state, "res 25% when su").ends_with("\nWhen sunny      reserve 25%")
}

test "a word that fits two commands or two weathers is refused, with its choices" {
  (line, reply) = each(
    ("p off when hot", "`p` could be pump or plan."),
    ("f pond", "`f` could be fill or flush."),
    ("l hill 6", "`l` could be lay, listen or look."),
    ("re hill", "`re` could be repair or reserve."),
    ("fill 90 before s", "`s` could be sunny or stormy."),
  )
  var state = Game.new(4)
  _ = say(edit state, "fill 80 when hot")
  before = copy state
  expect say(edit state, line) == reply
  expect state == before
}

// Expects `start` to do just what its full word does, or to be refused if it starts several. Each
// line has a `_` where the word goes, and `words` are in the help's order.
fn expect_no_guess(start: Str, words: [Text], lines: [Text]) {
  var before = Game.new(1)
  for sky in Weather.all { _ = say(edit before, "fill 80 when {sky.name}") }
  meanings = words.filter(word => word.starts_with(start.lower_ascii()))
  for line in lines {
    var state = copy before
    reply = say(edit state, line.replace("_", start))
    if meanings is [word] {
      var in_full = copy before
      expect reply == say(edit in_full, line.replace("_", word)) and state == in_full
    } else {
      expect reply.replace(" or ", ", ")
        == "`{start.lower_ascii()}` could be {meanings.join(", ")}."
      expect state == before
    }
  }
}

// Every start of these words, in lower case and in upper.
fn starts_of(words: [Text]) -> Set<Text> {
  var starts = Set<Text>()
  for word in words {
    for size in 1..=word.size {
      starts.add(word.first_bytes(size))
      starts.add(word.first_bytes(size).upper_ascii())
    }
  }

  starts
}

test "no start of a command in the help is guessed at, whatever follows it" {
  set_time_limit(120s)
  var words = view.help()[..commands.Verb.all.size].map(line => "{line.trim().cut(' ').0}")
  words.dedup()
  lines = ["", "2", "22-6", "off", "off when hot", "50 when s", "hill", "hill 6", "tower 40"].map(
    operands => "_ {operands}"
  )
  for start in starts_of(words) { expect_no_guess(start, words, lines) }
}

test "no start of a weather is guessed at, in any order that takes one" {
  words = Weather.all.map(sky => "{sky.name}")
  timing = each("when", "before")
  lines = ["pump 22-6", "pump off", "fill 50", "reserve 50", "reserve off", "plan off"].map(
    order => "{order} {timing} _"
  )
  for start in starts_of(words) { expect_no_guess(start, words, lines) }
}

test "the help explains the reserve and plans" {
  text = view.help().join("\n")
  for words in ["reserve PERCENT|off", "plan [off", "`when WEATHER`", "`before WEATHER`"] {
    expect text.contains(words)
  }

  expect text.contains("mild, sunny, rainy, hot and stormy")
  expect view.help().all(line => line.size <= 80)
}

test "the help lists `flush tower`, `t` is still Tannery, and the tower is no street" {
  var state = Game.new(1)
  expect say(edit state, "help").contains("\n  flush tower PERCENT  ")
  expect say(edit state, "flush t") == "The crew will flush Tannery tonight, for $20."
  expect say(edit state, "flush t 40")
    == "Write `flush STREET [every N|off]` to flush a main tonight, or every N days ($20)."
  expect say(edit state, "look tower") == "There's no such street. Type `map` to see them all."
}

test "`help` ignores what follows it, and `quit` says goodbye" {
  var state = Game.new(1)
  expect say(edit state, "help me") == say(edit state, "help")
  expect say(edit state, "quit") == "You hang the valve key back on its nail."
}
