// Laying, listening and repairs, and the reasons that the crew gives for refusing an order.
import ../game { Game }
import ./player { say, say_all, warned_hour }

test "each refusal says why, and changes nothing" {
  (line, reason) = each(
    ("flush vista", "That street has no main."),
    ("flush vista every 2", "That street has no main."),
    ("flush tower 1", "The tower has no water to spare."),
    ("listen vista", "That street has no main."),
    ("listen broad", "There's too little water in the tower to hear a leak."),
    ("repair vista", "That street has no main."),
    ("lay hill 3", "That street has a main of that width already."),
    ("lay union 3", "Depot needs a main first."),
    ("lay ferry 8", "That costs $3,960. You have $1,000."),
    ("lay depot 4", "It takes 718 gal to fill that main, and the tower has less."),
  )
  var state = Game.new(1)
  _ = say_all(edit state, ["pump off", "next 2", "next"])
  state.cents = 1000 * 100
  before = copy state
  expect say(edit state, line) == reason
  expect state == before
}

test "laying a main says what it cost, and its width may have an inch mark" {
  var state = Game.new(1)
  expect say(edit state, `lay hill 6"`)
    == "The crew lays 6-inch pipe along Hill for $1,680. You have $2,320."
}

test "a new main may draw on the reserve" {
  var state = Game.new(1)
  expect say_all(edit state, ["reserve 100", "lay depot 4"]).starts_with("The crew lays")
}

test "listening and digging say what was found, and what's left to spend" {
  var state = Game.new(1)
  state.leaks.spring(:hill, 300)
  expect say(edit state, "listen church")
    == "The crew hears 300 gal/h leaking from Church or beyond it. You have $3,960."
  expect say(edit state, "repair church")
    == "The crew digs up Church and finds no leak. You have $3,760."
  expect say(edit state, "repair hill")
    == "The crew digs up Hill and stops 300 gal/h. You have $3,560."
}

test "listening takes 2,000 gallons in the tower, and a missing main is named first" {
  var state = Game.new(1)
  expect warned_hour(say(edit state, "flush tower 1")) == 5
  expect say(edit state, "listen broad")
    == "The crew hears nothing leaking from Broad or beyond it. You have $3,940."

  expect warned_hour(say(edit state, "flush tower 0")) == 0
  expect say(edit state, "listen broad") == "There's too little water in the tower to hear a leak."
  expect say(edit state, "listen depot") == "That street has no main."
  expect state.cents == 3920 * 100
}

test "once the tower has run dry, the crew hears no leak, but a repair still gives its rate" {
  var state = Game.new(3)
  _ = say_all(edit state, ["flush pond", "pump off", "next 3", "next"])
  expect state.day == 4 and state.leaks.beyond(:broad) == 375
  expect say(edit state, "listen broad") == "There's too little water in the tower to hear a leak."
  expect say(edit state, "repair church")
    == "The crew digs up Church and stops 375 gal/h. You have $4,447."
  expect say(edit state, "repair church")
    == "The crew digs up Church and finds no leak. You have $4,247."
}
