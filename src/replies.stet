// Words the crew's answers to its orders, and the explanation of a mistake. `state` is always the
// game as the order left it.
import ./commands { Mistake }
import ./flushing { Frequency }
import ./game { Game }
import ./orders { Refusal, TowerFlush }
import ./streets { Bore, Street }
import ./view

pub fn laid(state: Game, street: Street, bore: Bore) -> List<Text> {
  paid = view.dollars(orders.main_price(street, bore))
  ["The crew lays {bore.inches}-inch pipe along {street.title} for {paid}. {balance(state)}"]
}

pub fn flush_booked(street: Street, frequency: Frequency) -> List<Text> {
  name = street.title
  price = view.dollars(flushing.price)
  match frequency {
    :once => ["The crew will flush {name} tonight, for {price}."]
    :repeating(_) => ["The crew will start flushing {name} tonight, for {price} each time."]
    :stop => ["The crew won't flush {name}."]
  }
}

pub fn tower_flushed(state: Game, flush: TowerFlush) -> List<Text> {
  gallons = flush.gallons.with_commas()
  left = state.network.tower.gallons.with_commas()
  var lines = List<Text>()
  lines.push("The crew lets {gallons} gal out of the tower, leaving {left}. {balance(state)}")
  if flush.stopped_at_reserve is some(level) {
    lines.push("It stopped at the reserve of {level}%.")
  }

  if view.empty_tower_warning(state) is some(warning) { lines.push(warning) }
  lines
}

pub fn listened(state: Game, street: Street, rate: Int) -> List<Text> {
  heard = if rate == 0 { "nothing" } else { "{rate.with_commas()} gal/h" }
  ["The crew hears {heard} leaking from {street.title} or beyond it. {balance(state)}"]
}

pub fn repaired(state: Game, street: Street, rate: Int) -> List<Text> {
  found = if rate == 0 { "finds no leak" } else { "stops {rate.with_commas()} gal/h" }
  ["The crew digs up {street.title} and {found}. {balance(state)}"]
}

pub fn refused(state: Game, refusal: Refusal) -> Text {
  match refusal {
    :too_costly(cents) => "That costs {view.dollars(cents)}. {balance(state)}"
    :no_main => "That street has no main."
    :no_spare_water => "The tower has no water to spare."
    :only_reserve_left(level) => "The tower has no water to spare above the reserve of {level}%."
    :too_dry_to_listen => "There's too little water in the tower to hear a leak."
    :already_laid => "That street has a main of that width already."
    :obstacle(:no_feeder(street)) => "{street.title} needs a main first."
    :obstacle(:too_little_water(gallons)) =>
      "It takes {gallons.with_commas()} gal to fill that main, and the tower has less."
  }
}

pub fn explain(mistake: Mistake) -> Text {
  match mistake {
    :unknown_verb => "That isn't a command. Type `help` for the list."
    :unknown_street => "There's no such street. Type `map` to see them all."
    :misused(verb) => {
      usage = verb.usage.replace("PLAN", "when|before WEATHER")
      "Write `{usage}` to {verb.purpose}."
    }
    :ambiguous(word, choices) => {
      last = choices.size - 1
      "`{word}` could be {choices[..last].join(", ")} or {choices[last]}."
    }
  }
}

fn balance(state: Game) -> Text { "You have {view.dollars(state.cents)}." }
