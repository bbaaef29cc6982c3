// Shows the pipes: a map of them all, or one in detail.
import unicode
import ./day
import ./fire
import ./game { Game }
import ./orders
import ./pipe { Minute, Slug }
import ./pressure { Tap }
import ./streets { Bore, Street }
import ./town
import ./view { days, labeled }

const strip_width = 12
const shower_hour = 7

pub fn map(state: Game) -> List<Text> {
  var rows: List<List<Text>> = [
    ["Tower", "Homes", "Height", "Main", "Age in days", "07:00", "Hoses"],
  ]
  supply = state.network.supply()
  showers = shower_taps(state)
  grades = supply.grades(showers)
  is_empty = state.network.tower.gallons < town.gallons_per_home(state.sky(), shower_hour)
  for index, street in Street.all {
    homes = state.town.homes_on(street)
    top = town.house_height(street, max(homes, 1))
    rows.push([
      branch(street) + street.title,
      "{homes}/{street.lots}",
      "{top / pressure.foot} ft",
      state.network.bore(street).map(bore => "{bore.inches} in") else "none",
      age_strip(state.network.water(street), state.now()),
      grades[index].map(grade => view.psi(if is_empty { 0 } else { grade - top })) else "",
      "{fire.rating(supply, street, showers)}",
    ])
  }

  text = unicode.format_table(rows, [:left, :right, :right, :right, :left, :right, :right])
  text.lines().map(line => "{line.trim_end()}") + [
    "Water flows left to right along each main, and is stale once past 4 days old.",
    "At the tower's present level, 07:00 is the top house's pressure at shower time",
    "(it needs 20 psi). Hoses is what the hydrant can feed at shower time (fires",
    "need 2 to 6), and leaks or a falling tower can lower it.",
  ]
}

// Every house on a main, showering at once.
fn shower_taps(state: Game) -> List<Tap> {
  state.town.taps(state.sky(), shower_hour)
    .filter(tap => state.network.bore(tap.street) is not none)
}

// The lines that join a street to its feeder.
fn branch(street: Street) -> Text {
  var text = ""
  for main in street.route() {
    has_more =
      Street.all[Int(main) + 1..].any(later => streets.feeder(later) == streets.feeder(main))
    text.add(match (main == street, has_more) {
      (true, true) => "|-"
      (true, false) => "`-"
      (false, true) => "| "
      (false, false) => "  "
    })
  }

  text
}

// The water's age in whole days at even steps along a main, from its start to its far end.
fn age_strip(water: [Slug], now: Minute) -> Text {
  gallons = pipe.volume(water)
  var strip = "", passed = 0
  for slug in reverse water {
    passed += slug.gallons
    age = (now - slug.pumped_at) / day.minutes_per_day
    while strip.size < passed * strip_width / gallons {
      strip.add(if age > 9 { "+" } else { "{age}" })
    }
  }

  strip
}

pub fn look(state: Game, street: Street) -> List<Text> {
  source = streets.feeder(street).map(upstream => upstream.title) else "the tower"
  homes = "{state.town.homes_on(street)} of {street.lots} lots built"
  [
    "--- {street.title}: {street.feet.with_commas()} ft long, fed by {source} ---",
    labeled("Homes", "{homes}, from {street.foot} to {street.crest} ft up"),
  ]
    + main_details(state, street)
    + view.section("To lay", Bore.all.map(bore => quote(street, bore)))
}

fn quote(street: Street, bore: Bore) -> Text {
  price = view.dollars(orders.main_price(street, bore)).pad_start(6)
  "{bore.inches} in {price}, holds {streets.capacity(street, bore).with_commas().pad_start(5)} gal"
}

fn main_details(state: Game, street: Street) -> List<Text> {
  bore = state.network.bore(street) else return [labeled("Main", "none")]
  water = state.network.water(street)
  [labeled("Main", "{bore.inches} in, holding {pipe.volume(water).with_commas()} gal")]
    + view.section("Next out", stretches(water, state.now()))
}

// Lists the water from the far end back, and joins neighbors whose ages read the same.
fn stretches(water: [Slug], now: Minute) -> List<Text> {
  var joined = List<(Text, Int)>()
  for slug in water {
    age = days(now - slug.pumped_at)
    if edit joined.last() is some(last) and last.0 == age {
      last.1 += slug.gallons
    } else {
      joined.push((age, slug.gallons))
    }
  }

  joined.map(((age, gallons)) => "{gallons.with_commas().pad_start(5)} gal, {age} old")
}
