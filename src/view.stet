// What the player sees between days. Each function returns whole lines.
import ./commands { Verb }
import ./council
import ./day
import ./flushing { Booking }
import ./game { Game }
import ./outlook
import ./pipe { Minute }
import ./plans { Occasion, Plan, Timing }
import ./pressure
import ./pump { Settings }
import ./streets { Street }
import ./tower
import ./weather { Band, Weather }

// Drops the cents, unless they're all that there is of a debt.
pub fn dollars(cents: Int) -> Text {
  if -100 < cents < 0 { return "-$0.{cents.abs().zero_pad(2)}" }
  sign = if cents < 0 { "-" } else { "" }
  "{sign}${(cents.abs() / 100).with_commas()}"
}

// Rounds up, so that stale water never reads as exactly the limit.
pub fn days(age: Minute) -> Text {
  tenths = (age * 10).ceil_div(day.minutes_per_day)
  "{tenths / 10}.{tenths % 10} days"
}

pub fn percent_full(gallons: Int) -> Int { gallons * 100 / tower.capacity }

// A gauge that's above the water's reach reads 0.
pub fn psi(amount: Int) -> Text { "{max(amount, 0) / pressure.psi} psi" }

pub fn clock(hour: Int) -> Text { "{hour.zero_pad(2)}:00" }

pub fn labeled(label: Str, text: Str) -> Text { "{label.pad_end(10)}{text}" }

// Labels the first line, and indents the rest to match.
pub fn section(label: Str, lines: [Text]) -> List<Text> {
  List.filled_by(lines.size, index => labeled(if index == 0 { label } else { "" }, lines[index]))
}

pub fn welcome(seed: Int) -> List<Text> {
  [
    "     .-^-.",
    "    |~~~~~|     THE TOWN WATER TOWER  (seed {seed})",
    "    |_____|",
    "     |\\ /|      A full tower puts out fires, but water that sits goes stale.",
    "     |/ \\|      The last superintendent pumped whenever he was awake.",
    "  ___|___|___   Type `help` for the commands, or `next` to run a day.",
  ]
}

pub fn help() -> List<Text> {
  Verb.all.map(verb => "  {verb.usage.pad_end(28)}{verb.purpose}") + [
    "Commands, streets and weathers can be cut short, as in `n 3` or `lay h 6`.",
    "A word that fits more than one command or weather, such as `p`, is refused.",
    "",
    "PLAN is `when WEATHER` or `before WEATHER`, as in `fill 90 before stormy`, and",
    "puts that one setting in that plan. Without it, you change the usual setting.",
    "  - The weathers are mild, sunny, rainy, hot and stormy.",
    "  - A `when` plan applies on each day of its weather. A `before` plan applies",
    "    on a day of different weather, if the next day has its weather.",
    "  - Each setting holds from midnight to midnight. It comes from the `before`",
    "    plan if that sets it, else from the `when` plan, else from the usual.",
    "  - `next DAYS` stops before a storm or a heat wave, unless that has a plan.",
    "    Plan or not, it stops before a day when homes alone would empty the tower.",
    "",
    "Keep the town's trust for {council.term_days} days. It falls when taps run dry, water is",
    "over 4 days old, a leak surfaces, a fire is short of water or you're in debt.",
    "  - A fuller tower has more pressure and more for fires, but older water.",
    "  - Below the reserve, the pump runs in any hour with power, at that price.",
    "    A flush waits rather than draw on the reserve, but all other uses may.",
    "  - `flush tower` lets old water out at once, but stops at the day's reserve.",
    "  - A wider main loses less pressure, but its water moves more slowly.",
    "  - Night flow that the homes didn't draw is a leak. Listen along the branches.",
    "Your score is homes times trust, plus dollars, over ten.",
  ]
}

fn standing(state: Game) -> Text {
  "{state.town.size()} homes, {dollars(state.cents)}, trust {state.trust}"
}

pub fn ending(state: Game) -> List<Text> {
  meters = state.network.meters
  [
    "=== After {(state.day - 1).with_noun("day")}: {standing(state)} ===",
    labeled("Pumped", gallons(meters.pumped)),
    labeled("Stored", gallons(state.network.stored())),
    labeled("Used", gallons(meters.homes + meters.fires)),
    labeled("Flushed", gallons(meters.flushed)),
    labeled("Leaked", gallons(meters.leaked)),
    "",
    council.verdict(state.trust),
    "Your score is {council.score(state).with_commas()}. To try this town again, use --seed {state.seed}.",
  ]
}

fn gallons(count: Int) -> Text { "{count.with_commas().pad_start(9)} gal" }

pub fn status(state: Game) -> List<Text> {
  tank = state.network.tower
  filled = percent_full(tank.gallons) / 5
  bar = "#".repeat(filled) + ".".repeat(20 - filled)
  age = if tank.gallons > 0 { ", {days(state.now() - tank.pumped_at())} old" } else { "" }
  [
    "--- Before day {state.day} of {council.term_days}: {standing(state)} ---",
    labeled(
      "Tower",
      "[{bar}] {percent_full(tank.gallons)}%, {tank.gallons.with_commas()} gal{age}",
    ),
    labeled("Forecast", state.sky().outlook),
    labeled("Then", state.next_sky().outlook),
    labeled("Power", prices(state.sky())),
  ]
    + pump_lines(state)
    + section("Flushing", flush_orders(state))
    + section("To do", reminders(state))
}

fn flush_orders(state: Game) -> List<Text> {
  state.flushes.bookings
    .filter(booking => booking.interval is not none or booking.day == state.day)
    .map(booking => flush_order(booking, state.day))
}

fn flush_order(booking: Booking, today: Int) -> Text {
  name = booking.street.title
  interval = booking.interval else return "{name}, tonight"
  if interval == 1 { return "{name}, every night" }
  "{name}, every {interval} days{if booking.is_due(today) { ", including tonight" } else { "" }}"
}

// The streets that need a main now, or soon will.
fn reminders(state: Game) -> List<Text> {
  unpiped = Street.all.filter(street => state.network.bore(street) is none)
  var lines = unpiped
    .filter(street => state.town.homes_on(street) > 0)
    .map(street => "{street.title} has families, and no main.")
  if state.town.next_opening(state.day) is some(next) and unpiped.has(next.street) {
    lines.push("{next.street.title} will need a main by day {next.day}.")
  }

  lines
}

fn prices(sky: Weather) -> Text {
  Band.all.map(band => "{band.hours} ${sky.price(band)}").join(", ") + " for each hour pumped"
}

// The coming day's settings, set against what it will need, and the plans that they come from.
pub fn pump_lines(state: Game) -> List<Text> {
  today = state.todays_settings()
  most = today.most_gallons(state.sky()).with_commas()
  need = state.town.daily_need(state.sky()).with_commas()
  reserve = if today.reserve > 0 { ", reserve {today.reserve}%" } else { "" }
  top_ups = if today.reserve > 0 { " plus top-ups" } else { "" }
  var lines: List<Text> = [
    labeled("Pump", describe_pumping(today) + reserve),
    labeled("", "That's up to {most} gal{top_ups}, and homes will want {need}."),
  ]
  if empty_tower_warning(state) is some(warning) { lines.push(labeled("", warning)) }
  names = state.plans.applying(state.sky(), state.next_sky())
    .map(occasion => "{occasion.timing.name} {occasion.sky.name}")
  if not names.is_empty() { lines.push(labeled("Plan", names.join(", "))) }
  lines
}

pub fn empty_tower_warning(state: Game) -> Text? {
  "Homes alone would empty the tower at {clock(try outlook.empty_hour(state))}."
}

fn describe_pumping(chosen: Settings) -> Text {
  if not chosen.hours.has(true) { return "off" }
  "{describe_hours(chosen.hours)}, filling to {chosen.fill_to}%"
}

fn describe_hours(hours: [Bool; 24]) -> Text {
  all = pump.spans_of(hours).map(span => "{span.from}-{span.to}")
  if all.is_empty() { "off" } else { all.join(" ") }
}

// The usual settings, and then each plan's own.
pub fn plan_list(state: Game) -> List<Text> {
  Settings { hours, fill_to, reserve } = state.usual_settings
  var lines: List<Text> = [plan_line("Usual", Plan { hours, fill_to, reserve })]
  for sky in Weather.all {
    for timing in Timing.all {
      plan = state.plans.get(Occasion { timing, sky }) else continue
      lines.push(plan_line("{timing.title} {sky.name}", plan))
    }
  }

  lines
}

fn plan_line(label: Str, plan: Plan) -> Text {
  var settings = List<Text>()
  if plan.hours is some(hours) { settings.push("pump {describe_hours(hours)}") }
  if plan.fill_to is some(level) { settings.push("fill {level}%") }
  if plan.reserve is some(level) {
    settings.push(if level == 0 { "reserve off" } else { "reserve {level}%" })
  }

  "{label.pad_end(16)}{settings.join(", ")}"
}

expect dollars(123_456) == "$1,234" and dollars(-250) == "-$2" and dollars(-5) == "-$0.05"
expect days(day.fresh_minutes) == "4.0 days" and days(day.fresh_minutes + 1) == "4.1 days"
