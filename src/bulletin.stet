// Words a day's report.
import ./day { Report }
import ./fire { Fire }
import ./flow { Cause }
import ./flushing { Flush }
import ./streets { Street }
import ./view { clock, days, dollars, labeled, percent_full }

pub fn lines(report: Report) -> List<Text> {
  ["", "=== Day {report.day}, {report.sky.name} ==="]
    + meter_readings(report)
    + [gauges(report), accounts(report)]
    + view.section("FIRE", report.fire.map(burned => fire_story(burned)) else [])
    + complaints(report)
    + view.section("News", news(report))
    + [labeled("Trust", trust_changes(report))]
}

fn trust_changes(report: Report) -> Text {
  report.marks
    .map(mark => "{if mark.points > 0 { "+" } else { "" }}{mark.points} {mark.reason}")
    .join(", ")
}

fn news(report: Report) -> List<Text> {
  var all = List<Text>()
  if report.top_up.gallons > 0 {
    gallons = report.top_up.gallons.with_commas()
    cost = dollars(report.top_up.cents)
    all.push("The reserve called for {gallons} gal more pumping, costing {cost}.")
  }

  for flush in report.flushes {
    if flush.drawn < flush.wanted { all.push(why_unfinished(flush)) }
  }

  if report.new_homes > 0 {
    fees = dollars(report.new_homes * day.hookup_fee)
    all.push("{report.new_homes.with_noun("new home")} paid {fees} to be hooked up.")
  }

  if report.opened is some(street) { all.push("The first families have moved to {street.title}.") }
  all
}

fn why_unfinished(flush: Flush) -> Text {
  name = flush.street.title
  match (flush.has_run(), flush.was_held) {
    (true, true) => "{name}'s flush was cut short, to keep the reserve."
    (false, true) => "{name} wasn't flushed, to keep the reserve. No charge."
    (true, false) => "There wasn't the water or the pressure to finish flushing {name}."
    (false, false) => "{name} wasn't flushed, for want of water or pressure. No charge."
  }
}

fn meter_readings(report: Report) -> List<Text> {
  before = report.opening.meters
  after = report.closing.meters
  pumped = (after.pumped - before.pumped).with_commas()
  homes = (after.homes - before.homes).with_commas()
  fires = (after.fires - before.fires).with_commas()
  flushed = (after.flushed - before.flushed).with_commas()
  leaked = (after.leaked - before.leaked).with_commas()
  change = report.closing.stored - report.opening.stored
  storage = "{if change < 0 { "from" } else { "into" }} storage {change.abs().with_commas()}"
  [
    labeled("Meters", "pumped {pumped} gal, {storage}"),
    labeled("", "homes {homes}, fires {fires}, flushed {flushed}, unaccounted for {leaked}"),
    labeled("", night_flow(report)),
  ]
}

fn night_flow(report: Report) -> Text {
  flow = "flow at {clock(day.quiet_hour)} {report.night_flow.with_commas()} gal/h"
  if report.night_flow == report.night_use { return flow }
  "{flow}, though the homes drew only {report.night_use.with_commas()}"
}

fn gauges(report: Report) -> Text {
  if report.service.any(service => service.was_tower_dry()) {
    return labeled("Gauges", "tower empty, and no pressure")
  }

  var text = "tower down to {percent_full(report.lowest_tower)}%"
  pressures = Street.all.filter_map(
    street => report.service[Int(street)].lowest_pressure.map(lowest => (lowest, street))
  )
  if pressures.min_by(((lowest, _)) => lowest) is some((lowest, street)) {
    text.add(", lowest pressure {view.psi(lowest)} on {street.title}")
  }

  labeled("Gauges", text)
}

fn accounts(report: Report) -> Text {
  costs = "power {dollars(report.power)}, wages {dollars(report.wages())}"
  labeled("Money", "sales {dollars(report.sales)}, {costs}")
}

fn fire_story(burned: Fire) -> List<Text> {
  blaze = burned.blaze
  ending = match burned.outcome() {
    :saved => "It was put out with little harm, and the town cheers the waterworks."
    :damaged => "It was put out, but only after the roof fell in."
    :lost => "It burned to the ground."
  }

  var story: List<Text> = [
    "{blaze.title} on {burned.street.title} at {clock(burned.start)}!",
    "Its {blaze.hoses} hoses got {burned.drawn.with_commas()} "
      + "of {burned.needed().with_commas()} gal.",
  ]
  if not burned.causes.is_empty() {
    story.push(burned.causes.map(cause => why_short(cause)).join(" "))
  }

  story + [ending]
}

table why_short(cause: Cause) -> Str {
  :no_main      => "There's no main."
  :empty_tower  => "The tower ran dry."
  :low_pressure => "The pressure fell short."
}

fn complaints(report: Report) -> List<Text> {
  var all = List<Text>()
  for index, service in report.service {
    street = Street.all[index]
    for outage in service.outages {
      who = "{street.title}: {outage.homes.size.with_noun("home")}"
      all.push("{who} ran dry at {clock(outage.start)}. {why_dry(outage.cause)}")
    }

    if not service.stale.is_empty() {
      who = "{street.title}: {service.stale.size.with_noun("home")}"
      remark = stale_remarks[(report.day + index) % stale_remarks.size]
      all.push("{who} had water {days(service.oldest)} old. \"{remark}\"")
    }
  }

  for street in report.surfaced_leaks {
    all.push("{street.title}: water is bubbling up through the road.")
  }

  view.section("Calls", if all.is_empty() { ["no complaints"] } else { all })
}

table why_dry(cause: Cause) -> Str {
  :no_main      => "There's no main."
  :empty_tower  => "The tower was empty."
  :low_pressure => "The pressure was too low."
}

const stale_remarks: List<Text> = [
  "My tea tastes of pond.",
  "The cat won't touch it.",
  "It smells of pennies.",
  "My whites are beige.",
  "Should it be brown?",
]
