// Runs one day, an hour at a time, and gathers its report.
import ./council { Mark }
import ./fire { Fire }
import ./flow { Cause, Flow }
import ./flushing { Flush }
import ./game { Game, Reading }
import ./network { Delivery, Network }
import ./pipe { Minute }
import ./pressure { Tap }
import ./pump { Bill, Settings, TopUp }
import ./streets { Street }
import ./town
import ./weather { Hour, Weather }

pub const minutes_per_day = 24 * 60

// Water that's older than this is stale.
pub const fresh_minutes = 4 * minutes_per_day

pub const quiet_hour = 3

pub const cents_per_thousand_gallons = 750
pub const hookup_fee = 25 * 100
const daily_wages = 120 * 100

// The houses on one street that went dry for one reason, and when the first of them did.
pub data Outage { cause: Cause, start: Hour, homes: Set<Int> }

// How the houses on one street fared. The sets hold house numbers.
pub data Service {
  dry: Set<Int> = Set(),
  dry_hours: Int = 0,  // Added up over the houses.
  outages: List<Outage> = [],
  stale: Set<Int> = Set(),
  oldest: Minute = 0,            // The age of the oldest water that a house drew.
  lowest_pressure: Int? = none,  // At the highest house, if a main reaches it.
}

// Money is in cents. `service` has an entry for each street.
pub data Report {
  day: Int,
  sky: Weather,
  opening: Reading,
  closing: Reading,
  lowest_tower: Int,
  service: List<Service>,
  flushes: List<Flush>,
  fire: Fire?,
  surfaced_leaks: List<Street>,
  night_flow: Int = 0,  // The gallons that homes and leaks drew in the quiet hour.
  night_use: Int = 0,   // The homes' share of that.
  power: Int = 0,
  top_up: TopUp = TopUp {},  // The reserve's share of the day's pumping.
  sales: Int = 0,
  marks: List<Mark> = [],
  new_homes: Int = 0,
  opened: Street? = none,  // A street that its first families have just reached.
}

// A flush that drew no water is free.
pub fn Report.wages(self) -> Int {
  daily_wages + @flushes.count(flush => flush.has_run()) * flushing.price
}

// Whether the flushes are as the latest hour left them, or have drawn nothing if there's been none.
spec fn are_as_last_hour_left(flushes: [Flush]) -> Bool {
  if run_hour called {
    last run_hour(_, left) returned _ and flushes == left.flushes
  } else {
    every flush in flushes { flush.drawn == 0 }
  }
}

pub fn run(edit state: Game) -> Report {
  // Each hour is run once and in order, with the day's settings and the weather that was forecast.
  claim run_hour.calls.size == 24
  claim before run_hour(_, so_far, hour, settings) {
    hour == run_hour.calls.size
      and so_far.sky == weather.on_day(old state.seed, old state.day)
      and settings == (old state.plans).call_for(
        old state.usual_settings,
        so_far.sky,
        weather.on_day(old state.seed, old state.day + 1),
      )
  }

  claim never uses Network.pump except [run_hour]
  claim state.usual_settings == old state.usual_settings and state.flushes == old state.flushes
  claim identical(state.plans, old state.plans)
  claim result.day == old state.day and state.day == old state.day + 1

  // A report starts where the last one ended, so no gallon is left out or reported twice.
  claim identical(result.opening, old state.last_reading)
    and identical(result.closing, state.last_reading)
  claim result.closing.meters == state.network.meters

  // Only the day's water to homes is sold, and my balance moves by just what the report has.
  claim result.sales == (result.closing.meters.homes - result.opening.meters.homes) * 3 / 4
  claim state.cents
    == old state.cents
      + result.sales
      + 2500 * result.new_homes
      - result.power
      - 12_000
      - 2000 * result.flushes.count(flush => flush.drawn > 0)

  // The crew sets out to flush just the streets that are booked for tonight.
  claim every street: Street {
    result.flushes.any(flush => flush.street == street)
      == (old state.flushes).flushes_on(street, old state.day)
  }

  // The water that I pay a flush for is just what the day's hours counted, starting from none.
  claim before run_hour(_, so_far) { are_as_last_hour_left(so_far.flushes) }
  claim are_as_last_hour_left(result.flushes)

  // The first fires wait for the game's own day 5, and the largest for its day 15.
  claim if result.fire is some(burned) {
    old state.day >= if burned.blaze is :row { 15 } else { 5 }
  }

  var rng = game.dice(state.seed, state.day, :fire)
  run_with(edit state, fire.on_day(state.day, state.town, edit rng))
}

fn run_with(edit state: Game, outbreak: Fire?) -> Report {
  var report = Report {
    day: state.day,
    sky: state.sky(),
    opening: state.last_reading,
    closing: state.last_reading,
    lowest_tower: state.network.tower.gallons,
    service: List.filled(Street.all.size, Service {}),
    fire: outbreak,
    surfaced_leaks: state.leaks.surfaced(),
    flushes: state.flushes.due(state.day)
      .map(street => Flush { street, wanted: pipe.volume(state.network.water(street)) }),
  }

  settings = state.todays_settings()
  for hour in 0..24 {
    // Without this, the proof about tonight's streets takes a long search.
    invariant report.flushes.map(flush => flush.street) == (old state.flushes).due(old state.day)

    run_hour(edit state, edit report, hour, settings)
  }

  report.closing = game.take_reading(state.network)
  state.last_reading = report.closing
  sold = report.closing.meters.homes - report.opening.meters.homes
  report.sales = sold * cents_per_thousand_gallons / 1000
  state.cents += report.sales - report.power - report.wages()
  grow(edit state, edit report)
  report.marks = council.marks(report, state.cents)
  state.trust = council.trust_after(state.trust, report.marks)
  var rng = game.dice(state.seed, state.day, :leaks)
  state.leaks.pass_day(state.piped_streets(), edit rng)
  state.day += 1
  report
}

// People move to a town whose water they trust.
fn grow(edit state: Game, edit report: Report) {
  var rng = game.dice(state.seed, state.day, :growth)
  report.new_homes =
    state.town.grow(state.trust / 20 + rng.below(4), state.piped_streets(), edit rng)
  report.opened = state.town.open_street(state.day + 1)
  state.cents += report.new_homes * hookup_fee
}

// Runs the pump, then shares out the water, and puts both in the report.
fn run_hour(edit state: Game, edit report: Report, hour: Hour, settings: Settings) {
  // The pump does just what the day's settings say for this hour.
  claim state.network.meters.pumped
    == old state.network.meters.pumped
      + settings.lift(old report.sky, hour, old state.network.tower.gallons)
  claim state.usual_settings == old state.usual_settings and report.sky == old report.sky

  // The bill grows by just this hour's charge.
  claim report.power
    == old report.power
      + (state.network.meters.pumped - old state.network.meters.pumped)
        * report.sky.price(weather.band(hour)) / 80

  // The reserve is put down for just the gallons and the cents beyond my hours and fill level.
  claim report.top_up.gallons
    == old report.top_up.gallons
      + (state.network.meters.pumped - old state.network.meters.pumped)
      - settings.asks_for(report.sky, hour, old state.network.tower.gallons)
  claim report.top_up.cents
    == old report.top_up.cents
      + (report.power - old report.power)
      - pump.cost_of(
        settings.asks_for(report.sky, hour, old state.network.tower.gallons),
        report.sky,
        hour,
      )

  // Every house asks for water at its own height, at the same time as all the other taps.
  claim Network.deliver.calls.size == 1
  claim before Network.deliver(_, taps) {
    every street: Street {
      town.has_taps_for(taps, street, (old state.town).homes_on(street))
    } and every tap in taps { tap.use is not :home or (old state.town).has_house_at(tap) }
  }

  // It asks for what a home uses at this hour, in this weather.
  claim before Network.deliver(_, taps) {
    every tap in taps {
      tap.use is not :home or tap.gallons == town.gallons_per_home(old report.sky, hour)
    }
  }

  // Hoses, leaks and flushes draw at the foot of their street.
  claim before Network.deliver(_, taps) {
    every tap in taps { tap.use is :home or tap.height == 100 * tap.street.foot }
  }

  // The day keeps its fire and its flushes.
  claim report.fire?.blaze == (old report.fire)?.blaze
  claim report.flushes.size == old report.flushes.size
  claim every at, flush in report.flushes { flush.street == (old report.flushes)[at].street }

  // Each unfinished flush asks for water, in the order of tonight's flushes.
  claim before Network.deliver(_, taps) {
    pressure.flushes_in(taps) == (old report.flushes).filter_map(flush => flush.request(hour))
  }

  // They're held to the day's reserve, and none leaves the tower below it.
  claim before Network.deliver(_, _, reserve_gallons) { reserve_gallons == 2000 * settings.reserve }
  claim state.network.meters.flushed == old state.network.meters.flushed
    or state.network.tower.gallons >= 2000 * settings.reserve

  // A flush counts just the water that was flushed from its own street.
  claim last Network.deliver returned delivered and every at, flush in report.flushes {
    was = (old report.flushes)[at]
    flush.wanted == was.wanted
      and flush.drawn == was.drawn + flushing.flushed_from(flush.street, delivered)
  }

  // Water's age is judged at this very hour.
  claim before Service.note_ages(_, _, now) { now == 1440 * (old state.day - 1) + 60 * hour }

  bill = settings.run(edit state.network, report.sky, state.day, hour)
  report.note_bill(bill)

  wanted = wanted_taps(state, report, hour)
  supply = state.network.supply()
  deliveries = state.network.deliver(wanted, pump.gallons_at(settings.reserve))
  report.note_flow(state, hour, Flow.new(supply, deliveries))
}

// Every home, leak, hose and flush that asks for water in this hour.
fn wanted_taps(state: Game, report: Report, hour: Hour) -> List<Tap> {
  state.town.taps(report.sky, hour)
    + state.leaks.taps()
    + (report.fire.map(burning => burning.taps(hour)) else [])
    + flushing.taps(report.flushes, hour)
}

fn Report.note_bill(edit self, bill: Bill) {
  @power += bill.cents
  @top_up.gallons += bill.top_up.gallons
  @top_up.cents += bill.top_up.cents
}

// `state` is the game as this hour's flow left it.
fn Report.note_flow(edit self, state: Game, hour: Hour, flow: Flow) {
  @lowest_tower = min(@lowest_tower, state.network.tower.gallons)
  @note_flushes(hour, flow)
  if edit @fire is some(burning) { burning.note(hour, flow) }
  if hour == quiet_hour { @note_night_flow(flow) }
  @note_service(state, hour, flow)
}

fn Report.note_flushes(edit self, hour: Hour, flow: Flow) {
  held = flow.held_for_reserve(flushing.taps(@flushes, hour))
  for edit flush in @flushes { flush.note(flow.deliveries, held) }
}

fn Report.note_night_flow(edit self, flow: Flow) {
  @night_use = flow.gallons_for(:home)
  @night_flow = @night_use + flow.gallons_for(:leak)
}

fn Report.note_service(edit self, state: Game, hour: Hour, flow: Flow) {
  per_home = town.gallons_per_home(@sky, hour)
  for index, street in Street.all {
    homes = state.town.homes_on(street)
    if homes == 0 { continue }

    edit service = @service[index]
    served = flow.to_homes_on(street)
    service.note_ages(served, pump.minute(state.day, hour))
    service.note_pressure(flow, top_house: town.house_tap(street, homes, per_home))
    if served.size < homes {
      service.note_dry(homes, served, hour, flow.cause_of_dry(street, per_home))
    }
  }
}

fn Service.note_ages(edit self, served: [Delivery], now: Minute) {
  // A house complains just when it has drawn water that's over four days old.
  claim every number: Int {
    @stale.has(number)
      == ((old @stale).has(number)
        or served.any(each => each.tap.number == number and now - each.pumped_at > 4 * 24 * 60))
  }

  for delivery in served {
    age = now - delivery.pumped_at
    @oldest = max(@oldest, age)
    if age > fresh_minutes { @stale.add(delivery.tap.number) }
  }
}

fn Service.note_pressure(edit self, flow: Flow, top_house: Tap) {
  reading = flow.pressure_at(top_house) else return
  @lowest_pressure = min(@lowest_pressure else reading, reading)
}

fn Service.note_dry(edit self, homes: Int, served: [Delivery], hour: Hour, cause: Cause) {
  var dry = Set<Int>()
  for number in 1..=homes {
    if not served.any(delivery => delivery.tap.number == number) { dry.add(number) }
  }

  @dry.add_all(dry)
  @dry_hours += dry.size
  if edit @outages.first_where(outage => outage.cause == cause) is some(earlier) {
    earlier.homes.add_all(dry)
  } else {
    @outages.push(Outage { cause, start: hour, homes: dry })
  }
}

pub fn Service.was_tower_dry(self) -> Bool { @outages.any(outage => outage.cause is :empty_tower) }
