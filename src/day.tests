import random
import ./bulletin
import ./fixtures { set_tower }
import ./network { Use }
import ./pressure { Supply, Tap }
import ./pump { Percent, Settings, Span }
import ./streets { Bore }

fn on(report: Report, street: Street) -> Service { report.service[Int(street)] }

fn pump_between(edit state: Game, from: Hour, to: Hour) {
  state.usual_settings.hours = pump.hours_in([Span { from, to }])
}

fn run_days(edit state: Game, days: Int) -> Report {
  for _ in 1..days { _ = run(edit state) }
  run(edit state)
}

test "on the first day every house is served, and the books add up" {
  var state = Game.new(1)
  report = run(edit state)
  expect report.service.all(service => service.dry.is_empty() and service.stale.is_empty())
  expect report.closing.meters.homes == 179 * 250
  expect report.closing.stored - report.opening.stored == 5 * 8000 - 179 * 250

  // The pump ran for three morning hours and two at midday.
  expect report.power == (3 * 36 + 2 * 28) * 100
  expect report.sales == 33_562
  expect state.cents == 400_000 + 33_562 - 16_400 - 12_000 + report.new_homes * 2500
  expect state.town.size() == 179 + report.new_homes
}

test "in a full tower, the water for a dead end goes stale" {
  var state = Game.new(1)
  pump_between(edit state, 22, 6)
  report = run_days(edit state, 6)
  expect on(report, :pond).stale.size == state.town.homes_on(:pond)
  expect on(report, :market).stale.is_empty()
}

test "a lower tower gives fresher water, and less pressure" {
  var full = Game.new(1)
  pump_between(edit full, 22, 6)
  var low = copy full
  low.usual_settings.fill_to = 50
  when_full = on(run_days(edit full, 5), :hill)
  when_low = on(run_days(edit low, 5), :hill)
  expect when_low.oldest < when_full.oldest
  expect when_low.lowest_pressure is some(less)
    and when_full.lowest_pressure is some(more)
    and less < more
}

test "with the pump off, the town runs dry" {
  var state = Game.new(1)
  state.usual_settings.hours = [false; 24]
  _ = run_days(edit state, 3)
  homes = state.town.homes_on(:hill)
  report = run(edit state)
  expect on(report, :hill).was_tower_dry()
  expect on(report, :hill).dry_hours == 24 * homes
  expect state.network.tower.gallons == 0
}

test "a new street is dry until it has a main" {
  var state = Game.new(1)
  pump_between(edit state, 22, 8)
  street = run_days(edit state, 6).opened else panic("a street opens on day 7")
  expect on(run(edit state), street).dry.size == town.first_families

  state.network.lay(street, :four)
  expect on(run(edit state), street).dry.is_empty()
}

test "a flush replaces all the water in a dead end, and is paid for" {
  var left = Game.new(1)
  _ = run_days(edit left, 5)
  var flushed = copy left
  flushed.flushes.book(:pond, :once, flushed.day)
  when_flushed = run(edit flushed)
  when_left = run(edit left)
  expect when_flushed.closing.meters.flushed == pipe.volume(left.network.water(:pond))
  expect when_flushed.wages() == when_left.wages() + 2000
  expect flushed.network.water(:pond)[0].pumped_at > left.network.water(:pond)[0].pumped_at
}

test "a leak shows in the night flow, and isn't sold" {
  var state = Game.new(1)
  state.leaks.spring(:tannery, 300)
  report = run(edit state)
  expect report.night_use == 179 and report.night_flow == 479
  expect report.closing.meters.leaked == 24 * 300
  expect report.sales == 33_562
}

test "a leak can start on any main, old or new, and nowhere else" {
  set_time_limit(120s)
  var leaking = Set<Street>()
  for seed in 0..200 {
    var state = Game.new(seed)
    state.network.lay(:depot, :four)
    _ = run(edit state)
    leaking.extend(state.leaks.taps().map(tap => tap.street))
  }

  expect Street.all.filter(street => not leaking.has(street)) == [:union, :vista, :orchard]
}

test "a fire at night doesn't look like a leak" {
  var state = Game.new(1)
  report = run_with(edit state, Fire { blaze: :kitchen, street: :broad, start: 3 })
  expect report.closing.meters.fires == 12_000 and report.night_flow == report.night_use
}

fn burn(edit state: Game, blaze: fire.Blaze, street: Street) -> Fire {
  report = run_with(edit state, Fire { blaze, street, start: 2 })
  report.fire else panic("the report keeps its fire")
}

test "a large fire is put out from a tower that's half full, and lost from a lower one" {
  var half_full = Game.new(1), low = Game.new(1)
  set_tower(edit low, half_full.network.tower.gallons - 60_000)
  expect burn(edit half_full, :row, :market).outcome() == :saved
  expect half_full.network.meters.fires == 90_000

  lost = burn(edit low, :row, :market)
  expect lost.outcome() == :lost and lost.causes == [:empty_tower]
}

test "a fire on the hill needs wider mains" {
  var narrow = Game.new(1), wide = Game.new(1)
  wide.network.lay(:church, :six)
  wide.network.lay(:hill, :six)
  expect burn(edit wide, :house, :hill).outcome() == :saved

  lost = burn(edit narrow, :house, :hill)
  expect lost.outcome() == :lost and lost.causes == [:low_pressure]
}

type Thousands = Int where 0 <= it <= 60
type Start = Int where 0 <= it <= 19

// Watches the fire meter and the tower through a day, and words each way that hoses went without.
fn troubles_seen(take state: Game, take report: Report, outbreak: Fire) -> Set<Text> {
  var seen = Set<Text>()
  report.fire = outbreak
  for hour in 0..outbreak.start + outbreak.blaze.hours {
    before = state.network.meters.fires
    run_hour(edit state, edit report, hour, state.usual_settings)
    drawn = state.network.meters.fires - before
    if hour < outbreak.start or drawn == outbreak.blaze.hoses * 3000 { continue }
    seen.add(
      if state.network.bore(outbreak.street) is none {
        "There's no main."
      } else if state.network.tower.gallons < 3000 {
        "The tower ran dry."
      } else {
        "The pressure fell short."
      }
    )
  }

  seen
}

test "a fire's story gives every reason that its hoses went without, and no other" (
  blaze: fire.Blaze,
  start: Start,
  bore: Bore,
  in_tower: Thousands,
) {
  set_time_limit(120s)
  var state = Game.new(1)
  state.usual_settings.hours = [false; 24]
  state.network.lay(:church, bore)
  set_tower(edit state, in_tower * 1000)

  // These have a wide main, one of any width, a narrow one and none. Orchard has no homes yet, so
  // only a fire can say that it has no main.
  for street in [Street.broad, Street.church, Street.hill, Street.orchard] {
    outbreak = Fire { blaze, street, start }
    var burning = copy state
    report = run_with(edit burning, outbreak)
    lines = bulletin.lines(report).join("\n")
    told = ["There's no main.", "The tower ran dry.", "The pressure fell short."]
      .filter(reason => lines.contains(reason))
      .map(reason => "{reason}")
    expect Set.of(told) == troubles_seen(state, report, outbreak)
  }
}

test "once the hill is built up, morning showers dry its top houses" {
  var state = Game.new(1), rng = random.new(1)
  _ = state.town.grow(100, [:church, :hill], edit rng)
  report = run(edit state)
  hill = on(report, :hill)
  expect hill.outages == [Outage { cause: :low_pressure, start: 7, homes: hill.dry }]
  expect hill.dry_hours == hill.dry.size
  expect hill.dry.has(45) and not hill.dry.has(1)
  expect on(report, :church).dry.is_empty()
}

type NewHomes = Int where 0 <= it <= 90

fn after_showers(take state: Game, take report: Report, in_tower: Int) -> Report {
  set_tower(edit state, in_tower)
  run_hour(edit state, edit report, 7, state.usual_settings)
  report
}

fn printed_psi(report: Report) -> Int {
  text = bulletin.lines(report).join("\n")
  (_, some(reading)) = text.cut_text("lowest pressure ") else panic("the tower has water")
  reading.cut(' ').0.to_int() else panic("a pressure is a number")
}

test "the gauge is under 20 psi just when a home goes dry, at any level" (
  seed: u32,
  sky: Weather,
  built: NewHomes,
  bore: Bore,
) {
  set_time_limit(120s)
  var state = Game.new(seed), rng = random.new(seed)
  blank = Report { ..run(edit state), sky, service: List.filled(Street.all.size, Service {}) }
  state.usual_settings.hours = [false; 24]
  for day in [7, 14, 21, 28] {
    street = state.town.open_street(day) else panic("a street opens each week")
    state.network.lay(street, bore)
  }

  _ = state.town.grow(built, [:church, :hill, :vista, :orchard], edit rng)
  set_tower(edit state, 200_000)

  // Closes in on the level at which the first home goes dry, to the gallon.
  var low = 20_000, high = 200_000
  while high - low > 1 {
    in_tower = (low + high) / 2
    report = after_showers(state, blank, in_tower)
    is_any_dry = report.service.any(service => not service.dry.is_empty())
    expect (printed_psi(report) < 20) == is_any_dry
    if is_any_dry { low = in_tower } else { high = in_tower }
  }
}

test "a day pumps in just the hour that was chosen, and pays that hour's price" {
  hour = each(0..24)
  var state = Game.new(1)
  pump_between(edit state, hour, (hour + 1) % 24)
  report = run(edit state)
  dollars = [14; 6][..] + [36; 4] + [28; 6] + [60; 6] + [14; 2]
  expect report.closing.meters.pumped - report.opening.meters.pumped == 8000
  expect report.power == dollars[hour] * 100
}

// A town whose water is all this old at 23:00 on the first day, and whose pump is off.
fn with_water_aged(minutes: Int) -> Game {
  var state = Game { ..Game.new(1), network: Network.empty() }
  _ = state.network.pump(150_000, 150_000, 23 * 60 - minutes)
  for (street, _, bore) in town.founded { state.network.lay(street, bore) }
  state.last_reading = game.take_reading(state.network)
  state.usual_settings.hours = [false; 24]
  state
}

test "water is fresh at four days old, and stale a minute later" {
  (minutes, stale_homes) = each((5760, 0), (5761, 179))
  var state = with_water_aged(minutes)
  report = run(edit state)
  expect report.service.sum(service => service.stale.size) == stale_homes
  expect on(report, :pond).oldest == minutes
}

test "a day builds a home for each 20 of trust, and up to three more" {
  (trust, least) = each((19, 0), (20, 1), (99, 4), (100, 5))
  var built = Set<Int>()
  for seed in 0..30 {
    var state = Game { ..Game.new(seed), trust }
    built.add(run(edit state).new_homes - least)
  }

  expect built == Set.of([0, 1, 2, 3])
}

// A model of a day, written from the rules in README.md and NOTES.md. It leaves only the proved
// work to the network: pumping, choosing among homes, hoses and leaks, and delivering to a list of
// taps that can all run.
data Model {
  network: Network,
  power: Int = 0,
  top_up: TopUp = TopUp {},
  dry: Set<(Street, Int)> = Set(),
  dry_hours: Int = 0,
  stale: Set<(Street, Int)> = Set(),
  unflushed: Map<Street, Int> = Map(),
  held: Set<Street> = Set(),
}

fn at_foot(use: Use, street: Street, gallons: Int, number: Int = 0) -> Tap {
  Tap { use, street, number, height: street.foot * 100, gallons }
}

fn leaks_and_hoses(state: Game, outbreak: Fire?, hour: Hour) -> List<Tap> {
  var taps = List<Tap>()
  for street in Street.all {
    if state.leaks.rate(street) > 0 { taps.push(at_foot(:leak, street, state.leaks.rate(street))) }
  }

  if outbreak is some(burning) and 0 <= hour - burning.start < burning.blaze.hours {
    for hose in 0..burning.blaze.hoses { taps.push(at_foot(:fire, burning.street, 3000, hose)) }
  }

  taps
}

fn has_room_for(supply: Supply, taps: [Tap]) -> Bool {
  grades = supply.grades(taps)
  taps.sum(tap => tap.gallons) <= supply.gallons and taps.all(tap => {
    needed = if tap.use is :leak { 0 } else { 20 * 231 }
    grades[Int(tap.street)] is some(grade) and grade - tap.height >= needed
  })
}

fn Model.running_taps(edit self, others: [Tap], hour: Hour, reserve: Percent) -> List<Tap> {
  supply = @network.supply()
  var running = supply.serve(others)
  for street, left in @unflushed {
    if hour >= 3 or left == 0 { continue }
    flush = at_foot(:flush, street, min(left, 2000))
    if not has_room_for(supply, running + [flush]) { continue }
    remaining = supply.gallons - running.sum(tap => tap.gallons) - flush.gallons
    if remaining < 2000 * reserve { @held.add(street) } else { running.push(flush) }
  }

  running
}

fn Model.pass_hour(edit self, state: Game, outbreak: Fire?, hour: Hour) {
  sky = weather.on_day(state.seed, state.day)
  now = (state.day - 1) * 1440 + hour * 60
  Settings { hours, fill_to, reserve } = state.usual_settings
  if not (sky is :stormy and hour < 10) {
    var unreserved = copy @network
    asked = if hours[hour] { unreserved.pump(8000, 2000 * fill_to, now) } else { 0 }
    aim = if hours[hour] { max(fill_to, reserve) } else { reserve }
    lifted = @network.pump(8000, 2000 * aim, now)
    price = sky.price(weather.band(hour))
    @power += lifted * price / 80
    @top_up.gallons += lifted - asked
    @top_up.cents += lifted * price / 80 - asked * price / 80
  }

  homes = state.town.taps(sky, hour)
  var dry = Set.of(homes.map(tap => (tap.street, tap.number)))
  running = @running_taps(homes + leaks_and_hoses(state, outbreak, hour), hour, reserve)
  for delivery in @network.deliver(running) {
    tap = delivery.tap
    if tap.use is :flush { @unflushed.get_or_insert(tap.street, 0) -= tap.gallons }
    if tap.use is not :home { continue }
    _ = dry.swap_remove((tap.street, tap.number))
    if now - delivery.pumped_at > 4 * 1440 { @stale.add((tap.street, tap.number)) }
  }

  @dry.add_all(dry)
  @dry_hours += dry.size
}

// `state` is the game at the start of the day, and `cents` is the balance at its end.
fn Model.trust(self, state: Game, outbreak: Fire?, cents: Int) -> Int {
  surfaced = Street.all.count(street => state.leaks.rate(street) >= 1000)
  var trust = Int(state.trust) - surfaced
  if @dry.is_empty() and @stale.is_empty() and surfaced == 0 { trust += 1 }
  trust -= min((@dry.size + 7) / 8 + @dry_hours / 40, 15) + min((@stale.size + 9) / 10, 8)
  if cents < 0 { trust -= 3 }
  if outbreak is some(burned) {
    got = @network.meters.fires - state.network.meters.fires
    needed = 3000 * burned.blaze.hoses * burned.blaze.hours
    trust += if got == needed { 5 } else if 2 * got >= needed { -4 } else { -12 }
  }

  trust.clamp(0, 100)
}

fn houses(report: Report, numbers: fn(Service) -> List<Int>) -> Set<(Street, Int)> {
  Set.of(Street.all.flat_map(street => numbers(on(report, street)).map(each => (street, each))))
}

// Books a flush of each of these streets that has a main, and runs a day in both the game and the
// model. `blaze` has the kind, the street and the first hour of any fire.
fn expect_day_as_modeled(edit state: Game, flushes: [Street], blaze: (fire.Blaze, Street, Int)?) {
  flushed = Set.of(flushes).keys().filter(street => state.piped_streets().has(street))
  for street in flushed { state.flushes.book(street, :once, state.day) }
  outbreak = blaze.map(((kind, street, start)) => Fire { blaze: kind, street, start })

  was = copy state
  var model = Model { network: was.network }
  for street in flushed {
    model.unflushed[street] = pipe.volume(was.network.water(street))
  }

  for hour in 0..24 { model.pass_hour(was, outbreak, hour) }

  report = run_with(edit state, outbreak)
  expect state.network == model.network
  expect houses(report, service => service.dry.keys()) == model.dry
  expect houses(report, service => service.stale.keys()) == model.stale
  expect report.service.sum(service => service.dry_hours) == model.dry_hours
  expect report.power == model.power and report.top_up == model.top_up
  expect Set.of(report.flushes.filter(flush => flush.was_held).map(flush => flush.street))
    == model.held

  sales = (model.network.meters.homes - was.network.meters.homes) * 3 / 4
  hookups = 2500
    * was.piped_streets().sum(street => state.town.homes_on(street) - was.town.homes_on(street))
  paid = model.unflushed.count((street, left) => left < pipe.volume(was.network.water(street)))
  expect state.cents == was.cents + sales + hookups - model.power - 12_000 - 2000 * paid
  expect state.trust == model.trust(was, outbreak, state.cents)
}

type LeakRate = Int where 200 <= it <= 1400

test "two days go as the model says, whatever the weather and the trouble" (
  seed: u32,
  hours: [Bool; 24],
  fill_to: Percent,
  reserve: Percent?,
  trust: Percent,
  bores: [Bore; 12],
  leaks: [(Street, LeakRate); 2],
  flushes: [Street; 2],
  blaze: (fire.Blaze, Street, Start)?,
) {
  set_time_limit(120s)

  // The water turns stale on day 4, and day 9 can have any weather.
  var state = Game { ..Game.new(seed), day: each(4, 9), trust, cents: -200 * 100 }
  state.usual_settings = Settings { hours, fill_to, reserve: reserve else 0 }
  for street in state.piped_streets() { state.network.lay(street, bores[Int(street)]) }
  piped = state.piped_streets()
  for (street, rate) in leaks {
    if piped.has(street) { state.leaks.spring(street, rate) }
  }

  _ = state.town.open_street(7)
  expect_day_as_modeled(edit state, flushes, blaze)
  expect_day_as_modeled(edit state, [], none)
}

type Dregs = Int where 0 <= it <= 12_000
type Night = Int where 0 <= it <= 2

test "flushes go as the model says, on a night with a fire or little water" (
  dregs: Dregs?,
  flushes: [Street; 4],
  blaze: (fire.Blaze, Street, Night)?,
) {
  set_time_limit(120s)
  var state = Game.new(1)
  if dregs is some(left) { set_tower(edit state, left) }
  state.leaks.spring(:tannery, 300)
  expect_day_as_modeled(edit state, flushes, blaze)
}

type Spare = Int where -3000 <= it <= 12_000

test "flushes go as the model says, on a night when the tower is near its reserve" (
  reserve: Percent,
  spare: Spare,
  is_pumping: [Bool; 3],
  flushes: [Street; 4],
  blaze: (fire.Blaze, Street, Night)?,
) {
  set_time_limit(120s)
  var state = Game.new(1)
  state.usual_settings.reserve = reserve
  for hour, is_on in is_pumping { state.usual_settings.hours[hour] = is_on }

  // Filling it first makes the tower's water fresher than the mains', whatever level it's left at.
  set_tower(edit state, 200_000)
  set_tower(edit state, (2000 * reserve + spare).clamp(0, 200_000))

  expect_day_as_modeled(edit state, flushes, blaze)
}

test "debt is judged after the day's hookups are paid" {
  // The first day's sales, hookups, power and wages come to $176.62.
  (short_by, trust) = each((0, 51), (1, 48))
  var state = Game { ..Game.new(1), cents: -17_662 - short_by }
  _ = run(edit state)
  expect state.cents == -short_by and state.trust == trust
}

test "a flush that takes the tower's last gallon isn't why a home went without" {
  var state = Game.new(1), rng = random.new(1)
  var report = run(edit state)
  for day in [7, 14, 21, 28] { _ = state.town.open_street(day) }
  state.network.lay(:vista, :three)
  _ = state.town.grow(30, [:vista], edit rng)
  set_tower(edit state, 2000)

  // A tower this low doesn't reach the top of Vista. The flush wants all that the other taps leave.
  var unflushed = copy state, its_report = copy report
  run_hour(edit unflushed, edit its_report, 0, state.usual_settings)
  report.flushes = [Flush { street: :broad, wanted: unflushed.network.tower.gallons }]
  run_hour(edit state, edit report, 0, state.usual_settings)
  expect state.network.tower.gallons == 0
  expect on(report, :vista).outages.map(outage => outage.cause) == [:low_pressure]
}
