import random
import ./bulletin
import ./pressure { Tap }
import ./pump { Span }
import ./streets { Bore }

fn on(report: Report, street: Street) -> Service { report.service[Int(street)] }

fn pump_between(edit state: Game, from: Hour, to: Hour) {
  state.schedule.hours = pump.hours_in([Span { from, to }])
}

fn run_days(edit state: Game, days: Int) -> Report {
  for _ in 1..days { _ = run(edit state) }
  run(edit state)
}

test "on the first day every house is served, and the books add up" {
  var state = Game.new(1)
  report = run(edit state)
  expect report.service.all(service => service.dry.is_empty() and service.stale.is_empty())
  expect report.closing.meters.homes == 179 * 250
  expect report.closing.stored - report.opening.stored == 5 * 8000 - 179 * 250

  // The pump ran for three morning hours and two at midday.
  expect report.power == (3 * 36 + 2 * 28) * 100
  expect report.sales == 33_562
  expect state.cents == 400_000 + 33_562 - 16_400 - 12_000 + report.new_homes * 2500
  expect state.town.size() == 179 + report.new_homes
}

test "in a full tower, the water for a dead end goes stale" {
  var state = Game.new(1)
  pump_between(edit state, 22, 6)
  report = run_days(edit state, 6)
  expect on(report, :pond).stale.size == state.town.homes_on(:pond)
  expect on(report, :market).stale.is_empty()
}

test "a lower tower gives fresher water, and less pressure" {
  var full = Game.new(1)
  pump_between(edit full, 22, 6)
  var low = copy full
  low.schedule.fill_to = 50
  when_full = on(run_days(edit full, 5), :hill)
  when_low = on(run_days(edit low, 5), :hill)
  expect when_low.oldest < when_full.oldest
  expect when_low.lowest_pressure is some(less)
    and when_full.lowest_pressure is some(more)
    and less < more
}

test "with the pump off, the town runs dry" {
  var state = Game.new(1)
  state.schedule.hours = [false; 24]
  _ = run_days(edit state, 3)
  homes = state.town.homes_on(:hill)
  report = run(edit state)
  expect on(report, :hill).was_tower_dry()
  expect on(report, :hill).dry_hours == 24 * homes
  expect state.network.tower.gallons == 0
}

test "a new street is dry until it has a main" {
  var state = Game.new(1)
  pump_between(edit state, 22, 8)
  street = run_days(edit state, 6).opened else panic("a street opens on day 7")
  expect on(run(edit state), street).dry.size == town.first_families

  state.network.lay(street, :four)
  expect on(run(edit state), street).dry.is_empty()
}

test "a flush replaces all the water in a dead end, and is paid for" {
  var left = Game.new(1)
  _ = run_days(edit left, 5)
  var flushed = copy left
  flushed.flushes.book(:pond, :once, flushed.day)
  when_flushed = run(edit flushed)
  when_left = run(edit left)
  expect when_flushed.closing.meters.flushed == pipe.volume(left.network.water(:pond))
  expect when_flushed.wages() == when_left.wages() + 2000
  expect flushed.network.water(:pond)[0].pumped_at > left.network.water(:pond)[0].pumped_at
}

test "a leak shows in the night flow, and isn't sold" {
  var state = Game.new(1)
  state.leaks.spring(:tannery, 300)
  report = run(edit state)
  expect report.night_use == 179 and report.night_flow == 479
  expect report.closing.meters.leaked == 24 * 300
  expect report.sales == 33_562
}

fn burn(edit state: Game, blaze: fire.Blaze, street: Street) -> Fire {
  report = run_with(edit state, Fire { blaze, street, start: 2 })
  report.fire else panic("the report keeps its fire")
}

test "a large fire is put out from the reserve, and lost without one" {
  var full = Game.new(1), low = Game.new(1)
  _ = low.network.deliver([
    Tap { use: :flush, street: :broad, number: 0, height: 0, gallons: 60_000 },
  ])
  expect burn(edit full, :row, :market).outcome() == :saved
  expect full.network.meters.fires == 90_000

  lost = burn(edit low, :row, :market)
  expect lost.outcome() == :lost and lost.causes == [:empty_tower]
}

test "a fire on the hill needs wider mains" {
  var narrow = Game.new(1), wide = Game.new(1)
  wide.network.lay(:church, :six)
  wide.network.lay(:hill, :six)
  expect burn(edit wide, :house, :hill).outcome() == :saved

  lost = burn(edit narrow, :house, :hill)
  expect lost.outcome() == :lost and lost.causes == [:low_pressure]
}

type Thousands = Int where 0 <= it <= 60
type Start = Int where 0 <= it <= 19

// Watches the fire meter and the tower through a day, and words each way that hoses went without.
fn troubles_seen(take state: Game, take report: Report, outbreak: Fire) -> Set<Text> {
  var seen = Set<Text>()
  report.fire = outbreak
  for hour in 0..outbreak.start + outbreak.blaze.hours {
    before = state.network.meters.fires
    run_hour(edit state, edit report, hour)
    drawn = state.network.meters.fires - before
    if hour < outbreak.start or drawn == outbreak.blaze.hoses * 3000 { continue }
    seen.add(
      if state.network.bore(outbreak.street) is none {
        "There's no main."
      } else if state.network.tower.gallons < 3000 {
        "The tower ran dry."
      } else {
        "The pressure fell short."
      }
    )
  }

  seen
}

test "a fire's story gives every reason that its hoses went without, and no other" (
  blaze: fire.Blaze,
  start: Start,
  bore: Bore,
  in_tower: Thousands,
) {
  set_time_limit(120s)
  var state = Game.new(1)
  state.schedule.hours = [false; 24]
  state.network.lay(:church, bore)
  gallons = state.network.tower.gallons - in_tower * 1000
  _ = state.network.deliver([Tap { use: :flush, street: :broad, number: 0, height: 0, gallons }])

  // These have a wide main, one of any width, a narrow one and none. Orchard has no homes yet, so
  // only a fire can say that it has no main.
  for street in [Street.broad, Street.church, Street.hill, Street.orchard] {
    outbreak = Fire { blaze, street, start }
    var burning = copy state
    report = run_with(edit burning, outbreak)
    lines = bulletin.lines(report).join("\n")
    told = ["There's no main.", "The tower ran dry.", "The pressure fell short."]
      .filter(reason => lines.contains(reason))
      .map(reason => "{reason}")
    expect Set.of(told) == troubles_seen(state, report, outbreak)
  }
}

test "once the hill is built up, morning showers dry its top houses" {
  var state = Game.new(1), rng = random.new(1)
  _ = state.town.grow(100, [:church, :hill], edit rng)
  report = run(edit state)
  hill = on(report, :hill)
  expect hill.outages == [Outage { cause: :low_pressure, start: 7, homes: hill.dry }]
  expect hill.dry_hours == hill.dry.size
  expect hill.dry.has(45) and not hill.dry.has(1)
  expect on(report, :church).dry.is_empty()
}

test "a day pumps in just the hour that was chosen, and pays that hour's price" {
  hour = each(0..24)
  var state = Game.new(1)
  pump_between(edit state, hour, (hour + 1) % 24)
  report = run(edit state)
  dollars = [14; 6][..] + [36; 4] + [28; 6] + [60; 6] + [14; 2]
  expect report.closing.meters.pumped - report.opening.meters.pumped == 8000
  expect report.power == dollars[hour] * 100
}

// A town whose water is all this old at 23:00 on the first day, and whose pump is off.
fn with_water_aged(minutes: Int) -> Game {
  var state = Game { ..Game.new(1), network: Network.empty() }
  _ = state.network.pump(150_000, 150_000, 23 * 60 - minutes)
  for (street, _, bore) in town.founded { state.network.lay(street, bore) }
  state.last_reading = game.take_reading(state.network)
  state.schedule.hours = [false; 24]
  state
}

test "water is fresh at four days old, and stale a minute later" {
  (minutes, stale_homes) = each((5760, 0), (5761, 179))
  var state = with_water_aged(minutes)
  report = run(edit state)
  expect report.service.sum(service => service.stale.size) == stale_homes
  expect on(report, :pond).oldest == minutes
}

test "each kind of news is enough to stop a run of days" {
  var state = Game.new(1)
  quiet = run(edit state)
  expect not Report { ..quiet, marks: [Mark { reason: "", points: -2 }] }.is_eventful()
  expect Report { ..quiet, marks: [Mark { reason: "", points: -3 }] }.is_eventful()
  expect Report { ..quiet, opened: :vista }.is_eventful()
  expect Report { ..quiet, fire: Fire { blaze: :kitchen, street: :pond, start: 0 } }.is_eventful()
  expect Report { ..quiet, service: [Service { dry: Set.of([1]) }] }.is_eventful()
}
