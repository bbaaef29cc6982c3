// Fires, which need a great deal of water at short notice.
import random { Rng }
import ./network { Cause, Network }
import ./pressure { Supply, Tap }
import ./streets { Street }
import ./town { Town }
import ./weather { Hour }

// Each hose draws this much an hour, or nothing if the hydrant hasn't the pressure for it.
pub const hose_gallons = 3000

pub table Blaze | title: Str          | hoses: Int | hours: Int {
  kitchen       | "A kitchen fire"    | 2          | 2
  house         | "A house fire"      | 4          | 4
  row           | "A five-alarm fire" | 6          | 5
}

pub data Fire {
  blaze: Blaze,
  street: Street,
  start: Int,
  drawn: Int = 0,
  causes: List<Cause> = [],  // Each reason that hoses went without, in the order they came.
}

// There's a fire about every sixth day, at a house chosen at random, and it's out by midnight. The
// first days have none, and the largest fires wait for the third week.
pub fn on_day(day: Int, homes: Town, edit rng: Rng) -> Fire? {
  claim if result is some(fire) {
    day >= if fire.blaze is :row { 15 } else { 5 }
  }

  claim if result is some(fire) { 0 <= fire.start and fire.start + fire.blaze.hours <= 24 }

  if day < 5 or rng.below(6) != 0 { return none }
  blaze = Blaze.all[rng.below(if day > 14 { 3 } else { 2 })]
  start = rng.between(0, 24 - blaze.hours)
  street = try rng.choice(Street.all.flat_map(each => List.filled(homes.homes_on(each), each)))
  Fire { blaze, street, start }
}

fn hoses(street: Street, count: Int) -> List<Tap> {
  claim result.size == count
  claim every tap in result {
    tap == Tap { ..tap, use: :fire, street, height: 100 * street.foot, gallons: 3000 }
  }

  height = street.foot * pressure.foot
  List.filled_by(count, number => Tap { use: :fire, street, number, height, gallons: hose_gallons })
}

pub fn Fire.taps(self, hour: Hour) -> List<Tap> {
  claim result.size == if 0 <= hour - @start < @blaze.hours { @blaze.hoses } else { 0 }
  claim every tap in result {
    tap.use is :fire and tap.street == @street and tap.gallons == 3000
  }

  if @start <= hour < @start + @blaze.hours { hoses(@street, @blaze.hoses) } else { [] }
}

// Records what the hoses drew in an hour, given the network as that hour left it and what the
// hour's flushes drew.
pub fn Fire.note(edit self, hour: Hour, gallons: Int, network: Network, flushed: Int) {
  @drawn += gallons
  if gallons < @taps(hour).size * hose_gallons {
    @causes.push_unique(network.cause_of_dry(@street, hose_gallons, flushed))
  }
}

pub fn Fire.needed(self) -> Int { @blaze.hoses * @blaze.hours * hose_gallons }

pub type Outcome = saved | damaged | lost

pub fn Fire.outcome(self) -> Outcome {
  if @drawn == @needed() { :saved } else if @drawn * 2 >= @needed() { :damaged } else { :lost }
}

// How many of the largest fire's hoses a street's hydrant could feed while all the `others` run.
pub fn rating(supply: Supply, street: Street, others: [Tap]) -> Int {
  claim 0 <= result <= 6
  claim result == 0 or pressure.has_room_beside(supply, hoses(street, result), others)
  claim every more in result + 1..=6 {
    not pressure.has_room_beside(supply, hoses(street, more), others)
  }

  var count = Blaze.row.hoses
  while count > 0 and not supply.can_run_beside(hoses(street, count), others) { count -= 1 }
  count
}

test "a fire is judged by how much of its water it got" {
  outcomes = [48_000, 45_000, 24_000, 21_000].map(
    drawn => Fire { blaze: :house, street: :hill, start: 3, drawn }.outcome()
  )
  expect outcomes == [:saved, :damaged, :damaged, :lost]
}

test "a fire is where people live, and has all its hours before midnight" (seed: u32) {
  var rng = random.new(seed)
  homes = Town.new(edit rng)
  for day in 1..40 {
    fire = on_day(day, homes, edit rng) else continue
    expect homes.homes_on(fire.street) > 0
    expect List.filled_by(24, hour => fire.taps(hour).size * hose_gallons).sum() == fire.needed()
  }
}

test "about one day in six has a fire, and day 15 can have the largest" {
  var rng = random.new(1), blazes = List<Blaze>()
  homes = Town.new(edit rng)
  for _ in 0..6000 {
    if on_day(15, homes, edit rng) is some(fire) { blazes.push(fire.blaze) }
  }

  expect 910 < blazes.size < 1090 and blazes.has(:row)
}

test "a fire blames the tower only if a hose went without, and the tower couldn't feed it" {
  var fire = Fire { blaze: :kitchen, street: :broad, start: 3 }, network = Network.empty()
  _ = network.pump(streets.capacity(:broad, :six), 10_000, 0)
  network.lay(:broad, :six)
  fire.note(3, 6000, network, flushed: 0)
  fire.note(5, 0, network, flushed: 0)
  expect fire.causes == []

  _ = network.pump(2999, 10_000, 0)
  fire.note(4, 3000, network, flushed: 0)
  expect fire.causes == [:empty_tower]

  _ = network.pump(1, 10_000, 0)
  fire.note(4, 3000, network, flushed: 0)
  expect fire.causes == [:empty_tower, :low_pressure]
}
