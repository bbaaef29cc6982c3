// Fires, which need a great deal of water at short notice.
import random { Rng }
import ./flow { Cause, Flow }
import ./pressure { Supply, Tap }
import ./streets { Street }
import ./town { Town }
import ./weather { Hour }

// Each hose draws this much an hour, or nothing if the hydrant hasn't the pressure for it.
pub const hose_gallons = 3000

pub table Blaze | title: Str          | hoses: Int | hours: Int {
  kitchen       | "A kitchen fire"    | 2          | 2
  house         | "A house fire"      | 4          | 4
  row           | "A five-alarm fire" | 6          | 5
}

pub data Fire {
  blaze: Blaze,
  street: Street,
  start: Int,
  drawn: Int = 0,
  causes: List<Cause> = [],  // Each reason that hoses went without, in the order they came.
}

// There's a fire about every sixth day, at a house chosen at random, and it's out by midnight. The
// first days have none, and the largest fires wait for the third week.
pub fn on_day(day: Int, homes: Town, edit rng: Rng) -> Fire? {
  claim if result is some(fire) {
    day >= if fire.blaze is :row { 15 } else { 5 }
  }

  claim if result is some(fire) { 0 <= fire.start and fire.start + fire.blaze.hours <= 24 }

  if day < 5 or rng.below(6) != 0 { return none }
  blaze = Blaze.all[rng.below(if day > 14 { 3 } else { 2 })]
  start = rng.between(0, 24 - blaze.hours)
  street = try rng.choice(Street.all.flat_map(each => List.filled(homes.homes_on(each), each)))
  Fire { blaze, street, start }
}

fn hoses(street: Street, count: Int) -> List<Tap> {
  claim result.size == count
  claim every tap in result {
    tap == Tap { ..tap, use: :fire, street, height: 100 * street.foot, gallons: 3000 }
  }

  height = street.foot * pressure.foot
  List.filled_by(count, number => Tap { use: :fire, street, number, height, gallons: hose_gallons })
}

pub fn Fire.taps(self, hour: Hour) -> List<Tap> {
  claim result.size == if 0 <= hour - @start < @blaze.hours { @blaze.hoses } else { 0 }
  claim every tap in result {
    tap.use is :fire and tap.street == @street and tap.gallons == 3000
  }

  if @start <= hour < @start + @blaze.hours { hoses(@street, @blaze.hoses) } else { [] }
}

// Records what the hoses drew in an hour, and why if any went without.
pub fn Fire.note(edit self, hour: Hour, flow: Flow) {
  gallons = flow.gallons_for(:fire)
  @drawn += gallons
  if gallons < @taps(hour).size * hose_gallons {
    @causes.push_unique(flow.cause_of_dry(@street, hose_gallons))
  }
}

pub fn Fire.needed(self) -> Int { @blaze.hoses * @blaze.hours * hose_gallons }

pub type Outcome = saved | damaged | lost

pub fn Fire.outcome(self) -> Outcome {
  if @drawn == @needed() { :saved } else if @drawn * 2 >= @needed() { :damaged } else { :lost }
}

// How many of the largest fire's hoses a street's hydrant could feed while all the `others` run.
pub fn rating(supply: Supply, street: Street, others: [Tap]) -> Int {
  claim 0 <= result <= 6
  claim result == 0 or pressure.has_room_beside(supply, hoses(street, result), others)
  claim every more in result + 1..=6 {
    not pressure.has_room_beside(supply, hoses(street, more), others)
  }

  var count = Blaze.row.hoses
  while count > 0 and not supply.can_run_beside(hoses(street, count), others) { count -= 1 }
  count
}
