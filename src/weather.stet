// The weather, which sets how much water people use and what electricity costs.
import random

pub type Hour = Int where 0 <= it < 24

// `thirst` is the town's use of water, as a percentage of a mild day's.
pub table Weather | thirst: Int | outlook: Str {
  mild            | 100         | "mild"
  sunny           | 110         | "sunny, with cheap solar power at midday"
  rainy           | 85          | "rainy, so nobody waters the garden"
  hot             | 135         | "a heat wave, with thirsty lawns and costly power"
  stormy          | 85          | "stormy, with no power from 00:00 to 10:00"
}

// The parts of the day that have their own price.
pub table Band | hours: Str {
  night        | "22-6"
  morning      | "6-10"
  midday       | "10-16"
  evening      | "16-22"
}

pub table band(hour: Hour) -> Band {
  6..=9   => :morning
  10..=15 => :midday
  16..=21 => :evening
  else    => :night
}

// The dollars that an hour of pumping costs.
pub fn Weather.price(self, part: Band) -> Int {
  by_band = match self {
    :mild => [14, 36, 28, 60]
    :sunny => [18, 36, 6, 60]
    :rainy | :stormy => [12, 40, 40, 60]
    :hot => [20, 44, 52, 110]
  }

  by_band[Int(part)]
}

pub fn Weather.has_power(self, hour: Hour) -> Bool { not (self is :stormy and hour < 10) }

// Days count from 1. Weather comes in spells of three days, and a rainy one may end in a storm.
pub fn on_day(seed: Int, day: Int) -> Weather {
  spell = (day - 1) / 3
  if spell == 0 { return :mild }

  var rng = random.stream(seed, -spell)
  match rng.below(10) {
    0..=2 => :mild
    3..=4 => :sunny
    5..=6 if spell > 1 => :hot
    8..=9 if day % 3 == 0 => :stormy
    else => :rainy
  }
}

test "a game starts mild, and a storm never lasts two days" (seed: u32) {
  expect on_day(seed, 1) == :mild
  for day in 1..60 {
    expect on_day(seed, day) != :stormy or on_day(seed, day + 1) != :stormy
  }
}

test "every kind of weather turns up" {
  kind = each(Weather.all)
  expect List.filled_by(200, day => on_day(1, day + 1)).has(kind)
}

test "each band's label names its hours" {
  hour = each(0..24)
  (from, to) = band(hour).hours.cut('-')
  start = from.to_int() else panic("a label starts with an hour")
  end = (to else "").to_int() else panic("a label ends with an hour")
  expect (hour - start).floor_mod(24) < (end - start).floor_mod(24)
}

test "the weather comes at its odds" {
  // The third day of a spell is the only one that can have every kind.
  days = List.filled_by(10_000, seed => on_day(seed, 9))
  expect Weather.all.map(kind => (days.count(sky => sky == kind) + 250) / 500 * 5)
    == [30, 20, 10, 20, 20]
}
