// The houses, and the water that they want.
import ./pressure { Tap }
import ./streets { Bore, Street }
import ./weather { Hour, Weather }

// The gallons that a house uses in each hour of a mild day. Showers make the peak at 07:00.
const habits = [2, 1, 1, 1, 2, 7, 24, 34, 24, 12, 9, 9, 10, 9, 8, 8, 10, 15, 19, 17, 12, 8, 5, 3]

// The town as the player finds it: each street with its homes and its main.
pub const founded: List<(Street, Int, Bore)> = [
  (:broad, 30, :eight),
  (:market, 36, :six),
  (:tannery, 20, :four),
  (:ferry, 5, :four),
  (:church, 30, :four),
  (:hill, 26, :three),
  (:school, 26, :six),
  (:pond, 6, :six),
]

// `homes` has a count for each street.
pub type Town { homes: List<Int> }

pub fn Town.new() -> Town {
  var homes = List.filled(Street.all.size, 0)
  for (street, count, _) in founded { homes[Int(street)] = count }
  Town { homes }
}

pub fn Town.homes_on(self, street: Street) -> Int { @homes[Int(street)] }

pub fn Town.size(self) -> Int { @homes.sum() }

// Houses are numbered from 1, and the higher numbers are further up the street.
pub fn house_height(street: Street, number: Int) -> Int {
  climb = (street.crest - street.foot) * pressure.foot
  street.foot * pressure.foot + climb * (number - 1) / (street.lots - 1)
}

pub fn gallons_per_home(sky: Weather, hour: Hour) -> Int { (habits[hour] * sky.thirst + 50) / 100 }

pub fn Town.daily_need(self, sky: Weather) -> Int {
  @size() * List.filled_by(24, hour => gallons_per_home(sky, hour)).sum()
}

// One tap for each house.
pub fn Town.taps(self, sky: Weather, hour: Hour) -> List<Tap> {
  gallons = gallons_per_home(sky, hour)
  var taps = List<Tap>()
  for street in Street.all {
    for number in 1..=@homes_on(street) {
      taps.push(Tap { use: :home, street, number, height: house_height(street, number), gallons })
    }
  }

  taps
}

expect Town.new().daily_need(:mild) == 179 * 250
expect house_height(:hill, 1) == 8500 and house_height(:hill, 45) == 10_800

test "every house wants some water in every hour" {
  expect Town.new().taps(each(Weather.all), each(0..24)).size == 179
}
