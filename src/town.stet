// The houses, the water that they want, and how they multiply.
import random { Rng }
import ./pressure { Tap }
import ./streets { Bore, Street }
import ./weather { Hour, Weather }

// The gallons that a house uses in each hour of a mild day. Showers make the peak at 07:00.
const habits = [2, 1, 1, 1, 2, 7, 24, 34, 24, 12, 9, 9, 10, 9, 8, 8, 10, 15, 19, 17, 12, 8, 5, 3]

// The town as the player finds it: each street with its homes and its main.
pub const founded: List<(Street, Int, Bore)> = [
  (:broad, 30, :eight),
  (:market, 36, :six),
  (:tannery, 22, :four),
  (:ferry, 3, :six),
  (:church, 30, :three),
  (:hill, 26, :three),
  (:school, 28, :six),
  (:pond, 4, :six),
]

// The first families move to a new street as this day begins, whether or not it has a main.
pub data Opening { day: Int, street: Street }

pub const first_families = 8

// `homes` has a count for each street.
pub type Town { homes: List<Int>, openings: List<Opening> }
  claim @homes.size == Street.all.size

pub fn Town.new(edit rng: Rng) -> Town {
  var homes = List.filled(Street.all.size, 0)
  for (street, count, _) in founded { homes[Int(street)] = count }

  // Union is reached through Depot, so it opens later.
  var order: List<Street> = [:depot, :orchard, :vista]
  rng.shuffle(edit order)
  depot_at = order.find(:depot) else panic("a shuffle keeps every street")
  order.insert(rng.between(depot_at + 1, order.size), :union)
  openings =
    List.filled_by(order.size, index => Opening { day: 7 + 7 * index, street: order[index] })
  Town { homes, openings }
}

pub fn Town.next_opening(self, day: Int) -> Opening? {
  @openings.first_where(opening => opening.day > day)
}

// Settles the street that opens on this day, if one does, and returns it.
pub fn Town.open_street(edit self, day: Int) -> Street? {
  street = (try @openings.first_where(opening => opening.day == day)).street
  @homes[Int(street)] = first_families
  street
}

// Builds on vacant lots of the settled streets that have a main. Returns how many homes it built.
pub fn Town.grow(edit self, wanted: Int, piped: [Street], edit rng: Rng) -> Int {
  var built = 0
  while built < wanted {
    settled = piped.filter(street => @homes_on(street) > 0)
    vacant = settled.flat_map(street => List.filled(street.lots - @homes_on(street), street))
    street = rng.choice(vacant) else break
    @homes[Int(street)] += 1
    built += 1
  }

  built
}

pub fn Town.homes_on(self, street: Street) -> Int { @homes[Int(street)] }

pub fn Town.size(self) -> Int { @homes.sum() }

// A street's lots rise in even steps from its foot to its crest, to within a hundredth of a foot.
spec fn is_height_of(street: Street, number: Int, height: Int) -> Bool {
  steps = street.lots - 1
  exact = 100 * (street.foot * (street.lots - number) + street.crest * (number - 1))
  height * steps <= exact < (height + 1) * steps
}

// Houses are numbered from 1, and the higher numbers are further up the street.
pub fn house_height(street: Street, number: Int) -> Int {
  claim if number == 1 { result == street.foot * 100 }
  claim if number == street.lots { result == street.crest * 100 }
  claim if number >= 1 { is_height_of(street, number, result) }

  climb = (street.crest - street.foot) * pressure.foot
  street.foot * pressure.foot + climb * (number - 1) / (street.lots - 1)
}

pub fn gallons_per_home(sky: Weather, hour: Hour) -> Int { (habits[hour] * sky.thirst + 50) / 100 }

pub fn Town.daily_need(self, sky: Weather) -> Int {
  @size() * List.filled_by(24, hour => gallons_per_home(sky, hour)).sum()
}

pub spec fn Town.has_house_at(self, tap: Tap) -> Bool {
  1 <= tap.number <= @homes_on(tap.street) and is_height_of(tap.street, tap.number, tap.height)
}

pub spec fn has_taps_for(taps: [Tap], street: Street, houses: Int) -> Bool {
  every number in 1..=houses {
    any tap in taps {
      tap.use is :home and tap.street == street and tap.number == number
    }
  }
}

pub fn house_tap(street: Street, number: Int, gallons: Int) -> Tap {
  Tap { use: :home, street, number, height: house_height(street, number), gallons }
}

// One tap for each house.
pub fn Town.taps(self, sky: Weather, hour: Hour) -> List<Tap> {
  claim every tap in result { tap.use is :home and @has_house_at(tap) }
  claim every tap in result { tap.gallons == gallons_per_home(sky, hour) }
  claim every street: Street { has_taps_for(result, street, @homes_on(street)) }

  gallons = gallons_per_home(sky, hour)
  var taps = List<Tap>()
  for street in Street.all {
    for number in 1..=@homes_on(street) {
      invariant has_taps_for(taps, street, number - 1)

      taps.push(house_tap(street, number, gallons))
    }
  }

  taps
}
