// The houses, the water that they want, and how they multiply.
import random { Rng }
import ./pressure { Tap }
import ./streets { Bore, Street }
import ./weather { Hour, Weather }

// The gallons that a house uses in each hour of a mild day. Showers make the peak at 07:00.
const habits = [2, 1, 1, 1, 2, 7, 24, 34, 24, 12, 9, 9, 10, 9, 8, 8, 10, 15, 19, 17, 12, 8, 5, 3]

// The town as the player finds it: each street with its homes and its main.
pub const founded: List<(Street, Int, Bore)> = [
  (:broad, 30, :eight),
  (:market, 36, :six),
  (:tannery, 22, :four),
  (:ferry, 3, :six),
  (:church, 30, :three),
  (:hill, 26, :three),
  (:school, 28, :six),
  (:pond, 4, :six),
]

// The first families move to a new street as this day begins, whether or not it has a main.
pub data Opening { day: Int, street: Street }

pub const first_families = 8

// `homes` has a count for each street.
pub type Town { homes: List<Int>, openings: List<Opening> }

pub fn Town.new(edit rng: Rng) -> Town {
  var homes = List.filled(Street.all.size, 0)
  for (street, count, _) in founded { homes[Int(street)] = count }

  // Union is reached through Depot, so it opens later.
  var order: List<Street> = [:depot, :orchard, :vista]
  rng.shuffle(edit order)
  depot_at = order.find(:depot) else panic("a shuffle keeps every street")
  order.insert(rng.between(depot_at + 1, order.size), :union)
  openings =
    List.filled_by(order.size, index => Opening { day: 7 + 7 * index, street: order[index] })
  Town { homes, openings }
}

pub fn Town.next_opening(self, day: Int) -> Opening? {
  @openings.first_where(opening => opening.day > day)
}

// Settles the street that opens on this day, if one does, and returns it.
pub fn Town.open_street(edit self, day: Int) -> Street? {
  street = (try @openings.first_where(opening => opening.day == day)).street
  @homes[Int(street)] = first_families
  street
}

// Builds on vacant lots of the settled streets that have a main. Returns how many homes it built.
pub fn Town.grow(edit self, wanted: Int, piped: [Street], edit rng: Rng) -> Int {
  var built = 0
  while built < wanted {
    settled = piped.filter(street => @homes_on(street) > 0)
    vacant = settled.flat_map(street => List.filled(street.lots - @homes_on(street), street))
    street = rng.choice(vacant) else break
    @homes[Int(street)] += 1
    built += 1
  }

  built
}

pub fn Town.homes_on(self, street: Street) -> Int { @homes[Int(street)] }

pub fn Town.size(self) -> Int { @homes.sum() }

// Houses are numbered from 1, and the higher numbers are further up the street.
pub fn house_height(street: Street, number: Int) -> Int {
  climb = (street.crest - street.foot) * pressure.foot
  street.foot * pressure.foot + climb * (number - 1) / (street.lots - 1)
}

pub fn gallons_per_home(sky: Weather, hour: Hour) -> Int { (habits[hour] * sky.thirst + 50) / 100 }

pub fn Town.daily_need(self, sky: Weather) -> Int {
  @size() * List.filled_by(24, hour => gallons_per_home(sky, hour)).sum()
}

// One tap for each house.
pub fn Town.taps(self, sky: Weather, hour: Hour) -> List<Tap> {
  gallons = gallons_per_home(sky, hour)
  var taps = List<Tap>()
  for street in Street.all {
    for number in 1..=@homes_on(street) {
      taps.push(Tap { use: :home, street, number, height: house_height(street, number), gallons })
    }
  }

  taps
}
