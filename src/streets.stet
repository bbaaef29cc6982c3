// The lie of the land, which is the same in every game. Each street has at most one main, which
// starts where its feeder's main ends. Its houses and its hydrant draw from the far end.

// `foot` and `crest` are the heights of a street's lowest and highest lots, in feet.
pub table Street | title: Str | feet: Int | foot: Int | crest: Int | lots: Int {
  broad          | "Broad"    | 1000      | 50        | 55         | 40
  market         | "Market"   | 1400      | 35        | 45         | 50
  tannery        | "Tannery"  | 1200      | 20        | 30         | 30
  ferry          | "Ferry"    | 2200      | 5         | 15         | 5
  depot          | "Depot"    | 1100      | 35        | 45         | 45
  union          | "Union"    | 1300      | 45        | 65         | 55
  church         | "Church"   | 1600      | 60        | 80         | 40
  hill           | "Hill"     | 1400      | 85        | 108        | 45
  vista          | "Vista"    | 900       | 105       | 116        | 30
  orchard        | "Orchard"  | 1500      | 65        | 85         | 45
  school         | "School"   | 1300      | 45        | 55         | 40
  pond           | "Pond"     | 1800      | 25        | 35         | 6
}

// Returns none for the street that the tower feeds.
pub table feeder(street: Street) -> Street? {
  :broad                        => none
  :market or :church or :school => :broad
  :tannery or :depot            => :market
  :ferry                        => :tannery
  :union                        => :depot
  :hill or :orchard             => :church
  :vista                        => :hill
  :pond                         => :school
}

// Whether `main` is this street, or its feeder, or that one's feeder, and so on up to the tower.
pub spec fn is_on_route(main: Street, street: Street) -> Bool {
  decreases Int(street)

  main == street or (feeder(street) is some(upstream) and is_on_route(main, upstream))
}

pub spec fn mains_to(street: Street) -> [Street] {
  decreases Int(street)
  claim every main: Street { result.has(main) == is_on_route(main, street) }
  claim result.size > 0 and feeder(result[0]) is none and result.last() == street
  claim every at in 1..result.size { feeder(result[at]) == result[at - 1] }
  claim has_no_repeats(result)

  if feeder(street) is some(upstream) { mains_to(upstream) + [street] } else { [street] }
}

pub spec fn has_no_repeats(route: [Street]) -> Bool {
  every at, street in route { not route[..at].has(street) }
}

// The streets whose mains water passes through, from the tower to the end of this one.
pub fn Street.route(self) -> List<Street> {
  claim result == mains_to(self)

  if feeder(self) is some(upstream) { upstream.route() + [self] } else { [self] }
}

// Whether water for `street` passes through this street's main.
pub fn Street.carries(self, street: Street) -> Bool {
  claim result == is_on_route(self, street)
  claim terminates
  claim never panics

  var main = street
  while main != self {
    decreases Int(main)

    main = feeder(main) else return false
  }

  true
}

// The widths that a main comes in.
pub table Bore | inches: Int | cents_per_foot: Int {
  three        | 3           | 55
  four         | 4           | 75
  six          | 6           | 120
  eight        | 8           | 180
}

// The gallons that a street's main holds. A foot of 1-inch pipe holds 0.0408.
pub fn capacity(street: Street, bore: Bore) -> Int {
  claim result > 0

  street.feet * bore.inches * bore.inches * 408 / 10_000
}

expect Street.vista.route() == [:broad, :church, :hill, :vista]
expect capacity(:broad, :six) == 1468

test "a main carries water for just the streets whose route it's on" {
  main = each(Street.all)
  street = each(Street.all)
  expect main.carries(street) == street.route().has(main)
}
