// A pipe that's always full. Water moves through it as a train of slugs, which never mix.

// A time, in minutes since the game began. Water that was there at the start has a negative one.
pub type Minute = Int

// A stretch of water that all has one age.
pub data Slug { gallons: Int, pumped_at: Minute } where gallons > 0

pub spec fn total(water: [Slug]) -> Int { water.sum(slug => slug.gallons) }

// Lists the water one gallon at a time, each as the minute when it was pumped.
pub spec fn by_gallon(water: [Slug]) -> [Int] {
  last = water.last() else return []
  by_gallon(water[..water.size - 1]) + repeated(last.pumped_at, last.gallons)
}

pub spec fn repeated(minute: Int, count: Int) -> [Int] {
  if count <= 0 { [] } else { repeated(minute, count - 1) + [minute] }
}

proof fn by_gallon_joins(a: [Slug], b: [Slug]) {
  claim by_gallon(a + b) == by_gallon(a) + by_gallon(b)
}

proof fn repeated_joins(minute: Int, a: Int, b: Int) {
  require a >= 0, b >= 0
  claim repeated(minute, a + b) == repeated(minute, a) + repeated(minute, b)
}

pub fn volume(water: [Slug]) -> Int {
  claim result == total(water)

  water.sum(slug => slug.gallons)
}

// The first slug is at the outlet, and the last is at the inlet.
pub type Pipe { pub readonly slugs: List<Slug> }

pub fn Pipe.holding(water: [Slug]) -> Pipe { Pipe { slugs: copy water } }

// Pushes water in at the inlet, and returns what that forces from the outlet.
pub fn Pipe.pass(edit self, inflow: [Slug]) -> List<Slug> {
  // Water leaves in the order it entered, with its age.
  claim by_gallon(result) + by_gallon(@slugs) == by_gallon(old @slugs) + by_gallon(inflow)

  // As much leaves as entered, so the pipe stays full.
  claim total(result) == total(inflow)
  claim total(@slugs) == total(old @slugs)

  for slug in inflow { add_last(edit @slugs, slug) }
  take_first(edit @slugs, volume(inflow))
}

// Joins neighbors of the same age, so that many small draws don't leave many small slugs.
fn add_last(edit water: List<Slug>, slug: Slug) {
  claim by_gallon(water) == by_gallon(old water) + repeated(slug.pumped_at, slug.gallons)
  claim total(water) == total(old water) + slug.gallons

  if water.last() is some(last) and last.pumped_at == slug.pumped_at {
    water[water.size - 1] = Slug { ..last, gallons: last.gallons + slug.gallons }
  } else {
    water.push(slug)
  }
}

fn take_first(edit water: List<Slug>, gallons: Int) -> List<Slug> {
  require 0 <= gallons <= volume(water)
  claim by_gallon(result) + by_gallon(water) == by_gallon(old water)
  claim total(result) == gallons
  claim total(water) == total(old water) - gallons

  var taken = List<Slug>(), wanted = gallons
  while wanted > 0 {
    invariant by_gallon(taken) + by_gallon(water) == by_gallon(old water)
    invariant 0 <= wanted and total(taken) == gallons - wanted
    invariant total(taken) + total(water) == total(old water)

    first = water[0]
    spec rest = water[1..]
    proof by_gallon_joins([first], rest)
    if first.gallons <= wanted {
      taken.push(first)
      _ = water.remove(0)
      wanted -= first.gallons
    } else {
      taken.push(Slug { ..first, gallons: wanted })
      water[0] = Slug { ..first, gallons: first.gallons - wanted }
      proof by_gallon_joins([water[0]], rest)
      proof repeated_joins(first.pumped_at, wanted, first.gallons - wanted)
      wanted = 0
    }
  }

  taken
}
