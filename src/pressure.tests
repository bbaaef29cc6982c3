// Every street has a main of one width, and the water stands at 170 feet.
fn uniform(bore: Bore, gallons: Int = 100_000) -> Supply {
  Supply { gallons, surface: 170 * foot, bores: Street.all.map(_ => some(bore)) }
}

fn house(street: Street, feet: Int, gallons: Int = 30) -> Tap {
  Tap { use: :home, street, number: 1, height: feet * foot, gallons }
}

// A handbook gives about 8 feet for 1,000 feet of old 4-inch pipe at 80 gallons a minute.
expect loss(:broad, :four, 80 * 60) == 776

test "exactly 20 psi is enough, and a hundredth of a foot less isn't" {
  // This flow loses 7.76 feet, and 20 psi is 46.2 feet.
  tap = Tap { use: :home, street: :broad, number: 1, height: 17_000 - 776 - 4620, gallons: 4800 }
  expect uniform(:four).serve([tap]) == [tap]
  expect uniform(:four).serve([Tap { ..tap, height: tap.height + 1 }]) == []
}

test "showers in the valley take the pressure from the hill" {
  hill = house(:hill, 120)
  showers = house(:market, 35, gallons: 4800)
  expect uniform(:four).serve([hill]) == [hill]
  expect uniform(:four).serve([hill, showers]) == [showers]
  expect uniform(:six).serve([hill, showers]) == [hill, showers]
}

test "the last water in the tower goes to the lowest houses" {
  taps = [house(:hill, 100), house(:ferry, 5), house(:church, 60)]
  expect uniform(:six, gallons: 70).serve(taps) == taps[1..]
}

test "a street gets nothing through a missing main" {
  var supply = uniform(:six)
  supply.bores[Int(Street.depot)] = none
  expect supply.serve([house(:union, 45), house(:market, 35)]) == [house(:market, 35)]
}

type Feet = Int where 0 <= it <= 130
type Hundreds = Int where 1 <= it <= 90

// The pressure left at a tap in feet, worked out in floating point along its route.
fn feet_left(supply: Supply, tap: Tap, running: [Tap]) -> F64 {
  var left = F64(supply.surface - tap.height) / 100.0
  for main in tap.street.route() {
    bore = supply.bores[Int(main)] else return -1.0
    gallons = running.filter(other => other.street.route().has(main)).sum(other => other.gallons)
    left -= F64(main.feet) * F64(gallons).powi(2) / F64(bore.inches).powi(5) / 2_900_000.0
  }

  left
}

test "running taps have their pressure, and no closed tap could join them" (
  bores: [Bore; 12],
  stored: u16,
  draws: List<(Street, Feet, Hundreds)>,
) {
  supply = Supply { gallons: stored, surface: 170 * foot, bores: bores.map(bore => some(bore)) }
  var wanted = List<Tap>()
  for number, (street, feet, hundreds) in draws {
    wanted.push(Tap { ..house(street, feet, hundreds * 100), number })
  }

  running = supply.serve(wanted)
  for tap in wanted {
    if running.has(tap) {
      expect running.count(other => other == tap) == 1
      expect feet_left(supply, tap, running) >= 46.2 - 1e-9
    } else {
      // Each of a route's four losses is rounded up, by less than a hundredth of a foot.
      joined = running + [tap]
      expect joined.sum(other => other.gallons) > stored
        or joined.any(other => feet_left(supply, other, joined) < 46.2 + 0.04)
    }
  }
}

test "when only one of two taps can run, it's the one with more pressure" (
  bores: [Bore; 12],
  draws: [(Street, Feet, Hundreds); 2],
) {
  var wanted = draws.map(((street, feet, hundreds)) => house(street, feet, hundreds * 100))

  // A hose doesn't outrank a home, nor a home a hose.
  wanted[0].use = each(Use.home, Use.fire)
  gallons = max(wanted[0].gallons, wanted[1].gallons)
  supply = Supply { gallons, surface: 170 * foot, bores: bores.map(bore => some(bore)) }
  if wanted.any(tap => supply.serve([tap]) == []) { return }

  [served] = supply.serve(wanted) else panic("there's water for just one")
  for tap in wanted {
    expect feet_left(supply, served, wanted) > feet_left(supply, tap, wanted) - 0.04
  }
}

fn hydrant(use: Use, street: Street, gallons: Int) -> Tap {
  Tap { use, street, number: 0, height: street.foot * foot, gallons }
}

test "a flush doesn't take the tower's last water from a weaker tap" {
  other = hydrant(each(Use.home, Use.fire, Use.leak), :hill, 30)
  flush = hydrant(:flush, :ferry, 2000)
  expect uniform(:six, gallons: 2029).serve([flush, other]) == [other]
  expect uniform(:six, gallons: 2030).serve([flush, other]) == [flush, other]
}

test "a flush waits if it would take the pressure from any tap, even an earlier flush" {
  hill = Tap { ..house(:hill, 122), use: each(Use.home, Use.fire, Use.flush) }
  flush = hydrant(:flush, :market, 2000)
  expect uniform(:three).serve([hill, flush]) == [hill]
  expect uniform(:six).serve([hill, flush]) == [hill, flush]
}

test "flushes are tried in order, and one that waits doesn't hold up the next" {
  hill = hydrant(:flush, :hill, 2000)
  ferry = hydrant(:flush, :ferry, 2000)
  pond = hydrant(:flush, :pond, 643)
  expect uniform(:six, gallons: 3000).serve([hill, ferry, pond]) == [hill, pond]
  expect uniform(:six, gallons: 3000).serve([ferry, hill, pond]) == [ferry, pond]
}

test "flushes change nothing for other taps, and each runs just when there's room at its turn" (
  bores: [Bore; 12],
  stored: u16,
  draws: List<(Use, Street, Hundreds)>,
) {
  supply = Supply { gallons: stored, surface: 170 * foot, bores: bores.map(bore => some(bore)) }
  var wanted = List<Tap>()
  for number, (use, street, hundreds) in draws {
    wanted.push(Tap { ..hydrant(use, street, hundreds * 100), number })
  }

  served = supply.serve(wanted)
  var running = supply.serve(wanted.filter(tap => tap.use is not :flush))
  expect served.filter(tap => tap.use is not :flush) == running
  for flush in wanted.filter(tap => tap.use is :flush) {
    expect served.has(flush) == supply.can_run(running + [flush])
    if served.has(flush) { running.push(flush) }
  }
}

test "a flush may leave just the reserve, and the other taps may draw on it" {
  other = hydrant(each(Use.home, Use.fire, Use.leak), :hill, 30)
  flush = hydrant(:flush, :ferry, 2000)
  supply = uniform(:six, gallons: 10_000)
  expect supply.serve([other, flush], reserve_gallons: 7970) == [other, flush]
  expect supply.serve([other, flush], reserve_gallons: 7971) == [other]
  expect supply.serve([other, flush], reserve_gallons: 50_000) == [other]
}

test "the reserve is blamed only for a flush that had the water and the pressure at its turn" {
  ferry = hydrant(:flush, :ferry, 2000)
  pond = hydrant(:flush, :pond, 643)
  supply = uniform(:six, gallons: 2500)
  expect supply.serve([ferry, pond], reserve_gallons: 1000) == [pond]
  expect supply.held_for_reserve([ferry, pond], served: [pond]) == [ferry]
  expect supply.held_for_reserve([pond, ferry], served: [pond]) == []

  hill = house(:hill, 122)
  expect uniform(:three).held_for_reserve([ferry], served: [hill]) == []
  expect uniform(:six).held_for_reserve([ferry], served: [hill]) == [ferry]
}
