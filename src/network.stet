// All of the town's water: the tower, the mains, and meters for what has come and gone.
import ./pipe { Minute, Pipe, Slug }
import ./pressure { Supply, Tap }
import ./streets { Bore, Street }
import ./tower { Tower }

// Where water goes when it leaves the network.
pub type Use = home | fire | flush | leak

// Gallons since the waterworks was built.
pub data Meters {
  pumped: Int = 0,
  homes: Int = 0,
  fires: Int = 0,
  flushed: Int = 0,
  leaked: Int = 0,
}

pub spec fn gone(meters: Meters) -> Int {
  meters.homes + meters.fires + meters.flushed + meters.leaked
}

spec fn Meters.shows(self, use: Use) -> Int {
  match use {
    :home => @homes
    :fire => @fires
    :flush => @flushed
    :leak => @leaked
  }
}

fn Meters.record(edit self, use: Use, gallons: Int) {
  match use {
    :home => @homes += gallons
    :fire => @fires += gallons
    :flush => @flushed += gallons
    :leak => @leaked += gallons
  }
}

// A street with no main has no bore, and an empty pipe.
pub data Main { bore: Bore?, pipe: Pipe }

spec fn in_mains(mains: [Main]) -> Int { mains.sum(main => pipe.total(main.pipe.slugs)) }

spec fn are_full(mains: [Main]) -> Bool {
  mains.size == Street.all.size and every street: Street {
    main = mains[Int(street)]
    pipe.total(main.pipe.slugs)
      == if main.bore is some(bore) { streets.capacity(street, bore) } else { 0 }
  }
}

// `mains` has one entry for each street, in the order of `Street.all`.
pub type Network { pub readonly tower: Tower, mains: List<Main>, pub readonly meters: Meters }
  // Every gallon pumped is stored, used, flushed or leaked.
  claim @meters.pumped == @tower.gallons + in_mains(@mains) + gone(@meters)
  claim are_full(@mains)

pub fn Network.empty() -> Network {
  unlaid = Main { bore: none, pipe: Pipe.holding([]) }
  Network { tower: Tower.empty(), mains: List.filled(Street.all.size, unlaid), meters: Meters {} }
}

pub fn Network.bore(self, street: Street) -> Bore? { @mains[Int(street)].bore }

// The water in a street's main, from its far end back to its start.
pub fn Network.water(self, street: Street) -> [Slug] { @mains[Int(street)].pipe.slugs }

// The gallons in the tower and the mains.
pub fn Network.stored(self) -> Int {
  claim result == @meters.pumped - gone(@meters)

  @tower.gallons + @mains.sum(main => pipe.volume(main.pipe.slugs))
}

// Pumps until the tower holds `limit`, or the offered water runs out. Returns the gallons pumped.
pub fn Network.pump(edit self, offered: Int, limit: Int, now: Minute) -> Int {
  require offered >= 0, limit <= tower.capacity
  claim @tower.gallons == old @tower.gallons + result
  claim result == max(min(offered, limit - old @tower.gallons), 0)
  claim @meters == Meters { ..old @meters, pumped: @meters.pumped }
  claim @meters.pumped == old @meters.pumped + result
  claim @mains == old @mains

  added = @tower.fill(offered, limit, now)
  @meters.pumped += added
  added
}

// Whether each gallon that the tower lost is counted as flushed, once, while the rest has kept its
// age and no main's water has moved.
pub spec fn is_drained(was: Network, now: Network) -> Bool {
  now.meters == Meters { ..was.meters, flushed: now.meters.flushed }
    and now.meters.flushed - was.meters.flushed == was.tower.gallons - now.tower.gallons
    and now.tower.is_as_old_as(was.tower)
    and now.mains == was.mains
}

// Lets water out through the tower's own drain, so that it passes through no main.
pub fn Network.drain_tower(edit self, gallons: Int) {
  require 0 < gallons <= @tower.gallons
  claim @tower.gallons == old @tower.gallons - gallons and is_drained(old self, self)

  _ = @tower.release(gallons)
  @meters.record(:flush, gallons)
}

// Why a main can't be laid.
pub type Obstacle = no_feeder(Street) | too_little_water(Int)

pub spec fn Network.can_lay(self, street: Street, bore: Bore) -> Bool {
  streets.capacity(street, bore) <= @tower.gallons
    and if streets.feeder(street) is some(upstream) { @bore(upstream) is not none }
}

// Lays a main, and fills it from the tower. The water in any main that it replaces is flushed.
pub fn Network.lay(edit self, street: Street, bore: Bore) {
  claim if fails { identical(self, old self) }
  claim succeeds == (old self).can_lay(street, bore)
  claim if succeeds {
    every each: Street {
      @bore(each) == if each == street { bore } else { (old self).bore(each) }
    }
  }

  claim @meters == Meters { ..old @meters, flushed: @meters.flushed }
  claim if succeeds {
    @meters.flushed == old @meters.flushed + pipe.total((old self).water(street))
  }

  // The new main fills through those that lead to it, in order, and no other water moves.
  claim if succeeds {
    feeders = if streets.feeder(street) is some(upstream) { streets.mains_to(upstream) } else { [] }
    pipe.by_gallon(@water(street)) + queued(@mains, feeders)
      == queued(old @mains, feeders)
        + pipe.repeated((old @tower).pumped_at(), streets.capacity(street, bore))
  }

  claim every main: Street {
    streets.is_on_route(main, street) or @water(main) == (old self).water(main)
  }

  gallons = streets.capacity(street, bore)
  feeder = streets.feeder(street)
  if feeder is some(upstream) and @bore(upstream) is none { fail Obstacle.no_feeder(upstream) }
  if gallons > @tower.gallons { fail Obstacle.too_little_water(gallons) }

  route = if feeder is some(upstream) { upstream.route() } else { [] }
  water = carry(edit @mains, route, @tower.release(gallons))
  @meters.record(:flush, pipe.volume(@mains[Int(street)].pipe.slugs))
  @mains[Int(street)] = Main { bore, pipe: Pipe.holding(water) }
}

pub fn Network.supply(self) -> Supply {
  claim result.gallons == @tower.gallons and result.surface == @tower.surface()
  claim every street: Street { result.bores[Int(street)] == @bore(street) }
  claim never panics

  Supply {
    gallons: @tower.gallons,
    surface: @tower.surface(),
    bores: Street.all.map(street => @bore(street)),
  }
}

// A tap that got its water, and when the oldest of that water was pumped.
pub data Delivery { tap: Tap, pumped_at: Minute }

spec fn taps_of(deliveries: [Delivery]) -> [Tap] { deliveries.map(delivery => delivery.tap) }

spec fn drawn_for(use: Use, deliveries: [Delivery]) -> Int {
  deliveries.sum(delivery => if delivery.tap.use == use { delivery.tap.gallons } else { 0 })
}

proof fn no_flush_draws_nothing(deliveries: [Delivery]) {
  claim if pressure.flushes_in(taps_of(deliveries)).is_empty() {
    drawn_for(:flush, deliveries) == 0
  }
}

// Whether the network is as the latest draw left it, or as it began if there's been none.
spec fn is_as_last_drawn(began: Network, now: Network) -> Bool {
  if Network.draw called {
    last Network.draw(left) returned _ and identical(now, left)
  } else {
    identical(now, began)
  }
}

// Gives an hour's water to each tap that the pressure reaches. No tap gets water in any other way.
// A flush has to leave `reserve_gallons` in the tower.
pub fn Network.deliver(edit self, wanted: [Tap], reserve_gallons: Int = 0) -> List<Delivery> {
  claim pressure.can_all_run((old self).supply(), taps_of(result))
  claim if pressure.can_all_run((old self).supply().above(reserve_gallons), wanted) {
    taps_of(result) == wanted
  }

  claim every tap: Tap { taps_of(result).count_of(tap) <= wanted.count_of(tap) }
  claim pressure.leaves_none_needlessly_dry(
    (old self).supply(),
    pressure.without_flushes(wanted),
    taps_of(result),
  )
  claim pressure.leaves_none_needlessly_dry(
    (old self).supply().above(reserve_gallons),
    pressure.flushes_in(wanted),
    taps_of(result),
  )
  claim @tower.gallons == old @tower.gallons - result.sum(delivery => delivery.tap.gallons)

  // No flush leaves the tower below the reserve.
  claim @meters.flushed == old @meters.flushed or @tower.gallons >= reserve_gallons

  // The taps that get water are just those that `serve` chose, so a flush waits its turn here too.
  claim last Supply.serve(supply, asked, kept) returned chosen
    and supply == (old self).supply()
    and asked == wanted
    and kept == reserve_gallons
    and taps_of(result) == chosen

  // Each gallon goes on the meter for its use, and on no other.
  claim every use: Use {
    @meters.shows(use) == (old @meters).shows(use) + drawn_for(use, result)
  }

  claim @meters.pumped == old @meters.pumped

  // Water is drawn at the street of the tap that wants it.
  claim before Network.draw(_, street, gallons, use) {
    wanted.any(tap => tap.street == street and tap.gallons == gallons and tap.use == use)
  }

  // There's a draw for each delivery, which has the date of a draw of its size on its street.
  claim Network.draw.calls.size == result.size
  claim every delivery in result {
    any Network.draw(_, street, gallons) returned water {
      street == delivery.tap.street
        and gallons == delivery.tap.gallons
        and water.first()?.pumped_at == delivery.pumped_at
    }
  }

  // Nothing but those draws moves any water.
  claim before Network.draw(now) { is_as_last_drawn(old self, now) }
  claim is_as_last_drawn(old self, self)

  var deliveries = List<Delivery>()
  running = @supply().serve(wanted, reserve_gallons)
  for at, tap in running {
    // Without this, the proof takes a long search.
    invariant taps_of(deliveries) == running[..at]

    water = @draw(tap.street, tap.gallons, tap.use)
    deliveries.push(Delivery { tap, pumped_at: water[0].pumped_at })
  }

  proof no_flush_draws_nothing(deliveries)
  deliveries
}

// Takes water from the end of a street's main.
fn Network.draw(edit self, street: Street, gallons: Int, use: Use) -> List<Slug> {
  require 0 < gallons <= @tower.gallons
  claim pipe.total(result) == gallons and @tower.gallons == old @tower.gallons - gallons
  claim every each: Use {
    @meters.shows(each) == (old @meters).shows(each) + if each == use { gallons } else { 0 }
  }

  claim @meters.pumped == old @meters.pumped

  // The mains from the tower to the street act as one long pipe, and no other water moves.
  claim pipe.by_gallon(result) + queued(@mains, streets.mains_to(street))
    == queued(old @mains, streets.mains_to(street))
      + pipe.repeated((old @tower).pumped_at(), gallons)
  claim every main: Street {
    streets.is_on_route(main, street) or @water(main) == (old self).water(main)
  }

  water = carry(edit @mains, street.route(), @tower.release(gallons))
  @meters.record(use, gallons)
  water
}

// The gallons in a route's mains, from its far end back to the tower.
spec fn queued(mains: [Main], route: [Street]) -> [Int] {
  last = route.last() else return []
  main = mains.get(Int(last)) else return []
  pipe.by_gallon(main.pipe.slugs) + queued(mains, route[..route.size - 1])
}

proof fn queued_ignores_other_mains(a: [Main], b: [Main], route: [Street]) {
  require every street in route { a.get(Int(street)) == b.get(Int(street)) }
  claim queued(a, route) == queued(b, route)
}

// Pushes water through each main on a route in turn, and returns what comes out of the last.
fn carry(edit mains: List<Main>, route: [Street], slug: Slug) -> List<Slug> {
  proved require are_full(mains) and streets.has_no_repeats(route)
  claim pipe.total(result) == slug.gallons
  claim in_mains(mains) == in_mains(old mains)
  claim are_full(mains)
  claim pipe.by_gallon(result) + queued(mains, route)
    == queued(old mains, route) + pipe.by_gallon([slug])
  claim every main: Street {
    route.has(main) or mains[Int(main)] == (old mains)[Int(main)]
  }

  var water: List<Slug> = [slug]
  for at, street in route {
    invariant pipe.by_gallon(water) + queued(mains, route[..at])
      == queued(old mains, route[..at]) + pipe.by_gallon([slug])
    invariant are_full(mains)
    invariant every main: Street {
      route[..at].has(main) or mains[Int(main)] == (old mains)[Int(main)]
    }

    spec before = mains
    water = mains[Int(street)].pipe.pass(water)
    proof queued_ignores_other_mains(before, mains, route[..at])
  }

  water
}
