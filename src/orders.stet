// The work that the player can order. The crew starts at once, at midnight.
import ./flushing { Frequency }
import ./game { Game }
import ./leaks { Leaks }
import ./network { Obstacle }
import ./pump { Percent }
import ./streets { Bore, Street }

// Why an order wasn't carried out.
pub type Refusal =
  | too_costly(cents: Int)
  | already_laid
  | no_main
  | no_spare_water
  | only_reserve_left(Percent)
  | too_dry_to_listen
  | obstacle(Obstacle)

// A visit may be had on credit. Otherwise a leak could run up a debt that kept it from being
// mended.
pub const listen_price = 40 * 100
pub const repair_price = 200 * 100

// What the tower has to hold for a leak to be heard.
const gallons_to_listen = 2000

pub fn main_price(street: Street, bore: Bore) -> Int { street.feet * bore.cents_per_foot }

pub spec fn can_lay(state: Game, street: Street, bore: Bore) -> Bool {
  state.network.bore(street) != bore
    and street.feet * bore.cents_per_foot <= state.cents
    and state.network.can_lay(street, bore)
}

pub spec fn has_main(state: Game, street: Street) -> Bool { state.network.bore(street) is not none }

pub spec fn can_listen(state: Game, street: Street) -> Bool {
  has_main(state, street) and state.network.tower.gallons >= 2000
}

spec fn is_mended(was: Leaks, now: Leaks, street: Street) -> Bool {
  every each: Street {
    now.rate(each) == if each == street { 0 } else { was.rate(each) }
  }
}

pub spec fn is_laid(was: Game, now: Game, street: Street, bore: Bore) -> Bool {
  identical(now, Game { ..was, cents: now.cents, leaks: now.leaks, network: now.network })
    and now.cents == was.cents - street.feet * bore.cents_per_foot
    and is_mended(was.leaks, now.leaks, street)
    and every each: Street {
      now.network.bore(each) == if each == street { bore } else { was.network.bore(each) }
    }
}

pub spec fn is_repaired(was: Game, now: Game, street: Street) -> Bool {
  identical(now, Game { ..was, cents: now.cents, leaks: now.leaks })
    and now.cents == was.cents - 20_000
    and is_mended(was.leaks, now.leaks, street)
}

// The gallons of the coming day's reserve, which a plan may have set.
spec fn reserved(state: Game) -> Int {
  2000 * state.plans.call_for(state.usual_settings, state.sky(), state.next_sky()).reserve
}

pub spec fn can_flush_tower(state: Game, level: Percent) -> Bool {
  state.network.tower.gallons > max(2000 * level, reserved(state))
}

pub spec fn is_tower_flushed(was: Game, now: Game, level: Percent) -> Bool {
  identical(now, Game { ..was, cents: now.cents, network: now.network })
    and now.cents == was.cents - 2000
    and now.network.tower.gallons == max(2000 * level, reserved(was))
    and network.is_drained(was.network, now.network)
}

// Lays a street's first main, or replaces the one that it has.
pub fn lay(edit state: Game, street: Street, bore: Bore) {
  claim succeeds == can_lay(old state, street, bore)
  claim if fails { identical(state, old state) }
  claim if succeeds { is_laid(old state, state, street, bore) and state.cents >= 0 }

  if state.network.bore(street) == bore { fail Refusal.already_laid }
  price = main_price(street, bore)
  if price > state.cents { fail Refusal.too_costly(price) }
  state.network.lay(street, bore) catch obstacle { fail Refusal.obstacle(obstacle) }
  state.leaks.mend(street)
  state.cents -= price
}

// A main's flush is paid for with the bills of the day that it's done.
pub fn flush(edit state: Game, street: Street, frequency: Frequency) {
  claim succeeds == has_main(old state, street)
  claim if fails { identical(state, old state) }

  check_main(state, street)
  state.flushes.book(street, frequency, state.day)
}

// The gallons that left the tower, and the day's reserve if that kept more from leaving.
pub data TowerFlush { gallons: Int, stopped_at_reserve: Percent? }

// Lets the tower down to `level`. Like any flush, it stops at the day's reserve.
pub fn flush_tower(edit state: Game, level: Percent) -> TowerFlush {
  claim succeeds == can_flush_tower(old state, level)
  claim if fails { identical(state, old state) }
  claim if succeeds { is_tower_flushed(old state, state, level) }

  // The crew reports just the gallons that left the tower, and I never pay for none.
  claim if succeeds {
    result.gallons == old state.network.tower.gallons - state.network.tower.gallons
      and result.gallons > 0
  }

  // This follows from `is_tower_flushed`, and stays as a check on it and on `reserved`: the tower
  // is never left below the reserve that the day will run by.
  claim fails or state.network.tower.gallons >= 2000 * state.todays_settings().reserve

  reserve = state.todays_settings().reserve
  if state.network.tower.gallons <= pump.gallons_at(level) { fail Refusal.no_spare_water }
  spare = state.network.tower.gallons - pump.gallons_at(max(level, reserve))
  if spare <= 0 { fail Refusal.only_reserve_left(reserve) }
  state.network.drain_tower(spare)
  state.cents -= flushing.price
  TowerFlush { gallons: spare, stopped_at_reserve: if reserve > level { reserve } else { none } }
}

// Returns the gallons an hour that leak from this main and those beyond it.
pub fn listen(edit state: Game, street: Street) -> Int {
  claim succeeds == can_listen(old state, street)
  claim if fails { identical(state, old state) }
  claim if succeeds { state.cents == old state.cents - listen_price }
  claim if succeeds {
    result == Street.all.sum(each => if streets.is_on_route(street, each) {
      state.leaks.rate(each)
    } else {
      0
    })
  }

  check_main(state, street)
  if state.network.tower.gallons < gallons_to_listen { fail Refusal.too_dry_to_listen }
  state.cents -= listen_price
  state.leaks.beyond(street)
}

// Returns the gallons an hour that this main was losing. Digging costs the same if that's none.
pub fn repair(edit state: Game, street: Street) -> Int {
  claim succeeds == has_main(old state, street)
  claim if fails { identical(state, old state) }
  claim if succeeds { is_repaired(old state, state, street) }

  check_main(state, street)
  state.cents -= repair_price
  rate = state.leaks.rate(street)
  state.leaks.mend(street)
  rate
}

fn check_main(state: Game, street: Street) {
  if state.network.bore(street) is none { fail Refusal.no_main }
}
