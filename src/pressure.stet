// Decides which taps get water. Heights and pressures are both in hundredths of a foot, since a
// pressure is how high the water would rise in an open pipe.
import ./network { Use }
import ./streets { Bore, Street }

pub const foot = 100
pub const psi = 231

// What a house or a hydrant needs.
pub const service_pressure = 20 * psi

// Something that wants water for an hour: a house, a hose, a leak or a flush. `number` tells apart
// the houses on one street.
pub data Tap { use: Use, street: Street, number: Int, height: Int, gallons: Int } where gallons > 0

// A leak runs under any pressure at all.
fn Tap.needs(self) -> Int {
  if @use is :leak { 0 } else { service_pressure }
}

// What the taps draw on. `surface` is the height of the water in the tower, and `bores` has an
// entry for each street.
pub data Supply { gallons: Int, surface: Int, bores: List<Bore?> }
  where bores.size == Street.all.size

// The pressure lost along a main, by the Darcy-Weisbach equation with a friction factor of 0.04.
spec fn friction(street: Street, bore: Bore, hourly_flow: Int) -> Int {
  d = bore.inches
  (street.feet * hourly_flow * hourly_flow).ceil_div(29_000 * d * d * d * d * d)
}

spec fn flow_in(main: Street, running: [Tap]) -> Int {
  running.sum(tap => if streets.is_on_route(main, tap.street) { tap.gallons } else { 0 })
}

// All that's lost between the tower and the end of a street, or none if a main is missing.
spec fn pipe_losses(supply: Supply, street: Street, running: [Tap]) -> Int? {
  decreases Int(street)

  bore = try supply.bores[Int(street)]
  before = if streets.feeder(street) is some(upstream) {
    try pipe_losses(supply, upstream, running)
  } else {
    0
  }

  before + friction(street, bore, flow_in(street, running))
}

// Whether the pressure left after height and pipe losses is enough for a tap.
pub spec fn is_reached(supply: Supply, tap: Tap, running: [Tap]) -> Bool {
  pipe_losses(supply, tap.street, running) is some(lost)
    and supply.surface - tap.height - lost >= if tap.use is :leak { 0 } else { 20 * 231 }
}

pub spec fn can_all_run(supply: Supply, taps: [Tap]) -> Bool {
  taps.sum(tap => tap.gallons) <= supply.gallons
    and every tap in taps { is_reached(supply, tap, taps) }
}

// The tower has an hour's water for both lists, and `taps` have their pressure while both run. The
// others count in full, even if they'd be short of pressure themselves.
pub spec fn has_room_beside(supply: Supply, taps: [Tap], others: [Tap]) -> Bool {
  (others + taps).sum(tap => tap.gallons) <= supply.gallons
    and every tap in taps { is_reached(supply, tap, others + taps) }
}

// Every tap that's left out would fail, or make another fail, if it were opened too.
pub spec fn leaves_none_needlessly_dry(supply: Supply, wanted: [Tap], running: [Tap]) -> Bool {
  every tap in wanted { running.has(tap) or not can_all_run(supply, running + [tap]) }
}

pub spec fn flushes_in(taps: [Tap]) -> [Tap] { taps.filter(tap => tap.use is :flush) }

pub spec fn without_flushes(taps: [Tap]) -> [Tap] { taps.filter(tap => tap.use is not :flush) }

// What's running once each waiting tap has had its turn, and has opened if there was room for it.
spec fn after_turns(supply: Supply, served: [Tap], waiting: [Tap]) -> [Tap] {
  tap = waiting.last() else return served
  earlier = after_turns(supply, served, waiting[..waiting.size - 1])
  if can_all_run(supply, earlier + [tap]) { earlier + [tap] } else { earlier }
}

proof fn friction_grows(street: Street, bore: Bore, less: Int, more: Int) {
  require 0 <= less <= more
  claim friction(street, bore, less) <= friction(street, bore, more)

  prove less * less <= more * more
}

spec fn draws_no_more(fewer: [Tap], taps: [Tap]) -> Bool {
  fewer.sum(tap => tap.gallons) <= taps.sum(tap => tap.gallons)
    and every main: Street { flow_in(main, fewer) <= flow_in(main, taps) }
}

proof fn losses_grow(supply: Supply, street: Street, fewer: [Tap], taps: [Tap]) {
  require draws_no_more(fewer, taps)
  decreases Int(street)
  claim if pipe_losses(supply, street, taps) is some(more) {
    pipe_losses(supply, street, fewer) is some(less) and less <= more
  }

  if streets.feeder(street) is some(upstream) { losses_grow(supply, upstream, fewer, taps) }
  if supply.bores[Int(street)] is some(bore) {
    friction_grows(street, bore, flow_in(street, fewer), flow_in(street, taps))
  }
}

proof fn fewer_can_run(supply: Supply, fewer: [Tap], taps: [Tap]) {
  require draws_no_more(fewer, taps), every tap in fewer { taps.has(tap) }
  claim if can_all_run(supply, taps) { can_all_run(supply, fewer) }

  if can_all_run(supply, taps) {
    prove every tap in fewer { is_reached(supply, tap, fewer) } by {
      losses_grow(supply, tap.street, fewer, taps)
    }
  }
}

// A tap that can't be opened still can't after another has been, so one try at each is enough.
proof fn opening_never_helps(supply: Supply, running: [Tap], opened: Tap, tap: Tap) {
  claim if can_all_run(supply, running + [opened] + [tap]) { can_all_run(supply, running + [tap]) }

  fewer_can_run(supply, running + [tap], running + [opened] + [tap])
}

// For each street, the height that water would rise to at the end of its main while these taps run.
// It's none for a street that no main reaches.
pub fn Supply.grades(self, running: [Tap]) -> List<Int?> {
  claim result.size == Street.all.size
  claim every street: Street { is_grade(self, street, running, result[Int(street)]) }

  // A feeder is listed before the streets that it feeds.
  var grades = List<Int?>()
  for index, street in Street.all {
    invariant grades.size == index
    invariant every done: Street {
      if Int(done) < index { is_grade(self, done, running, grades[Int(done)]) }
    }

    start = if streets.feeder(street) is some(upstream) { grades[Int(upstream)] } else { @surface }
    if start is some(grade) and @bores[index] is some(bore) {
      flow = running.sum(tap => if street.carries(tap.street) { tap.gallons } else { 0 })
      grades.push(grade - loss(street, bore, flow))
    } else {
      grades.push(none)
    }
  }

  grades
}

spec fn is_grade(supply: Supply, street: Street, running: [Tap], grade: Int?) -> Bool {
  match pipe_losses(supply, street, running) {
    some(lost) => grade is some(height) and height == supply.surface - lost
    none => grade is none
  }
}

fn loss(street: Street, bore: Bore, flow: Int) -> Int {
  claim result == friction(street, bore, flow)

  (street.feet * flow * flow).ceil_div(29_000 * bore.inches.pow(5))
}

// The pressure that a tap has beyond what it needs, or none if no main reaches it.
fn Tap.margin(self, grades: [Int?]) -> Int? { (try grades[Int(@street)]) - @height - @needs() }

fn Supply.can_run(self, taps: [Tap]) -> Bool {
  claim result == can_all_run(self, taps)

  @can_feed(taps, running: taps)
}

pub fn Supply.can_run_beside(self, taps: [Tap], others: [Tap]) -> Bool {
  claim result == has_room_beside(self, taps, others)

  @can_feed(taps, running: others + taps)
}

// Whether there's water for all that's running, and pressure for those of them that are in `taps`.
fn Supply.can_feed(self, taps: [Tap], running: [Tap]) -> Bool {
  if running.sum(tap => tap.gallons) > @gallons { return false }
  grades = @grades(running)
  taps.all(tap => tap.margin(grades) is some(margin) and margin >= 0)
}

// What the flushes may draw on: the same pressure, but only the gallons above the reserve.
pub fn Supply.above(self, reserve_gallons: Int) -> Supply {
  Supply { ..self, gallons: @gallons - reserve_gallons }
}

// Taps can run above the reserve just when they can run, and would leave at least the reserve.
pub proof fn above_keeps_the_reserve(supply: Supply, reserve_gallons: Int, taps: [Tap]) {
  require supply.gallons >= 0, reserve_gallons >= 0
  claim can_all_run(supply.above(reserve_gallons), taps)
    == (can_all_run(supply, taps)
      and supply.gallons - taps.sum(tap => tap.gallons) >= reserve_gallons)
}

// Returns the taps that get water. Each gets all that it wants for the hour, or nothing. A flush
// has to leave `reserve_gallons` in the tower.
pub fn Supply.serve(self, wanted: [Tap], reserve_gallons: Int = 0) -> List<Tap> {
  require @gallons >= 0, reserve_gallons >= 0

  // The tower has the water, and every tap has the pressure while all the others run too.
  claim can_all_run(self, result)
  claim if can_all_run(@above(reserve_gallons), wanted) { result == wanted }
  claim every tap in result { wanted.has(tap) }
  claim every tap: Tap { result.count_of(tap) <= wanted.count_of(tap) }
  claim leaves_none_needlessly_dry(self, without_flushes(wanted), result)

  // No flush leaves the tower below the reserve, and none waits needlessly.
  claim flushes_in(result).is_empty()
    or @gallons - result.sum(tap => tap.gallons) >= reserve_gallons
  claim leaves_none_needlessly_dry(@above(reserve_gallons), flushes_in(wanted), result)

  // When there isn't room for all, the flushes take turns after the rest, in the order they asked.
  claim can_all_run(@above(reserve_gallons), wanted)
    or result == after_turns(@above(reserve_gallons), without_flushes(result), flushes_in(wanted))

  spare = @above(reserve_gallons)
  proof above_keeps_the_reserve(self, reserve_gallons, wanted)
  if spare.can_run(wanted) { return wanted }

  // A flush can wait, so it gets only what the other taps and the reserve leave.
  running = @serve_by_pressure(wanted.filter(tap => tap.use is not :flush))
  prove every tap in running { tap.use is not :flush }
  served = spare.open_in_turn(running, wanted.filter(tap => tap.use is :flush))
  prove every tap: Tap { served.count_of(tap) <= wanted.count_of(tap) }
  prove every tap in without_flushes(wanted) {
    if can_all_run(self, served + [tap]) { can_all_run(self, running + [tap]) }
  } by {
    fewer_can_run(self, running + [tap], served + [tap])
  }

  served
}

// The homes, hoses and leaks that get water are just those that would with no flush and no reserve.
pub proof fn flushes_rob_nobody(supply: Supply, wanted: List<Tap>, reserve_gallons: Int) {
  require supply.gallons >= 0, reserve_gallons >= 0
  claim without_flushes(supply.serve(wanted, reserve_gallons))
    == supply.serve(without_flushes(wanted))

  above_keeps_the_reserve(supply, reserve_gallons, wanted)
  fewer_can_run(supply, without_flushes(wanted), wanted)
}

// Of the `flushes` that asked, those that only the reserve stopped. They aren't among the taps that
// were `served`, though each had the water and the pressure at its turn.
pub fn Supply.held_for_reserve(self, flushes: [Tap], served: [Tap]) -> List<Tap> {
  var held = List<Tap>()
  for at, flush in flushes {
    if served.has(flush) { continue }
    earlier = served.filter(tap => tap.use is not :flush or flushes[..at].has(tap))
    if @can_run(earlier + [flush]) { held.push(flush) }
  }

  held
}

fn Supply.serve_by_pressure(self, wanted: [Tap]) -> List<Tap> {
  claim can_all_run(self, result)
  claim if can_all_run(self, wanted) { result == wanted }
  claim every tap: Tap { result.count_of(tap) <= wanted.count_of(tap) }
  claim leaves_none_needlessly_dry(self, wanted, result)

  // The weakest tap fails first, which leaves more pressure for the rest.
  var running = copy wanted, closed = List<Tap>()
  while not @can_run(running) {
    invariant is_permutation(running + closed, wanted)

    grades = @grades(running)
    weakest = running.find_min_by(tap => tap.margin(grades) else Int.min_value())
      else panic("an empty list of taps can always run")
    closed.push(running.remove(weakest))
  }

  // Closing a hose can free enough for houses that closed before it.
  @open_in_turn(running, closed.reversed())
}

// Adds each waiting tap that can run without cutting off any that's running by then.
fn Supply.open_in_turn(self, served: [Tap], waiting: [Tap]) -> List<Tap> {
  claim result == after_turns(self, served, waiting)
  claim result == served or can_all_run(self, result)
  claim draws_no_more(served, result)
  claim every tap in served { result.has(tap) }
  claim every tap: Tap {
    result.count_of(tap) <= served.count_of(tap) + waiting.count_of(tap)
  }

  claim leaves_none_needlessly_dry(self, waiting, result)
  claim every tap: Tap {
    if can_all_run(self, result + [tap]) { can_all_run(self, served + [tap]) }
  }

  claim if every tap in waiting { tap.use is :flush } {
    without_flushes(result) == without_flushes(served)
  }

  var running = copy served
  for at, tap in waiting {
    invariant leaves_none_needlessly_dry(self, waiting[..at], running)
    invariant every each: Tap {
      running.count_of(each) <= served.count_of(each) + waiting[..at].count_of(each)
    }

    prove every each: Tap {
      if can_all_run(self, running + [tap] + [each]) { can_all_run(self, running + [each]) }
    } by {
      opening_never_helps(self, running, tap, each)
    }

    running.push(tap)
    if not @can_run(running) { _ = running.pop() }
  }

  running
}
