// Flushing, which runs a main's water into the gutter so that fresher water takes its place.
import ./network { Delivery }
import ./pressure { Tap }
import ./streets { Street }
import ./weather { Hour }

pub const price = 20 * 100

// A gentle flow that ends by 03:00, so that it seldom has to wait for pressure. That's time enough
// for the largest main.
const gallons_per_hour = 2000
const hours = 3

pub type Days = Int where it > 0
pub type Frequency = once | repeating(days: Days) | stop

// The first day that a street is flushed, and the days between flushes if they repeat.
pub data Booking { street: Street, day: Int, interval: Days? }

pub type Roster { pub readonly bookings: List<Booking> }

pub fn Roster.new() -> Roster { Roster { bookings: [] } }

pub spec fn Roster.flushes_on(self, street: Street, day: Int) -> Bool {
  any booking in @bookings {
    booking.street == street and match booking.interval {
      some(days) => (day - booking.day) % days == 0
      none => day == booking.day
    }
  }
}

// What an order does to each night from `today` on. Other streets keep their nights.
pub spec fn is_booked(
  was: Roster,
  now: Roster,
  street: Street,
  frequency: Frequency,
  today: Int,
) -> Bool {
  every each: Street {
    every day: Int {
      day < today
        or now.flushes_on(each, day) == match frequency {
          _ if each != street => was.flushes_on(each, day)
          :once => day == today or was.flushes_on(each, day)
          :repeating(days) => (day - today) % days == 0
          :stop => false
        }
    }
  }
}

// The first flush is on `today`. A single flush is extra to a standing order, and the other kinds
// replace all of the street's orders.
pub fn Roster.book(edit self, street: Street, frequency: Frequency, today: Int) {
  claim is_booked(old self, self, street, frequency, today)

  if frequency is not :once { @bookings.retain(booking => booking.street != street) }
  match frequency {
    :once if @due(today).has(street) => {}
    :once => @bookings.push(Booking { street, day: today, interval: none })
    :repeating(days) => @bookings.push(Booking { street, day: today, interval: days })
    :stop => {}
  }
}

pub fn Roster.due(self, today: Int) -> List<Street> {
  claim every street: Street { result.has(street) == @flushes_on(street, today) }

  @bookings.filter(booking => booking.is_due(today)).map(booking => booking.street)
}

pub fn Booking.is_due(self, today: Int) -> Bool {
  if @interval is some(days) { (today - @day) % days == 0 } else { today == @day }
}

// One night's flush of one main.
pub data Flush {
  street: Street,
  wanted: Int,
  drawn: Int = 0,
  was_held: Bool = false,  // Whether, in some hour, only the reserve stopped it.
}

pub fn Flush.has_run(self) -> Bool { @drawn > 0 }

// Until 03:00, a flush asks for the rest of its main's water, at most 2,000 gallons an hour.
pub spec fn Flush.request(self, hour: Hour) -> Tap? {
  if hour >= 3 or @drawn >= @wanted { return none }
  gallons = min(@wanted - @drawn, 2000)
  Tap { use: :flush, street: @street, number: 0, height: 100 * @street.foot, gallons }
}

pub fn Flush.tap(self, hour: Hour) -> Tap? {
  claim result == @request(hour)

  gallons = min(@wanted - @drawn, gallons_per_hour)
  if hour >= hours or gallons <= 0 { return none }
  Tap { use: :flush, street: @street, number: 0, height: @street.foot * pressure.foot, gallons }
}

pub fn taps(flushes: [Flush], hour: Hour) -> List<Tap> {
  claim result == flushes.filter_map(flush => flush.request(hour))

  flushes.filter_map(flush => flush.tap(hour))
}

pub spec fn flushed_from(street: Street, deliveries: [Delivery]) -> Int {
  deliveries.sum(each => if each.tap.use is :flush and each.tap.street == street {
    each.tap.gallons
  } else {
    0
  })
}

// Records an hour. `held` has the flushes that only the reserve stopped.
pub fn Flush.note(edit self, deliveries: [Delivery], held: [Tap]) {
  claim @drawn == old @drawn + flushed_from(@street, deliveries)

  if held.any(tap => tap.street == @street) { @was_held = true }
  for delivery in deliveries {
    tap = delivery.tap
    if tap.use is :flush and tap.street == @street { @drawn += tap.gallons }
  }
}

expect Street.all.all(street => streets.capacity(street, :eight) <= hours * gallons_per_hour)

test "a flush is done once, or at its interval until it's stopped" {
  var roster = Roster.new()
  roster.book(:pond, :once, 4)
  roster.book(:ferry, :repeating(2), 4)
  expect roster.due(4) == [:pond, :ferry]
  expect roster.due(5) == []
  expect roster.due(6) == [:ferry]

  roster.book(:ferry, :stop, 7)
  expect roster.due(8) == []
}

test "a single flush leaves a standing order alone, and no main is flushed twice in a night" {
  var roster = Roster.new()
  roster.book(:ferry, :repeating(2), 4)
  for today in [4, 5, 5] { roster.book(:ferry, :once, today) }
  expect [4, 5, 6, 7].map(today => roster.due(today).size) == [1, 1, 1, 0]
}

test "a flush that's short of water gives up at 03:00" {
  hour = each(0..24)
  expect (Flush { street: :pond, wanted: 2643, drawn: 2642 }.tap(hour) is none) == (hour >= 3)
}
