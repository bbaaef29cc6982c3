// Leaks, which start unseen and grow until they're repaired.
import random { Rng }
import ./pressure { Tap }
import ./streets { Street }

// In gallons an hour. A leak that reaches `visible` comes up through the road, and stops growing.
const visible = 1000

// `rates` has the gallons an hour that each street's main loses.
pub type Leaks { rates: List<Int> }
  claim @rates.size == Street.all.size

pub fn Leaks.none_yet() -> Leaks { Leaks { rates: List.filled(Street.all.size, 0) } }

pub fn Leaks.rate(self, street: Street) -> Int { @rates[Int(street)] }

pub fn Leaks.spring(edit self, street: Street, rate: Int) { @rates[Int(street)] += rate }

pub fn Leaks.mend(edit self, street: Street) { @rates[Int(street)] = 0 }

// What's lost from a street's main and all the mains beyond it.
pub fn Leaks.beyond(self, main: Street) -> Int {
  Street.all.filter(street => main.carries(street)).sum(street => @rate(street))
}

pub fn Leaks.surfaced(self) -> List<Street> {
  Street.all.filter(street => @rate(street) >= visible)
}

pub fn Leaks.taps(self) -> List<Tap> {
  claim every tap in result {
    tap.use is :leak and tap.height == 100 * tap.street.foot and tap.gallons == @rate(tap.street)
  }

  Street.all.filter(street => @rate(street) > 0).map(street => Tap {
    use: :leak,
    street,
    number: 0,
    height: street.foot * pressure.foot,
    gallons: @rate(street),
  })
}

// Each leak grows by a tenth a day, and a new one starts about every fifth day.
pub fn Leaks.pass_day(edit self, piped: [Street], edit rng: Rng) {
  for edit rate in @rates {
    if rate < visible { rate += rate / 10 }
  }

  if rng.below(5) == 0 and rng.choice(piped) is some(street) {
    @spring(street, rng.between(200, 400))
  }
}

test "a leak is heard on every main between it and the tower, and on no other" {
  var leaks = Leaks.none_yet()
  leaks.spring(:hill, 300)
  leaks.spring(:orchard, 50)
  expect Street.all.map(street => leaks.beyond(street))
    == [350, 0, 0, 0, 0, 0, 350, 300, 0, 50, 0, 0]
}

test "a leak that's left alone comes to the surface" {
  var leaks = Leaks.none_yet(), rng = random.new(1)
  leaks.spring(:hill, 400)
  for _ in 0..9 { leaks.pass_day([], edit rng) }
  expect leaks.surfaced() == []
  leaks.pass_day([], edit rng)
  expect leaks.surfaced() == [:hill]
}

test "about one day in five starts a leak, and only where there's a main" {
  var rng = random.new(1), started = 0
  for _ in 0..5000 {
    var leaks = Leaks.none_yet()
    leaks.pass_day([:hill, :pond], edit rng)
    expect leaks.taps().all(tap => tap.street is :hill | :pond)
    started += leaks.taps().size
  }

  expect 910 < started < 1090
}
