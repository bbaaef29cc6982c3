import ./fixtures { set_tower }

test "a main is paid for by the foot" {
  var state = Game.new(1)
  lay(edit state, :depot, :six)
  expect state.network.bore(:depot) == :six
  expect state.cents == Game.new(1).cents - 1100 * 120
}

test "a main is refused if it's there already, has no feeder or costs too much" {
  var state = Game.new(1)
  expect lay(edit state, :hill, :three) fails :already_laid
  expect lay(edit state, :union, :four) fails :obstacle(:no_feeder(:depot))
  state.cents = 1100 * 120 - 1
  expect lay(edit state, :depot, :six) fails :too_costly(132_000)
}

test "a street with no main can't be flushed" {
  var state = Game.new(1)
  expect flush(edit state, :vista, :once) fails :no_main
}

test "a leak is found by listening, and mended by a repair or a new main" {
  var state = Game.new(1)
  state.leaks.spring(:hill, 300)
  state.leaks.spring(:pond, 200)
  expect listen(edit state, :church) == 300
  expect repair(edit state, :church) == 0
  expect repair(edit state, :hill) == 300
  lay(edit state, :pond, :three)
  expect listen(edit state, :broad) == 0
  expect state.cents == Game.new(1).cents - (2 * 40 + 2 * 200 + 990) * 100
}

test "a leak can be mended while in debt" {
  var state = Game { ..Game.new(1), cents: -100 }
  state.leaks.spring(:hill, 300)
  expect listen(edit state, :hill) == 300
  expect repair(edit state, :hill) == 300
  expect state.cents == -100 - 240 * 100
}

test "the tower is let down to a level for $20, even on credit, and only once" {
  var state = Game { ..Game.new(1), cents: 0 }
  expect flush_tower(edit state, 52).gallons == 1666
  expect flush_tower(edit state, 52) fails :no_spare_water
  expect state.network.tower.gallons == 104_000 and state.cents == -2000
}

test "a single gallon is enough to let out" {
  var state = Game.new(1)
  set_tower(edit state, 106_001)
  expect flush_tower(edit state, 53).gallons == 1
}

test "the tower is let down to the higher of the level and the reserve" {
  (reserve, left) = each((0, 80_000), (39, 80_000), (40, 80_000), (41, 82_000))
  var state = Game.new(1)
  state.usual_settings.reserve = reserve
  expect flush_tower(edit state, 40).gallons == 105_666 - left
  expect state.network.tower.gallons == left
}

type Dregs = Int where 0 <= it <= 4000
type LeakRate = Int where 200 <= it <= 1400

test "a leak that's heard has water to leak, and 2,000 gallons is enough to hear it" (
  dregs: Dregs,
  rate: LeakRate,
) {
  for in_tower in [dregs, 1999, 2000] {
    var state = Game.new(1)
    set_tower(edit state, in_tower)
    state.leaks.spring(:hill, rate)
    heard = listen(edit state, :broad) catch _ { 0 }
    expect heard <= state.network.deliver(state.leaks.taps()).sum(each => each.tap.gallons)
    expect (heard == rate) == (in_tower >= 2000)
  }
}
