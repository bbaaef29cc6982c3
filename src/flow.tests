import ./fixtures { set_tower }
import ./game { Game }

// An hour in a new town, in which just these taps run and leave this many gallons in the tower.
pub fn flow_of(taps: [Tap], left: Int) -> Flow {
  var state = Game.new(1)
  set_tower(edit state, taps.sum(tap => tap.gallons) + left)
  supply = state.network.supply()
  deliveries = state.network.deliver(taps)
  expect state.network.tower.gallons == left
  Flow.new(supply, deliveries)
}

test "the tower is blamed by what it held before the hour's flushes" {
  (flushed, cause) = each((19, Cause.empty_tower), (20, Cause.low_pressure))
  flush = Tap { use: :flush, street: :broad, number: 0, height: 5000, gallons: flushed }
  other = Tap { ..flush, use: each(Use.home, Use.fire, Use.leak), gallons: 500 }
  flow = flow_of([other, flush], left: 10)
  expect flow.cause_of_dry(:market, 30) == cause
  expect flow.cause_of_dry(:vista, 30) == :no_main
}
