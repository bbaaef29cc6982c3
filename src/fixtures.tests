// Sets a game up for a test, in ways that no order can.
import ./game { Game }

// Pumps fresh water in, or opens the tower's own drain, until the tower holds just this much. It
// costs nothing and moves no main's water, but the meters count it as pumped or flushed.
pub fn set_tower(edit state: Game, gallons: Int) {
  _ = state.network.pump(gallons, gallons, state.now())
  extra = state.network.tower.gallons - gallons
  if extra > 0 { state.network.drain_tower(extra) }
  expect state.network.tower.gallons == gallons
}
