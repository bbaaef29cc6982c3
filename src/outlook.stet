// Looks ahead through the coming day, with only the pump and the homes that have a main. It leaves
// out fires, leaks, flushes and pressure.
import ./game { Game }
import ./pump { Settings }
import ./streets { Street }
import ./town
import ./weather { Hour, Weather }

spec fn homes_with_a_main(state: Game) -> Int {
  Street.all
    .filter(street => state.network.bore(street) is not none)
    .sum(street => state.town.homes_on(street))
}

// What the tower holds after the day's first `hours`, if those homes get all that they want. It's
// negative if the last of those hours was short.
spec fn left_after(state: Game, hours: Int) -> Int {
  if not (0 < hours <= 24) { return state.network.tower.gallons }
  hour = hours - 1
  before = left_after(state, hour)
  settings = state.plans.call_for(state.usual_settings, state.sky(), state.next_sky())
  before
    + settings.lift(state.sky(), hour, before)
    - homes_with_a_main(state) * town.gallons_per_home(state.sky(), hour)
}

// The first hour in which the tower wouldn't have all that the homes want.
pub fn empty_hour(state: Game) -> Hour? {
  claim every hours in 0..=(result else 24) { left_after(state, hours) >= 0 }
  claim if result is some(hour) { left_after(state, hour + 1) < 0 }

  sky = state.sky()
  settings = state.todays_settings()
  homes = state.piped_streets().sum(street => state.town.homes_on(street))
  var in_tower = state.network.tower.gallons
  for hour in 0..24 {
    invariant in_tower == left_after(state, hour)
    invariant every hours in 0..=hour { left_after(state, hours) >= 0 }

    in_tower += settings.gallons_pumped(sky, hour, in_tower)
      - homes * town.gallons_per_home(sky, hour)
    if in_tower < 0 { return hour }
  }

  none
}
