// How one hour's water was shared out. The day's report reads from this what each tap got, and why
// any went without.
import ./network { Delivery, Use }
import ./pressure { Supply, Tap }
import ./streets { Street }

pub type Flow {
  supply: Supply,  // What there was to draw on, after the hour's pumping.
  pub readonly deliveries: List<Delivery>,
  running: List<Tap>,  // The taps of those deliveries.
  grades: List<Int?>,  // How high the water would rise on each street while they ran.
}

pub fn Flow.new(take supply: Supply, take deliveries: List<Delivery>) -> Flow {
  running = deliveries.map(delivery => delivery.tap)
  grades = supply.grades(running)
  Flow { supply, deliveries, running, grades }
}

pub fn Flow.gallons_for(self, use: Use) -> Int {
  @running.sum(tap => if tap.use == use { tap.gallons } else { 0 })
}

pub fn Flow.to_homes_on(self, street: Street) -> List<Delivery> {
  @deliveries.filter(each => each.tap.use is :home and each.tap.street == street)
}

// The pressure at a tap while it's open, even if it went dry. It's none if no main reaches the tap.
pub fn Flow.pressure_at(self, tap: Tap) -> Int? {
  index = Int(tap.street)
  grade = if @running.has(tap) { @grades[index] } else { @supply.grades(@running + [tap])[index] }
  (try grade) - tap.height
}

// Of the `flushes` that asked for water, those that only the reserve stopped.
pub fn Flow.held_for_reserve(self, flushes: [Tap]) -> List<Tap> {
  @supply.held_for_reserve(flushes, @running)
}

// Why a tap got no water.
pub type Cause = no_main | empty_tower | low_pressure

// Explains a home or a hose that wanted this many gallons on this street, and got none. Flushes
// have their turn after it, so the tower is judged by what it held before they drew.
pub fn Flow.cause_of_dry(self, street: Street, gallons: Int) -> Cause {
  if @supply.bores[Int(street)] is none { return :no_main }
  left = @supply.gallons - @running.sum(tap => if tap.use is :flush { 0 } else { tap.gallons })
  if left < gallons { :empty_tower } else { :low_pressure }
}
