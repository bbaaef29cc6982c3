// The pump, and the schedule that the player sets for it.
import ./network { Network }
import ./tower
import ./weather { Hour, Weather }

pub const gallons_per_hour = 8000

pub type Percent = Int where 0 <= it <= 100

// A float switch stops the pump when the tower is `fill_to` percent full.
pub data Schedule { hours: [Bool; 24], fill_to: Percent }

// From the start of one hour to the start of another, which may be past midnight.
pub data Span { from: Hour, to: Int } where 0 <= to <= 24 and from != to

pub spec fn Span.covers(self, hour: Int) -> Bool {
  if @from < @to { @from <= hour < @to } else { hour >= @from or hour < @to }
}

pub fn hours_in(spans: [Span]) -> [Bool; 24] {
  claim every hour in 0..24 { result[hour] == spans.any(span => span.covers(hour)) }

  var hours = [false; 24]
  for span in spans {
    spec before = hours
    end = if span.to > span.from { span.to } else { span.to + 24 }
    for hour in span.from..end {
      invariant every each in 0..24 {
        hours[each] == (before[each] or span.from <= each < hour or each + 24 < hour)
      }

      hours[hour % 24] = true
    }
  }

  hours
}

// The fewest spans that cover these hours.
pub fn spans_of(hours: [Bool; 24]) -> List<Span> {
  if hours.all(is_on => is_on) { return [Span { from: 0, to: 24 }] }

  var spans = List<Span>()
  for from in 0..24 {
    if not hours[from] or hours[(from + 23) % 24] { continue }
    var end = from + 1
    while hours[end % 24] { end += 1 }
    spans.push(Span { from, to: if end > 24 { end - 24 } else { end } })
  }

  spans
}

// The gallons that an hour should add to a tower that holds `level`. The figures are the rules'
// own, and aren't taken from the code.
pub spec fn Schedule.lift(self, sky: Weather, hour: Hour, level: Int) -> Int {
  is_cut = sky is :stormy and hour < 10
  if @hours[hour] and not is_cut { max(min(8000, 2000 * @fill_to - level), 0) } else { 0 }
}

// Pumps for one hour if the schedule says to. Returns the cost in cents, which is only for the time
// that the pump ran.
pub fn Schedule.run(self, edit network: Network, sky: Weather, day: Int, hour: Hour) -> Int {
  // The pump runs only in the chosen hours, and never past the float switch.
  claim if not @hours[hour] { identical(network, old network) and result == 0 }
  claim network.tower.gallons <= max(old network.tower.gallons, tower.capacity * @fill_to / 100)

  // In those hours it does run, if it has power.
  claim if @hours[hour] and sky.has_power(hour) {
    network.tower.gallons
      >= min(old network.tower.gallons + gallons_per_hour, tower.capacity * @fill_to / 100)
  }

  claim network.meters.pumped
    == old network.meters.pumped + @lift(sky, hour, old network.tower.gallons)

  // Power is paid for only while it runs.
  claim result == @lift(sky, hour, old network.tower.gallons) * sky.price(weather.band(hour)) / 80

  if not @hours[hour] or not sky.has_power(hour) { return 0 }
  pumped = network.pump(gallons_per_hour, tower.capacity * @fill_to / 100, minute(day, hour))
  pumped * sky.price(weather.band(hour)) * 100 / gallons_per_hour
}

// What a day's pumping comes to if the float switch never stops it.
pub fn Schedule.most_gallons(self, sky: Weather) -> Int {
  var hours = 0
  for hour in 0..24 {
    if @hours[hour] and sky.has_power(hour) { hours += 1 }
  }

  hours * gallons_per_hour
}

pub fn minute(day: Int, hour: Hour) -> Int { ((day - 1) * 24 + hour) * 60 }
