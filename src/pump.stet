// The pump, and the settings that the player gives it. Here and elsewhere, a `level` or a `reserve`
// is a percent of the tower, while `in_tower` and `reserve_gallons` are gallons.
import ./network { Network }
import ./tower
import ./weather { Hour, Weather }

pub const gallons_per_hour = 8000

pub type Percent = Int where 0 <= it <= 100

// A float switch stops the pump when the tower is `fill_to` percent full. Below `reserve` percent,
// the pump runs whatever the hour.
pub data Settings { hours: [Bool; 24], fill_to: Percent, reserve: Percent = 0 }

// From the start of one hour to the start of another, which may be past midnight.
pub data Span { from: Hour, to: Int } where 0 <= to <= 24 and from != to

pub spec fn Span.covers(self, hour: Int) -> Bool {
  if @from < @to { @from <= hour < @to } else { hour >= @from or hour < @to }
}

pub fn hours_in(spans: [Span]) -> [Bool; 24] {
  claim every hour in 0..24 { result[hour] == spans.any(span => span.covers(hour)) }

  var hours = [false; 24]
  for span in spans {
    spec before = hours
    end = if span.to > span.from { span.to } else { span.to + 24 }
    for hour in span.from..end {
      invariant every each in 0..24 {
        hours[each] == (before[each] or span.from <= each < hour or each + 24 < hour)
      }

      hours[hour % 24] = true
    }
  }

  hours
}

// The fewest spans that cover these hours.
pub fn spans_of(hours: [Bool; 24]) -> List<Span> {
  if hours.all(is_on => is_on) { return [Span { from: 0, to: 24 }] }

  var spans = List<Span>()
  for from in 0..24 {
    if not hours[from] or hours[(from + 23) % 24] { continue }
    var end = from + 1
    while hours[end % 24] { end += 1 }
    spans.push(Span { from, to: if end > 24 { end - 24 } else { end } })
  }

  spans
}

// The gallons that my hours and fill level ask an hour to add to a tower that holds `in_tower`. The
// figures here are the rules' own, and aren't taken from the code.
pub spec fn Settings.asks_for(self, sky: Weather, hour: Hour, in_tower: Int) -> Int {
  is_cut = sky is :stormy and hour < 10
  if @hours[hour] and not is_cut { max(min(8000, 2000 * @fill_to - in_tower), 0) } else { 0 }
}

// The gallons that the hour should add, which are more if the reserve calls for more.
pub spec fn Settings.lift(self, sky: Weather, hour: Hour, in_tower: Int) -> Int {
  is_cut = sky is :stormy and hour < 10
  if is_cut {
    0
  } else {
    max(@asks_for(sky, hour, in_tower), min(8000, 2000 * @reserve - in_tower))
  }
}

pub spec fn cost_of(gallons: Int, sky: Weather, hour: Hour) -> Int {
  gallons * sky.price(weather.band(hour)) / 80
}

// What the reserve added to the pumping that my hours and fill level asked for, and to its cost.
pub data TopUp { gallons: Int = 0, cents: Int = 0 }

// An hour's power. `cents` is for all of it, including the top-up.
pub data Bill { cents: Int = 0, top_up: TopUp = TopUp {} }

// Pumps for one hour if the settings say to. The bill is only for the time that the pump ran.
pub fn Settings.run(self, edit network: Network, sky: Weather, day: Int, hour: Hour) -> Bill {
  // The rule is that the tower and the meter gain just what `lift` gives.
  claim network.tower.gallons
    == old network.tower.gallons + @lift(sky, hour, old network.tower.gallons)
  claim network.meters.pumped
    == old network.meters.pumped + @lift(sky, hour, old network.tower.gallons)

  // Power is paid for only while it runs.
  claim result.cents == cost_of(@lift(sky, hour, old network.tower.gallons), sky, hour)

  // The reserve answers for just what's beyond my hours and fill level.
  claim result.top_up.gallons
    == @lift(sky, hour, old network.tower.gallons) - @asks_for(sky, hour, old network.tower.gallons)
  claim result.top_up.cents
    == result.cents - cost_of(@asks_for(sky, hour, old network.tower.gallons), sky, hour)

  // Outside my hours, with the reserve in hand, nothing changes at all, not even the water's age.
  claim if not @hours[hour] and old network.tower.gallons >= 2000 * @reserve {
    identical(network, old network) and result.cents == 0
  }

  // The rest follow from those, and stay as checks on `lift`, `asks_for` and `cost_of`. The pump
  // never goes past the level that called for it, and the reserve is never blamed for more than I
  // paid, or for anything when it's off.
  claim network.tower.gallons <= max(old network.tower.gallons, 2000 * @reserve)
    or (@hours[hour] and network.tower.gallons <= 2000 * @fill_to)
  claim 0 <= result.top_up.cents <= result.cents and 0 <= result.top_up.gallons <= 8000
  claim if @reserve == 0 { result.top_up == TopUp {} }

  in_tower = network.tower.gallons
  asked = Settings { ..self, reserve: 0 }.gallons_pumped(sky, hour, in_tower)
  pumped = network.pump(@gallons_pumped(sky, hour, in_tower), tower.capacity, minute(day, hour))
  cents = charge(pumped, sky, hour)
  Bill { cents, top_up: TopUp { gallons: pumped - asked, cents: cents - charge(asked, sky, hour) } }
}

// What an hour's pumping adds to a tower that holds `in_tower`.
pub fn Settings.gallons_pumped(self, sky: Weather, hour: Hour, in_tower: Int) -> Int {
  claim result == @lift(sky, hour, in_tower)

  if not sky.has_power(hour) { return 0 }
  aim = if @hours[hour] { max(@fill_to, @reserve) } else { @reserve }
  (gallons_at(aim) - in_tower).clamp(0, gallons_per_hour)
}

pub fn gallons_at(level: Percent) -> Int { tower.capacity * level / 100 }

fn charge(gallons: Int, sky: Weather, hour: Hour) -> Int {
  gallons * sky.price(weather.band(hour)) * 100 / gallons_per_hour
}

// What the chosen hours' pumping comes to if the float switch never stops it.
pub fn Settings.most_gallons(self, sky: Weather) -> Int {
  var hours = 0
  for hour in 0..24 {
    if @hours[hour] and sky.has_power(hour) { hours += 1 }
  }

  hours * gallons_per_hour
}

pub fn minute(day: Int, hour: Hour) -> Int { ((day - 1) * 24 + hour) * 60 }
