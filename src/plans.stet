// Plans for the weather, whose settings stand in for the usual ones on the days that they apply.
import ./pump { Percent, Schedule, Span }
import ./weather { Weather }

// One of a schedule's three settings.
pub type Setting = pump(List<Span>) | fill(Percent) | reserve(Percent)

pub table Timing | title: Str {
  when           | "When"
  before         | "Before"
}

// What a plan is for, such as `before stormy`.
pub data Occasion { timing: Timing, sky: Weather }

// The settings that a plan has. `pump off` and `reserve off` are settings too, and aren't none.
pub data Plan { hours: [Bool; 24]? = none, fill_to: Percent? = none, reserve: Percent? = none }

fn Plan.set(edit self, setting: Setting) {
  match setting {
    :pump(spans) => @hours = pump.hours_in(spans)
    :fill(percent) => @fill_to = percent
    :reserve(percent) => @reserve = percent
  }
}

pub fn set_usual(edit usual: Schedule, setting: Setting) {
  match setting {
    :pump(spans) => usual.hours = pump.hours_in(spans)
    :fill(percent) => usual.fill_to = percent
    :reserve(percent) => usual.reserve = percent
  }
}

pub type Plans { by_occasion: Map<Occasion, Plan> }

pub fn Plans.new() -> Plans { Plans { by_occasion: Map() } }

pub fn Plans.get(self, occasion: Occasion) -> Plan? { @by_occasion.get(occasion) }

pub fn Plans.has_any_for(self, sky: Weather) -> Bool {
  Timing.all.any(timing => @by_occasion.has(Occasion { timing, sky }))
}

// Starts the occasion's plan if there's none.
pub fn Plans.set(edit self, occasion: Occasion, setting: Setting) {
  @by_occasion.get_or_insert(occasion, Plan {}).set(setting)
}

// Returns false if there's no such plan.
pub fn Plans.remove(edit self, occasion: Occasion) -> Bool {
  @by_occasion.swap_remove(occasion) is not none
}

// The occasions of the plans that apply on a day, with the one that takes precedence first.
pub fn Plans.applying(self, today: Weather, tomorrow: Weather) -> List<Occasion> {
  var occasions = List<Occasion>()
  if tomorrow != today { occasions.push(Occasion { timing: :before, sky: tomorrow }) }
  occasions.push(Occasion { timing: :when, sky: today })
  occasions.filter(occasion => @by_occasion.has(occasion))
}

// A day's settings, each from the first plan that applies and sets it, or else from the usual.
pub fn Plans.schedule(self, usual: Schedule, today: Weather, tomorrow: Weather) -> Schedule {
  chosen = @applying(today, tomorrow).filter_map(occasion => @get(occasion))
  Schedule {
    hours: chosen.filter_map(plan => plan.hours).first() else usual.hours,
    fill_to: chosen.filter_map(plan => plan.fill_to).first() else usual.fill_to,
    reserve: chosen.filter_map(plan => plan.reserve).first() else usual.reserve,
  }
}
