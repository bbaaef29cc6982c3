// Plans for the weather, whose settings stand in for the usual ones on the days that they apply.
import ./pump { Percent, Schedule, Span }
import ./weather { Weather }

// One of a schedule's three settings.
pub type Setting = pump(List<Span>) | fill(Percent) | reserve(Percent)

pub table Timing | title: Str {
  when           | "When"
  before         | "Before"
}

// What a plan is for, such as `before stormy`.
pub data Occasion { timing: Timing, sky: Weather }

// The settings that a plan has. `pump off` and `reserve off` are settings too, and aren't none.
pub data Plan { hours: [Bool; 24]? = none, fill_to: Percent? = none, reserve: Percent? = none }

fn Plan.set(edit self, setting: Setting) {
  match setting {
    :pump(spans) => @hours = pump.hours_in(spans)
    :fill(percent) => @fill_to = percent
    :reserve(percent) => @reserve = percent
  }
}

pub fn set_usual(edit usual: Schedule, setting: Setting) {
  match setting {
    :pump(spans) => usual.hours = pump.hours_in(spans)
    :fill(percent) => usual.fill_to = percent
    :reserve(percent) => usual.reserve = percent
  }
}

pub type Plans { by_occasion: Map<Occasion, Plan> }

pub fn Plans.new() -> Plans { Plans { by_occasion: Map() } }

pub fn Plans.get(self, occasion: Occasion) -> Plan? { @by_occasion.get(occasion) }

// Starts the occasion's plan if there's none.
pub fn Plans.set(edit self, occasion: Occasion, setting: Setting) {
  @by_occasion.get_or_insert(occasion, Plan {}).set(setting)
}
