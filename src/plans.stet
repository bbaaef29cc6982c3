// Plans for the weather, whose settings stand in for the usual ones on the days that they apply.
import ./pump { Percent, Settings, Span }
import ./weather { Weather }

// A new value for one of the three settings.
pub type Setting = pump(List<Span>) | fill(Percent) | reserve(Percent)

pub table Timing | title: Str {
  when           | "When"
  before         | "Before"
}

// What a plan is for, such as `before stormy`.
pub data Occasion { timing: Timing, sky: Weather }

// The settings that a plan has. `pump off` and `reserve off` are settings too, and aren't none.
pub data Plan { hours: [Bool; 24]? = none, fill_to: Percent? = none, reserve: Percent? = none }

fn Plan.set(edit self, setting: Setting) {
  match setting {
    :pump(spans) => @hours = pump.hours_in(spans)
    :fill(percent) => @fill_to = percent
    :reserve(percent) => @reserve = percent
  }
}

// Each setting comes from the plan if it has one, and otherwise from `base`.
fn Plan.applied_to(self, base: Settings) -> Settings {
  Settings {
    hours: @hours else base.hours,
    fill_to: @fill_to else base.fill_to,
    reserve: @reserve else base.reserve,
  }
}

// Whether one setting is now as it was asked for, and the other two are as they were.
pub spec fn is_applied(was: Settings, now: Settings, setting: Setting) -> Bool {
  match setting {
    :pump(spans) => now == Settings { ..was, hours: now.hours }
      and every hour in 0..24 { now.hours[hour] == spans.any(span => span.covers(hour)) }
    :fill(percent) => now == Settings { ..was, fill_to: percent }
    :reserve(percent) => now == Settings { ..was, reserve: percent }
  }
}

pub fn Setting.applied_to(self, base: Settings) -> Settings {
  var change = Plan {}
  change.set(self)
  change.applied_to(base)
}

pub type Plans { by_occasion: Map<Occasion, Plan> }

pub fn Plans.new() -> Plans { Plans { by_occasion: Map() } }

pub fn Plans.get(self, occasion: Occasion) -> Plan? { @by_occasion.get(occasion) }

pub fn Plans.has_any_for(self, sky: Weather) -> Bool {
  Timing.all.any(timing => @by_occasion.has(Occasion { timing, sky }))
}

spec fn are_others_kept(was: Plans, now: Plans, occasion: Occasion) -> Bool {
  every other: Occasion { other == occasion or now.get(other) == was.get(other) }
}

// Whether one setting has gone into one plan, and all else is as it was.
pub spec fn is_set(was: Plans, now: Plans, occasion: Occasion, setting: Setting) -> Bool {
  earlier = was.get(occasion) else Plan {}
  are_others_kept(was, now, occasion) and now.get(occasion) is some(plan) and match setting {
    :pump(spans) => plan == Plan { ..earlier, hours: plan.hours }
      and plan.hours is some(hours)
      and every hour in 0..24 { hours[hour] == spans.any(span => span.covers(hour)) }
    :fill(percent) => plan == Plan { ..earlier, fill_to: percent }
    :reserve(percent) => plan == Plan { ..earlier, reserve: percent }
  }
}

pub spec fn is_removed(was: Plans, now: Plans, occasion: Occasion) -> Bool {
  are_others_kept(was, now, occasion) and now.get(occasion) is none
}

// Starts the occasion's plan if there's none.
pub fn Plans.set(edit self, occasion: Occasion, setting: Setting) {
  claim is_set(old self, self, occasion, setting)

  @by_occasion.get_or_insert(occasion, Plan {}).set(setting)
}

// Returns false if there's no such plan.
pub fn Plans.remove(edit self, occasion: Occasion) -> Bool {
  claim result == ((old self).get(occasion) is not none)
  claim is_removed(old self, self, occasion)
  claim result or identical(self, old self)

  @by_occasion.swap_remove(occasion) is not none
}

// The occasions of the plans that apply on a day, with the one that takes precedence first.
pub fn Plans.applying(self, today: Weather, tomorrow: Weather) -> List<Occasion> {
  var occasions = List<Occasion>()
  if tomorrow != today { occasions.push(Occasion { timing: :before, sky: tomorrow }) }
  occasions.push(Occasion { timing: :when, sky: today })
  occasions.filter(occasion => @by_occasion.has(occasion))
}

// The rule for a day's settings, in the words of README.md.
pub spec fn Plans.call_for(self, usual: Settings, today: Weather, tomorrow: Weather) -> Settings {
  on_eve = if tomorrow == today { none } else { @get(Occasion { timing: :before, sky: tomorrow }) }
  on_day = @get(Occasion { timing: :when, sky: today })
  Settings {
    hours: on_eve?.hours else on_day?.hours else usual.hours,
    fill_to: on_eve?.fill_to else on_day?.fill_to else usual.fill_to,
    reserve: on_eve?.reserve else on_day?.reserve else usual.reserve,
  }
}

// A day's settings, each from the first plan that applies and sets it, or else from the usual.
pub fn Plans.settings_for_day(
  self,
  usual: Settings,
  today: Weather,
  tomorrow: Weather,
) -> Settings {
  claim result == @call_for(usual, today, tomorrow)

  // A plan for other weather never touches a day.
  claim if every timing: Timing {
    @get(Occasion { timing, sky: today }) is none
      and @get(Occasion { timing, sky: tomorrow }) is none
  } {
    result == usual
  }

  chosen = @applying(today, tomorrow).filter_map(occasion => @get(occasion))
  var settings = usual
  for at, plan in reverse chosen {
    // No more than two plans apply.
    invariant settings == (chosen.get(at) else Plan {}).applied_to(
      (chosen.get(at + 1) else Plan {}).applied_to(usual)
    )

    settings = plan.applied_to(settings)
  }

  settings
}
