// How the town judges its waterworks, day by day and at the end of the term.
import ./day { Report }
import ./fire { Outcome }
import ./game { Game }
import ./pump { Percent }

pub const term_days = 42

// A reason that trust rose or fell.
pub data Mark { reason: Text, points: Int }

// `cents` is the balance after the day's bills.
pub fn marks(report: Report, cents: Int) -> List<Mark> {
  dry_homes = report.service.sum(service => service.dry.size)
  dry_hours = report.service.sum(service => service.dry_hours)
  stale_homes = report.service.sum(service => service.stale.size)
  leaks = report.surfaced_leaks.size
  all: List<Mark> = [
    Mark {
      reason: "no complaints",
      points: if dry_hours + stale_homes + leaks == 0 { 1 } else { 0 },
    },
    Mark { reason: "dry taps", points: -min(dry_homes.ceil_div(8) + dry_hours / 40, 15) },
    Mark { reason: "stale water", points: -min(stale_homes.ceil_div(10), 8) },
    Mark { reason: "leaks", points: -leaks },
    Mark { reason: "fire", points: report.fire.map(fire => for_fire(fire.outcome())) else 0 },
    Mark { reason: "debt", points: if cents < 0 { -3 } else { 0 } },
  ]
  all.filter(mark => mark.points != 0)
}

table for_fire(outcome: Outcome) -> Int {
  :saved   => 5
  :damaged => -4
  :lost    => -12
}

// Trust stops at 0 and 100.
pub fn trust_after(trust: Percent, given: [Mark]) -> Percent {
  (trust + given.sum(mark => mark.points)).clamp(0, 100)
}

pub fn is_over(state: Game) -> Bool { state.trust == 0 or state.day > term_days }

pub fn score(state: Game) -> Int { (state.town.size() * state.trust + state.cents / 100) / 10 }

pub table verdict(trust: Int) -> Str {
  0       => "The council has lost all faith in you, and asks for the valve key back."
  1..=39  => "You lasted the term. Bottled water has never sold so well."
  40..=69 => "The council thanks you, and advertises the job anyway."
  70..=89 => "The council votes you a second term and a new hat."
  else    => "The town paints your name on the tower, in letters six feet high."
}
