// The state of a game, as it stands at midnight between two days.
import random { Rng }
import ./flushing { Roster }
import ./leaks { Leaks }
import ./network { Meters, Network }
import ./pipe { Minute }
import ./plans { Plans }
import ./pump { Percent, Settings, Span }
import ./streets { Street }
import ./tower
import ./town { Town }
import ./weather { Weather }

pub data Game {
  seed: Int,
  day: Int,  // The day that's about to begin, from 1.
  cents: Int,
  trust: Percent,
  network: Network,
  town: Town,
  usual_settings: Settings,  // A plan may stand in for these, so a day runs by `todays_settings`.
  plans: Plans,
  flushes: Roster,
  leaks: Leaks,
  last_reading: Reading,
}

// What the meters and gauges showed at one time.
pub type Reading { pub readonly meters: Meters, pub readonly stored: Int }
  // Every reading balances, so the difference between any two does.
  claim @meters.pumped == @stored + network.gone(@meters)

pub fn take_reading(network: Network) -> Reading {
  claim result.meters == network.meters

  Reading { meters: network.meters, stored: network.stored() }
}

// The things that are left to chance.
pub type Chance = founding | growth | leaks | fire

// Each matter has its own dice on each day, so that what the player does about one doesn't change
// their luck in another. The weather uses the negative streams.
pub fn dice(seed: Int, day: Int, matter: Chance) -> Rng {
  random.stream(seed, day * Chance.all.size + Int(matter))
}

pub fn Game.new(seed: Int) -> Game uses nothing {
  var network = Network.empty(), rng = dice(seed, 0, :founding)
  _ = network.pump(tower.capacity * 6 / 10, tower.capacity, pump.minute(0, 0))
  for (street, _, bore) in town.founded {
    network.lay(street, bore) catch _ { panic("the first mains are listed from the tower down") }
  }

  Game {
    seed,
    day: 1,
    cents: 4000 * 100,
    trust: 50,
    last_reading: take_reading(network),
    network,
    town: Town.new(edit rng),
    usual_settings: Settings { hours: pump.hours_in([Span { from: 7, to: 12 }]), fill_to: 100 },
    plans: Plans.new(),
    flushes: Roster.new(),
    leaks: Leaks.none_yet(),
  }
}

pub fn Game.sky(self) -> Weather { weather.on_day(@seed, @day) }

pub fn Game.next_sky(self) -> Weather { weather.on_day(@seed, @day + 1) }

// The settings for the day that's about to begin.
pub fn Game.todays_settings(self) -> Settings {
  @plans.settings_for_day(@usual_settings, @sky(), @next_sky())
}

pub fn Game.now(self) -> Minute { pump.minute(@day, 0) }

pub fn Game.piped_streets(self) -> List<Street> {
  Street.all.filter(street => @network.bore(street) is not none)
}
