// The state of a game, and the orders that the player gives. Orders are given at midnight.
import ./network { Meters, Network }
import ./pipe { Minute }
import ./pump { Schedule, Span }
import ./tower
import ./town { Town }
import ./weather { Weather }

pub data Game {
  seed: Int,
  day: Int,  // The day that's about to begin, from 1.
  cents: Int,
  network: Network,
  town: Town,
  schedule: Schedule,
  last_reading: Reading,
}

// What the meters and gauges showed at one time.
pub data Reading { meters: Meters, stored: Int }

pub fn take_reading(network: Network) -> Reading {
  Reading { meters: network.meters, stored: network.stored() }
}

pub fn Game.new(seed: Int) -> Game {
  var network = Network.empty()
  _ = network.pump(tower.capacity * 6 / 10, tower.capacity, pump.minute(0, 0))
  for (street, _, bore) in town.founded {
    network.lay(street, bore) catch _ { panic("the first mains are listed from the tower down") }
  }

  Game {
    seed,
    day: 1,
    cents: 4000 * 100,
    last_reading: take_reading(network),
    network,
    town: Town.new(),
    schedule: Schedule { hours: pump.hours_in([Span { from: 7, to: 12 }]), fill_to: 100 },
  }
}

pub fn Game.sky(self) -> Weather { weather.on_day(@seed, @day) }

pub fn Game.now(self) -> Minute { pump.minute(@day, 0) }
