// The tank on the tower. Its water is well mixed, so it all has one age.
import ./pipe { Minute, Slug }

pub const capacity = 200_000

// In hundredths of a foot.
const floor_height = 16_000
const depth = 3000

const ms_per_minute = 60_000

// `pumped_at_ms` is the average time at which the water was pumped. Each mix rounds it down, so
// it's kept finely enough that a whole term's mixes don't add up to a minute.
pub type Tower { pub readonly gallons: Int, pumped_at_ms: Int }
  claim 0 <= @gallons <= capacity

pub fn Tower.empty() -> Tower { Tower { gallons: 0, pumped_at_ms: 0 } }

pub fn Tower.pumped_at(self) -> Minute {
  claim 0 <= @pumped_at_ms - 60_000 * result < 60_000

  @pumped_at_ms.floor_div(ms_per_minute)
}

pub spec fn Tower.is_as_old_as(self, other: Tower) -> Bool { @pumped_at_ms == other.pumped_at_ms }

// The height of the water's surface, in hundredths of a foot.
pub fn Tower.surface(self) -> Int {
  // It rises evenly from 160 feet when empty to 190 when full, and is never rounded up.
  claim 160 * 100 <= result <= 190 * 100
  claim 0 <= 30 * 100 * @gallons - (result - 160 * 100) * 200_000 < 200_000

  floor_height + depth * @gallons / capacity
}

// Mixes in as much of the offered water as fits below `limit`, and returns how much that was.
pub fn Tower.fill(edit self, offered: Int, limit: Int, now: Minute) -> Int {
  require offered >= 0, limit <= capacity
  claim @gallons == old @gallons + result
  claim result == max(min(offered, limit - old @gallons), 0)

  // The mix is no older than the older water, and no fresher than the fresher.
  claim min(old @pumped_at_ms, 60_000 * now)
    <= @pumped_at_ms
    <= max(old @pumped_at_ms, 60_000 * now)

  // Mixing makes the water no fresher on average, and less than a millisecond older.
  claim if result > 0 {
    exact = old @pumped_at_ms * old @gallons + 60_000 * now * result
    @pumped_at_ms * @gallons <= exact < (@pumped_at_ms + 1) * @gallons
  } else {
    @pumped_at_ms == old @pumped_at_ms
  }

  added = min(offered, limit - @gallons)
  if added <= 0 { return 0 }
  total_ms = @pumped_at_ms * @gallons + now * ms_per_minute * added
  @pumped_at_ms = total_ms.floor_div(@gallons + added)
  @gallons += added
  added
}

pub fn Tower.release(edit self, gallons: Int) -> Slug {
  require 0 < gallons <= @gallons
  claim result.gallons == gallons and @gallons == old @gallons - gallons
  claim result.pumped_at == (old self).pumped_at() and @pumped_at_ms == old @pumped_at_ms

  @gallons -= gallons
  Slug { gallons, pumped_at: @pumped_at() }
}

test "fresh water lowers the average age, and stops at the limit" {
  var tower = Tower.empty()
  expect tower.fill(3000, capacity, 100) == 3000
  expect tower.fill(5000, 4000, 500) == 1000
  expect tower.fill(5000, 2000, 900) == 0
  expect tower.release(10) == Slug { gallons: 10, pumped_at: 200 }
}

type Limit = Int where 20_000 <= it <= capacity
type Draw = Int where 1 <= it <= 8000

test "the age stays the true average through a whole term" (limit: Limit, draws: [Draw; 24]) {
  var tower = Tower.empty(), exact = 0.0
  for hour in 0..42 * 24 {
    held = F64(tower.gallons)
    added = F64(tower.fill(8000, limit, hour * 60))
    exact = (exact * held + F64(hour * 60) * added) / (held + added)

    // Water is dated by the minute.
    water = tower.release(draws[hour % 24])
    expect -0.001 < exact - F64(water.pumped_at) < 1.02
  }
}
