import random
import ./fixtures { set_tower }

fn aged(gallons: Int, whole_days: Int) -> Slug {
  Slug { gallons, pumped_at: -whole_days * day.minutes_per_day }
}

expect age_strip([aged(10, 12), aged(20, 5), aged(30, 1)], 0) == "1111115555++"
expect age_strip([], 0) == ""

expect stretches([aged(1000, 5), aged(20, 5), aged(30, 1)], 0)
  == ["1,020 gal, 5.0 days old", "   30 gal, 1.0 days old"]

test "the map draws each street under its feeder" {
  expect Street.all.map(street => branch(street) + street.title).join("\n") == """
    `-Broad
      |-Market
      | |-Tannery
      | | `-Ferry
      | `-Depot
      |   `-Union
      |-Church
      | |-Hill
      | | `-Vista
      | `-Orchard
      `-School
        `-Pond
    """
}

test "a street can be looked at, with a main or without" {
  expect look(Game.new(1), :pond) == [
    "--- Pond: 1,800 ft long, fed by School ---",
    "Homes     4 of 6 lots built, from 25 to 35 ft up",
    "Main      6 in, holding 2,643 gal",
    "Next out  2,643 gal, 1.0 days old",
    "To lay    3 in   $990, holds   660 gal",
    "          4 in $1,350, holds 1,175 gal",
    "          6 in $2,160, holds 2,643 gal",
    "          8 in $3,240, holds 4,700 gal",
  ]
  expect look(Game.new(1), :vista).has("Main      none")
}

test "the map gives the top house's height, and its pressure at shower time" {
  // The water stands at 175.8 feet, the house at 98.1, and showers lose 9.8 in the mains.
  expect map(Game.new(1)).has("  | |-Hill     26/45   98 ft  3 in  111111111111  29 psi      0")
}

type Dregs = Int where 0 <= it <= 2500

// Leaves this much in the tower, and tries a shower in each street's top house.
fn expect_map_matches_showers(take state: Game, in_tower: Int) {
  set_tower(edit state, in_tower)
  rows = map(state)
  showers = state.town.taps(state.sky(), 7)
  for street in state.piped_streets() {
    top = showers.last_where(tap => tap.street == street) else panic("a founded street has homes")
    is_served = state.network.supply().serve([top]) == [top]
    expect rows[Int(street) + 1].contains(" 0 psi") == not is_served
  }
}

test "the map shows no pressure just when a house couldn't shower" (seed: u32, in_tower: Dregs) {
  state = Game { ..Game.new(seed), day: 8 }
  shower = town.gallons_per_home(state.sky(), 7)
  for gallons in [in_tower, shower - 1, shower] { expect_map_matches_showers(state, gallons) }
}

test "the map gives each hydrant its own number of hoses" {
  // Tannery's has 109.6 feet to spare, and five hoses lose 107.3 even before the showers.
  expect map(Game.new(1))[1..13].map(row => row.last_bytes(1)).join(" ")
    == "6 6 4 4 0 0 1 0 0 0 6 6"
}

test "the legend says when the hoses are counted, and what can lower them" {
  legend = map(Game.new(1))[13..].join(" ")
  expect legend.contains("Hoses is what the hydrant can feed at shower time")
  expect legend.contains("leaks or a falling tower can lower it")
}

type NewHomes = Int where 0 <= it <= 220
type TowerGallons = Int where 0 <= it <= 200_000
type Hoses = Int where 1 <= it <= 6

fn expect_hoses_as_mapped(take state: Game, in_tower: Int) {
  set_tower(edit state, in_tower)
  supply = state.network.supply()
  showers = state.town.taps(state.sky(), 7).filter(tap => state.piped_streets().has(tap.street))
  rows = map(state)
  for street in Street.all {
    shown = rows[Int(street) + 1].last_bytes(1).to_int() else panic("a row ends with its hoses")
    hose = Tap { use: :fire, street, number: 0, height: 100 * street.foot, gallons: 3000 }
    wanted = showers + List.filled(shown, hose)
    if shown > 0 {
      expect supply.serve(wanted).count(tap => tap == hose) == shown
    }

    has_room_for_another = wanted.sum(tap => tap.gallons) + 3000 <= in_tower
      and supply.grades(wanted + [hose])[Int(street)] is some(grade)
      and grade - hose.height >= 20 * 231
    expect shown == 6 or (shown < 6 and not has_room_for_another)
  }
}

test "a fire at shower time gets every hose on the map, which leaves none out" (
  seed: u32,
  bores: [Bore?; 12],
  built: NewHomes,
  in_tower: TowerGallons,
  hoses: Hoses,
) {
  set_time_limit(120s)
  var state = Game { ..Game.new(seed), day: 9 }, rng = random.new(seed)
  for week in 1..=4 { _ = state.town.open_street(7 * week) }
  for street in Street.all {
    is_fed = street is not :union or state.network.bore(:depot) is not none
    if is_fed and bores[Int(street)] is some(bore) { state.network.lay(street, bore) }
  }

  _ = state.town.grow(built, state.piped_streets(), edit rng)
  homes = state.piped_streets().sum(street => state.town.homes_on(street))
  just_enough = homes * town.gallons_per_home(state.sky(), 7) + 3000 * hoses
  for gallons in [in_tower, just_enough - 1, just_enough] { expect_hoses_as_mapped(state, gallons) }
}
