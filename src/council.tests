import ./view

fn first_report() -> Report {
  var state = Game.new(1)
  day.run(edit state)
}

test "a quiet day earns trust, and debt costs it" {
  quiet = Mark { reason: "no complaints", points: 1 }
  expect marks(first_report(), 0) == [quiet]
  expect marks(first_report(), -1) == [quiet, Mark { reason: "debt", points: -3 }]
}

test "a balance reads as a debt just when the town counts it as one" (drawn: i32) {
  report = first_report()
  for cents in [Int(drawn), Int(drawn) % 100] {
    is_marked = marks(report, cents).any(mark => mark.reason == "debt")
    shown = view.dollars(cents).replace("$", "").replace(",", "").to_float()
      else panic("a balance is a number")
    expect (shown < 0.0) == is_marked
    expect (shown * 100.0 - F64(cents)).abs() < 100.0
  }
}

test "each kind of trouble costs trust, and one bad day can't cost it all" {
  var report = first_report()
  report.service[0].dry_hours = 5000
  report.service[1].stale = Set.of([1, 2, 3])
  report.surfaced_leaks = [:pond, :hill]
  report.fire = fire.Fire { blaze: :house, street: :hill, start: 0 }
  expect marks(report, 0).map(mark => mark.points) == [-15, -1, -2, -12]
}

expect trust_after(99, [Mark { reason: "", points: 2 }]) == 100
expect trust_after(3, [Mark { reason: "", points: -12 }]) == 0

// The town has 179 homes.
fn score_with(trust: Percent, cents: Int) -> Int { score(Game { ..Game.new(1), trust, cents }) }

test score_with {
  100, 0      => 1790
  0, 100_099  => 100
  50, 400_000 => 1295
  55, 400_499 => 1384
  55, 400_500 => 1385
  50, -500    => 894
  0, -100_900 => -100
  10, -50     => 179
}

fn points_for(dry_homes: Int, dry_hours: Int, stale_homes: Int) -> List<Int> {
  var report = first_report()
  report.service[1].dry = Set.of(List.filled_by(dry_homes, number => number))
  report.service[1].dry_hours = dry_hours
  report.service[2].stale = Set.of(List.filled_by(stale_homes, number => number))
  marks(report, 0).map(mark => mark.points)
}

test points_for {
  1, 1, 0        => [-1]
  8, 39, 0       => [-1]
  9, 39, 0       => [-2]
  8, 40, 0       => [-2]
  0, 0, 10       => [-1]
  0, 0, 11       => [-2]
  200, 4800, 200 => [-15, -8]
}

expect Outcome.all.map(outcome => for_fire(outcome)) == [5, -4, -12]
expect trust_after(50, [Mark { reason: "", points: 5 }, Mark { reason: "", points: -3 }]) == 52

test "the game ends after day 42, or with the last of the town's trust" {
  state = Game { ..Game.new(1), day: 42, trust: 1 }
  expect not is_over(state)
  expect is_over(Game { ..state, day: 43 }) and is_over(Game { ..state, trust: 0 })
}

test "the verdict changes at a trust of 1, 40, 70 and 90" {
  expect List
      .filled_by(100, below => below + 1)
      .filter(trust => verdict(trust) != verdict(trust - 1))
    == [1, 40, 70, 90]
}
