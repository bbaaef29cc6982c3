// The example in README.md.
import ./player { readme_opening, say }

test "the README's opening ends with the report and the status that it shows" {
  var state = readme_opening()
  expect say(edit state, "next 5").ends_with("""
    === Day 5, rainy ===
    Meters    pumped 46,967 gal, from storage 832
              homes 41,925, fires 0, flushed 5,874, unaccounted for 0
              flow at 03:00 195 gal/h
    Gauges    tower down to 45%, lowest pressure 30 psi on Hill
    Money     sales $314, power $70, wages $160
    Calls     no complaints
    News      3 new homes paid $75 to be hooked up.
    Trust     +1 no complaints

    --- Before day 6 of 42: 198 homes, $4,915, trust 55 ---
    Tower     [##########..........] 52%, 105,440 gal, 2.2 days old
    Forecast  stormy, with no power from 00:00 to 10:00
    Then      mild
    Power     22-6 $12, 6-10 $40, 10-16 $40, 16-22 $60 for each hour pumped
    Pump      22-6, filling to 65%
              That's up to 16,000 gal, and homes will want 42,570.
    Flushing  Ferry, every night
              Pond, every night
    To do     Orchard will need a main by day 7.
    """)
}
