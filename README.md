# The Town Water Tower
A game for the terminal, played a line at a time. You run a growing town's waterworks for six weeks. A full tower puts out fires and lifts water to the hill, but water that sits for over four days goes stale. Keep the town's trust, or be dismissed.

    stet build
    tmp/main              # a new game
    tmp/main --seed 7     # the same weather and luck each time

A fair opening on seed 7:

    pump 22-6
    fill 65
    flush ferry every 1
    flush pond every 1
    next 5
    map

| Command | What it does |
|-|-|
| `next [DAYS]` | Runs a day and prints its report, or several until something needs you |
| `pump 22-6 10-14`, `pump off` | Sets the hours when the pump runs. Power prices change with the hour and the weather |
| `fill PERCENT` | Stops the pump when the tower is this full |
| `reserve PERCENT`, `reserve off` | Tops the tower up toward this level in any hour with power, even after `pump off` |
| `plan`, `plan off when hot` | Lists the usual settings and the plans for the weather, or removes a plan |
| `lay STREET INCHES` | Lays or replaces a main, of 3, 4, 6 or 8 inches. A wide one keeps its pressure, but its water is older |
| `flush STREET [every N\|off]` | Runs off a main's water tonight, or every N days |
| `flush tower PERCENT` | Lets old water out of the tower at once, down to this level but not below the reserve |
| `listen STREET` | Measures the leaks on a main and all those beyond it |
| `repair STREET` | Digs up one main, and mends any leak in it |
| `map`, `look STREET` | Shows the pipes, the age of the water along them, pressures and prices |
| `status`, `help`, `quit` | |

Commands, streets and weathers can be cut short, as in `n 3` or `lay h 6`. `tower` can be cut to `to`, but `t` is Tannery.

`pump`, `fill` and `reserve` may end in `when WEATHER` or `before WEATHER`, as in `fill 80 before stormy`, which puts that one setting in that plan. The weathers are mild, sunny, rainy, hot and stormy. A `when` plan applies on each day of its weather, and a `before` plan on a day of different weather if the next day has its weather. Each of a day's settings comes from the `before` plan if that sets it, else from the `when` plan, else from the usual. `next DAYS` doesn't stop before a storm or a heat wave that has either kind of plan.

A main's flush has from 00:00 to 03:00, and waits in any hour when it would take water or pressure that another tap needs, or leave less than the reserve. It costs $20 if it draws any water, and nothing otherwise. It looks only at its own hour, so it may still use water that a home or a hose would have wanted later. Homes, hoses, leaks and new mains may draw on the reserve, so a flush needs a tower that's been filled above it.

`flush tower` costs $20 then and there, even if that runs into debt, and is refused if there's nothing to let out. It stops at the coming day's reserve, which the Pump line shows, so lower that first to go further. The water goes down the tower's own drain, and counts as flushed in the next report. What's left is as old as before, until the pump mixes in fresh.

## What's proved
The proofs run from a command, once it's been read, to the figures in a report. Reading a line and printing those figures are only tested.

**Water**
- Every gallon pumped is in the tower or a main, or on the meters as used, flushed or leaked. A tap's water goes on the meter for its use, and a replaced main's counts as flushed. Each hose, flush and leak is given its own use. That an hour opens all of its hoses and leaks is only tested.
- Every day's readings balance, and each report starts where the last one ended.
- Water leaves a pipe in the order it entered, gallon by gallon and with its age, and every main stays full. When a tap draws, the mains from the tower to its street act as one long pipe, and no other main's water moves. A new main fills through its feeders in the same way, and pumping moves no main's water. That the rest of a day moves none is only tested.
- Flushing the tower moves no main's water, and what's left keeps its age. The crew's figure is just the gallons that left the tower, and each goes on the meter as flushed, once. That the reply prints that figure is only tested.
- A delivery counts as stale just when it's over four days old at the hour that it's drawn. That it's dated by its oldest gallon, and counted on its own street, is only tested.
- Pumping gives the tower the average age of the waters that were mixed, to within a millisecond, and water leaves it dated by the minute.

**Pressure**
- A tap gets water only if the tower has it, and the pressure left after height and pipe losses is at least 20 psi (0 for a leak) while all the other served taps run.
- No tap is left dry that could have run with those that were served, and if every tap can be served, every tap is, except for a flush that would leave less than the reserve. Which home, hose or leak closes first is only tested.
- In each hour, the homes, hoses and leaks that get water are just those that would if no flush were asking and there were no reserve. Then each flush has its turn, and runs just when it can without cutting off another tap, earlier flushes included, or leaving less than the reserve. That the turns are in the order that `status` lists is only tested.
- An hour in which a flush draws water ends with at least that day's reserve in the tower. Whether News blames the reserve for an unfinished flush is only tested.
- The tower's water rises evenly from 160 feet to 190. Every house asks for water in every hour, at its own height, and every other tap is at the foot of its street. The gallons that a home uses in each hour and weather, the gauges and the complaints of dry homes are only tested.

**The pump**
- In each of a day's 24 hours, it lifts nothing without power. Otherwise it aims for the reserve, or in a chosen hour for the higher of that and the fill level. It lifts 8,000 gallons, or just enough to get there, and the hour adds just the charge for that to the bill. That nothing else is added is only tested.
- Each hour puts down to the reserve just the gallons and cents beyond what the chosen hours and fill level asked for. That the day's total is just the sum of its hours is only tested.
- Every hour of a day runs by the same three settings, each from the `before` plan that applies, else the `when` plan, else the usual. That the whole day then goes as if they had been typed is only tested, by playing it both ways.
- `pump`, `fill` and `reserve` set just what was asked for, as the usual setting or in the one plan that was named. `plan off` removes just that plan, and changes nothing if there's none. No other command changes a setting or a plan. No command starts the pump except by running a day.

**Orders and money**
- A refused order, a mistake, a blank line or a question such as `map` changes nothing in the game, money included.
- An order to flush a main, listen or repair is refused just when the street has no main. One to lay is refused just when that main is there already, or there isn't the cash, the feeder or the water for it. One to flush the tower is refused just when it holds no more than the higher of that level and the coming day's reserve.
- Any other order is carried out. Laying, listening and repairing each cost their price, once. A new main or a repair mends that street's leak and no other, and listening to a main measures just the leaks on it and beyond it.
- Flushing the tower leaves just the higher of the level asked for and the coming day's reserve. It costs $20, once, and changes no setting, plan or booked flush.
- A main's flush is booked for the nights that were asked for, `off` cancels all of a street's flushes, and other streets keep theirs. Each night the crew sets out to flush just the streets that are booked. Until 03:00, each asks every hour for the rest of its water, up to 2,000 gallons. That it starts out wanting a whole main's worth is only tested.
- A main's flush costs $20 if it drew any water that night, and nothing if it drew none.
- A day's sales are for the homes' water alone, and the day changes the balance by just its sales, hookups, power and wages.
- No fire comes before day 5, or of the largest kind before day 15, and each is over by midnight.

The proofs take the map and the pipe widths in src/streets.stet, and the prices of mains and of power, as given, along with one-line lookups such as a street's number of homes. They rely on the claims of Stet's libraries. `Street.carries` and `Network.supply` are proved not to panic. The comparison of an hour with and without its flushes assumes that `Supply.serve` returns for both, the claims on a day's settings, on flushing the tower and on which orders are refused or carried out assume that looking up the weather and the day's settings returns, and no other claim rests on an assumption that a helper returns. The other claims are about calls that return, so they don't rule out a crash: overflow, indexes and preconditions are checked at run time.

The compiler checks that a game uses no clock, file or fresh luck, so its replies depend only on the seed and the lines typed. Replaying the built program is tested.

## What's only tested
- Reading commands, including every level, span of hours, street, width and plan.
- What's printed. Each meter appears under its own name, and a term's daily reports add up to its closing account.
- The reason that's given for a dry home or hose.
- Trust, the score, when `next` stops, growth, leaks, the weather, and the rest of a fire.
- Simulated players play whole terms. A careful one does well, and neglecting any one part of the job lowers the score on the seed that's tried.

Tests also pin the figures that tune the game: the weather's odds, prices and thirst, the pace of growth, and the trust that each closing verdict needs.
