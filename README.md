# The Town Water Tower
A game for the terminal, played a line at a time. You run a growing town's waterworks for six weeks. A full tower puts out fires and lifts water to the hill, but water that sits for over four days goes stale. Keep the town's trust, or be dismissed.

    stet build
    tmp/main              # a new game
    tmp/main --seed 7     # the same weather and luck each time

A fair opening on seed 7:

    pump 22-6
    fill 65
    flush ferry every 1
    flush pond every 1
    next 5
    map

| Command | What it does |
|-|-|
| `next [DAYS]` | Runs a day and prints its report, or several until something needs you |
| `pump 22-6 10-14`, `pump off` | Sets the hours when the pump runs. Power prices change with the hour and the weather |
| `fill PERCENT` | Stops the pump when the tower is this full |
| `reserve PERCENT`, `reserve off` | Tops the tower up toward this level in any hour with power, even after `pump off` |
| `plan`, `plan off when hot` | Lists the usual settings and the plans for the weather, or removes a plan |
| `lay STREET INCHES` | Lays or replaces a main, of 3, 4, 6 or 8 inches. A wide one keeps its pressure, but its water is older |
| `flush STREET [every N\|off]` | Runs off a main's water tonight, or every N days |
| `flush tower PERCENT` | Lets old water out of the tower at once, down to this level but not below the reserve |
| `listen STREET` | Measures the leaks on a main and all those beyond it, if the tower holds at least 2,000 gallons |
| `repair STREET` | Digs up one main, and mends any leak in it |
| `map`, `look STREET` | Shows the pipes, the age of the water along them, pressures and prices |
| `status`, `help`, `quit` | |

Commands, streets and weathers can be cut short, as in `n 3` or `lay h 6`. A word that fits more than one command or weather is refused, and the reply lists the choices: `p` could be `pump` or `plan`. `tower` can be cut to `to`, but `t` is Tannery.

`pump`, `fill` and `reserve` may end in `when WEATHER` or `before WEATHER`, as in `fill 80 before stormy`, which puts that one setting in that plan. The weathers are mild, sunny, rainy, hot and stormy. A `when` plan applies on each day of its weather, and a `before` plan on a day of different weather if the next day has its weather. Each of a day's settings comes from the `before` plan if that sets it, else from the `when` plan, else from the usual. A storm or a heat wave that has either kind of plan doesn't stop `next DAYS` by itself.

If the coming day would empty the tower, a third Pump line names the first hour that's short: `Homes alone would empty the tower at 16:00.` The reply to `flush tower` ends with the same warning, and `next DAYS` stops before such a day, even if it has a plan. The warning starts from the tower's present level, and counts the day's pumping and all that homes with a main want. It leaves out fires, leaks, flushes and pressure, so homes can still go dry without one.

The map's Hoses is at shower time: the most, up to six, that have their 20 psi while every house showers, with an hour's water in the tower for both. Leaks or a falling tower can lower it.

A main's flush has from 00:00 to 03:00, and waits in any hour when it would take water or pressure that another tap needs, or leave less than the reserve. It costs $20 if it draws any water, and nothing otherwise. It looks only at its own hour, so it may still use water that a home or a hose would have wanted later. Homes, hoses, leaks and new mains may draw on the reserve, so a flush needs a tower that's been filled above it.

`flush tower` costs $20 then and there, even if that runs into debt, and is refused if there's nothing to let out. It stops at the coming day's reserve, and says so. Lower that first to go further. The water goes down the tower's own drain, and counts as flushed in the next report. What's left is as old as before, until the pump mixes in fresh.

## What's proved
The proofs start from a command that's been read, and stop before anything is printed. Most are about one order, one hour or one day. The next section lists the joins between them that are only tested.

**Water**
- Every gallon pumped is in the tower or a main, or on the meters as used, flushed or leaked. Each tap (a home, hose, leak or main's flush) goes on the meter for its kind. A replaced main's water counts as flushed.
- Every day's readings balance, and each day starts from the last reading that was taken.
- Water leaves a pipe in the order it entered, gallon by gallon and with its age, and every main stays full.
- When a tap draws, the mains from the tower to its street act as one long pipe, and no other main's water moves. A new main fills in the same way, and pumping moves no main's water.
- Flushing the tower moves no main's water, and what's left keeps its age. The crew's figure is just the gallons that left the tower, and each counts as flushed, once.
- Pumping mixes fresh water with the tower's, and gives it all their average age. That the fresh water is dated by the hour it's pumped is only tested.
- The check for stale water finds just the water that's over four days old when it's drawn. That every home is checked in every hour, by its oldest gallon, and counted on its own street is only tested.

**Pressure**
- A tap gets water only if the tower has it, and the pressure left after height and pipe losses is at least 20 psi (0 for a leak) while all the other served taps run.
- No tap is left dry that could have run with those that were served. If there's enough for all, all are served. The one exception is a flush that would leave less than the reserve. Which home, hose or leak closes first is only tested.
- No home, hose or leak is held back for that hour's flushes, or to keep the reserve.
- Flushes then take turns. Each runs just when it can without cutting off another tap, earlier flushes included, or leaving less than the reserve. That the turns are in the order that `status` lists is only tested.
- An hour in which a flush draws water ends with at least that day's reserve in the tower.
- A hydrant's count of hoses is the most, up to six, that have their 20 psi beside the other taps that are counted, with an hour's water for all. That the map counts every house's shower is only tested.
- The tower's water rises evenly from 160 feet to 190. Every house asks for water in every hour, at its own height, and every other tap is at the foot of its street.

**The pump**
- In each of a day's 24 hours, it lifts nothing without power. Otherwise it aims for the reserve, or in a chosen hour for the higher of that and the fill level. It lifts 8,000 gallons, or just enough to get there.
- Each hour is charged for just what it lifted. The reserve's share is just the gallons and cents beyond what the chosen hours and fill level asked for.
- A whole day runs by the same pump hours, fill level and reserve. Each comes from the `before` plan if that sets it, else the `when` plan, else the usual. That the day then goes as if they had been typed is only tested.
- The look ahead finds the first hour that's short, and nothing if none is. It goes from the tower's present level, by the pump's rule and the coming day's settings, and counts just the homes with a main. That the real day bears out a warning, or the lack of one, is only tested.
- `pump`, `fill` and `reserve` set just what was asked for, as the usual setting or in the one plan that was named. `plan off` removes just that plan, and changes nothing if there's none. No other command changes a setting or a plan. No command starts the pump except by running a day.

**Orders, money and fires**
- A refused order, a mistake, a blank line or a question such as `map` changes nothing in the game, money included.
- An order to flush a main or repair is refused just when the street has no main. One to listen is refused just when it has none, or the tower holds under 2,000 gallons. One to lay is refused just when that main is there already, or there isn't the cash, the feeder or the water for it.
- Laying, listening and repairing each cost their price, once. A new main or a repair mends that street's leak and no other, and listening to a main measures just the leaks on it and beyond it.
- `flush tower` leaves just the higher of the level asked for and the coming day's reserve, and is refused just when the tower holds no more than that. It costs $20, once, and changes no setting, plan or booked flush.
- A main's flush is booked for the nights that were asked for, `off` cancels all of a street's flushes, and other streets keep theirs.
- Each night the crew sets out to flush just the streets that are booked. Until 03:00, each flush asks every hour for the rest of its water, up to 2,000 gallons. That it starts out wanting a whole main's worth is only tested.
- A main's flush costs $20 if it drew any water that night, and nothing if it drew none. That no street is flushed and charged twice in a night is only tested.
- A day's sales are for the homes' water alone, and the day changes the balance by just the sales, hookups, power and wages in its report.
- No fire comes before day 5, or of the largest kind before day 15, and each is over by midnight.

**What the proofs take for granted**
- They take the map, the pipe widths, the formula for pipe losses and the prices of mains and power as given, along with simple lookups such as a street's number of homes. They rely on the claims of Stet's libraries.
- They don't rule out a crash. They say what's true when a step finishes, and a few assume that sharing out an hour's water, listing a fire's hoses, and looking up the weather and the day's settings, do finish.

The compiler checks that a game uses no clock, file or fresh luck, so its replies depend only on the seed and the lines typed. Replaying the built program is tested.

## What's only tested
- The joins between hours and days:
  - An hour opens all of its hoses and leaks, and nothing else in a day moves a main's water.
  - A day's power bill, and the reserve's share of the pumping, are the sums of its hours.
  - `next` changes no money, water or reading except by running its days.
- Reading commands, including every level, span of hours, street, width and plan, and refusing each short form that has two meanings.
- What's printed, in replies and in reports. Each meter appears under its own name, and a term's daily reports add up to its closing account.
- The gallons that a home uses in each hour and weather, the gauges, and the complaints of dry homes.
- The reason that's given for a dry home or hose, an unfinished flush, or a flush of the tower that's stopped or refused.
- Trust, the score, when `next` stops, growth, leaks, the weather, and the rest of a fire.
- Simulated players play whole terms. A careful one does well, and neglecting any one part of the job lowers the score on the seed that's tried.

Tests also pin the figures that tune the game: the weather's odds, prices and thirst, the pace of growth, and the trust that each closing verdict needs.
