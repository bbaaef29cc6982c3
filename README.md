# The Town Water Tower
This is a game for the terminal, played a line at a time. You run a growing town's waterworks for a term of six weeks. A full tower puts out fires and lifts water to the hill, but water that sits for over four days goes stale. Your job is to keep the taps running and the water fresh without going into debt. If the town's trust runs out, you're dismissed early.

## How to play
Build the game with `stet build`, and start it with `tmp/main`. You give orders at midnight, and then type `next` to run a day and read its report. Laying, listening, repairs and flushing the tower are done at once. A game isn't saved, and it ends if the input does.

The map is the same in every game. The weather and the luck come from a seed, which you can choose with `--seed`. This opening pumps at night, when power is cheap, fills the tower to about two thirds, and flushes the two dead ends every night:

```sh
stet build
tmp/main --seed 7 <<END
pump 22-6
fill 65
flush ferry every 1
flush pond every 1
next 5
END
```

The output ends with the fifth day's report, and the status before the sixth:

```text
=== Day 5, rainy ===
Meters    pumped 46,967 gal, from storage 832
          homes 41,925, fires 0, flushed 5,874, unaccounted for 0
          flow at 03:00 195 gal/h
Gauges    tower down to 45%, lowest pressure 30 psi on Hill
Money     sales $314, power $70, wages $160
Calls     no complaints
News      3 new homes paid $75 to be hooked up.
Trust     +1 no complaints

--- Before day 6 of 42: 198 homes, $4,915, trust 55 ---
Tower     [##########..........] 52%, 105,440 gal, 2.2 days old
Forecast  stormy, with no power from 00:00 to 10:00
Then      mild
Power     22-6 $12, 6-10 $40, 10-16 $40, 16-22 $60 for each hour pumped
Pump      22-6, filling to 65%
          That's up to 16,000 gal, and homes will want 42,570.
Flushing  Ferry, every night
          Pond, every night
To do     Orchard will need a main by day 7.
```

No water is unaccounted for, so nothing leaked that day. The storm will take most of tomorrow's pumping hours, and Orchard will soon need an order such as `lay orchard 4`.

### Commands
| Command | What it does |
|-|-|
| `next [DAYS]` | Run a day and print its report, or run several until something needs you. |
| `pump 22-6 10-14`, `pump off` | Set the hours when the pump runs. |
| `fill PERCENT` | Stop the pump when the tower is this full. |
| `reserve PERCENT`, `reserve off` | Top the tower up toward this level in any hour with power, even after `pump off`. |
| `plan`, `plan off when hot` | List the usual settings and the plans for the weather, or remove a whole plan. |
| `lay STREET INCHES` | Lay or replace a main, of 3, 4, 6 or 8 inches. A wide one keeps its pressure, but its water is older. |
| `flush STREET [every N\|off]` | Run off a main's water tonight or every N days, or cancel all of that street's flushes. |
| `flush tower PERCENT` | Let old water out of the tower, down to this level. |
| `listen STREET` | Measure the leaks on a main and all those beyond it. The tower must hold at least 2,000 gallons. |
| `repair STREET` | Dig up one main, and mend any leak in it. |
| `map` | Show every main, with the age of its water, its pressure and the fire hoses that it can feed. |
| `look STREET` | Show one street's water, and what a main there would cost. |
| `status` | Show the tower, the forecast, and the coming day's pumping and flushes. |
| `help`, `quit` | List the commands, or leave the game. |

Commands, streets and weathers can be cut short, as in `n 3` or `lay h 6`. A word that fits more than one command or weather is refused, and the reply lists the choices: `p` could be `pump` or `plan`. After `flush`, `tower` can be cut as short as `to`, but `t` is Tannery.

### The pump and its plans
The tower holds 200,000 gallons, and the pump lifts 8,000 an hour. You pay for power only while the pump runs, at a price that changes with the hour and the weather. A storm cuts the power from 00:00 to 10:00.

The pump has three settings: its hours, the fill level and the reserve. The reserve is off in a new game. Homes, hoses, leaks and new mains may draw on it, but flushes may not.

`pump`, `fill` and `reserve` change the usual settings. If one of them ends in `when WEATHER` or `before WEATHER`, as in `fill 80 before stormy`, it puts that setting in a plan instead. The weathers are mild, sunny, rainy, hot and stormy. A `when` plan applies on each day of its weather, and a `before` plan applies on a day of different weather if the next day has its weather. Each of a day's settings holds from midnight to midnight. It comes from the `before` plan if that sets it, else from the `when` plan, else from the usual settings.

### Flushing
A main's flush draws up to 2,000 gallons an hour from 00:00, and gives up at 03:00. It waits in any hour when it would take water or pressure that another tap needs, or leave less than the reserve. The pump lifts nothing extra for it, so it needs a tower that's been filled above the reserve. It looks only at its own hour, so it may still use water that a home or a hose would have wanted later. It costs $20 if it draws any water, and nothing otherwise.

`flush tower` costs $20 then and there, even if that runs into debt, and is refused if there's nothing to let out. It stops at the coming day's reserve, plans included, and says so. Lower the reserve first to go further. The water goes down the tower's own drain, and counts as flushed in the next report and the closing account. What's left is as old as before, until the pump mixes in fresh water.

### What the warning and the map leave out
If the coming day would empty the tower, a third Pump line names the first hour that's short: `Homes alone would empty the tower at 16:00.` The reply to `flush tower` ends with the same warning. It starts from the tower's present level, and counts the day's pumping and all that homes with a main want. It leaves out fires, leaks, flushes and pressure, so homes can still go dry without a warning.

The map's Hoses column is for shower time. It gives the most hoses, up to six, that have their 20 psi while every house showers, with an hour's water in the tower for both. Leaks or a falling tower can lower it. It counts even a shower that the hoses would leave short of pressure, so a fire may also get more hoses than the map gives.

### When a run of days stops
`next DAYS` stops after a fire, a dry tap, a new street or a loss of 3 or more trust. It stops before a storm or a heat wave that has neither kind of plan, and before any day with a warning, even one that has a plan. It always runs its first day.

## What's proved
The compiler proves the rules below for every game, when you run `stet prove`. The proofs start from a command that's been read, and stop before anything is printed. Most are about one order, one hour or one day. A tap is anything that draws on a main: a home, a hose, a leak or a flush.

### Water
- Every gallon pumped is in the tower or a main, or on the meters as used, flushed or leaked. Each tap's water goes on the meter for its kind. A replaced main's water counts as flushed.
- Every day's readings balance, and each day starts from the last reading that was taken.
- Water leaves a pipe in the order it entered, gallon by gallon and with its age, and every main stays full.
- When a tap draws, the mains from the tower to its street act as one long pipe, and no other main's water moves. A new main fills in the same way, and pumping moves no main's water.
- Flushing the tower moves no main's water, and what's left keeps its age. The crew's figure is just the gallons that left the tower, and each counts as flushed, once.
- Pumping mixes fresh water with the tower's, and gives it all their average age.
- The check for stale water finds just the water that's over four days old when it's drawn.

### Pressure
- A tap gets water only if the tower has it, and the pressure left after height and pipe losses is at least 20 psi (0 for a leak) while all the other served taps run.
- No tap is left dry that could have run with those that were served, and if there's enough for all, all are served. For a flush, only the water above the reserve counts.
- No home, hose or leak is held back for that hour's flushes, or to keep the reserve.
- Flushes then take turns. Each runs just when it can without cutting off another tap, earlier flushes included, or leaving less than the reserve.
- An hour in which a flush draws water ends with at least that day's reserve in the tower.
- A hydrant's count of hoses is the most, up to six, that have their 20 psi beside the other taps that are counted, with an hour's water for all.
- The tower's water rises evenly from 160 feet to 190. Every house asks for water in every hour, at its own height, and every other tap is at the foot of its street.

### The pump
- In each of a day's 24 hours, the pump lifts nothing without power. Otherwise it aims for the reserve, or in a chosen hour for the higher of that and the fill level. It lifts 8,000 gallons, or just enough to get there.
- Each hour is charged for just what it lifted. The reserve's share is just the gallons and cents beyond what the chosen hours and fill level asked for in that hour.
- A whole day runs by the same pump hours, fill level and reserve. Each comes from the `before` plan if that sets it, else the `when` plan, else the usual settings.
- The look ahead behind the warning finds the first hour that's short, and nothing if none is. It goes from the tower's present level, by the pump's rule and the coming day's settings, and counts just the homes with a main.
- `pump`, `fill` and `reserve` set just what was asked for, as the usual setting or in the one plan that was named. `plan off` removes just that plan, and changes nothing if there's none. No other command changes a setting or a plan. No command starts the pump except by running a day.

### Orders, money and fires
- A refused order, a mistake, a blank line or a question such as `map` changes nothing in the game, money included.
- An order to flush or repair a main is refused just when the street has no main. One to listen is refused just when it has none, or the tower holds under 2,000 gallons. One to lay is refused just when that main is there already, or there isn't the cash, the feeder or the water for it.
- Laying, listening and repairing each cost their price, once. A new main or a repair mends that street's leak and no other, and listening to a main measures just the leaks on it and beyond it.
- `flush tower` leaves just the higher of the level asked for and the coming day's reserve, and is refused just when the tower holds no more than that. It costs $20, once, and changes no setting, plan or booked flush.
- A main's flush is booked for the nights that were asked for, `off` cancels all of a street's flushes, and other streets keep theirs.
- Each night the crew sets out to flush just the streets that are booked. Until 03:00, each flush asks every hour for the rest of its water, up to 2,000 gallons.
- A main's flush costs $20 if it drew any water that night, and nothing if it drew none.
- A day's sales are for the homes' water alone, and the day changes the balance by just the sales, hookups, power and wages in its report.
- No fire comes before day 5, or of the largest kind before day 15, and each is over by midnight.

The compiler also checks that a game uses no clock, file or fresh luck, so its replies depend only on the seed and the lines typed.

### What the proofs take for granted
- They take the map, the pipe widths, the formula for pipe losses and the prices of mains and power as given, along with simple lookups such as a street's number of homes. They rely on the claims of Stet's libraries.
- They don't rule out a crash. They say what's true when a step finishes, and a few assume that sharing out an hour's water, listing a fire's hoses, and looking up the weather and the day's settings, do finish.

## What's only tested
Nothing in this section is proved. `stet test --scripts` checks it on chosen and generated games.

- **Hours and days.** An hour opens all of its hoses and leaks, and nothing else in a day moves a main's water. A day's power bill, and the reserve's share of the pumping, are the sums of its hours. `next` changes no money, water or reading except by running its days, and it stops when it should.
- **The water's age.** Fresh water is dated by the hour it's pumped. Every home is checked for stale water in every hour, by its oldest gallon, and is counted on its own street.
- **Pressure.** When there isn't enough for all, the weakest home, hose or leak closes first. The map's Hoses counts every house's shower.
- **Flushes.** A flush starts out wanting a whole main's worth of water. Flushes take their turns in the order that `status` lists, and no street is flushed and charged twice in a night.
- **Plans and the warning.** A day under a plan goes as if its settings had been typed. The real day bears out a warning, or the lack of one.
- **Commands.** Every level, span of hours, street, width and plan is read as it's written, and each short form that has two meanings is refused.
- **What's printed.** Replies and reports have the right words and figures, including the gauges and the complaints. Each meter appears under its own name, and a term's daily reports add up to its closing account. The right reason is given for a dry home or hose, an unfinished flush, and a flush of the tower that's stopped or refused.
- **The town.** Trust, the score, growth, leaks, the weather and the rest of a fire follow their rules. Tests also pin the figures that tune the game: the weather's odds and prices, the gallons that a home uses, the pace of growth, and the trust that each closing verdict needs.
- **Whole games.** The built program replays a game from its seed. A careful simulated player does well over a whole term, and neglecting any one part of the job lowers the score on the seed that's tried.

NOTES.md has the rules that must always hold and the game's finer rules. AGENTS.md says where things are in the code.
