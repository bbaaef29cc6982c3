# Notes
## Rules that must always hold
1. Every gallon pumped is stored, used, flushed or leaked.
2. Water leaves a pipe in the order it entered.
3. A house gets service only when the pressure left after height and pipe losses is enough to reach it.
4. No house goes dry if it could have water without cutting off another tap.
5. The pump runs only in the day's chosen hours or to restore its reserve, never past the level that called for it, and never overfills the tower.
6. An order that's refused costs me nothing, and changes nothing.
7. The same seed and the same commands give the same game.
8. No home or hose goes without in an hour because a flush ran in that hour.
9. No flush waits that could have run without cutting off another tap or leaving less than the reserve.
10. I pay for a flush just when it drew some water.
11. No flush leaves the tower below the reserve.
12. A day under a plan goes just as if I had typed its settings that midnight.
13. If `status` warns me just before I run a day, some home with a main goes dry by that hour. If it doesn't, no home finds the tower empty on a day with no fire, leak or flush.
14. A word that could mean two commands, or two weathers, changes nothing in the game.

## Other rules
These are the rules that neither SPEC.md nor README.md gives.

### Sharing out the water
- Each hour, the pump runs first. Then each tap gets all that it wants for the hour, or nothing. When there isn't enough for all the homes, hoses and leaks, the one that's furthest short of pressure closes first, whatever it's for.
- A street's houses, hydrant and leaks all draw from the far end of its main. Later houses are built higher up.

### Settings and plans
- `off` is a setting like any other, so a plan's `off` overrides the usual. `reserve 0` is `reserve off`.
- A `before` plan can apply on day 42 too, by its forecast.
- `plan` lists the usual settings and then each plan's own, by weather, `when` first. That's also the reply to any change of a plan.
- The Pump lines show the coming day's settings. The second counts only my hours, and every home, with a main or without. The Plan line comes after any warning, and names each plan that applies, `before` first, even one whose settings are all overridden.

### Flushes
- A single flush is extra to a standing order. A missed flush isn't carried over, and a standing order keeps its nights.
- News has a line for each flush that was unfinished or not flushed at all, in the order of tonight's flushes. The line names the reserve if, at its turn in some hour, the flush had the water and the pressure and still waited.
- The tower is flushed between days, and not in any hour, so its $20 isn't in the day's wages and rule 8 doesn't hold it back. With no reserve, `flush tower 0` empties it, and homes go dry until the pump runs.

### Commands, reports and the map
- A word that fits several commands is refused even if the rest of the line suits only one, and the reply quotes it in lower case. `when`, `before` and `off` are written in full.
- News begins with the reserve's share of the day's pumping and its cost, if it had any.
- A home or a hose goes without for one of three reasons: there's no main, the tower had less than it wanted after that hour's homes, hoses and leaks and before its flushes, or else the pressure was low. A street complains once a day for each reason, and a fire's story gives each in the order they came.
- A report's lowest pressure is read at each street's top house with its tap open, even if that house went dry.
- The flow at 03:00 is what homes and leaks drew. It leaves out hoses, so that a fire doesn't look like a leak.
- The map's pressures are for every house showering at once, with no leak, hose or flush. They read 0 if the tower hasn't one shower's worth.

### Weather, leaks, fires and growth
- The seed sets the weather, fires, leaks, growth and the order of the new streets.
- Weather comes in spells of three days: 30% mild, 20% sunny, 20% hot and 30% rainy. Two rainy spells in three end in a storm. The first spell is mild, and the second has rain in place of heat.
- A home uses 250 gallons on a mild day, 275 on a sunny one, 215 in rain or a storm and 337 in a heat wave.
- A leak starts about every fifth day, grows by a tenth a day, and surfaces at 1,000 gallons an hour. `repair` gives the leak's rate even when the tower is empty, and costs the same where there's no leak.
- There's a fire about every sixth day. A building is saved with all the water that its hoses need, damaged with at least half, and otherwise lost. Its home stays on the map, and the hoses' water counts as used.
- A new street gets 8 families on days 7, 14, 21 and 28, with a main or without, and they pay no hookup. Other homes are built only on settled streets with a main: each day, one for each 20 of trust, and up to three more.

### Money, trust and the score
- Water sells for $7.50 a thousand gallons, a hookup brings $25, and wages are $120 a day.
- A main needs cash in hand, but all other costs can run into debt.
- Money is kept in cents and shown in whole dollars, but a debt of under a dollar shows its cents.
- Trust starts at 50, and stays between 0 and 100. A day with no complaints earns 1. Dry taps cost up to 15, stale water up to 8, each surfaced leak 1 and debt 3. A home that ran dry for several reasons counts once. A fire earns 5, or costs 4 or 12.
- The score is homes times trust, plus whole dollars, over ten. Any fraction is dropped once, at the end. The council's verdict improves at a trust of 1, 40, 70 and 90.
