# Notes
## Rules that must always hold
1. Every gallon pumped is stored, used, flushed or leaked.
2. Water leaves a pipe in the order it entered.
3. A house gets service only when the pressure left after height and pipe losses is enough to reach it.
4. No house goes dry if it could have water without cutting off another tap.
5. The pump runs only in the day's chosen hours or to restore its reserve, never past the level that called for it, and never overfills the tower.
6. An order that's refused costs me nothing, and changes nothing.
7. The same seed and the same commands give the same game.
8. No home or hose goes without in an hour because a flush ran in that hour.
9. No flush waits that could have run without cutting off another tap or leaving less than the reserve.
10. I pay for a flush just when it drew some water.
11. No flush leaves the tower below the reserve.
12. A day under a plan goes just as if I had typed its settings that midnight.
13. If `status` warns me just before I run a day, some home with a main goes dry by that hour. If it doesn't, no home finds the tower empty on a day with no fire, leak or flush.
14. A word that could mean two commands, or two weathers, changes nothing in the game.

## Other rules
- The player serves a term of six weeks, and is dismissed early if the town's trust runs out.
- The fire brigade's water counts as used. The water in a main that's replaced counts as flushed.
- The tower is well mixed, so all of its water has one average age.
- The pump lifts nothing extra for a flush, so no main is flushed while the tower is kept at its reserve.
- Orders are given at midnight. Laying, listening, repairs and flushing the tower are done at once. A game isn't saved, and the end of input leaves it.
- The map is the same in every game. The seed sets the weather, fires, leaks, growth and the order of the new streets.
- The tower holds 200,000 gallons, and the pump lifts 8,000 an hour. Power is paid for only while the pump runs. A storm cuts it from 00:00 to 10:00.
- In any hour with power, the pump aims for the reserve, which is 0 in a new game. In a chosen hour it aims for the higher of that and the fill level. Homes, hoses, leaks and new mains may draw on the reserve.
- News begins with the gallons that the reserve added, if any. Each hour counts what was lifted beyond what my hours and fill level asked for at that hour's level, and the difference in that hour's charge.
- A `when` plan applies on each day of its weather, and a `before` plan on a day of different weather if the next day has its weather. That includes day 42, by its forecast.
- The pump's hours, the fill level and the reserve each hold from midnight to midnight. Each comes from the `before` plan that applies, if that sets it, else from the `when` plan, else from the usual. `off` is a setting like any other, and `reserve 0` is `reserve off`.
- `plan` lists the usual settings and then each plan's own, by weather, `when` first. That's also the reply to any change of a plan. A plan is removed whole.
- The Pump lines show the coming day's settings. The second counts only my hours, and every home, with a main or without. The Plan line comes after any warning, and names each plan that applies, `before` first, even one whose settings are all overridden.
- A word that fits several commands is refused even if the rest of the line suits only one, and the reply quotes it in lower case. `when`, `before` and `off` are written in full.
- Each hour, the pump runs first. Then each tap gets all that it wants for the hour, or nothing.
- Homes, hoses and leaks get water just as if no flush were asking. When there isn't enough for all, the one that's furthest short of pressure closes first, whatever it's for.
- Then each unfinished flush is tried, in the order that `status` lists tonight's. It runs if the tower would still hold the reserve after it, that hour's other taps and the earlier flushes, and it and every running tap have their pressure. Otherwise it waits for the next hour, and the next flush is still tried.
- A street's houses, hydrant and leaks all draw from the far end of its main. Later houses are built higher up.
- A street complains once a day for each reason that its homes ran dry: no main, a tower with less than a home wanted after that hour's homes, hoses and leaks and before its flushes, or else low pressure. A home counts once against trust.
- A report's lowest pressure is read at each street's top house with its tap open, even if that house went dry.
- The map's pressures are for every house showering at once, with no leak, hose or flush. They read 0 if the tower hasn't one shower's worth.
- The map's Hoses counts all of those showers, even one that the hoses would leave short of pressure. So a fire may get more hoses than the map gives.
- Weather comes in spells of three days: 30% mild, 20% sunny, 20% hot and 30% rainy. Two rainy spells in three end in a storm. The first spell is mild, and the second has rain in place of heat.
- A home uses 250 gallons on a mild day, 275 on a sunny one, 215 in rain or a storm and 337 in a heat wave. Water sells for $7.50 a thousand gallons, a hookup brings $25, and wages are $120 a day.
- Money is kept in cents and shown in whole dollars, but a debt of under a dollar shows its cents.
- A main needs cash in hand, a main on the street that feeds it, and water in the tower to fill it. It mends any leak in the old one. All other costs can run into debt.
- From 00:00, a main's flush asks for the rest of its volume, at most 2,000 gallons an hour, and it gives up at 03:00. A missed flush isn't carried over, and a standing order keeps its nights. A single flush is extra to a standing order, and `off` cancels both.
- A flush that drew any water costs the full $20, and one that drew none is free. News has a line for each that was unfinished or not flushed at all, in the order of tonight's flushes. The line names the reserve if, at its turn in some hour, the flush had the water and the pressure and still waited.
- `flush tower` lets the tower down to the higher of the level asked for and the coming day's reserve, as the Pump line shows it, plans included. It's refused if the tower holds no more than that. Its $20 is paid at once, and isn't in the day's wages.
- That water passes through no main, and counts as flushed, once, in the next report and the closing account. What's left keeps its age.
- The tower is flushed between days, and not in any hour, so rule 8 doesn't hold it back. With no reserve, `flush tower 0` empties it, and homes go dry until the pump runs.
- After `flush`, any start of `tower` from `to` on means the tower, and `t` means Tannery.
- A leak starts about every fifth day, grows by a tenth a day, and surfaces at 1,000 gallons an hour. Digging where there's none costs the same. `repair` gives the leak's rate even when the tower is empty.
- The flow at 03:00 is what homes and leaks drew. It leaves out hoses, so that a fire doesn't look like a leak.
- From day 5 there's a fire about every sixth day, and the largest kind only from day 15. A building is saved with all the water that its hoses need, damaged with at least half, and otherwise lost. Its home stays on the map.
- A fire's story gives each reason that its hoses went without, in the order they came: no main, a tower with less than a hose wanted after that hour's homes, hoses and leaks and before its flushes, or else low pressure.
- A new street gets 8 families on days 7, 14, 21 and 28, with a main or without, and they pay no hookup. Other homes are built only on settled streets with a main: each day, one for each 20 of trust, and up to three more.
- Trust starts at 50, and stays between 0 and 100. A day with no complaints earns 1. Dry taps cost up to 15, stale water up to 8, each surfaced leak 1 and debt 3. A fire earns 5, or costs 4 or 12.
- `next DAYS` stops after a fire, a dry tap, a new street or a loss of 3 or more trust. It stops before a day with a warning, and before a storm or a heat wave that has neither kind of plan. It always runs its first day, even after a warning.
- The score is homes times trust, plus whole dollars, over ten. Any fraction is dropped once, at the end. The council's verdict improves at a trust of 1, 40, 70 and 90.
