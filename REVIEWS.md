# Reviews
## 2027-01-08, at 0ad6d33
No bug found.

**Tried, on the built program**
- 1,500 random games (36,170 days, 174 full terms), careful and reckless, mixing plans, reserves, new mains and both kinds of flush. A separate script checked what was printed: the water balance, what's stored, flushed gallons, wages, money, trust, the gauge against the complaints, the closing account and the score. After each `flush tower`, it checked the level, the price, the age and every main's `look`. Nothing disagreed.
- The ticket's cases 3 and 4, README.md's opening, and flushing the tower twice, at the reserve, to empty and before a storm.
- Odd percents, spans and short forms, the largest numbers and seeds, a 50 MB line, 400,000 orders, a folder as input, and the game piped into itself.

**For the owner to decide.** README.md or NOTES.md describes each of these, so none is a bug.
1. A main's flush can take water that homes need later that morning. Seed 1: `flush tower 4`, `next` has no complaints. With `flush ferry` before the `next`, 85 homes run dry at 06:00 and trust falls by 13. The report blames the empty tower, and doesn't name the flush. Should it?
2. `flush tower` gives no warning that it will leave the town dry, and can't be undone. Seed 1: `flush tower 0`, `next` leaves all 179 homes dry at 00:00, and trust falls from 50 to 35. A small reserve is no help in a storm: after README.md's opening, `reserve 5`, `flush tower 0`, `next` dries all 198 homes. Should the reply warn when what's left won't last until the pump runs?
3. `flush tower` stops at the reserve, which is NOTES.md's open question, and the reply doesn't say why. Seed 1: `reserve 50`, `flush tower 40` costs $20 and leaves 100,000 gallons, where the ticket's "down to that level" would leave 80,000. If the stop is wanted, should the reply name the reserve?

**What's called proved.** In a scratch copy, `stet prove` passed with all five of these slips. The tests caught each one, so those jobs are tested and not proved.
- Typing `flush ferry` twice books it twice for one night.
- Fresh water is dated from midnight, whatever the hour it's pumped.
- Homes' water is checked for staleness only at 00:00.
- The day's power bill is dropped after the hours have added it up.
- `next` takes $5 after each day, outside its report.

## 2027-01-08, at 3608056
No bug found. This review looked at what the first had no model of: pressure, water's age, fires and leaks.

**Tried, on the built program**
- 600 random games (15,846 days, 120 full terms, 2,188 fires) against a separate model that ran every hour and followed every gallon. It checked the meters, night flow, gauges, power bill, the reserve's share, dry and stale homes with their reasons, hoses, unfinished flushes, trust's marks, `map`, the water in `look`, and when `next 2` stops. Nothing disagreed. The model took its constants and its order for closing and reopening taps from the code, and the weather, growth, leaks and outbreaks of fire from the game, so it doesn't check those.
- Six days on each of 399 seeds, with and without `lay church 6`. The wider main left less trust on 18. In each, the tower ran out, or a fire on Hill drew enough to dry homes there and still burned down.
- Play at a terminal, with a resize and a suspend in mid-line, Ctrl-C and Ctrl-D. Also closed input, a full disk, a last line with no newline, a byte-order mark, and short forms that two commands share.

**For the owner to decide.** An owner could have wanted each of these, so none is a bug.
1. `p off when hot`, meant as `plan off when hot`, turns the pump off for every heat wave, and `next DAYS` no longer stops for one. Seed 4: `pump 22-6`, `fill 80 when hot`, `p off when hot` empties the tower on day 8. The reply does show `pump off`, and `p` was kept for `pump` on purpose, but neither `help` nor README.md says which command gets `p`, `f`, `l` or `r`. Should they?
2. The map's Hoses can promise more than a fire gets. It counts one hour with every other tap shut, which neither the map nor NOTES.md says. Seed 449: `pump 22-6`, `lay broad 4`, `next` four times, and `map` gives Ferry 4. The next day, with the tower never below 61%, a fire there needs 4 hoses and gets 36,000 of 48,000 gallons. Of 1,484 fires on streets rated enough that midnight, 21 fell short for pressure alone. Should the map say what it leaves out?
3. A new street's first 8 families never pay for a hookup, though NOTES.md says that "a hookup brings $25". Seed 1: `pump 22-6`, `next 6`, `lay depot 4`, `next` adds 16 homes on days 6 and 7, and only 8 pay. Should the others bring $200 once they have a main?
4. "The pressure was too low" is also said of a home that has the pressure, but would cut off another tap, as rule 4 allows. In the game of question 2, two homes on Ferry run dry at 08:00 on day 5, and by the model one of them would have had 34 psi with its tap open. That may send a player to widen the wrong main. Should it be worded differently?
