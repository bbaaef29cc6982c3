# Reviews
## 2027-01-08, at 0ad6d33
No bug found.

**Tried, on the built program**
- 1,500 random games (36,170 days, 174 full terms), careful and reckless, mixing plans, reserves, new mains and both kinds of flush. A separate script checked what was printed: the water balance, what's stored, flushed gallons, wages, money, trust, the gauge against the complaints, the closing account and the score. After each `flush tower`, it checked the level, the price, the age and every main's `look`. Nothing disagreed.
- The ticket's cases 3 and 4, README.md's opening, and flushing the tower twice, at the reserve, to empty and before a storm.
- Odd percents, spans and short forms, the largest numbers and seeds, a 50 MB line, 400,000 orders, a folder as input, and the game piped into itself.

**For the owner to decide.** README.md or NOTES.md describes each of these, so none is a bug.
1. A main's flush can take water that homes need later that morning. Seed 1: `flush tower 4`, `next` has no complaints. With `flush ferry` before the `next`, 85 homes run dry at 06:00 and trust falls by 13. The report blames the empty tower, and doesn't name the flush. Should it?
2. `flush tower` gives no warning that it will leave the town dry, and can't be undone. Seed 1: `flush tower 0`, `next` leaves all 179 homes dry at 00:00, and trust falls from 50 to 35. A small reserve is no help in a storm: after README.md's opening, `reserve 5`, `flush tower 0`, `next` dries all 198 homes. Should the reply warn when what's left won't last until the pump runs?
3. `flush tower` stops at the reserve, which is NOTES.md's open question, and the reply doesn't say why. Seed 1: `reserve 50`, `flush tower 40` costs $20 and leaves 100,000 gallons, where the ticket's "down to that level" would leave 80,000. If the stop is wanted, should the reply name the reserve?

**What's called proved.** In a scratch copy, `stet prove` passed with all five of these slips. The tests caught each one, so those jobs are tested and not proved.
- Typing `flush ferry` twice books it twice for one night.
- Fresh water is dated from midnight, whatever the hour it's pumped.
- Homes' water is checked for staleness only at 00:00.
- The day's power bill is dropped after the hours have added it up.
- `next` takes $5 after each day, outside its report.
