# Notes
## Open questions about the spec
- The spec names no goal. Here the player serves a term of six weeks, and is dismissed early if the town's trust runs out.
- It doesn't say which of its four fates the fire brigade's water has. It counts as used. The water in a main that's replaced counts as flushed.
- It says that pipes keep their order, and is silent on the tower. The tower is well mixed, so all of its water has one average age.
- It doesn't say who goes dry when there isn't pressure for all. The tap that's furthest short of pressure closes first.

## Rules that must always hold
1. Every gallon pumped is stored, used, flushed or leaked.
2. Water leaves a pipe in the order it entered.
3. A house gets service only when the pressure left after height and pipe losses is enough to reach it.
4. No house goes dry if it could have water without cutting off another tap.
5. The pump runs only in the hours that I chose, and never overfills the tower.
6. An order that's refused costs me nothing, and changes nothing.
7. The same seed and the same commands give the same game.
