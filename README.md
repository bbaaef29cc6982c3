# The Town Water Tower
A game for the terminal, played a line at a time. You run a growing town's waterworks for six weeks. A full tower puts out fires and lifts water to the hill, but water that sits for over four days goes stale. Keep the town's trust, or be dismissed.

    stet build
    tmp/main              # a new game
    tmp/main --seed 7     # the same weather and luck each time

A fair opening on seed 7:

    pump 22-6
    fill 65
    flush ferry every 1
    flush pond every 1
    next 5
    map

| Command | What it does |
|-|-|
| `next [DAYS]` | Runs a day and prints its report, or several until something needs you |
| `pump 22-6 10-14`, `pump off` | Sets the hours when the pump runs. Power prices change with the hour and the weather |
| `fill PERCENT` | Stops the pump when the tower is this full |
| `lay STREET INCHES` | Lays or replaces a main, of 3, 4, 6 or 8 inches. A wide one keeps its pressure, but its water is older |
| `flush STREET [every N\|off]` | Runs off a main's water tonight, or every N days |
| `listen STREET` | Measures the leaks on a main and all those beyond it |
| `repair STREET` | Digs up one main, and mends any leak in it |
| `map`, `look STREET` | Shows the pipes, the age of the water along them, pressures and prices |
| `status`, `help`, `quit` | |

Commands and streets can be cut short, as in `n 3` or `lay h 6`.

## What's proved
- Every gallon pumped is in the tower or a main, or on the meters as used, flushed or leaked. That each gallon goes on the right meter, and that reports print the right figures, is only tested.
- Water leaves a pipe in the order it entered, gallon by gallon and with its age, and as much leaves as entered. That it passes through the right mains is only tested.
- A tap gets water only if the tower has it, and the pressure left after height and pipe losses is at least 20 psi (0 for a leak) while all the other served taps run. If every tap can be served, every tap is. The heights of the houses and of the tower's water, and which mains lead to a street, are only tested.
- An hour of the pump's schedule pumps nothing unless it's a chosen hour, and never fills past the chosen level. In a chosen hour with power, it pumps all that it can.
- A refused order to lay, flush, listen or repair changes nothing, and a main is never bought on credit.

## What's only tested
- When not every tap can be served, no tap is left dry that could have run with the others.
- Weather, bills, growth, leaks, fires, trust, and all that's read and printed.
- The same seed and commands replay the same game.
- Simulated players play whole terms. A careful one does well, and neglecting any one part of the job lowers the score on the seed that's tried.

Overflow and indexes are checked at run time.
