#!/bin/sh
# Plays the built program, $PROGRAM. It runs in an empty folder.
set -eu

expect_text() {
  grep -qF -- "$2" "$1" || { echo "expected '$2' in $1, but got: $(cat "$1")"; exit 1; }
}

# A game names its seed, and that seed replays it.
printf 'pump 22-6\nnext 3\nnext 3\n' > commands
"$PROGRAM" < commands > first
seed=$(sed -n 's/.*(seed \([0-9]*\)).*/\1/p' first)
"$PROGRAM" --seed "$seed" < commands > second
diff first second
expect_text first '=== Day 2'

# Bytes that aren't text are one more unknown command.
printf '\377\033[2J\r\nnext\r\n' | "$PROGRAM" > out
expect_text out "That isn't a command."
expect_text out '=== Day 1'

# The longest run of days that can be asked for ends with the game.
yes 'next 9223372036854775807' | head -n 42 | "$PROGRAM" --seed 1 > out
expect_text out 'Your score is'

# So does one with every setting in every plan.
for sky in mild sunny rainy hot stormy; do
  for timing in when before; do
    printf '%s\n' "pump 22-6 $timing $sky" "fill 70 $timing $sky" "reserve 100 $timing $sky"
  done
done > commands
yes 'next 9223372036854775807' | head -n 42 >> commands
"$PROGRAM" --seed 1 < commands > out
expect_text out 'Before stormy   pump 22-6, fill 70%, reserve 100%'
expect_text out 'The reserve called for'
expect_text out 'Your score is'

# And one whose tower is emptied every midnight, and pumped all day.
{ echo 'pump 0-24'; for _ in $(seq 42); do printf 'flush tower 0\nnext\n'; done; } > commands
"$PROGRAM" --seed 1 < commands > out
expect_text out 'The crew lets 105,666 gal out of the tower, leaving 0.'
expect_text out 'Your score is'
