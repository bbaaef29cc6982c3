// water-tower [--seed N]
//
// Reads commands a line at a time, and prints the game's replies.
import cli
import io
import ./game { Game }
import ./session

// Run a small town's waterworks. Type `help` in the game for its commands.
data Options {
  seed: u32?,  // replay the game that has this number
}

Options is cli.Cli { seed as "--seed N" }

fn print(lines: [Text]) {
  for line in lines { Console.print(line) }
}

fn play(seed: Int) {
  var state = Game.new(seed), input = io.stdin()
  print(session.greeting(state))
  while input.read_line() is some(line) {
    reply = session.answer(edit state, line.utf8_lossy())
    print(reply.lines)
    if reply.is_last { return }
  }
}

fn main() -> u8 {
  options = cli.read<Options>("water-tower") catch e { return cli.report(e) }
  seed = if options.seed is some(chosen) { Int(chosen) } else { Random.below(100_000) }
  play(seed) catch e { return io.report(1, "water-tower: {e}") }
  0
}
