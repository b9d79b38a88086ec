// mayor [--seed N]
//
// Plays one term as mayor, reading a command from each line of standard input.
import cli
import io
import ./game { Game }
import ./session

// Govern an island below a restless volcano.
data Options {
  seed: u64?,  // play the island with this number, and not a random one
}

Options is cli.Cli { seed as "--seed N" }

// Random seeds are kept short enough to pass on to a friend.
const random_seeds = 1_000_000

fn print_lines(text: Str) {
  for line in text.lines() { Console.print(line) }
}

fn main() -> u8 {
  options = cli.read<Options>("mayor") catch e { return cli.report(e) }
  var game = Game(options.seed else u64(Random.below(random_seeds))), input = io.stdin()
  print_lines(session.opening(game))
  while not game.is_over() {
    typed = input.read_line() catch e { return io.report(2, "mayor: {e}") }

    // When the input ends, so does the term.
    line = typed.map(bytes => bytes.utf8_lossy()) else "resign"
    print_lines(session.reply(edit game, line))
  }

  0
}
