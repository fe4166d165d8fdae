// Downstream to the Office, a river crossing puzzle that reads and prints whole lines.
import cli
import io
import ./game { Game }
import ./week { Day }

// A river crossing puzzle where every trip drifts downstream. Type help in the game for its rules.
data Options {
  day: Day = :monday,  // the day to start on
}

Options is cli.Cli { day as "--day" }

fn print_all(lines: [Text]) {
  for line in lines { Console.print(line) }
}

fn main() -> u8 {
  options = cli.read<Options>("downstream") catch e { return cli.report(e) }
  var game = Game(options.day), input = io.stdin()
  print_all(game.opening())
  while not game.has_quit and input.read_line() is some(line) {
    print_all(game.respond(line.utf8_lossy()))
  }

  0
}
