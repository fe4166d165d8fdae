// Downstream to the Office, a river crossing puzzle that reads and prints whole lines.
import io
import ./game { Game }

fn print_all(lines: [Text]) {
  for line in lines { Console.print(line) }
}

fn main() {
  var game = Game(:monday), input = io.stdin()
  print_all(game.opening())
  while not game.has_quit and input.read_line() is some(line) {
    print_all(game.respond(line.utf8_lossy()))
  }
}
