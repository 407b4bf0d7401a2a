// outfitter [--seed N]
//
// Reads a command from each line of standard input, and prints the reply.
import cli
import io
import ./session { Session }

// The Dungeon Outfitter: equip adventurers for descents that you never see.
data Options {
  seed: Int?,  // play the same dungeon again
}

Options is cli.Cli { seed as "--seed N" }

fn main() -> u8 {
  options = cli.read<Options>("outfitter") catch e { return cli.report(e) }
  var talk = Session(options.seed else Random.below(1_000_000)), input = io.stdin()
  Console.print("{talk.greeting()}\n")
  while not talk.is_over() {
    typed = input.read_line() catch e { return io.report(2, "outfitter: {e}") }
    line = typed else break
    if talk.respond(line.utf8_lossy()) is some(reply) { Console.print("{reply}\n") }
  }

  0
}
