import cli
import io
import system
import ./game { Game }
import ./screens
import ./session

// Paste and Paper: run a bill-posting business during election month.
data Options {
  seed: Int?,  // play game number N again
}

Options is cli.Cli { seed as "--seed N" }

fn print_lines(lines: [Text]) {
  claim io.printed() == lines.flat_map(line => "{line}\n".bytes)

  for line in lines { Console.print(line) }
}

fn main() -> u8 {
  options = cli.read<Options>("paste-and-paper") catch e { return cli.report(e) }
  var game = Game(options.seed else Random.below(1_000_000))
  print_lines(screens.opening(game))
  loop {
    typed = io.read_stdin_line(system.no_limit) catch e {
      return io.report(1, "paste-and-paper: {e}")
    }

    line = typed else return 0
    reply = session.answer(edit game, line.utf8_lossy())
    print_lines(reply.lines)
    if reply.is_last { return 0 }
  }
}
