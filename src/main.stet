// Six Ropes and Grandfather: a game of typed remarks, played a line at a time.
import cli
import io
import unix { Terminal }
import ./session { Session }

// Talk six relatives and a piano up to the fourth floor. Type "help" once it has started.
data Options {
  seed: u64?,  // play the same game each time
}

Options is cli.Cli { seed as "--seed N" }

fn print(lines: [Text]) {
  for line in lines { Console.print(line) }
}

fn play(seed: u64) {
  var session = Session.new(seed), input = io.stdin()
  print(session.open())
  while not session.is_over {
    if Terminal.is_terminal(:input) and Terminal.is_terminal(:output) { io.write_stdout("> ") }
    line = input.read_line() else copy "quit".bytes
    print(session.respond(line.utf8_lossy()))
  }
}

fn main() -> u8 {
  options = cli.read<Options>("six-ropes") catch e { return cli.report(e) }
  play(options.seed else Random.bytes(8).load_le64(0)) catch e {
    return io.report(1, "six-ropes: {e}")
  }

  0
}
