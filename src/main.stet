// treasure WORLD
import cli
import io
import system
import ./parse

// Reads an adventure's world, and reports any mistake in it.
data Options { world: cli.FileOrDash }

Options is cli.Cli { world as "WORLD" }

// Each case holds the message for the user.
type Failure = bad_input(Text)

fn run(options: Options) {
  bytes = io.reader_or_stdin(options.world.path()).read_all() catch e {
    fail Failure.bad_input("{e}")
  }

  text = bytes.utf8() else fail Failure.bad_input("the world isn't UTF-8 text")
  _ = parse.parse(text) catch mistake {
    line = mistake.line else fail Failure.bad_input(mistake.message)
    fail Failure.bad_input("line {line}: {mistake.message}")
  }
}

fn report_error(exit_code: u8, message: Str) -> u8 {
  io.report(exit_code, "treasure: {system.unquoted_line(message)}")
}

fn main() -> u8 {
  options = cli.read<Options>("treasure") catch e { return cli.report(e) }
  run(options) catch failure {
    return match failure {
      :bad_input(message) => report_error(2, message)
    }
  }

  0
}
