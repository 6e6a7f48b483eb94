// worlds DESIGN NUMBER... The scripts in test/ get their worlds from this, and so can a person.
import cli
import io
import ./designs

// Prints one of the worlds that the tests use.
type Design =
  | balconies(dungeons: Size, Balconies)  // dungeons in which an early tool wastes a key
  | castle(levels: Size, step: Size, Castle)  // levels that each need more Stars, and no keys
  | hub(side_rooms: Size, keys: Size, chests: Size)  // a hall with many locks for one key
  | tower(floors: Size)  // floors in a row, each with a key of its own

data Balconies {
  second_key: Bool,  // put a second key in each vault
  spare: Size = 0,   // leave N chests empty
}

data Castle {
  tools_last: Bool,  // keep the tools in the levels' last chests
}

Design is cli.Cli
Balconies is cli.Cli
Castle is cli.Cli

fn main() -> u8 {
  design = cli.read<Design>("worlds") catch e { return cli.report(e) }
  text = match design {
    :balconies(dungeons, options) => designs.balconies(dungeons, options.second_key, options.spare)
    :castle(levels, step, options) => designs.castle(levels, step, options.tools_last)
    :hub(side_rooms, keys, chests) => designs.hub(side_rooms, keys, chests)
    :tower(floors) => designs.tower(floors)
  }

  io.write_stdout(text) catch e { return io.report(1, "worlds: {e}") }
  0
}
