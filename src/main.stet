// treasure WORLD [--seed N] [--survey N] [--effort N]
import cli
import io
import system
import ./atlas { Atlas }
import ./guide { guide }
import ./filler/filler { add_filler, counts_filler, only_adds_filler }
import ./parse { parse }
import ./placement { is_well_placed }
import ./report
import ./rules { has_no_trap, is_always_winnable }
import ./search { GaveUp }
import ./shuffle { Shuffler }
import ./spoiler { spoiler, tells }
import ./survey { survey }
import ./tour { Tour }
import ./traps { rule_out_traps }
import ./world { ItemId, World }

// Shuffles an adventure's items so that it can always be won, and prints a spoiler guide.
data Options {
  world: cli.FileOrDash,
  seed: u64?,                    // the same seed gives the same game (default: a random one)
  survey: Positive?,             // shuffle N seeds, from --seed or else 1, and print statistics
  effort: Positive = 1_000_000,  // give up on a seed after about N reachability tests
}

type Positive = Int where it >= 1

Options is cli.Cli { world as "WORLD", seed as "-s --seed" }

// Each case holds the message for the user.
type Failure = refused(Text) | bad_input(Text) | write_failed(Text)

// A seed that's chosen for the user is short enough to read out.
const random_seeds = 1_000_000_000

fn read_world(file: cli.FileOrDash) -> World {
  bytes = io.reader_or_stdin(file.path()).read_all() catch e { fail Failure.bad_input("{e}") }
  text = bytes.utf8() else fail Failure.bad_input("the world isn't UTF-8 text")
  parse(text) catch mistake {
    line = mistake.line else fail Failure.bad_input(mistake.message)
    fail Failure.bad_input("line {line}: {mistake.message}")
  }
}

// All of the spec's rules, for the game that this tour plays. Any Tour's steps are legal.
// `placed` has what the search put in the chests, before any filler.
spec fn is_good_game(tour: Tour, world: World, placed: [ItemId?]) -> Bool {
  is_always_winnable(world, placed)
    and is_well_placed(tour.world, tour.contents)
    and tour.is_finished()
    and if world.filler is none {
      tour.plays(world, placed)
    } else {
      counts_filler(tour.world, world) and only_adds_filler(tour.contents, world, placed)
    }
}

fn output_for(options: Options, world: World) -> Text {
  claim if succeeds { world.has_warp or has_no_trap(world) }
  claim if succeeds and options.survey is none {
    any spoiler(number, tour) returned _ {
      any Shuffler.shuffle(_, drawn, _) returned found {
        drawn == number
          and tells(result, number, tour)
          and is_good_game(tour, world, found.placement.contents)
      }
    }
  }

  rule_out_traps(world, options.effort) catch peril {
    fail Failure.refused(report.peril(world, peril))
  }

  shuffler = Shuffler(world) catch flaw { fail Failure.refused(report.flaw(world, flaw)) }
  if options.survey is some(seeds) {
    first = options.seed else 1
    last = first.checked_add(u64(seeds - 1))
      else fail Failure.bad_input("the survey runs past the last seed")
    return report.summary(world, survey(shuffler, first, last, options.effort))
  }

  seed = options.seed else u64(Random.below(random_seeds))
  shuffled = shuffler.shuffle(seed, options.effort)
  if world.filler is some(name) {
    added = add_filler(shuffled.placement, name)
    if report.left_empty(world, added.unsettled) is some(warning) {
      io.print_error("treasure: {warning}")
    }

    return spoiler(seed, guide(Atlas(world), added.world, added.contents))
  }

  spoiler(seed, guide(Atlas(world), world, shuffled.placement.contents))
}

fn run(options: Options) {
  // Neither a game nor a survey is printed for a world that a player could be trapped in.
  claim before io.with_stdout(_) {
    any read_world(_) returned designed { designed.has_warp or has_no_trap(designed) }
  }

  // What's printed is a good game of the world that was read, under the seed that it came from.
  claim if succeeds and options.survey is none {
    any read_world(_) returned designed {
      any spoiler(number, tour) returned _ {
        any Shuffler.shuffle(_, drawn, _) returned found {
          drawn == number
            and io.printed() is some(text)
            and tells(text, number, tour)
            and is_good_game(tour, designed, found.placement.contents)
        }
      }
    }
  }

  world = read_world(options.world)
  output = output_for(options, world) catch GaveUp(outcome) {
    fail Failure.refused(report.gave_up(world, outcome))
  }

  io.with_stdout(add => add(output)) catch e {
    fail Failure.write_failed("the output is incomplete: {e}")
  }
}

fn report_error(exit_code: u8, message: Str) -> u8 {
  io.report(exit_code, "treasure: {system.unquoted_line(message)}")
}

fn main() -> u8 {
  options = cli.read<Options>("treasure") catch e { return cli.report(e) }
  run(options) catch failure {
    return match failure {
      :refused(message) => report_error(1, message)
      :bad_input(message) => report_error(2, message)
      :write_failed(message) => report_error(3, message)
    }
  }

  0
}
