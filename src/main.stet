import cli
import io
import system
import unix { Stderr }
import ./regulars
import ./replay
import ./results
import ./season
import ./viewing

type StormCount = Int where it >= 1, "has to be 1 or more"

// Plays a season of the Back Garden Laundry Cup, and saves its best match as an animated SVG.
//
// Enter a neighbour as in --enter "Gran: run when clouds 7 and runners 1 or drops 2". The triggers
// are clouds N (darkness, 1 to 9), drops N (felt), runners N (in sight), seconds N and NAME runs
// (in sight, as in "Bald Derek runs"). Write "run carefully when" to make two trips, and add "bluff
// when ...," to stroll out with an empty basket.
data Options {
  enter: List<Text>,        // add a neighbour, as often as you like
  follow: Text?,            // print this neighbour's form, match by match
  watch: Text?,             // replay a match: its number, or the followed neighbour's best or worst
  out: cli.File?,           // where to save the highlight (laundry-cup.svg by default)
  seed: Int = 1,            // picks the season's weather
  storms: StormCount = 12,  // each is played once for every neighbour
}

Options is cli.Cli {
  enter as "-e --enter ENTRY",
  follow as "--follow NAME",
  watch as "--watch WHICH",
  out as "-o --out FILE"
}

fn complain(exit_code: u8, message: Str) -> u8 {
  io.report(exit_code, "laundry-cup: {system.unquoted_line(message)}")
}

// The results make way for a film that has gone to standard output.
fn print_results(text: Str, is_stdout_taken: Bool) {
  if not is_stdout_taken {
    io.write_stdout(text)
  } else if Stderr.write(text) is :failed(reason) {
    fail io.error("standard error", reason)
  }
}

fn main() -> u8 {
  options = cli.read<Options>("laundry-cup") catch e { return cli.report(e) }
  entrants = regulars.field_with(options.enter) catch bad { return complain(2, bad.problem) }
  viewer = viewing.parse(options.follow, options.watch, entrants, options.storms) catch bad {
    return complain(2, bad.problem)
  }

  played = season.play_season(entrants, options.seed, options.storms, viewer)
  out: Path = if options.out is some(file) { file.path() } else { "laundry-cup.svg" }

  // Ask before saving, which replaces the file. If `out` can't be looked at, the save will say so.
  is_stdout_taken = io.is_same_file(out, "/dev/stdout") catch _ { false }
  io.save_or_print(out, add => add(replay.svg(played))) catch e {
    return complain(1, "can't save the highlight: {e}")
  }

  print_results(results.text(played), is_stdout_taken) catch e {
    return complain(1, "the results were lost: {e}")
  }

  0
}
