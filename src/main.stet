// backup-nights FILE [--nights N] [--years N]
import cli
import io
import system
import ./plan
import ./search
import ./site_file
import ./summary
import ./timetable

type Years = Int where 1 <= it <= 10

// Plans full and incremental backups for the site that a JSON file describes.
data Options {
  file: cli.File,
  nights: plan.Horizon = 28,  // how many nights of the schedule to print
  years: Years = 1,           // how many years the cycles have to hold for
}

Options is cli.Cli { file as "FILE" }

table Outcome   | exit_code: u8 {
  holds         | 0
  does_not_hold | 1
  bad_input     | 2
  output_lost   | 3
}

fn complain(outcome: Outcome, message: Str) -> u8 {
  io.report(outcome.exit_code, "backup-nights: {system.unquoted_line(message)}")
}

fn main() -> u8 {
  options = cli.read<Options>("backup-nights") catch e { return cli.report(e) }
  text = io.read_text(options.file.path()) catch e { return complain(:bad_input, "{e}") }
  site = site_file.parse(text) catch e { return complain(:bad_input, e.message) }

  horizon = max(options.years * 365, options.nights)
  chosen = plan.assess(site, search.pick_cycles(site, horizon), horizon)
  io.with_stdout(print => {
    print(summary.text(site, chosen) + "\n")
    print(timetable.text(site, chosen, options.nights))
  }) catch e {
    return complain(:output_lost, "the output is incomplete: {e}")
  }

  if chosen.holds(site) { Outcome.holds.exit_code } else { Outcome.does_not_hold.exit_code }
}
