// backup-nights FILE [--nights N] [--years N] [--save NEW --on DATE]
import cli
import io
import system
import time
import ./plan
import ./saved_file
import ./search
import ./site_file
import ./summary
import ./timetable

type Years = Int where 1 <= it <= 10

// Plans full and incremental backups for the site that a JSON file describes.
data Options {
  file: cli.File,
  nights: plan.Horizon = 28,  // how many nights of the schedule to print
  years: Years = 1,           // how many years the cycles have to hold for
  save: cli.File?,            // also write a new site file, to plan again from
  on: time.Date?,             // the date that the new file starts on
} where (save is none) == (on is none), "--save and --on have to be given together"

Options is cli.Cli { file as "FILE", save as "--save NEW", on as "--on DATE" }

table Outcome   | exit_code: u8 {
  holds         | 0
  does_not_hold | 1
  bad_input     | 2
  output_lost   | 3
}

fn complain(outcome: Outcome, message: Str) -> u8 {
  io.report(outcome.exit_code, "backup-nights: {system.unquoted_line(message)}")
}

fn main() -> u8 {
  // No file is ever replaced or removed.
  claim never uses files except [files.read, io.save_new]

  options = cli.read<Options>("backup-nights") catch e { return cli.report(e) }
  text = io.read_text(options.file.path()) catch e { return complain(:bad_input, "{e}") }
  site = site_file.parse(text) catch e { return complain(:bad_input, e.message) }

  // Saving checks this too, but only after the search, and only if the folder can be written to.
  if options.save is some(new) and (io.exists(new.path()) catch _ { false }) {
    return complain(:bad_input, "--save: {io.error(new.path(), :exists)}")
  }

  horizon = max(options.years * 365, options.nights)
  chosen = plan.assess(site, search.pick_cycles(site, horizon), horizon)
  var outcome: Outcome = if chosen.holds(site) { :holds } else { :does_not_hold }

  // This comes first, so that bad input prints no report, and a closed pipe doesn't cost the file.
  if options.save is some(new) and options.on is some(date) {
    saved = saved_file.text(text, site, chosen, date) catch e {
      return complain(:bad_input, "--on: {e.reason}")
    }

    io.save_new(new.path(), saved) catch e {
      if e.reason is :exists { return complain(:bad_input, "--save: {e}") }
      outcome = :output_lost
      _ = complain(outcome, "the new file wasn't saved: {e}")
    }
  }

  io.with_stdout(print => {
    print(summary.text(site, chosen) + "\n")
    print(timetable.text(site, chosen, options.nights))
  }) catch e {
    return complain(:output_lost, "the output is incomplete: {e}")
  }

  outcome.exit_code
}
