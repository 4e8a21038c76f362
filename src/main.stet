// tracker-move FOLDER
//
// Moves tickets from the tracker at SOURCE_URL to another, as FOLDER/move.json says.
import cli
import io
import ./config
import ./failure { Failure }
import ./plan
import ./source { Source }

// Moves tickets from one issue tracker to another.
data Options {
  folder: cli.File,  // holds move.json
}

Options is cli.Cli { folder as "FOLDER" }

fn run(folder: Path) -> u8 {
  (setup, old_tracker) = (config.load(folder), Source.from_env()) catch e {
    fail Failure.bad_setup("{e}")
  }

  tickets = plan.translate(old_tracker.threads(), setup)
  Console.print("Read {tickets.size.with_noun("ticket", "tickets")}.")
  0
}

fn main() -> u8 {
  options = cli.read<Options>("tracker-move") catch e { return cli.report(e) }
  run(options.folder.path()) catch reason {
    (exit_code, message) = match reason {
      :stopped(message) => (u8(1), message)
      :bad_setup(message) => (u8(2), message)
    }

    io.print_error("tracker-move: {message}")
    exit_code
  }
}
