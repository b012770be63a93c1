// The command that drives the library. It reads the shop's files, and prints a settlement.
import cli
import io
import json { Json }
import system
import ./jobs { Job }
import ./refusal { Refusal }
import ./repairs { reopen }
import ./statement { statement }
import ./terms { Terms }
import ./visit { Visit }

// Reopens a paid repair when the device comes back.
data Options {
  json: Bool,  // print JSON in place of a statement
  command: Command,
}

type Command =
  | quote(Files)  // print the settlement, and change nothing

data Files {
  terms: cli.File,  // the warranties, suppliers and symptoms
  jobs: cli.File,   // the past jobs
  visit: cli.File,  // the technician's new findings
}

Options is cli.Cli { command as "COMMAND" }
Files is cli.Cli { terms as "TERMS", jobs as "JOBS", visit as "VISIT" }

// Each holds the message for the user.
type Failure = unreadable(Text) | unwritten(Text)

// An unknown field is refused, since a misspelled one would silently take its default.
fn parse<T: Json + Owned>(file: cli.File, contents: [u8]) -> T {
  json.decode_strict<T>(contents) catch e { fail Failure.unreadable("{file}: {e}") }
}

fn load<T: Json + Owned>(file: cli.File) -> T {
  contents = io.read(file.path()) catch e { fail Failure.unreadable(e.unquoted()) }
  parse<T>(file, contents)
}

fn run(options: Options) {
  :quote(files) = options.command
  settlement =
    reopen(load<Terms>(files.terms), load<List<Job>>(files.jobs), load<Visit>(files.visit))
  output = if options.json {
    "{json.pretty(json.encode(settlement))}\n"
  } else {
    statement(settlement)
  }

  io.write_stdout(output) catch e {
    fail Failure.unwritten("the output is incomplete: {e.unquoted()}")
  }
}

fn report_error(exit_code: u8, message: Str) -> u8 {
  io.report(exit_code, "reopen: {system.unquoted_line(message)}")
}

fn main() -> u8 {
  options = cli.read<Options>("reopen") catch e { return cli.report(e) }
  run(options) catch e {
    return match e {
      Refusal(refusal) => report_error(1, "{refusal}")
      Failure(:unreadable(message)) => report_error(2, message)
      Failure(:unwritten(message)) => report_error(3, message)
    }
  }

  0
}
