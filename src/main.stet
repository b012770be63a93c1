// The command that drives the library. It reads the shop's files, and prints a settlement.
import cli
import io
import json { Json }
import system
import ./jobs { Job }
import ./refusal { Refusal }
import ./repairs { Settlement, reopen }
import ./statement { statement }
import ./terms { Terms }
import ./visit { Visit }

// Reopens a paid repair when the device comes back.
data Options {
  json: Bool,  // print JSON in place of a statement
  command: Command,
}

type Command =
  | quote(Files)   // print the settlement, and change nothing
  | settle(Files)  // print the settlement, and add its job to JOBS

data Files {
  terms: cli.File,  // the warranties, suppliers and symptoms
  jobs: cli.File,   // the past jobs
  visit: cli.File,  // the technician's new findings
}

Options is cli.Cli { command as "COMMAND" }
Files is cli.Cli { terms as "TERMS", jobs as "JOBS", visit as "VISIT" }

// Each holds the message for the user.
type Failure = unreadable(Text) | unwritten(Text)

// An unknown field is refused, since a misspelled one would silently take its default.
fn parse<T: Json + Owned>(file: cli.File, contents: [u8]) -> T {
  json.decode_strict<T>(contents) catch e { fail Failure.unreadable("{file}: {e}") }
}

fn load<T: Json + Owned>(file: cli.File) -> T {
  contents = io.read(file.path()) catch e { fail Failure.unreadable(e.unquoted()) }
  parse<T>(file, contents)
}

fn quote(files: Files) -> Settlement {
  reopen(load<Terms>(files.terms), load<List<Job>>(files.jobs), load<Visit>(files.visit))
}

// An update's failure doesn't say whether it was reading or writing, and it has its own reasons for
// a path such as "old/". So this first fails as `load` would, without reading the file twice.
fn check_readable(file: cli.File) {
  {
    opened = io.open(file.path())
    if opened.stat().kind == :folder { fail opened.error(:is_folder) }
  } catch e {
    fail Failure.unreadable(e.unquoted())
  }
}

// Runs take turns on the file of jobs, so two at once can't both credit one charge.
fn settle(files: Files) -> Settlement {
  terms = load<Terms>(files.terms)
  check_readable(files.jobs)
  visit = load<Visit>(files.visit)
  var settled: Settlement? = none
  io.update(files.jobs.path(), saved => {
    contents = saved else fail Failure.unreadable("{files.jobs}: no such file or folder")
    past = parse<List<Job>>(files.jobs, contents)
    settlement = reopen(terms, past, visit)
    settled = settlement
    to_json(past + [settlement.record]).into_bytes()
  }) catch io.Error(e) {
    fail Failure.unwritten("job {visit.id} may not have been saved: {e.unquoted()}")
  }

  settled else panic("a successful update has run its closure")
}

fn to_json<T: Json>(value: T) -> Text { "{json.pretty(json.encode(value))}\n" }

fn run(options: Options) {
  settlement = match options.command {
    :quote(files) => quote(files)
    :settle(files) => settle(files)
  }

  io.write_stdout(if options.json { to_json(settlement) } else { statement(settlement) }) catch e {
    saved = if options.command is :settle(_) {
      "job {settlement.record.id} was saved, but "
    } else {
      ""
    }

    fail Failure.unwritten("{saved}the output is incomplete: {e.unquoted()}")
  }
}

fn report_error(exit_code: u8, message: Str) -> u8 {
  io.report(exit_code, "reopen: {system.unquoted_line(message)}")
}

fn main() -> u8 {
  options = cli.read<Options>("reopen") catch e { return cli.report(e) }
  run(options) catch e {
    return match e {
      Refusal(refusal) => report_error(1, "{refusal}")
      Failure(:unreadable(message)) => report_error(2, message)
      Failure(:unwritten(message)) => report_error(3, message)
    }
  }

  0
}
