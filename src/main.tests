// These tests run the real main on a simulated machine, with the files in examples/.
import server/scenarios { CommandResult, read_file, run_command, write_file }

const example_terms: [u8] = embed "../examples/terms.json"
const example_jobs: [u8] = embed "../examples/jobs.json"
const example_visit: [u8] = embed "../examples/visit.json"
const example_settlement: [u8] = embed "../test/settlement.json"
const example_statement: [u8] = embed "../test/statement.txt"

fn with_examples(scene: fn()) {
  scenarios.run(
    main,
    autostart: false,
    files: [("terms", example_terms), ("jobs", example_jobs), ("visit", example_visit)],
    scene,
  )
}

fn edit_file(name: Str, before: Str, after: Str) {
  contents = read_file(name) else panic("the examples are there")
  expect contents.contains(before)
  write_file(name, contents.replace(before, after))
}

fn refused(exit_code: Int, message: Str) -> CommandResult {
  CommandResult { exit_code, stderr: "reopen: {message}\n" }
}

test "a quote prints the settlement, and changes nothing" with scenarios {
  with_examples(() => {
    expect run_command("quote terms jobs visit")
      == CommandResult { stdout: example_statement.utf8_lossy() }
    expect run_command("quote --json terms jobs visit")
      == CommandResult { stdout: example_settlement.utf8_lossy() }
    expect read_file("jobs") == example_jobs.utf8_lossy()
  })
}

test "input that the library refuses exits with 1" with scenarios {
  with_examples(() => {
    edit_file("visit", "phone-4471", "phone-4417")
    expect run_command("quote terms jobs visit")
      == refused(1, "there's no past job on device phone-4417")
  })
}

test "a file that can't be read exits with 2, and is named" with scenarios {
  with_examples(() => {
    expect run_command("quote terms nope visit") == refused(2, "nope: no such file or folder")

    edit_file("visit", "removable", "removeable")
    expect run_command("quote terms jobs visit")
      == refused(2, "visit: line 18: removeable isn't allowed here. Did you mean removable?")

    edit_file("jobs", "6500", "-6500")
    expect run_command("quote terms jobs visit")
      == refused(2, `jobs: "[0].repairs[0].paid_cents": can't be negative`)
  })
}

test "a damaged file gives a settlement or a message, and never a crash" (
  position: u16,
  new_byte: u8?,
) with scenarios {
  name = each("terms", "jobs", "visit")
  with_examples(() => {
    var contents = scenarios.read_file_bytes(name) else panic("the examples are there")
    index = Int(position) % contents.size
    if new_byte is some(byte) { contents[index] = byte } else { contents.truncate(index) }
    write_file(name, contents)

    outcome = run_command("quote terms jobs visit")
    expect outcome.exit_code <= 2
    expect (outcome.exit_code == 0) == outcome.stderr.is_empty()
    expect (outcome.exit_code == 0) != outcome.stdout.is_empty()
  })
}
