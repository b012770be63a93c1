// These tests run the real main on a simulated machine, with the files in examples/.
import server/scenarios {
  CommandResult, check_all_or_nothing, check_concurrent, read_file, start_command, run_command,
  write_file,
}

const example_terms: [u8] = embed "../examples/terms.json"
const example_jobs: [u8] = embed "../examples/jobs.json"
const example_visit: [u8] = embed "../examples/visit.json"
const example_settlement: [u8] = embed "../test/settlement.json"
const example_statement: [u8] = embed "../test/statement.txt"

fn with_examples(scene: fn()) {
  scenarios.run(
    main,
    autostart: false,
    files: [("terms", example_terms), ("jobs", example_jobs), ("visit", example_visit)],
    scene,
  )
}

fn edit_file(name: Str, before: Str, after: Str) {
  contents = read_file(name) else panic("the examples are there")
  expect contents.contains(before)
  write_file(name, contents.replace(before, after))
}

fn refused(exit_code: Int, message: Str) -> CommandResult {
  CommandResult { exit_code, stderr: "reopen: {message}\n" }
}

fn saved_jobs() -> List<Job> {
  json.decode_strict<List<Job>>(read_file("jobs") else panic("the examples are there"))
}

fn offer_discount(cents: Str) {
  edit_file("visit", `"removable"`, "\"discount_cents\": {cents}, \"removable\"")
}

// The same return under another job's id, as when two technicians both write it up.
fn write_second_visit() { write_file("second", example_visit.replace("J2", "J3")) }

// `fields` are the visit's findings, and any that are optional.
fn write_visit(id: Str, date: Str, fields: Str, symptoms: Str = `["no_charge"]`) {
  write_file(
    "visit",
    "\{\"id\": \"{id}\", \"device\": \"phone-4471\", \"date\": \"{date}\", "
      + "\"symptoms\": {symptoms}, {fields}}",
  )
}

const port_left_waiting = `"findings": [{"part": "port", "cause": "defect"}]`

test "a quote prints the settlement, and changes nothing" with scenarios {
  with_examples(() => {
    expect run_command("quote terms jobs visit")
      == CommandResult { stdout: example_statement.utf8_lossy() }
    expect run_command("quote --json terms jobs visit")
      == CommandResult { stdout: example_settlement.utf8_lossy() }
    expect read_file("jobs") == example_jobs.utf8_lossy()
  })
}

test "input that the library refuses exits with 1" with scenarios {
  with_examples(() => {
    edit_file("visit", "phone-4471", "phone-4417")
    expect run_command("quote terms jobs visit")
      == refused(1, "there's no past job on device phone-4417")
  })
}

test "a warranty that ends before its job is refused, and nothing is saved" with scenarios {
  command = each("quote", "settle")
  last_day = each("2026-04-04", "2027-01-03")
  with_examples(() => {
    edit_file("jobs", `"paid_cents"`, "\"covered_until\": \"{last_day}\", \"paid_cents\"")
    edit_file("visit", "battery", "port")
    before = read_file("jobs")
    expect run_command("{command} terms jobs visit")
      == refused(1, "job J1's warranty on port ends before the job's date")
    expect read_file("jobs") == before
  })
}

test "of several things that are wrong, the same one is always named" with scenarios {
  (id, postponed, symptom, message) = each(
    ("J1", `["prot"]`, "hums", "there's already a job J1"),
    ("J2", `["prot"]`, "hums", "the terms have no part called prot"),
    ("J2", "[]", "hums", "the terms have no symptom called hums"),
    ("J2", "[]", "no_charge", "job J2 clears battery, which has no open fault"),
  )
  with_examples(() => {
    edit_file("jobs", `"repairs"`, "\"postponed\": {postponed}, \"repairs\"")
    write_visit(
      id,
      "2027-01-25",
      `"findings": [], "cleared": ["battery"]`,
      symptoms: "[\"{symptom}\"]",
    )
    before = read_file("jobs")
    expect run_command("settle terms jobs visit") == refused(1, message)
    expect read_file("jobs") == before
  })
}

test "a file that can't be read exits with 2, and is named" with scenarios {
  with_examples(() => {
    expect run_command("quote terms nope visit") == refused(2, "nope: no such file or folder")

    edit_file("visit", "removable", "removeable")
    expect run_command("quote terms jobs visit")
      == refused(2, "visit: line 18: removeable isn't allowed here. Did you mean removable?")

    edit_file("jobs", "6500", "-6500")
    expect run_command("quote terms jobs visit")
      == refused(2, `jobs: "[0].repairs[0].paid_cents": can't be negative`)
  })
}

test "a damaged file gives a settlement or a message, and never a crash" (
  position: u16,
  new_byte: u8?,
) with scenarios {
  name = each("terms", "jobs", "visit")
  with_examples(() => {
    var contents = scenarios.read_file_bytes(name) else panic("the examples are there")
    index = Int(position) % contents.size
    if new_byte is some(byte) { contents[index] = byte } else { contents.truncate(index) }
    write_file(name, contents)

    outcome = run_command("quote terms jobs visit")
    expect outcome.exit_code <= 2
    expect (outcome.exit_code == 0) == outcome.stderr.is_empty()
    expect (outcome.exit_code == 0) != outcome.stdout.is_empty()
  })
}

test "a settled visit is added to the jobs, and can't be settled again" with scenarios {
  with_examples(() => {
    before = saved_jobs()
    expect run_command("settle terms jobs visit")
      == CommandResult { stdout: example_statement.utf8_lossy() }
    after = saved_jobs()
    expect after == before + [json.parse(example_settlement).at("record").decode<Job>()]

    expect run_command("settle terms jobs visit") == refused(1, "there's already a job J2")
    expect saved_jobs() == after
  })
}

test "a discount is printed after the credits, under what's billed" with scenarios {
  with_examples(() => {
    offer_discount("1500")
    printed = run_command("settle terms jobs visit").stdout
    expect printed.contains("""
      BILL                                       price  billed
      battery   missed by an earlier diagnosis   80.00   80.00
      screen    new damage                      120.00  120.00
      port      credit: not needed in job J1            -65.00
      Discount                                          -15.00
      Due                                               120.00
      """)
    expect printed.contains("""
      JOB'S VALUE  265.00
      customer     185.00
      suppliers     12.00
      shop          68.00
      """)
  })
}

test "a discount of 0 leaves the statement as it is" with scenarios {
  with_examples(() => {
    offer_discount("0")
    expect run_command("settle terms jobs visit")
      == CommandResult { stdout: example_statement.utf8_lossy() }
  })
}

test "the discount given is printed in JSON, and saved after jobs that have none" with scenarios {
  (offered, given, due) = each(("1500", 1500, 12000), ("25000", 20000, -6500))
  with_examples(() => {
    offer_discount(offered)
    printed = json.parse(run_command("settle --json terms jobs visit").stdout)
    expect printed.at("bill").at("billed_cents").decode<Int>() == 20000
    expect printed.at("bill").at("discount_cents").decode<Int>() == given
    expect printed.at("bill").at("due_cents").decode<Int>() == due
    expect printed.at("record").at("discount_cents").decode<Int>() == given
    expect saved_jobs().map(job => Int(job.discount_cents)) == [0, given]
  })
}

test "a negative or fractional discount exits with 2, and nothing is saved" with scenarios {
  command = each("quote", "settle")
  (offered, problem) = each(("-1", "can't be negative"), ("10.5", "must be a whole number"))
  with_examples(() => {
    offer_discount(offered)
    expect run_command("{command} terms jobs visit")
      == refused(2, "visit: \"discount_cents\": {problem}")
    expect read_file("jobs") == example_jobs.utf8_lossy()
  })
}

test "a first visit can be settled into an empty list of jobs, once" with scenarios {
  with_examples(() => {
    write_file("jobs", "[]")
    edit_file("visit", `"removable": ["port"]`, `"is_first": true`)
    expect run_command("settle terms jobs visit").exit_code == 0
    expect saved_jobs().map(job => job.id) == ["J2"]

    edit_file("visit", "J2", "J3")
    expect run_command("settle terms jobs visit")
      == refused(1, "this isn't a first visit, since device phone-4471 already has job J2")
    expect saved_jobs().size == 1
  })
}

test "of two first visits of one device at once, only one starts its record" with scenarios {
  with_examples(() => {
    write_file("jobs", "[]")
    edit_file("visit", `"removable": ["port"]`, `"is_first": true`)
    write_file("second", (read_file("visit") else panic("it's there")).replace("J2", "J3"))
    check_concurrent("settle terms jobs visit", "settle terms jobs second")
  })
}

test "a later visit doesn't credit the same charge again" with scenarios {
  with_examples(() => {
    write_second_visit()
    expect run_command("settle terms jobs visit").exit_code == 0
    expect run_command("settle terms jobs second").exit_code == 0
    expect saved_jobs().map(job => job.credits.size) == [0, 1, 0]
  })
}

test "a repair that has to wait is remembered in the file of jobs" with scenarios {
  with_examples(() => {
    write_visit("J2", "2027-04-01", port_left_waiting, symptoms: "[]")
    expect run_command("settle terms jobs visit").exit_code == 0

    write_visit("J3", "2027-05-01", port_left_waiting, symptoms: "[]")
    expect run_command("quote terms jobs visit").stdout.contains("reported under warranty")
  })
}

test "waiting work is on its own statement and on later ones, and in the JSON" with scenarios {
  later = each(port_left_waiting, `"findings": []`)
  with_examples(() => {
    for (id, date, fields) in [
      ("J2", "2027-01-10", port_left_waiting),
      ("J3", "2027-01-25", later),
    ] {
      write_visit(id, date, fields)
      printed = json.parse(run_command("quote --json terms jobs visit").stdout)
      expect run_command("settle terms jobs visit").stdout.contains("""
        WAITING WARRANTY WORK  from job  date
        port                   J2        2027-01-10

        JOB'S VALUE
        """)
      expect printed.at("waiting").decode<List<Map<Text, Text>>>()
        == [Map.of_pairs([("part", "port"), ("job", "J2"), ("date", "2027-01-10")])]
      expect printed.at("open_faults").decode<List<Map<Text, Text>>>().is_empty()
    }
  })
}

test "waiting work can be cleared once, and a second try saves nothing" with scenarios {
  clearing = `"findings": [], "cleared": ["port"]`
  with_examples(() => {
    write_visit("J2", "2027-01-10", port_left_waiting)
    expect run_command("settle terms jobs visit").exit_code == 0

    write_visit("J3", "2027-01-25", clearing)
    outcome = run_command("settle terms jobs visit")
    expect outcome.exit_code == 0 and not outcome.stdout.contains("WAITING")

    before = read_file("jobs")
    write_visit("J4", "2027-02-01", clearing)
    expect run_command("settle terms jobs visit")
      == refused(1, "job J4 clears port, which has no open fault")
    expect read_file("jobs") == before
  })
}

test "an open fault is remembered in the file of jobs until a visit clears it" with scenarios {
  cracked = `"findings": [{"part": "screen", "cause": "damage"}], "cleared": []`
  clearing = `"findings": [], "cleared": ["screen"]`
  with_examples(() => {
    write_visit("J2", "2027-01-18", cracked, symptoms: "[]")
    expect run_command("settle terms jobs visit").exit_code == 0

    write_visit("J3", "2027-02-01", cracked, symptoms: "[]")
    printed = json.parse(run_command("quote --json terms jobs visit").stdout)
    expect printed.at("open_faults").decode<List<Map<Text, Text>>>() == [
      Map.of_pairs([
        ("part", "screen"),
        ("cause", "damage"),
        ("job", "J2"),
        ("date", "2027-01-18"),
      ]),
    ]

    write_visit("J3", "2027-02-01", clearing, symptoms: "[]")
    expect run_command("settle terms jobs visit").exit_code == 0

    edit_file("visit", "J3", "J4")
    expect run_command("settle terms jobs visit")
      == refused(1, "job J4 clears screen, which has no open fault")
    expect saved_jobs().size == 3
  })
}

test "a warranty's end is remembered if it was settled, and not if it was quoted" with scenarios {
  (command, warranty) = each(("settle", "last day, to 2027-04-04"), ("quote", "none"))
  with_examples(() => {
    write_visit("J2", "2027-01-25", `"findings": []`, symptoms: "[]")
    expect run_command("{command} terms jobs visit").stdout.contains("to 2027-04-04")

    edit_file("terms", `"warranty_days": 90`, `"warranty_days": 30`)
    write_visit("J3", "2027-04-04", `"findings": []`, symptoms: "[]")
    expect run_command("quote terms jobs visit").stdout.contains("port           {warranty}")
  })
}

test "settling never creates the file of jobs, or overwrites one that it can't read"
    with scenarios {
  with_examples(() => {
    expect run_command("settle terms nope visit") == refused(2, "nope: no such file or folder")
    expect read_file("nope") is none
    expect run_command("settle terms no/jobs visit")
      == refused(2, "no/jobs: no such file or folder")

    edit_file("jobs", `"device"`, `"note": "keep me", "device"`)
    before = read_file("jobs")
    expect run_command("settle terms jobs visit").exit_code == 2
    expect read_file("jobs") == before
  })
}

test "settling says just what a quote does of a folder, or of a path that leads nowhere"
    with scenarios {
  command = each("quote", "settle")
  (path, problem) = each(
    ("old", "it's a folder"),
    ("old/", "it's a folder"),
    (".", "it's a folder"),
    ("jobs/2027", "it isn't a folder"),
  )
  with_examples(() => {
    write_file("old/jobs", example_jobs)
    expect run_command("{command} terms {path} visit") == refused(2, "{path}: {problem}")
  })
}

test "however JOBS is named, settling ends as a quote does" with scenarios {
  name = each("jobs", "old", "private", "nope", ".")
  path = "{name}{each("", "/", "/.", "/jobs", "/jobs/", "/nope")}"
  with_examples(() => {
    write_file("old/jobs", example_jobs)
    write_file("private", example_jobs)
    scenarios.main_host().edit_disk(disk => { disk.denied = ["private"] })
    expect run_command("quote terms {path} visit") == run_command("settle terms {path} visit")
  })
}

test "jobs that can be read but not written exit with 3" with scenarios {
  with_examples(() => {
    scenarios.main_host().edit_disk(disk => { disk.free_bytes = 0 })
    outcome = run_command("settle terms jobs visit")
    expect outcome.exit_code == 3
    expect outcome.stderr.starts_with("reopen: job J2 may not have been saved")
  })
}

test "if the statement is lost, the message says that the job was saved" with scenarios {
  with_examples(() => {
    process = start_command("settle terms jobs visit")
    process.close_output()
    expect process.wait_for_exit(1m) == 3
    expect process.stderr().starts_with("reopen: job J2 was saved, but the output is incomplete")
    expect saved_jobs().size == 2
  })
}

test "if a quote is lost, the message doesn't say that anything was saved" with scenarios {
  with_examples(() => {
    process = start_command("quote terms jobs visit")
    process.close_output()
    expect process.wait_for_exit(1m) == 3
    expect process.stderr().starts_with("reopen: the output is incomplete")
    expect saved_jobs().size == 1
  })
}

test "two commands at once act as if one ran after the other" with scenarios {
  first = each("settle terms jobs visit", "quote terms jobs visit")
  second = each("settle terms jobs visit", "settle terms jobs second")
  with_examples(() => {
    write_second_visit()
    check_concurrent(first, second)
  })
}

test "whatever fails, the jobs are the old ones or the new ones" with scenarios {
  with_examples(() => check_all_or_nothing("settle terms jobs visit"))
}
