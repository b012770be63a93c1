import ./samples { battery_job, day, job, shop_terms, sold }

fn history_of(past: [Job]) -> History { History.of(shop_terms(), past, "phone") }

test "a warranty covers its last day, and not the next" {
  history = history_of([battery_job()])
  expect history.cover("battery", day(180))?.id.job == "J1"
  expect history.cover("battery", day(181)) is none
  expect history.cover("port", day(1)) is none
}

test "a promised end date outranks today's terms" {
  repair = Repair { ..sold("port", "no_charge", 100), covered_until: day(400) }
  expect history_of([job("J1", 0, [repair])]).cover("port", day(400)) is not none
}

test "another device's jobs are left out" {
  expect history_of([Job { ..battery_job(), device: "tablet" }]).charges.is_empty()
}

test "the latest part is the one in the device, however the jobs are listed" {
  later = job("J2", 9, [sold("battery", "drains", 7000)])
  history = history_of(each([battery_job(), later], [later, battery_job()]))
  expect history.fitted("battery")?.job == "J2"
  expect history.charges[0].fitted is none
}

test "labor alone leaves the fitted part where it is" {
  labor = job("J2", 9, [Repair { ..sold("battery", "drains", 900), fitted: none }])
  expect history_of([battery_job(), labor]).fitted("battery")?.job == "J1"
}

test "records that can't be trusted are refused" {
  port = sold("port", "no_charge", 100)
  expect history_of([battery_job(), Job { ..battery_job(), device: "tablet" }]) fails :repeated_job(
    "J1"
  )
  expect history_of([job("J1", 0, [port, port])]) fails :repeated_part("J1", "port")
  expect history_of([job("J1", 0, [sold("prot", "drains", 1)])]) fails :unknown_part("prot")
  expect history_of([job("J1", 0, [sold("port", "hums", 1)])]) fails :unknown_symptom("hums")
  expect history_of([Job { ..battery_job(), needed: ["port"] }]) fails :never_repaired("J1", "port")
}
