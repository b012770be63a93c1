import ./jobs { Credit, Fault, Repair, SupplierClaim, WarrantyEnd }
import ./samples { battery_job, day, job, shop_terms, sold }

fn history_of(past: [Job]) -> History { History.of(shop_terms(), past, "phone") }

test "a warranty covers its last day, and not the next" {
  history = history_of([battery_job()])
  expect history.cover("battery", day(180))?.id.job == "J1"
  expect history.cover("battery", day(181)) is none
  expect history.cover("port", day(1)) is none
}

test "a promised end date outranks today's terms" {
  repair = Repair { ..sold(:port, paid_cents: 100), covered_until: day(400) }
  expect history_of([job("J1", 0, [repair])]).cover("port", day(400)) is not none
}

test "another device's jobs are left out" {
  expect history_of([Job { ..battery_job(), device: "tablet" }]).charges.is_empty()
}

test "the latest part is the one in the device, however the jobs are listed" {
  later = job("J2", 9, [sold(:battery, "drains", paid_cents: 7000)])
  history = history_of(each([battery_job(), later], [later, battery_job()]))
  expect history.fitted("battery")?.job == "J2"
  expect history.charges[0].fitted is none
}

test "labor alone leaves the fitted part where it is" {
  labor = job("J2", 9, [Repair { ..sold(:battery, "drains", paid_cents: 900), fitted: none }])
  expect history_of([battery_job(), labor]).fitted("battery")?.job == "J1"
}

test "records that can't be trusted are refused" {
  port = sold(:port, paid_cents: 100)
  expect history_of([battery_job(), Job { ..battery_job(), device: "tablet" }]) fails :repeated_job(
    "J1"
  )
  expect history_of([job("J1", 0, [port, port])]) fails :repeated_part("J1", "port")
  expect history_of([job("J1", 0, [Repair { ..port, part: "prot" }])]) fails :unknown_part("prot")
  expect history_of([job("J1", 0, [sold(:port, "hums", paid_cents: 1)])]) fails :unknown_symptom(
    "hums"
  )
  expect history_of([Job { ..battery_job(), postponed: ["prot"] }]) fails :unknown_part("prot")
  expect history_of([Job { ..battery_job(), needed: ["port"] }]) fails :never_repaired("J1", "port")
}

fn battery_charge() -> ChargeId { ChargeId { job: "J1", part: "battery" } }

fn crediting(id: Str, on: Int, credits: [Credit]) -> Job { Job { ..job(id, on, []), credits } }

fn redoing(on: Int) -> Job {
  job("J2", on, [Repair { ..sold(:battery, paid_cents: 0), redoes: "J1" }])
}

test "warranty work keeps the warranty that was left, or gets the rework days if that's more" {
  early = history_of([battery_job(), redoing(21)])
  expect early.charges.map(charge => charge.covered_until) == [day(180)]
  expect early.fitted("battery")?.job == "J2"
  expect history_of([battery_job(), redoing(170)]).charges[0].covered_until == day(200)
}

test "a credit ends the repair's warranty" {
  credit = Credit { charge: battery_charge(), cents: 8000 }
  expect history_of([battery_job(), crediting("J2", 5, [credit])]).cover("battery", day(5)) is none
}

test "a record of a second, wrong or baseless credit is refused" {
  charge = battery_charge()
  credit = Credit { charge, cents: 8000 }
  expect history_of([
    battery_job(),
    crediting("J2", 5, [credit]),
    crediting("J3", 6, [credit]),
  ]) fails :already_credited("J3", _)
  expect history_of([battery_job(), crediting("J2", 5, [credit, credit])]) fails :already_credited(
    "J2",
    _,
  )
  expect history_of([
    battery_job(),
    crediting("J2", 5, [Credit { charge, cents: 8001 }]),
  ]) fails :wrong_credit("J2", _)
  expect history_of([battery_job(), crediting("J2", -1, [credit])]) fails :unknown_charge("J2", _)
  expect history_of([redoing(5)]) fails :unknown_charge("J2", _)
}

test "a job can't be added to a history twice" {
  history = History.of(shop_terms(), [battery_job()], "phone")
  expect history.with_job(shop_terms(), battery_job()) fails :repeated_job("J1")
}

fn claim_by_hand(fitted_in: Str) -> Job {
  claimed = SupplierClaim {
    supplier: "acme",
    part: "battery",
    fitted_in,
    ground: :defective,
    cents: 2500,
  }

  Job { ..job("J2", 9, []), supplier_claims: [claimed] }
}

test "a part that was claimed can't be claimed again, even if no job replaced it" {
  expect history_of([battery_job(), claim_by_hand("J1")]).fitted("battery") is none
}

test "a claim has to name a part that an earlier job fitted" {
  fitted_in = each("J0", "J2")
  expect history_of([battery_job(), claim_by_hand(fitted_in)]) fails :never_fitted(
    "J2",
    "battery",
    _,
  )
}

fn dating(id: Str, part: Str) -> Job {
  Job { ..job("J2", 9, []), warranty_ends: [WarrantyEnd { job: id, part, covered_until: day(30) }] }
}

test "a fixed end has to name an earlier repair on the same device" {
  expect history_of([battery_job(), dating("J1", "battery")]).charges[0].covered_until == day(30)
  expect history_of([battery_job(), dating("J0", "battery")]) fails :unknown_repair("J2", _, "J0")
  expect history_of([battery_job(), dating("J1", "port")]) fails :unknown_repair("J2", "port", _)

  misfiled = Job { ..dating("J1", "battery"), device: "tablet" }
  expect history_of([battery_job(), misfiled]) fails :other_device("J2", "J1")
}

test "neither free work's warranty nor a fixed end can come before its job" {
  var free = redoing(21)
  free.repairs[0].covered_until = day(20)
  expect history_of([battery_job(), free]) fails :warranty_before_job("J2", "battery")

  var fixing = dating("J1", "battery")
  fixing.warranty_ends[0].covered_until = day(-1)
  expect history_of([battery_job(), fixing]) fails :warranty_before_job("J1", "battery")
}

fn leaving(parts: [Str]) -> Job {
  Job { ..battery_job(), unrepaired: parts.map(part => Fault { part, cause: :defect }) }
}

test "a job can't leave unrepaired a part that's unknown, repeated or repaired" {
  expect history_of([leaving(["prot"])]) fails :unknown_part("prot")
  expect history_of([leaving(["port", "screen", "port"])]) fails :repeated_part("J1", "port")
  expect history_of([leaving(["port", "battery"])]) fails :also_repaired("J1", "battery")
}

test "a past job can't clear an unknown or repeated part, but may clear one with nothing open" {
  expect history_of([Job { ..battery_job(), cleared: ["prot"] }]) fails :unknown_part("prot")
  expect history_of([Job { ..battery_job(), cleared: ["port", "port"] }]) fails :repeated_part(
    "J1",
    "port",
  )
  expect history_of([Job { ..battery_job(), cleared: ["port"] }]).pending.is_empty()
}
