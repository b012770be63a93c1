import time { Date, days_between }
import ./jobs { Cause, ChargeId, Credit, NewPart, Repair }
import ./samples { battery_job, comeback, day, found, job, shop_terms, sold }
import ./visit { Finding, Fix }

// Settles each visit in turn, after the battery job, and returns the settlements.
fn settle_all(visits: [Visit]) -> List<Settlement> {
  var past: List<Job> = [battery_job()], settlements = List<Settlement>()
  for visit in visits {
    settlement = reopen(shop_terms(), past, visit)
    past.push(settlement.record)
    settlements.push(settlement)
  }

  settlements
}

fn settle(visit: Visit) -> Settlement { reopen(shop_terms(), [battery_job()], visit) }

fn amounts_due(visits: [Visit]) -> List<Int> {
  settle_all(visits).map(settlement => settlement.bill.due_cents)
}

test "warranty work is free, however often it's needed" {
  battery = found("battery", :defect, 8000)
  expect settle(comeback("J2", 21, [battery])).verdicts == [:warranty]
  expect amounts_due([comeback("J2", 21, [battery]), comeback("J3", 40, [battery])]) == [0, 0]
}

test "after a mistaken diagnosis the customer pays the difference, or gets it back" {
  cheaper = settle(comeback("J2", 21, [found("port", :defect, 6500)]))
  expect cheaper.verdicts == [:mistaken_diagnosis]
  expect (cheaper.bill.billed_cents, cheaper.bill.credited_cents) == (6500, 8000)
  expect cheaper.bill.due_cents == -1500
  expect amounts_due([comeback("J2", 21, [found("power_chip", :defect, 9000)])]) == [1000]
}

test "a second mistake credits the second charge, and not the first again" {
  expect amounts_due([
    comeback("J2", 21, [found("port", :defect, 6500)]),
    comeback("J3", 30, [found("power_chip", :defect, 9000)]),
  ]) == [6500 - 8000, 9000 - 6500]
}

test "a charge is credited in full after its part was replaced under warranty" {
  expect amounts_due([
    comeback("J2", 170, [found("battery", :defect, 9999)]),
    comeback("J3", 200, [found("port", :defect, 6500)]),
  ]) == [0, 6500 - 8000]
}

test "a customer who turns down the right repair still gets the credit, once" {
  expect amounts_due([
    comeback("J2", 21, [Finding { part: "port", cause: :defect }]),
    comeback("J3", 30, [found("port", :defect, 6500)]),
  ]) == [-8000, 6500]
}

fn unrepaired(part: Str, cause: Cause) -> Finding { Finding { part, cause } }

test "a covered fault that has to wait is still free once the warranty has ended" {
  expect amounts_due([
    comeback("J2", 175, [unrepaired("battery", each(:defect, :workmanship))]),
    comeback("J3", 178, [found("screen", :damage, 12000)]),
    comeback("J4", each(181, 1000), [found("battery", :defect, 8000)]),
  ]) == [0, 12000, 0]
}

test "a part that the shop broke is still free after a credit has ended every warranty" {
  expect amounts_due([
    comeback("J2", 21, [unrepaired("screen", :workmanship), unrepaired("port", :defect)]),
    comeback("J3", 22, [found("screen", :workmanship, 9000)]),
  ]) == [-8000, 0]
}

test "a repair that waited is free once, and not if the part is damaged" {
  waiting = comeback("J2", 175, [unrepaired("battery", :defect)])
  battery = found("battery", :defect, 8000)
  expect amounts_due([waiting, comeback("J3", 400, [battery]), comeback("J4", 431, [battery])])
    == [0, 0, 8000 - 2000]
  expect amounts_due([waiting, comeback("J3", 400, [found("battery", :damage, 8000)])]) == [0, 8000]
}

// No visit gives such a credit, but older files have them.
test "a free repair that's waiting outlasts a past credit, unless the part was taken out" {
  (is_recovered, due_cents) = each((false, 0), (true, 6500))
  var credited = job("J3", 30, [])
  credited.credits.push(Credit { charge: ChargeId { job: "J1", part: "port" }, cents: 6500 })
  if is_recovered { credited.recovered.push("port") }
  past = [
    job("J1", 21, [sold("port", "no_charge", 6500)]),
    Job { ..job("J2", 25, []), postponed: ["port"] },
    credited,
  ]
  visit = comeback("J4", 40, [found("port", :defect, 6500)])
  expect reopen(shop_terms(), past, visit).bill.due_cents == due_cents
}

test "damage is billed beside warranty work" {
  both = comeback("J2", 21, [found("screen", :damage, 12000), found("battery", :defect, 8000)])
  expect settle(both).verdicts == [:warranty, :new_fault]
  expect settle(both).bill.lines.map(line => line.billed_cents) == [12000, 0]
}

test "a repair of damage, or one that was found to be needed, is never credited later" {
  expect amounts_due([
    Visit { ..comeback("J2", 21, [found("port", :damage, 6500)]), needed: ["battery"] },
    comeback("J3", 30, [found("power_chip", :defect, 9000)]),
  ]) == [6500, 9000]
}

test "saying that an earlier repair was needed says nothing of today's repair of that part" {
  expect amounts_due([
    Visit { ..comeback("J2", 400, [found("battery", :defect, 8000)]), needed: ["battery"] },
    comeback("J3", 421, [found("port", :defect, 6500)]),
  ]) == [8000, 6500 - 8000]
}

test "a visit with no fault found costs nothing" {
  settlement = settle(comeback("J2", 21, []))
  expect settlement.verdicts.is_empty() and settlement.bill.due_cents == 0
}

test "a visit can't be settled twice" {
  visit = comeback("J2", 21, [found("port", :defect, 6500)])
  expect settle_all([visit, visit]) fails :repeated_job("J2")
}

test "a credit, a claim or free work that's entered under another device isn't passed over" {
  credit = Credit { charge: ChargeId { job: "J1", part: "battery" }, cents: 8000 }
  claimed = SupplierClaim {
    supplier: "acme",
    part: "battery",
    fitted_in: "J1",
    ground: :defective,
    cents: 2500,
  }

  redone = Repair { ..sold("battery", "no_charge", 0), redoes: "J1" }
  empty = Job { ..job("T1", 170, []), device: "tablet" }
  (misfiled, on, part) = each(
    (Job { ..empty, credits: [credit] }, 171, "port"),
    (Job { ..empty, supplier_claims: [claimed] }, 171, "battery"),
    (Job { ..empty, repairs: [redone] }, 190, "battery"),
  )
  visit = comeback("J2", on, [found(part, :defect, 6500)])
  expect reopen(shop_terms(), [battery_job(), misfiled], visit) fails :other_device("T1", "J1")
}

test "a new repair's warranty is written into its record" {
  record = settle(comeback("J2", 21, [found("port", :defect, 6500)])).record
  expect record.repairs[0].covered_until == day(111)
}

test "amounts that would overflow are refused" {
  findings = [found("port", :damage, Int.max_value()), found("screen", :damage, 1)]
  expect settle(comeback("J2", 21, findings)) fails :too_large
}

test "the largest amount is settled, though it's beyond what's proved" {
  expect amounts_due([comeback("J2", 21, [found("port", :damage, Int.max_value())])])
    == [Int.max_value()]
}

test "a supplier's claim or a job's value that would overflow is refused" {
  var costly = battery_job()
  costly.repairs[0].paid_cents = Int.max_value()
  costly.repairs[0].fitted = NewPart { supplier: "acme", cost_cents: Int.max_value() }
  visit = comeback("J2", 21, [found(each("battery", "port"), :defect, 1)])
  expect reopen(shop_terms(), [costly], visit) fails :too_large
}

test "a new warranty may end on the calendar's last day, and not after it" {
  last = days_between(day(0), Date { year: 9999, month: 12, day: 31 })
  port = found("port", :defect, 6500)
  expect settle(comeback("J2", last - 90, [port])).record.repairs[0].covered_until == day(last)
  expect settle(comeback("J2", last - 89, [port])) fails :warranty_too_long("port")
}

test "each battery is claimed from its supplier once" {
  battery = found("battery", :defect, 8000)
  settlements = settle_all([comeback("J2", 21, [battery]), comeback("J3", 40, [battery])])
  claims = settlements.flat_map(settlement => settlement.supplier_claims)
  expect claims.map(claimed => (claimed.fitted_in, claimed.cents)) == [("J1", 2500), ("J2", 2000)]
}

test "once the shop's warranty has ended, a supplier's credit comes off the bill" {
  expect amounts_due([comeback("J2", 200, [found("battery", :defect, 8000)])]) == [8000 - 2500]
  expect amounts_due([comeback("J2", 200, [found("battery", :defect, 2000)])]) == [0]
}

test "a recovered part can't be claimed later" {
  settlements = settle_all([
    comeback("J2", 21, [found("port", :defect, 6500)]),
    Visit { ..comeback("J3", 30, [found("power_chip", :defect, 9000)]), removable: ["port"] },
    comeback("J4", 40, [found("port", :defect, 6500)]),
  ])
  expect settlements[1].record.recovered == ["port"]
  expect settlements[2].parts.all(decision => decision.part != "port")
}

// After the `earlier` jobs the port is replaced free, and then the battery turns out to be at
// fault.
fn after_free_port(earlier: [Job], on: Int) -> Settlement {
  free = reopen(shop_terms(), earlier, comeback("J3", on, [found("port", :defect, 6500)]))
  expect free.bill.due_cents == 0

  visit = comeback("J4", on + 10, [found("battery", :defect, 8000)])
  reopen(shop_terms(), earlier + [free.record], Visit { ..visit, removable: ["port"] })
}

fn port_labor(symptom: Str) -> Repair { Repair { ..sold("port", symptom, 900), fitted: none } }

test "of two covered repairs of a part, free work redoes the later" {
  past = [job("J1", 0, [sold("port", "drains", 6500)]), job("J2", 5, [port_labor("no_charge")])]
  free = reopen(shop_terms(), past, comeback("J3", 10, [found("port", :defect, 6500)]))
  expect free.record.repairs[0].redoes == "J2"
}

test "a credit for labor doesn't take out the free replacement of a part that was paid for" {
  (labor_on, port_until) = each((5, some(day(90))), (100, none))
  bought = job("J1", 0, [sold("port", "drains", 6500)])
  settlement =
    after_free_port([bought, job("J2", labor_on, [port_labor("no_charge")])], labor_on + 5)
  expect settlement.bill.credited_cents == 900
  expect settlement.parts.is_empty() and settlement.record.recovered.is_empty()
  expect settlement.warranties[0].covered_until == port_until
}

test "a credit for an earlier part doesn't take out the free replacement of a later one" {
  first = Repair { ..sold("port", "no_charge", 6500), covered_until: day(365) }
  second = Repair { ..sold("port", "no_charge", 7000), is_needed: true }
  settlement = after_free_port([job("J1", 0, [first]), job("J2", 10, [second])], 110)
  expect settlement.bill.credited_cents == 6500 and settlement.parts.is_empty()
}

test "a free replacement comes out when the part that it replaced is credited" {
  bought = job("J1", 0, [sold("port", "no_charge", 6500)])
  settlement = after_free_port([bought, job("J2", 5, [port_labor("drains")])], 10)
  expect settlement.bill.credited_cents == 6500 and settlement.record.recovered == ["port"]
}

test "a free part comes out with a credit for labor, if the customer never bought one" {
  settlement = after_free_port([job("J1", 0, [port_labor("no_charge")])], 10)
  expect settlement.bill.credited_cents == 900 and settlement.record.recovered == ["port"]
}

// Returns the value, and then the customer's, the suppliers' and the shop's shares.
fn shares(on: Int, finding: Finding) -> [Int; 4] {
  split = settle(comeback("J2", on, [finding])).split
  [split.value_cents, split.customer_cents, split.supplier_cents, split.shop_cents]
}

test "each kind of return falls on the right party" {
  expect shares(21, found("battery", :defect, 8000)) == [8000, 0, 2500, 5500]
  expect shares(21, found("battery", :workmanship, 8000)) == [8000, 0, 0, 8000]
  expect shares(21, found("port", :defect, 6500)) == [14500, 6500, 0, 8000]
  expect shares(21, found("screen", :damage, 12000)) == [12000, 12000, 0, 0]
  expect shares(200, found("battery", :defect, 8000)) == [8000, 5500, 2500, 0]
}

test "the shop keeps what a supplier pays beyond the repair's price" {
  expect shares(21, found("battery", :defect, 2000)) == [2000, 0, 2500, -500]
}

// Returns each part with the days that are left of the shop's warranty and of the supplier's.
fn days_left(on: Int, findings: [Finding]) -> List<(Text, Int?, Int?)> {
  settle(comeback("J2", on, findings)).warranties.map(warranty => {
    (warranty.part, warranty.days_left, warranty.supplier_days_left)
  })
}

test "warranties count down to their last day, and then end" {
  expect days_left(21, []) == [("battery", 159, 344)]
  expect days_left(180, []) == [("battery", 0, 185)]
  expect days_left(181, []) == [("battery", none, 184)]
  expect days_left(366, []) == [("battery", none, none)]
}

test "a free replacement keeps the old warranty, and a paid one starts its own" {
  expect days_left(21, [found("battery", :defect, 8000)]) == [("battery", 159, 365)]
  expect days_left(170, [found("battery", :defect, 8000)]) == [("battery", 30, 365)]
  expect days_left(21, [found("battery", :damage, 8000)]) == [("battery", 180, 365)]
}

test "a credited part loses the shop's warranty, and a part that the shop broke gains one" {
  expect days_left(21, [found("port", :defect, 6500)])
    == [("battery", none, 344), ("port", 90, 365)]
  expect days_left(21, [found("screen", :workmanship, 9000)])
    == [("battery", 159, 344), ("screen", 30, 365)]
}

test "a new part from an unknown supplier is refused" {
  fix = Fix { price_cents: 1, fitted: NewPart { supplier: "acne", cost_cents: 1 } }
  expect settle(comeback("J2", 21, [
    Finding { part: "port", cause: :damage, fix },
  ])) fails :unknown_supplier("acne")
}
