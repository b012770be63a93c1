import time { Date, days_between }
import ./jobs { ChargeId, NewPart, Repair }
import ./samples {
  Part, amounts_due, battery_job, cheaper_battery, comeback, day, job, port_labor, replaced, settle,
  settle_all, shares, shop_terms, sold,
}
import ./visit { Finding, Fix }

test "a visit with no fault found costs nothing" {
  settlement = settle(comeback("J2", 21, []))
  expect settlement.verdicts.is_empty() and settlement.bill.due_cents == 0
}

test "a visit can't be settled twice" {
  visit = comeback("J2", 21, [replaced(:port, :defect)])
  expect settle_all([visit, visit]) fails :repeated_job("J2")
}

test "a credit, a claim or free work that's entered under another device isn't passed over" {
  credit = Credit { charge: ChargeId { job: "J1", part: "battery" }, cents: 8000 }
  claimed = SupplierClaim {
    supplier: "acme",
    part: "battery",
    fitted_in: "J1",
    ground: :defective,
    cents: 2500,
  }

  redone = Repair { ..sold(:battery, paid_cents: 0), redoes: "J1" }
  empty = Job { ..job("T1", 170, []), device: "tablet" }
  (misfiled, on, part) = each(
    (Job { ..empty, credits: [credit] }, 171, Part.port),
    (Job { ..empty, supplier_claims: [claimed] }, 171, Part.battery),
    (Job { ..empty, repairs: [redone] }, 190, Part.battery),
  )
  visit = comeback("J2", on, [replaced(part, :defect, price_cents: 6500)])
  expect reopen(shop_terms(), [battery_job(), misfiled], visit) fails :other_device("T1", "J1")
}

test "amounts that would overflow are refused" {
  findings = [
    replaced(:port, :damage, price_cents: Int.max_value()),
    replaced(:screen, :damage, price_cents: 1),
  ]
  expect settle(comeback("J2", 21, findings)) fails :too_large
}

test "the largest amount is settled, though it's beyond what's proved" {
  expect amounts_due([comeback("J2", 21, [replaced(:port, :damage, price_cents: Int.max_value())])])
    == [Int.max_value()]
}

test "a supplier's claim or a job's value that would overflow is refused" {
  var costly = battery_job()
  costly.repairs[0].paid_cents = Int.max_value()
  costly.repairs[0].fitted = NewPart { supplier: "acme", cost_cents: Int.max_value() }
  visit = comeback("J2", 21, [replaced(each(:battery, :port), :defect, price_cents: 1)])
  expect reopen(shop_terms(), [costly], visit) fails :too_large
}

test "a new warranty may end on the calendar's last day, and not after it" {
  last = days_between(day(0), Date { year: 9999, month: 12, day: 31 })
  port = replaced(:port, :defect)
  expect settle(comeback("J2", last - 90, [port])).record.repairs[0].covered_until == day(last)
  expect settle(comeback("J2", last - 89, [port])) fails :warranty_too_long("port")
}

test "each battery is claimed from its supplier once" {
  battery = cheaper_battery()
  settlements = settle_all([comeback("J2", 21, [battery]), comeback("J3", 40, [battery])])
  claims = settlements.flat_map(settlement => settlement.supplier_claims)
  expect claims.map(claimed => (claimed.fitted_in, claimed.cents)) == [("J1", 2500), ("J2", 2000)]
}

test "once the shop's warranty has ended, a supplier's credit comes off the bill" {
  expect amounts_due([comeback("J2", 200, [cheaper_battery()])]) == [8000 - 2500]
  expect amounts_due([comeback("J2", 200, [cheaper_battery(price_cents: 2000)])]) == [0]
}

test "a recovered part can't be claimed later" {
  settlements = settle_all([
    comeback("J2", 21, [replaced(:port, :defect)]),
    Visit {
      ..comeback("J3", 30, [replaced(:power_chip, :defect, price_cents: 9000)]),
      removable: ["port"],
    },
    comeback("J4", 40, [replaced(:port, :defect)]),
  ])
  expect settlements[1].record.recovered == ["port"]
  expect settlements[2].parts.all(decision => decision.part != "port")
}

// After the `earlier` jobs the port is replaced free, and then the battery turns out to be at
// fault.
fn after_free_port(earlier: [Job], on: Int) -> Settlement {
  free = reopen(shop_terms(), earlier, comeback("J3", on, [replaced(:port, :defect)]))
  expect free.bill.due_cents == 0

  visit = comeback("J4", on + 10, [replaced(:battery, :defect)])
  reopen(shop_terms(), earlier + [free.record], Visit { ..visit, removable: ["port"] })
}

test "a credit for labor doesn't take out the free replacement of a part that was paid for" {
  (labor_on, port_until) = each((5, some(day(90))), (100, none))
  bought = job("J1", 0, [sold(:port, "drains")])
  settlement =
    after_free_port([bought, job("J2", labor_on, [port_labor("no_charge")])], labor_on + 5)
  expect settlement.bill.credited_cents == 900
  expect settlement.parts.is_empty() and settlement.record.recovered.is_empty()
  expect settlement.warranties[0].covered_until == port_until
}

test "a credit for an earlier part doesn't take out the free replacement of a later one" {
  first = Repair { ..sold(:port), covered_until: day(365) }
  second = Repair { ..sold(:port, paid_cents: 7000), is_needed: true }
  settlement = after_free_port([job("J1", 0, [first]), job("J2", 10, [second])], 110)
  expect settlement.bill.credited_cents == 6500 and settlement.parts.is_empty()
}

test "a free replacement comes out when the part that it replaced is credited" {
  bought = job("J1", 0, [sold(:port)])
  settlement = after_free_port([bought, job("J2", 5, [port_labor("drains")])], 10)
  expect settlement.bill.credited_cents == 6500 and settlement.record.recovered == ["port"]
}

test "a free part comes out with a credit for labor, if the customer never bought one" {
  settlement = after_free_port([job("J1", 0, [port_labor("no_charge")])], 10)
  expect settlement.bill.credited_cents == 900 and settlement.record.recovered == ["port"]
}

test "each kind of return falls on the right party" {
  expect shares(settle(comeback("J2", 21, [cheaper_battery()]))) == [8000, 0, 2500, 5500]
  expect shares(settle(comeback("J2", 21, [replaced(:battery, :workmanship)])))
    == [8000, 0, 0, 8000]
  expect shares(settle(comeback("J2", 21, [replaced(:port, :defect)]))) == [14500, 6500, 0, 8000]
  expect shares(settle(comeback("J2", 21, [replaced(:screen, :damage)]))) == [12000, 12000, 0, 0]
  expect shares(settle(comeback("J2", 200, [cheaper_battery()]))) == [8000, 5500, 2500, 0]
}

test "the shop keeps what a supplier pays beyond the repair's price" {
  expect shares(settle(comeback("J2", 21, [cheaper_battery(price_cents: 2000)])))
    == [2000, 0, 2500, -500]
}

test "a new part from an unknown supplier is refused" {
  fix = Fix { price_cents: 1, fitted: NewPart { supplier: "acne", cost_cents: 1 } }
  expect settle(comeback("J2", 21, [
    Finding { part: "port", cause: :damage, fix },
  ])) fails :unknown_supplier("acne")
}
