// Input at the edge of what `reopen` accepts. The tests of each rule are in cases/.
import time { Date, days_between }
import ./jobs { ChargeId, NewPart, Repair }
import ./samples {
  Part, Shop, amounts_due, battery_job, comeback, date, day, job, replaced, settle, settle_all,
  shop_terms, sold,
}
import ./visit { Finding, Fix }

test "a visit with no fault found costs nothing" {
  settlement = settle(comeback("J2", 21, []))
  expect settlement.verdicts.is_empty() and settlement.bill.due_cents == 0
}

test "a visit can't be settled twice" {
  visit = comeback("J2", 21, [replaced(:port, :defect)])
  expect settle_all([visit, visit]) fails :repeated_job("J2")
}

test "a credit, a claim or free work that's entered under another device isn't passed over" {
  credit = Credit { charge: ChargeId { job: "J1", part: "battery" }, cents: 8000 }
  claimed = SupplierClaim {
    supplier: "acme",
    part: "battery",
    fitted_in: "J1",
    ground: :defective,
    cents: 2500,
  }

  redone = Repair { ..sold(:battery, paid_cents: 0), redoes: "J1" }
  empty = Job { ..job("T1", 170, []), device: "tablet" }
  (misfiled, on, part) = each(
    (Job { ..empty, credits: [credit] }, 171, Part.port),
    (Job { ..empty, supplier_claims: [claimed] }, 171, Part.battery),
    (Job { ..empty, repairs: [redone] }, 190, Part.battery),
  )
  visit = comeback("J2", on, [replaced(part, :defect, price_cents: 6500)])
  expect reopen(shop_terms(), [battery_job(), misfiled], visit) fails :other_device("T1", "J1")
}

test "a wrong year on another device refuses nothing" {
  var shop = Shop.after("2027-01-04", sold(:port))
  shop.enter_by_hand("2027-01-04", Repair { ..sold(:port), covered_until: date("2026-04-04") })
  shop.jobs[1].device = "tablet"
  expect shop.quote_bad_port("2027-01-25").verdicts == [:warranty]
}

test "a new part from an unknown supplier is refused" {
  fix = Fix { price_cents: 1, fitted: NewPart { supplier: "acne", cost_cents: 1 } }
  expect settle(comeback("J2", 21, [
    Finding { part: "port", cause: :damage, fix },
  ])) fails :unknown_supplier("acne")
}

test "amounts that would overflow are refused" {
  findings = [
    replaced(:port, :damage, price_cents: Int.max_value()),
    replaced(:screen, :damage, price_cents: 1),
  ]
  expect settle(comeback("J2", 21, findings)) fails :too_large
}

test "the largest amount is settled, though it's beyond what's proved" {
  expect amounts_due([comeback("J2", 21, [replaced(:port, :damage, price_cents: Int.max_value())])])
    == [Int.max_value()]
}

test "a supplier's claim or a job's value that would overflow is refused" {
  var costly = battery_job()
  costly.repairs[0].paid_cents = Int.max_value()
  costly.repairs[0].fitted = NewPart { supplier: "acme", cost_cents: Int.max_value() }
  visit = comeback("J2", 21, [replaced(each(:battery, :port), :defect, price_cents: 1)])
  expect reopen(shop_terms(), [costly], visit) fails :too_large
}

test "a new warranty may end on the calendar's last day, and not after it" {
  last = days_between(day(0), Date { year: 9999, month: 12, day: 31 })
  port = replaced(:port, :defect)
  expect settle(comeback("J2", last - 90, [port])).record.repairs[0].covered_until == day(last)
  expect settle(comeback("J2", last - 89, [port])) fails :warranty_too_long("port")
}
