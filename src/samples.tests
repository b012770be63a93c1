// The shop that the tests share.
import json
import time { Date }
import ./jobs { Cause, Job, NewPart, Repair }
import ./money { Cents }
import ./repairs { Settlement }
import ./terms { Name, SupplierTerms, Terms }
import ./visit { Finding, Fix, Visit }

// ---- Its terms and prices

const example_terms: [u8] = embed "../examples/terms.json"

// These are the terms in examples/, with one more symptom, and a supplier that takes nothing back.
pub fn shop_terms() -> Terms {
  var terms = json.decode_strict<Terms>(example_terms) catch _ { panic("the example is valid") }
  terms.symptoms["drains"] = ["battery", "power_chip"]
  terms.suppliers["bazaar"] = SupplierTerms { warranty_days: 14 }
  terms
}

pub table Part | cost_cents: Cents | price_cents: Cents {
  power_chip   | 3000              | 15000
  port         | 1500              | 6500
  battery      | 2000              | 8000
  screen       | 5500              | 12000
}

pub fn Part.from_acme(self) -> NewPart { NewPart { supplier: "acme", cost_cents: @cost_cents } }

// ---- Repairs and findings

pub fn sold(part: Part, symptom: Str = "no_charge", paid_cents: Cents? = none) -> Repair {
  Repair {
    part: part.name,
    symptoms: [symptom],
    paid_cents: paid_cents else part.price_cents,
    fitted: part.from_acme(),
  }
}

pub fn replaced(part: Part, cause: Cause, price_cents: Cents? = none) -> Finding {
  fix = Fix { price_cents: price_cents else part.price_cents, fitted: part.from_acme() }
  Finding { part: part.name, cause, fix }
}

// The new battery costs the shop less than the one that was sold, so a claim shows which it's for.
pub fn cheaper_battery(price_cents: Cents = 8000) -> Finding {
  fitted = NewPart { supplier: "acme", cost_cents: 1500 }
  Finding { part: "battery", cause: :defect, fix: Fix { price_cents, fitted } }
}

pub fn mended(part: Part, cause: Cause) -> Finding {
  Finding { part: part.name, cause, fix: Fix { price_cents: 900 } }
}

pub fn declined(part: Part, cause: Cause) -> Finding { Finding { part: part.name, cause } }

// ---- Jobs and visits by the day's number, for tests that count days

// Day 0 is 2027-01-01.
pub fn day(number: Int) -> Date {
  Date.of(2027, 1, 1)?.plus_days(number) else panic("the tests stay inside the calendar")
}

pub fn job(id: Name, on: Int, repairs: [Repair]) -> Job {
  Job { id, device: "phone", date: day(on), repairs }
}

pub fn battery_job() -> Job { job("J1", 0, [sold(:battery)]) }

// The phone comes back because it won't charge.
pub fn comeback(id: Name, on: Int, findings: [Finding]) -> Visit {
  Visit { id, device: "phone", date: day(on), symptoms: ["no_charge"], findings }
}

// ---- What a settlement says

// Returns the value, and then the customer's, the suppliers' and the shop's shares.
pub fn shares(settlement: Settlement) -> [Int; 4] {
  split = settlement.split
  [split.value_cents, split.customer_cents, split.supplier_cents, split.shop_cents]
}
