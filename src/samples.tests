// The shop that the tests share.
import time { Date }
import ./jobs { Cause, Job, NewPart, Repair }
import ./money { Cents }
import ./terms { Name, PartTerms, SupplierTerms, Terms }
import ./visit { Finding, Fix, Visit }

// Day 0 is 2027-01-01.
pub fn day(number: Int) -> Date {
  Date.of(2027, 1, 1)?.plus_days(number) else panic("the tests stay inside the calendar")
}

pub fn shop_terms() -> Terms {
  Terms {
    parts: Map.of_pairs([
      ("battery", PartTerms { warranty_days: 180 }),
      ("port", PartTerms { warranty_days: 90, is_reusable: true }),
      ("power_chip", PartTerms { warranty_days: 90 }),
      ("screen", PartTerms { warranty_days: 90, is_reusable: true }),
    ]),
    symptoms: Map.of_pairs([
      ("no_charge", ["battery", "port", "power_chip"]),
      ("drains", ["battery", "power_chip"]),
      ("no_picture", ["screen", "power_chip"]),
    ]),
    suppliers: Map.of_pairs([
      (
        "acme",
        SupplierTerms {
          warranty_days: 365,
          labor_cents: 500,
          return_days: 30,
          restocking_fee_cents: 300,
        },
      ),
      ("bazaar", SupplierTerms { warranty_days: 14 }),
    ]),
    rework_days: 30,
  }
}

pub fn job(id: Name, on: Int, repairs: [Repair]) -> Job {
  Job { id, device: "phone", date: day(on), repairs }
}

// A repair with a part from acme that cost the shop 20.00.
pub fn sold(part: Str, symptom: Str, paid_cents: Cents) -> Repair {
  Repair {
    part,
    symptoms: [symptom],
    paid_cents,
    fitted: NewPart { supplier: "acme", cost_cents: 2000 },
  }
}

pub fn battery_job() -> Job { job("J1", 0, [sold("battery", "no_charge", 8000)]) }

// The phone comes back because it won't charge.
pub fn comeback(id: Name, on: Int, findings: [Finding]) -> Visit {
  Visit { id, device: "phone", date: day(on), symptoms: ["no_charge"], findings }
}

// A fault that's mended with a part from acme that costs the shop 15.00.
pub fn found(part: Str, cause: Cause, price_cents: Cents) -> Finding {
  fitted = NewPart { supplier: "acme", cost_cents: 1500 }
  Finding { part, cause, fix: Fix { price_cents, fitted } }
}
