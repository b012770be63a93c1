// The shop that the tests share.
import time { Date }
import ./terms { PartTerms, SupplierTerms, Terms }

// Day 0 is 2027-01-01.
pub fn day(number: Int) -> Date {
  Date.of(2027, 1, 1)?.plus_days(number) else panic("the tests stay inside the calendar")
}

pub fn shop_terms() -> Terms {
  Terms {
    parts: Map.of_pairs([
      ("battery", PartTerms { warranty_days: 180 }),
      ("port", PartTerms { warranty_days: 90, is_reusable: true }),
      ("power_chip", PartTerms { warranty_days: 90 }),
      ("screen", PartTerms { warranty_days: 90, is_reusable: true }),
    ]),
    symptoms: Map.of_pairs([
      ("no_charge", ["battery", "port", "power_chip"]),
      ("drains", ["battery", "power_chip"]),
      ("no_picture", ["screen", "power_chip"]),
    ]),
    suppliers: Map.of_pairs([
      (
        "acme",
        SupplierTerms {
          warranty_days: 365,
          labor_cents: 500,
          return_days: 30,
          restocking_fee_cents: 300,
        },
      ),
      ("bazaar", SupplierTerms { warranty_days: 14 }),
    ]),
    rework_days: 30,
  }
}
