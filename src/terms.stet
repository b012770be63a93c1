// The shop's terms: its warranties, its suppliers' warranties, and the parts behind each symptom.
import json { Json }
import time { Date }
import ./money { Cents }
import ./refusal { Refusal }
import ./validity { lists_every_part }

pub type Days = Int where it >= 0, "can't be negative"
pub type Name = Text where not it.is_blank(), "can't be blank"

pub data Terms {
  parts: Map<Text, PartTerms>,
  // For each symptom, the parts whose faults can cause it.
  symptoms: Map<Text, List<Text>>,
  suppliers: Map<Text, SupplierTerms> = Map(),
  // The least warranty that free work gets, however little was left on the repair that it redoes.
  rework_days: Days = 0,
}

pub data PartTerms {
  warranty_days: Days,
  // Whether the part can be sold again after it has been fitted, as a glued battery can't.
  is_reusable: Bool = false,
}

// Both periods run from the day that the part was fitted.
pub data SupplierTerms {
  warranty_days: Days,
  // What the supplier pays toward the work of replacing a defective part.
  labor_cents: Cents = 0,
  // How long a working part may be sent back, or none if it never may.
  return_days: Days? = none,
  restocking_fee_cents: Cents = 0,
}

pub Terms is Json

pub fn Terms.part(self, name: Str) -> PartTerms {
  @parts.get(name) else fail Refusal.unknown_part(name)
}

pub fn Terms.supplier(self, name: Str) -> SupplierTerms {
  @suppliers.get(name) else fail Refusal.unknown_supplier(name)
}

pub fn Terms.check_symptoms(self, symptoms: [Text]) {
  claim succeeds == symptoms.all(symptom => @symptoms.has(symptom))

  for symptom in symptoms {
    if not @symptoms.has(symptom) { fail Refusal.unknown_symptom(symptom) }
  }
}

// Fails if the table of symptoms names a part that isn't listed.
pub fn Terms.check(self) {
  claim succeeds == lists_every_part(self)

  for _, parts in @symptoms {
    for part in parts { _ = @part(part) }
  }
}

pub fn Terms.can_cause(self, part: Text, symptom: Str) -> Bool {
  @symptoms.get(symptom) is some(parts) and parts.has(part)
}

// Returns the last day that's covered, for work on `part` that was done on `date`.
pub fn Terms.warranty_end(self, part: Str, date: Date, is_rework: Bool) -> Date {
  days = if is_rework { @rework_days } else { @part(part).warranty_days }
  date.plus_days(days) else fail Refusal.warranty_too_long(part)
}
