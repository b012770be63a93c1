// The shop's record of past jobs. A return adds a job, and never changes an earlier one.
import json { Json }
import time { Date }
import ./money { Cents }
import ./terms { Name }

pub data Job {
  id: Name,
  device: Name,
  date: Date,
  repairs: List<Repair>,
  // The discount that was given, off all of the repairs together.
  discount_cents: Cents = 0,
  // Waiting work: parts whose faults were found to be warranty work, and weren't repaired that day.
  postponed: List<Text> = [],
  // Open faults: the others that were found, and weren't repaired that day.
  unrepaired: List<Fault> = [],
  // Parts whose faults were found to be gone, or to have been wrongly reported. That closes a
  // part's open fault, or if it has none, ends its waiting work.
  cleared: List<Text> = [],
  // Parts whose earlier repairs were found to have been needed.
  needed: List<Text> = [],
  credits: List<Credit> = [],
  // Parts that were taken back out because they weren't needed.
  recovered: List<Text> = [],
  supplier_claims: List<SupplierClaim> = [],
  // The ends that this return fixed, for earlier repairs that had none.
  warranty_ends: List<WarrantyEnd> = [],
}

// The work on one part. A job has at most one for each part.
pub data Repair {
  part: Text,
  // What the repair was sold to cure.
  symptoms: List<Text>,
  // Part and labor together, before the job's discount.
  paid_cents: Cents,
  // None if the work was labor only.
  fitted: NewPart? = none,
  // The last day of the warranty that was promised, or none to take it from today's terms until
  // a return fixes it.
  covered_until: Date? = none,
  // Whether the repair is known to have been needed, as it is after visible damage. If so, it's
  // never credited. This also decides what labor that fits no part has mended: if it's set, the
  // labor closes the part's open damage and leaves its waiting work, and if not, the other way
  // round.
  is_needed: Bool = false,
  // For warranty work, the job whose charge for this part covers it.
  redoes: Text? = none,
} where redoes is none or paid_cents == 0, "work that redoes a job can't be paid for"

pub data NewPart { supplier: Text, cost_cents: Cents }

pub data Fault { part: Text, cause: Cause }

pub type Cause =
  | defect       // The part failed by itself.
  | workmanship  // The shop's earlier work broke it.
  | damage       // It was dropped, got wet or was tampered with.

// The last day of the warranty that one job gave for its work on one part.
pub data WarrantyEnd { job: Text, part: Text, covered_until: Date }

// A charge is what the customer was billed for one repair in one job.
pub data ChargeId { job: Text, part: Text }

ChargeId is Shown {
  fn text(self) -> Text { "the {@part} of job {@job}" }
}

// An earlier charge that was given back, for all that was paid for it.
pub data Credit { charge: ChargeId, cents: Cents }

pub data SupplierClaim { supplier: Text, part: Text, fitted_in: Text, ground: Ground, cents: Cents }
pub type Ground = defective | returned

pub ChargeId is Json
pub Job is Json { is_saved = true }

pub fn Job.repair_of(self, part: Str) -> read Repair? {
  @repairs.first_where(repair => repair.part == part)
}
