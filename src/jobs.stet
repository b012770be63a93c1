// The shop's record of past jobs.
import json { Json }
import time { Date }
import ./terms { Cents, Name }

pub data Job {
  id: Name,
  device: Name,
  date: Date,
  repairs: List<Repair>,
  // Parts whose repairs, up to and including this job's, are known to have been needed.
  needed: List<Text> = [],
}

// The work on one part. A job has at most one for each part.
pub data Repair {
  part: Text,
  // What the repair was sold to cure.
  symptoms: List<Text>,
  // Part and labor together.
  paid_cents: Cents,
  // None if the work was labor only.
  fitted: NewPart? = none,
  // The last day of the warranty that was promised, or none to take it from today's terms.
  covered_until: Date? = none,
}

pub data NewPart { supplier: Text, cost_cents: Cents }

// A charge is what the customer paid for one repair in one job.
pub data ChargeId { job: Text, part: Text }

pub Job is Json

pub fn Job.repair_of(self, part: Str) -> read Repair? {
  @repairs.first_where(repair => repair.part == part)
}
