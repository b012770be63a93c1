// What the technician reports when a device comes in.
import json { Json }
import time { Date }
import ./faults { Report }
import ./history { History }
import ./jobs { Cause, NewPart }
import ./money { Cents }
import ./rules { cause_taken, has_open_damage, open_before, waiting_before }
import ./terms { Name }

pub data Visit {
  // The id of the job that this visit becomes.
  id: Name,
  device: Name,
  date: Date,
  // Whether this visit starts the device's record.
  is_first: Bool = false,
  // What the device is doing wrong now.
  symptoms: List<Text>,
  // At most one for each part.
  findings: List<Finding>,
  // Parts whose faults are gone, or were wrongly reported. That closes a part's open fault, or if
  // it has none, ends its waiting work.
  cleared: List<Text> = [],
  // Parts whose earlier repairs were needed, even if they didn't cure the symptom.
  needed: List<Text> = [],
  // Fitted parts that can come out unharmed, with the customer's old one at hand to go back in.
  removable: List<Text> = [],
  // What's offered off the whole bill. Any more than this visit's repairs are billed is lost.
  discount_cents: Cents = 0,
}

pub data Finding {
  part: Text,
  cause: Cause,
  // None if the fault is left as it is, as when the customer turns down the price or has to wait.
  fix: Fix? = none,
}

pub data Fix {
  // The normal price, for part and labor together.
  price_cents: Cents,
  // None if the work is labor only.
  fitted: NewPart? = none,
}

pub Visit is Json

// Returns the part's open fault as this visit is judged, which is after its clearing.
pub fn Visit.earlier_report(self, history: History, part: Text) -> Report? {
  claim result?.cause == open_before(history.jobs, self, part)?.cause
  claim result?.reported_in == open_before(history.jobs, self, part)?.at

  if @cleared.has(part) { none } else { history.reports.get(part) }
}

// Returns the position of the job that put off work on the part, if that's still waiting after this
// visit's clearing.
pub fn Visit.earlier_wait(self, history: History, part: Text) -> Int? {
  claim result == waiting_before(history.jobs, self, part)

  if @cleared.has(part) and not history.reports.has(part) { none } else { history.waits.get(part) }
}

pub fn Visit.has_open_damage(self, history: History, part: Text) -> Bool {
  claim result == has_open_damage(history.jobs, self, part)

  @earlier_report(history, part)?.cause == :damage
}

// A defect in a part with open damage is taken as damage, unless warranty work is waiting on it.
pub fn Visit.cause_of(self, history: History, finding: Finding) -> Cause {
  claim result == cause_taken(history.jobs, self, finding)

  is_from_damage = finding.cause == :defect
    and @has_open_damage(history, finding.part)
    and @earlier_wait(history, finding.part) is none
  if is_from_damage { :damage } else { finding.cause }
}
