// The rules that `reopen` claims. They read only what goes in and what comes out, and call none of
// the code that they judge. Each part begins with the ones that are claimed, and "Rule N" marks one
// that keeps that rule of NOTES.md. This file has the terms that the parts share.
part rules/diagnosis, rules/bill, rules/parts, rules/record, rules/standing

import time { Date, days_between }
import ./bill { Bill, Line }
import ./charges { FittedPart }
import ./diagnosis { Reason, Verdict }
import ./facts {
  Installed, Opened, charge_behind, has_any_cover, has_bought, installed, is_covered,
  is_latest_cover, is_warranted, last_day_promised, open_fault, waiting_since, was_claimed,
  was_credited, was_needed, was_repaired_from,
}
import ./jobs { Cause, ChargeId, Credit, Fault, Job, Repair, SupplierClaim, WarrantyEnd }
import ./parts { Fate, PartDecision }
import ./pending { OpenFault, WaitingWork }
import ./split { Split }
import ./terms { Terms }
import ./visit { Finding, Visit }
import ./warranties { Warranty }

// A visit is judged by the faults that are open once it has cleared some.
pub spec fn open_before(jobs: [Job], visit: Visit, part: Text) -> Opened? {
  if visit.cleared.has(part) { none } else { open_fault(jobs, part) }
}

// Clearing a part ends its waiting work, unless there's an open fault for it to close.
pub spec fn waiting_before(jobs: [Job], visit: Visit, part: Text) -> Int? {
  if visit.cleared.has(part) and open_fault(jobs, part) is none { return none }

  waiting_since(jobs, part)
}

pub spec fn has_open_damage(jobs: [Job], visit: Visit, part: Text) -> Bool {
  open_before(jobs, visit, part)?.cause == :damage
}

pub spec fn cause_taken(jobs: [Job], visit: Visit, finding: Finding) -> Cause {
  if finding.cause != :defect or waiting_before(jobs, visit, finding.part) is not none {
    return finding.cause
  }

  if has_open_damage(jobs, visit, finding.part) { :damage } else { :defect }
}
