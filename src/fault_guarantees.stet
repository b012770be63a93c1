// What the shop can count on while a fault is open. As in guarantees.stet, the claims use none of
// the definitions in rules.stet.
part proofs/fault_guarantees

import ./facts { jobs_on, open_fault }
import ./guarantee_helpers {
  credits_same_repair, is_for_job_before, pending_defect_adds_no_later_credit,
}
import ./jobs { Fault, Job }
import ./repairs { reopen }
import ./rules
import ./terms { Terms }
import ./validity
import ./visit { Finding, Visit }

// Whether the job at that position left the fault unrepaired, and no later one has cleared or
// repaired the part. Labor that isn't marked as needed doesn't repair damage.
pub spec fn is_open_since(jobs: [Job], position: Int, fault: Fault) -> Bool {
  jobs.get(position) is some(job) and job.unrepaired.has(fault) and every at, later in jobs {
    if at > position {
      not later.cleared.has(fault.part) and every repair in later.repairs {
        repair.part != fault.part
          or (fault.cause == :damage and repair.fitted is none and not repair.is_needed)
      }
    }
  }
}

// Rule 9. Finding a defect in a part that the shop reported earns no credit for a repair that was
// sold in that job or since: the visit would have had each such credit without that finding.
pub proof fn credits_nothing_for_reported_defect(
  terms: Terms,
  past: [Job],
  position: Int,
  fault: Fault,
  visit: Visit,
  without: Visit,
  defect: Finding,
) {
  spec jobs = jobs_on(past, visit.device)

  require is_open_since(jobs, position, fault), not visit.cleared.has(fault.part)
  require defect.part == fault.part, defect.cause == :defect
  require without == Visit { ..visit, findings: visit.findings.filter(other => other != defect) }

  claim if reopen(terms, past, visit) returns settlement
      and reopen(terms, past, without) returns otherwise {
    every credit in settlement.bill.credits {
      credits_same_repair(jobs, otherwise.bill.credits, credit)
        or is_for_job_before(jobs, position, credit)
    }
  }

  if reopen(terms, past, visit) returns settlement
      and reopen(terms, past, without) returns otherwise {
    lists_faults_once(terms, jobs)
    stays_open(jobs, position, fault)
    pending_defect_adds_no_later_credit(
      terms, jobs, position, visit, without, defect, settlement.bill.credits,
      otherwise.bill.credits,
    )
  }
}

// Rule 8. A part with an open fault is never sent back or restocked, and no supplier is asked to
// pay for one with open damage.
pub proof fn passes_no_open_fault_on(
  terms: Terms,
  past: [Job],
  position: Int,
  fault: Fault,
  visit: Visit,
) {
  spec jobs = jobs_on(past, visit.device)

  require is_open_since(jobs, position, fault), not visit.cleared.has(fault.part)

  claim if reopen(terms, past, visit) returns settlement {
    settlement.parts.all(
      decision => decision.part != fault.part or decision.fate is not :returned | :restocked
    )
  }

  claim if fault.cause == :damage and reopen(terms, past, visit) returns settlement {
    settlement.supplier_claims.all(claimed => claimed.part != fault.part)
  }

  if reopen(terms, past, visit) succeeds {
    lists_faults_once(terms, jobs)
    stays_open(jobs, position, fault)
  }
}

// Rule 10. A fault is listed by the settlement that leaves it unrepaired, and by each later one,
// until it's repaired or cleared. Damage stays listed as damage.
pub proof fn keeps_listing_open_fault(
  terms: Terms,
  past: [Job],
  position: Int,
  fault: Fault,
  visit: Visit,
) {
  spec jobs = jobs_on(past, visit.device)

  claim if reopen(terms, past, visit) returns settlement
      and is_open_since(jobs + [settlement.record], position, fault) {
    any open in settlement.open_faults {
      open.part == fault.part and (open.cause == :damage or fault.cause != :damage)
    }
  }

  if reopen(terms, past, visit) returns settlement
      and is_open_since(jobs + [settlement.record], position, fault) {
    lists_faults_once(terms, jobs)
    records_faults_once(terms, jobs, visit, settlement.record.unrepaired)
    stays_open(jobs + [settlement.record], position, fault)
  }
}
