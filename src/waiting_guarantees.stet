// What the customer and the shop can count on while warranty work is waiting. As in
// guarantees.stet, the claims use none of the definitions in rules.stet.
part proofs/waiting_guarantees

import ./bill { Bill }
import ./facts { as_fixed, ends_in, jobs_on, listed_on, open_fault, waiting_since }
import ./guarantee_helpers {
  credits_same_repair, is_for_job_before, pending_defect_adds_no_later_credit,
}
import ./jobs { Credit, Job }
import ./repairs { reopen }
import ./rules
import ./terms { Terms }
import ./visit { Finding, Visit }

pub spec fn leaves_waiting(bill: Bill, part: Text) -> Bool {
  bill.lines.any(line => line.part == part and line.verdict == :warranty and not line.is_repaired)
}

// Whether clearing those parts, after those jobs, ends this one's waiting work.
pub spec fn clears_waiting_work(jobs: [Job], cleared: [Text], part: Text) -> Bool {
  cleared.has(part) and open_fault(jobs, part) is none
}

// Whether no job after that position has done or cleared the work, or replaced the part or taken
// it out. Labor that's marked as needed was for something else, such as damage.
pub spec fn is_undone_after(jobs: [Job], position: Int, part: Text) -> Bool {
  every at, later in jobs {
    if at > position {
      not clears_waiting_work(jobs[..at], later.cleared, part)
        and not later.recovered.has(part)
        and every repair in later.repairs {
          repair.part != part or (repair.is_needed and repair.fitted is none)
        }
    }
  }
}

// Rule 13. Once a return has called a fault warranty work and its job is kept, that repair is free
// until it's done or cleared, whatever the terms say by then. Damage that's found is still billed.
pub proof fn pays_nothing_for_waiting(
  terms: Terms,
  past: [Job],
  visit: Visit,
  later_terms: Terms,
  later_past: [Job],
  later: Visit,
  part: Text,
  position: Int,
) {
  spec listed = listed_on(later_past, later.device)
  spec jobs = jobs_on(later_past, later.device)

  require is_undone_after(jobs, position, part), not clears_waiting_work(jobs, later.cleared, part)
  require later.findings.all(finding => finding.part != part or finding.cause != :damage)

  claim if reopen(terms, past, visit) returns first
      and leaves_waiting(first.bill, part)
      and listed.get(position) == some(first.record)
      and reopen(later_terms, later_past, later) returns second {
    second.bill.lines.all(line => line.part != part or line.billed_cents == 0)
  }

  if reopen(terms, past, visit) returns first
      and leaves_waiting(first.bill, part)
      and listed.get(position) == some(first.record)
      and reopen(later_terms, later_past, later) returns second {
    records_postponed(visit, first.bill, later_past, later.device, position, part)
    stays_waiting(jobs, position, part)
    bills_nothing_waiting(later_terms, jobs, later, second.bill, part)
  }
}

// Whether the job at that position left work waiting on the part, which is still undone.
pub spec fn is_waiting_since(jobs: [Job], position: Int, part: Text) -> Bool {
  jobs.get(position) is some(job)
    and job.postponed.has(part)
    and is_undone_after(jobs, position, part)
}

// Rule 8. A part with waiting work is never sent back or restocked, and none of its repairs is
// credited.
pub proof fn passes_no_waiting_part_on(
  terms: Terms,
  past: [Job],
  position: Int,
  part: Text,
  visit: Visit,
) {
  spec jobs = jobs_on(past, visit.device)

  require is_waiting_since(jobs, position, part), not clears_waiting_work(jobs, visit.cleared, part)

  claim if reopen(terms, past, visit) returns settlement {
    settlement.bill.credits.all(credit => credit.charge.part != part)
      and settlement.parts.all(
        decision => decision.part != part or decision.fate is not :returned | :restocked
      )
  }

  if reopen(terms, past, visit) returns settlement {
    stays_waiting(jobs, position, part)
    credits_no_waiting_part(terms, jobs, visit, settlement.bill.credits, part)
  }
}

// Rule 9. Finding a defect in a part with waiting work earns no credit for a repair that was sold
// in the job that left it waiting, or since. The visit would get each such credit without that
// finding.
pub proof fn credits_nothing_for_waiting_defect(
  terms: Terms,
  past: [Job],
  position: Int,
  visit: Visit,
  without: Visit,
  defect: Finding,
) {
  spec jobs = jobs_on(past, visit.device)

  require is_waiting_since(jobs, position, defect.part), defect.cause == :defect
  require not clears_waiting_work(jobs, visit.cleared, defect.part)
  require without == Visit { ..visit, findings: visit.findings.filter(other => other != defect) }

  claim if reopen(terms, past, visit) returns settlement
      and reopen(terms, past, without) returns otherwise {
    every credit in settlement.bill.credits {
      credits_same_repair(jobs, otherwise.bill.credits, credit)
        or is_for_job_before(jobs, position, credit)
    }
  }

  if reopen(terms, past, visit) returns settlement
      and reopen(terms, past, without) returns otherwise {
    stays_waiting(jobs, position, defect.part)
    pending_defect_adds_no_later_credit(
      terms, jobs, position, visit, without, defect, settlement.bill.credits,
      otherwise.bill.credits,
    )
  }
}

// Rule 13. Work is listed by the settlement that leaves it waiting, and by each later one while it
// waits.
pub proof fn keeps_listing_waiting_work(
  terms: Terms,
  past: [Job],
  position: Int,
  part: Text,
  visit: Visit,
) {
  spec jobs = jobs_on(past, visit.device)

  claim if reopen(terms, past, visit) returns settlement
      and is_waiting_since(jobs + [settlement.record], position, part) {
    settlement.waiting.any(work => work.part == part)
  }

  if reopen(terms, past, visit) returns settlement
      and is_waiting_since(jobs + [settlement.record], position, part) {
    stays_waiting(jobs + [settlement.record], position, part)
  }
}

// Rule 13. Once a visit clears a part's waiting work, it lists none there but what it leaves
// waiting itself.
pub proof fn lists_no_cleared_work(terms: Terms, past: [Job], part: Text, visit: Visit) {
  require clears_waiting_work(jobs_on(past, visit.device), visit.cleared, part)
  claim if reopen(terms, past, visit) returns settlement {
    every work in settlement.waiting {
      if work.part == part {
        work.job == visit.id and leaves_waiting(settlement.bill, part)
      }
    }
  }

  if reopen(terms, past, visit) returns settlement {
    waits_anew(jobs_on(past, visit.device), visit, settlement.bill, settlement.record, part)
  }
}
