// Writes a visit down as a job, which is all that later returns will know of it.
part proofs/record

import ./bill { Bill, Line }
import ./diagnosis { cause_of }
import ./history { History, finds_latest_cover, knows_cover }
import ./jobs { Fault, Job, Repair }
import ./parts { PartDecision }
import ./rules
import ./terms { Terms }
import ./validity { fit_together, fits_calendar }
import ./visit { Finding, Fix, Visit }
import ./warranty_ends { ends_to_fix }

pub fn record_of(
  terms: Terms,
  history: History,
  visit: Visit,
  bill: Bill,
  parts: [PartDecision],
) -> Job {
  proved require rules.has_line_for_each(visit, bill),
    rules.bills_each(terms, history.jobs, visit, bill)
  proved require history.keeps_promises(terms),
    rules.classifies_each(terms, history.jobs, visit, bill)
  proved require visit.findings.all_distinct(finding => finding.part)
  proved require fit_together(terms, history.jobs)
  claim if fits_calendar(terms, visit) { succeeds }
  claim if succeeds { result.repairs.all_distinct(repair => repair.part) }
  claim if succeeds { rules.records_bill(result, visit, bill) }
  claim if succeeds {
    rules.records_repairs(terms, history.jobs, visit, result.repairs)
  }

  claim if succeeds {
    rules.records_unrepaired(terms, history.jobs, visit, result.unrepaired)
  }

  claim if succeeds { records_new_parts(visit.findings, result.repairs) }
  claim if succeeds {
    rules.fixes_open_ends(terms, history.jobs, result.warranty_ends)
  }

  claim if succeeds { rules.records_recovered(result, parts) }
  claim if succeeds {
    result.supplier_claims == parts.filter_map(decision => decision.supplier_claim())
  }

  repairs = repairs_of(terms, history, visit, bill)
  postponed = postponed_of(bill)
  proof finds_postponed(terms, history.jobs, visit, bill, postponed)
  Job {
    id: visit.id,
    device: visit.device,
    date: visit.date,
    repairs,
    discount_cents: bill.discount_cents,
    postponed,
    unrepaired: unrepaired_of(history, visit, postponed),
    cleared: visit.cleared,
    needed: visit.needed,
    credits: bill.credits,
    recovered: parts.filter(decision => decision.is_recovered()).map(decision => decision.part),
    supplier_claims: parts.filter_map(decision => decision.supplier_claim()),
    warranty_ends: ends_to_fix(terms, history.jobs),
  }
}

// Returns a repair for each finding that has a fix.
fn repairs_of(terms: Terms, history: History, visit: Visit, bill: Bill) -> List<Repair> {
  proved require rules.has_line_for_each(visit, bill),
    rules.bills_each(terms, history.jobs, visit, bill)
  proved require history.keeps_promises(terms),
    rules.classifies_each(terms, history.jobs, visit, bill)
  proved require visit.findings.all_distinct(finding => finding.part)
  claim if fits_calendar(terms, visit) { succeeds }
  claim if succeeds {
    are_for_findings(terms, history.jobs, visit, bill, visit.findings.size, result)
  }

  var repairs = List<Repair>()
  for at, finding in visit.findings {
    invariant are_for_findings(terms, history.jobs, visit, bill, at, repairs)

    fix = finding.fix else continue
    proof records_finding(terms, history, visit, finding, fix, bill.lines[at])
    repairs.push(repair_of(terms, history, visit, fix, bill.lines[at]))
  }

  repairs
}

fn repair_of(terms: Terms, history: History, visit: Visit, fix: Fix, line: Line) -> Repair {
  is_free = line.verdict == :warranty
  Repair {
    part: line.part,
    // Free work wasn't sold to cure anything.
    symptoms: visit.symptoms.filter(symptom => not is_free and terms.can_cause(line.part, symptom)),
    paid_cents: line.billed_cents,
    fitted: fix.fitted,
    // The date is written down, so that a later change of terms can't take it back.
    covered_until: terms.warranty_end(line.part, visit.date, is_rework: is_free),
    is_needed: line.reason is :damage | :old_damage,
    redoes: if is_free { history.cover(line.part, visit.date)?.id.job } else { none },
  }
}

// Returns the parts whose warranty work has to wait.
fn postponed_of(bill: Bill) -> List<Text> {
  bill.lines
    .filter(line => line.verdict == :warranty and not line.is_repaired)
    .map(line => line.part)
}

// Returns the other findings that have no fix, which become open faults.
fn unrepaired_of(history: History, visit: Visit, postponed: [Text]) -> List<Fault> {
  visit.findings
    .filter(finding => finding.fix is none and not postponed.has(finding.part))
    .map(finding => Fault { part: finding.part, cause: cause_of(history, visit, finding) })
}
