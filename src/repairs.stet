// The library's entry: reopens a paid repair when the device comes back.
part proofs/repairs

import json { Json }
import ./bill { Bill, Line, revise_bill }
import ./checks { check_visit }
import ./credits { find_mistakes }
import ./diagnosis { Verdict, cause_of }
import ./facts { are_what_was_paid, as_fixed, ends_in, jobs_on, listed_on }
import ./history {
  History, finds_latest_cover, has_cover_for_promises, knows_cover, warranted_charges_stand,
}
import ./jobs { Credit, Fault, Job, Repair, SupplierClaim }
import ./parts {
  PartDecision, claims_follow_decisions, decide_parts, leaves_damaged_parts, recovers_only_refunded,
}
import ./pending { OpenFault, WaitingWork, list_open_faults, list_waiting_work }
import ./refusal { Refusal }
import ./rules
import ./split { Split }
import ./terms { Terms }
import ./validity {
  can_follow, fit_together, fits_calendar, has_known_supplier, has_modest_amounts,
  has_none_misfiled, is_valid, is_valid_visit, most_cents, most_repairs, use_known_names,
}
import ./visit { Finding, Fix, Visit }
import ./warranties { Warranty, remaining_warranties }
import ./warranty_ends { ends_to_fix }

pub data Settlement {
  // A return can be of several kinds at once, and is of none if no fault was found.
  verdicts: List<Verdict>,
  bill: Bill,
  parts: List<PartDecision>,
  supplier_claims: List<SupplierClaim>,
  split: Split,
  // These three are as they stand after this visit.
  warranties: List<Warranty>,
  open_faults: List<OpenFault>,
  waiting: List<WaitingWork>,
  // The job to add to the past jobs. That's what stops a later return from crediting the same
  // charge again, and later terms from changing these warranties.
  record: Job,
}

pub Settlement is Json

// `past` may hold all of the shop's jobs, in any order, except that one device's jobs of one day
// have to be listed in the order that they were done.
pub fn reopen(terms: Terms, past: [Job], visit: Visit) -> Settlement {
  spec jobs = jobs_on(past, visit.device)
  claim if is_valid(terms, past, visit)
      and has_modest_amounts(terms, jobs, visit)
      and fits_calendar(terms, visit) {
    succeeds
  }

  claim if succeeds { is_valid(terms, past, visit) }
  claim if succeeds { rules.classifies_each(terms, jobs, visit, result.bill) }
  claim if succeeds { rules.sums_up(result.verdicts, result.bill) }
  claim if succeeds { rules.bills_each(terms, jobs, visit, result.bill) }
  claim if succeeds { rules.never_overcharges(result.bill) }
  claim if succeeds { rules.bills_nothing_covered(terms, jobs, visit, result.bill) }
  claim if succeeds {
    rules.credits_every_mistake(terms, jobs, visit, result.bill.credits)
  }

  claim if succeeds {
    rules.credits_only_mistakes(terms, jobs, visit, result.bill.credits)
  }

  claim if succeeds { rules.credits_when_mistaken(result.bill) }
  claim if succeeds { rules.credits_once(past, result.bill.credits) }
  claim if succeeds { are_what_was_paid(jobs, result.bill.credits) }
  claim if succeeds { rules.records_bill(result.record, visit, result.bill) }
  claim if succeeds {
    rules.records_repairs(terms, jobs, visit, result.record.repairs)
  }

  claim if succeeds {
    rules.records_unrepaired(terms, jobs, visit, result.record.unrepaired)
  }

  claim if succeeds {
    rules.fixes_open_ends(terms, jobs, result.record.warranty_ends)
  }

  claim if succeeds { rules.records_recovered(result.record, result.parts) }
  claim if succeeds {
    rules.leaves_what_was_bought(jobs, result.bill.credits, result.record.recovered)
  }

  claim if succeeds { rules.bills_damage_normally(jobs, visit, result.bill) }
  claim if succeeds {
    rules.recovers_nothing_damaged(visit, result.parts, result.supplier_claims)
  }

  claim if succeeds { rules.has_right_totals(visit, result.bill) }
  claim if succeeds {
    rules.adds_up(result.split, result.bill, result.supplier_claims)
  }

  claim if succeeds {
    rules.decides_parts(terms, jobs, visit, result.bill.credits, result.parts)
  }

  claim if succeeds {
    rules.claims_once(terms, jobs, visit, result.bill.credits, result.supplier_claims)
  }

  claim if succeeds {
    rules.misses_no_claim(terms, jobs, visit, result.bill.credits, result.supplier_claims)
  }

  claim if succeeds { rules.repeats_no_claim(past, result.supplier_claims) }
  claim if succeeds { result.record.supplier_claims == result.supplier_claims }
  claim if succeeds {
    rules.keeps_warranties(terms, jobs + [result.record], visit.date, result.warranties)
  }

  claim if succeeds {
    rules.reports_warranties(terms, jobs + [result.record], visit.date, result.warranties)
  }

  claim if succeeds {
    rules.lists_open_faults(jobs + [result.record], result.open_faults)
  }

  claim if succeeds {
    rules.lists_waiting_work(jobs + [result.record], result.waiting)
  }

  terms.check()
  if past.any(job => job.id == visit.id) { fail Refusal.repeated_job(visit.id) }
  history = History.of(terms, past, visit.device)
  check_visit(terms, history, visit)
  proof knows_names(terms, history.jobs)

  mistakes = find_mistakes(terms, history, visit)
  bill = revise_bill(terms, history, visit, mistakes)
  parts = decide_parts(terms, history, visit, mistakes)
  record = record_of(terms, history, visit, bill, parts)
  proof claims_follow_decisions(terms, history, visit, bill.credits, parts, record.supplier_claims)
  proof sees_whole_shop(terms, past, visit, bill, record.supplier_claims)
  proof recovers_only_refunded(terms, history.jobs, visit, bill.credits, parts, record)
  proof leaves_damaged_parts(terms, jobs, visit, bill.credits, parts, record.supplier_claims)
  proof record_fits(terms, history, visit, bill, parts, record)
  proof bounds_split(terms, history, visit, bill, record.supplier_claims)
  history_after = history.with_job(terms, record)
  proof checks_suppliers(terms, jobs, visit, record)
  proof has_cover_for_promises(terms, history_after)
  Settlement {
    verdicts: verdicts_of(bill),
    bill,
    parts,
    supplier_claims: record.supplier_claims,
    split: Split.of(bill, record.supplier_claims),
    warranties: remaining_warranties(terms, history_after, visit.date),
    open_faults: list_open_faults(history_after),
    waiting: list_waiting_work(history_after),
    record,
  }
}

fn verdicts_of(bill: Bill) -> List<Verdict> {
  claim rules.sums_up(result, bill)

  Verdict.all.filter(verdict => {
    bill.lines.any(line => line.verdict == verdict)
      or (verdict == :mistaken_diagnosis and not bill.credits.is_empty())
  })
}

fn record_of(
  terms: Terms,
  history: History,
  visit: Visit,
  bill: Bill,
  parts: [PartDecision],
) -> Job {
  proved require rules.has_line_for_each(visit, bill),
    rules.bills_each(terms, history.jobs, visit, bill)
  proved require history.keeps_promises(terms),
    rules.classifies_each(terms, history.jobs, visit, bill)
  proved require visit.findings.all_distinct(finding => finding.part)
  proved require fit_together(terms, history.jobs)
  claim if fits_calendar(terms, visit) { succeeds }
  claim if succeeds { result.repairs.all_distinct(repair => repair.part) }
  claim if succeeds { rules.records_bill(result, visit, bill) }
  claim if succeeds {
    rules.records_repairs(terms, history.jobs, visit, result.repairs)
  }

  claim if succeeds {
    rules.records_unrepaired(terms, history.jobs, visit, result.unrepaired)
  }

  claim if succeeds { rules.records_new_parts(visit.findings, result.repairs) }
  claim if succeeds {
    rules.fixes_open_ends(terms, history.jobs, result.warranty_ends)
  }

  claim if succeeds { rules.records_recovered(result, parts) }
  claim if succeeds {
    result.supplier_claims == parts.filter_map(decision => decision.supplier_claim())
  }

  var repairs = List<Repair>()
  for at, finding in visit.findings {
    invariant repairs.map(repair => (repair.part, repair.paid_cents))
      == bill.lines[..at]
        .filter(line => line.is_repaired)
        .map(line => (line.part, line.billed_cents))
    invariant repairs.all_distinct(repair => repair.part)
    invariant every repair in repairs {
      any i in 0..at { visit.findings[i].part == repair.part }
    }

    invariant rules.records_new_parts(visit.findings[..at], repairs)
    invariant rules.records_repairs(terms, history.jobs, visit, repairs)

    fix = finding.fix else continue
    proof records_finding(terms, history, visit, finding, fix, bill.lines[at])
    repairs.push(repair_of(terms, history, visit, fix, bill.lines[at]))
  }

  postponed = bill.lines
    .filter(line => line.verdict == :warranty and not line.is_repaired)
    .map(line => line.part)
  proof finds_postponed(terms, history.jobs, visit, bill, postponed)
  Job {
    id: visit.id,
    device: visit.device,
    date: visit.date,
    repairs,
    discount_cents: bill.discount_cents,
    postponed,
    unrepaired: visit.findings
      .filter(finding => finding.fix is none and not postponed.has(finding.part))
      .map(finding => Fault { part: finding.part, cause: cause_of(history, visit, finding) }),
    cleared: visit.cleared,
    needed: visit.needed,
    credits: bill.credits,
    recovered: parts.filter(decision => decision.is_recovered()).map(decision => decision.part),
    supplier_claims: parts.filter_map(decision => decision.supplier_claim()),
    warranty_ends: ends_to_fix(terms, history.jobs),
  }
}

fn repair_of(terms: Terms, history: History, visit: Visit, fix: Fix, line: Line) -> Repair {
  is_free = line.verdict == :warranty
  Repair {
    part: line.part,
    // Free work wasn't sold to cure anything.
    symptoms: visit.symptoms.filter(symptom => not is_free and terms.can_cause(line.part, symptom)),
    paid_cents: line.billed_cents,
    fitted: fix.fitted,
    // The date is written down, so that a later change of terms can't take it back.
    covered_until: terms.warranty_end(line.part, visit.date, is_rework: is_free),
    is_needed: line.reason is :damage | :old_damage,
    redoes: if is_free { history.cover(line.part, visit.date)?.id.job } else { none },
  }
}
