// The library's entry: reopens a paid repair when the device comes back.
part proofs/repairs

import json { Json }
import ./bill { Bill, revise_bill }
import ./checks { check_visit }
import ./credits { find_mistakes }
import ./diagnosis { Verdict }
import ./facts { are_what_was_paid, as_fixed, ends_in, jobs_on, listed_on }
import ./history { History, has_cover_for_promises, warranted_charges_stand }
import ./jobs { Credit, Job, SupplierClaim }
import ./parts {
  PartDecision, claims_follow_decisions, decide_parts, leaves_damaged_parts, recovers_only_refunded,
}
import ./pending { OpenFault, WaitingWork, list_open_faults, list_waiting_work }
import ./record { record_of, records_new_parts }
import ./refusal { Refusal }
import ./rules
import ./split { Split }
import ./terms { Terms }
import ./validity {
  can_follow, fit_together, fits_calendar, has_known_supplier, has_modest_amounts,
  has_none_misfiled, is_valid, is_valid_visit, most_cents, most_repairs, use_known_names,
}
import ./visit { Visit }
import ./warranties { Warranty, remaining_warranties }

pub data Settlement {
  // A return can be of several kinds at once, and is of none if no fault was found.
  verdicts: List<Verdict>,
  bill: Bill,
  parts: List<PartDecision>,
  supplier_claims: List<SupplierClaim>,
  split: Split,
  // These three are as they stand after this visit.
  warranties: List<Warranty>,
  open_faults: List<OpenFault>,
  waiting: List<WaitingWork>,
  // The job to add to the past jobs. That's what stops a later return from crediting the same
  // charge again, and later terms from changing these warranties.
  record: Job,
}

pub Settlement is Json

// `past` may hold all of the shop's jobs, in any order, except that one device's jobs of one day
// have to be listed in the order that they were done.
//
// The numbered rules are those of NOTES.md. The files of guarantees say them again in a user's
// terms, under the same numbers.
pub fn reopen(terms: Terms, past: [Job], visit: Visit) -> Settlement {
  spec jobs = jobs_on(past, visit.device)

  // Valid input is settled, and nothing else is.
  claim if is_valid(terms, past, visit)
      and has_modest_amounts(terms, jobs, visit)
      and fits_calendar(terms, visit) {
    succeeds
  }

  claim if succeeds { is_valid(terms, past, visit) }

  // Rule 1. A customer never pays twice for the same covered fault.
  claim if succeeds { rules.bills_nothing_covered(terms, jobs, visit, result.bill) }
  claim if succeeds {
    rules.credits_every_mistake(terms, jobs, visit, result.bill.credits)
  }

  // Rule 2. Each charge is credited at most once, and for just what was paid.
  claim if succeeds { rules.credits_once(past, result.bill.credits) }
  claim if succeeds { are_what_was_paid(jobs, result.bill.credits) }

  // Rule 3. Unrelated new damage is billed normally.
  claim if succeeds { rules.bills_damage_normally(jobs, visit, result.bill) }

  // Rule 4. The shares add up to the job's value.
  claim if succeeds {
    rules.adds_up(result.split, result.bill, result.supplier_claims)
  }

  // Rule 5. No supplier is asked to pay twice, or outside its terms.
  claim if succeeds {
    rules.claims_once(terms, jobs, visit, result.bill.credits, result.supplier_claims)
  }

  claim if succeeds { rules.repeats_no_claim(past, result.supplier_claims) }

  // Rule 6. A customer never loses warranty that they paid for.
  claim if succeeds {
    rules.keeps_warranties(terms, jobs + [result.record], visit.date, result.warranties)
  }

  claim if succeeds {
    rules.records_repairs(terms, jobs, visit, result.record.repairs)
  }

  claim if succeeds {
    rules.fixes_open_ends(terms, jobs, result.record.warranty_ends)
  }

  // Rules 7 and 8. A part only comes out for a refund, and a faulty one is never passed on.
  claim if succeeds {
    rules.leaves_what_was_bought(jobs, result.bill.credits, result.record.recovered)
  }

  claim if succeeds {
    rules.recovers_nothing_damaged(visit, result.parts, result.supplier_claims)
  }

  claim if succeeds {
    rules.decides_parts(terms, jobs, visit, result.bill.credits, result.parts)
  }

  // Rule 9. A defect that we reported earns no credit, as only a mistake does.
  claim if succeeds {
    rules.credits_only_mistakes(terms, jobs, visit, result.bill.credits)
  }

  // Rule 10. An open fault is on every statement.
  claim if succeeds {
    rules.lists_open_faults(jobs + [result.record], result.open_faults)
  }

  // Rule 11. The discount is at most what's offered or billed. Rule 12 compares two settlements, so
  // it's in discount_guarantees.stet.
  claim if succeeds { rules.has_right_totals(visit, result.bill) }

  // Rule 13. Waiting work stays free, as each fault gets its right verdict, and is on every
  // statement.
  claim if succeeds { rules.classifies_each(terms, jobs, visit, result.bill) }
  claim if succeeds {
    rules.lists_waiting_work(jobs + [result.record], result.waiting)
  }

  // The rest of the settlement follows the other rules.
  claim if succeeds { rules.sums_up(result.verdicts, result.bill) }
  claim if succeeds { rules.credits_when_mistaken(result.bill) }
  claim if succeeds { rules.bills_each(terms, jobs, visit, result.bill) }
  claim if succeeds {
    rules.misses_no_claim(terms, jobs, visit, result.bill.credits, result.supplier_claims)
  }

  claim if succeeds {
    rules.reports_warranties(terms, jobs + [result.record], visit.date, result.warranties)
  }

  // The new job says what was settled, so the rules hold at later visits too.
  claim if succeeds { rules.records_bill(result.record, visit, result.bill) }
  claim if succeeds {
    rules.records_unrepaired(terms, jobs, visit, result.record.unrepaired)
  }

  claim if succeeds { rules.records_recovered(result.record, result.parts) }
  claim if succeeds { result.record.supplier_claims == result.supplier_claims }

  terms.check()
  if past.any(job => job.id == visit.id) { fail Refusal.repeated_job(visit.id) }
  history = History.of(terms, past, visit.device)
  check_visit(terms, history, visit)
  proof knows_names(terms, history.jobs)

  mistakes = find_mistakes(terms, history, visit)
  bill = revise_bill(terms, history, visit, mistakes)
  parts = decide_parts(terms, history, visit, mistakes)
  record = record_of(terms, history, visit, bill, parts)
  proof claims_follow_decisions(terms, history, visit, bill.credits, parts, record.supplier_claims)
  proof sees_whole_shop(terms, past, visit, bill, record.supplier_claims)
  proof recovers_only_refunded(terms, history.jobs, visit, bill.credits, parts, record)
  proof leaves_damaged_parts(terms, jobs, visit, bill.credits, parts, record.supplier_claims)
  proof record_fits(terms, history, visit, bill, parts, record)
  proof bounds_split(terms, history, visit, bill, record.supplier_claims)
  history_after = history.with_job(terms, record)
  proof checks_suppliers(terms, jobs, visit, record)
  proof has_cover_for_promises(terms, history_after)
  Settlement {
    verdicts: verdicts_of(bill),
    bill,
    parts,
    supplier_claims: record.supplier_claims,
    split: Split.of(bill, record.supplier_claims),
    warranties: remaining_warranties(terms, history_after, visit.date),
    open_faults: list_open_faults(history_after),
    waiting: list_waiting_work(history_after),
    record,
  }
}

fn verdicts_of(bill: Bill) -> List<Verdict> {
  claim rules.sums_up(result, bill)

  Verdict.all.filter(verdict => {
    bill.lines.any(line => line.verdict == verdict)
      or (verdict == :mistaken_diagnosis and not bill.credits.is_empty())
  })
}
