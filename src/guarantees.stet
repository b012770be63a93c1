// What a customer can count on, in their own terms. The claims use none of the definitions in
// rules.stet, so they also catch a mistake that a rule shares with the code.
part proofs/guarantees

import time { Date, days_between }
import ./bill { Bill }
import ./diagnosis { is_mistaken, mistaken_charges }
import ./facts {
  as_fixed, charge_behind, ends_in, is_covered, jobs_on, last_day_promised, last_day_written,
  listed_on, open_fault, was_credited,
}
import ./guarantee_helpers { credits_mistakes_in_order, same_charges_get_same_credits, shows_cover }
import ./history { History }
import ./jobs { ChargeId, Credit, Job, Repair, WarrantyEnd }
import ./repairs { reopen }
import ./rules
import ./terms { Terms }
import ./validity { can_follow, is_valid }
import ./visit { Finding, Visit }
import ./warranties { Warranty }

// Whether an earlier job reported damage to the part, which is still open at this visit.
pub spec fn is_still_damaged(jobs: [Job], visit: Visit, part: Text) -> Bool {
  open_fault(jobs, part)?.cause == :damage and not visit.cleared.has(part)
}

// Whether the visit finds no damage to the part, nor a defect while earlier damage to it is open.
pub spec fn blames_no_damage(past: [Job], visit: Visit, part: Text) -> Bool {
  every finding in visit.findings {
    if finding.part == part {
      finding.cause == :workmanship
        or (finding.cause == :defect
          and not is_still_damaged(jobs_on(past, visit.device), visit, part))
    }
  }
}

// The brief's case. A device has had one repair, and is back within its warranty with the same
// symptom, which a defect in another part explains. The shop hadn't reported a fault in that part,
// and had left no work waiting on the one that it repaired.
pub spec fn is_same_symptom_again(
  terms: Terms,
  job: Job,
  repair: Repair,
  visit: Visit,
  finding: Finding,
  symptom: Text,
) -> Bool {
  job.repairs == [repair]
    and not job.postponed.has(finding.part)
    and not job.postponed.has(repair.part)
    and (visit.cleared.has(finding.part) or job.unrepaired.all(fault => fault.part != finding.part))
    and visit.findings == [finding]
    and not repair.is_needed
    and visit.needed.is_empty()
    and last_day_promised(terms, job, repair) is some(last_day)
    and visit.date <= last_day
    and repair.symptoms.has(symptom)
    and visit.symptoms.has(symptom)
    and finding.cause == :defect
    and finding.part != repair.part
    and terms.symptoms.get(symptom) is some(parts)
    and parts.has(finding.part)
}

// Rule 1. Over both visits, the customer pays for just the right repair, less the return's
// discount, whatever other devices the shop has seen.
pub proof fn pays_once_for_a_symptom(
  terms: Terms,
  past: [Job],
  job: Job,
  repair: Repair,
  visit: Visit,
  finding: Finding,
  symptom: Text,
) {
  require past.filter(each => each.device == visit.device) == [job]
  require is_same_symptom_again(terms, job, repair, visit, finding, symptom)
  claim if reopen(terms, past, visit) returns settlement {
    max(repair.paid_cents - job.discount_cents, 0) + settlement.bill.due_cents
      == max((finding.fix?.price_cents else 0) - visit.discount_cents, 0)
  }

  if reopen(terms, past, visit) returns settlement {
    has_one_job(terms, past, job, visit)
    is_plain_mistake(terms, job, repair, visit, finding, symptom)
    credits_one_repair(terms, job, repair, visit, settlement.bill.credits)
    bills_one_finding(terms, job, visit, finding, settlement.bill)
  }
}

// A device has had one part repaired, and within that warranty another. It's back within the second
// warranty with the second repair's symptom, which the shop's work on the first part explains.
pub spec fn is_bad_fitting(
  terms: Terms,
  jobs: [Job],
  fitting: Repair,
  sale: Repair,
  visit: Visit,
  finding: Finding,
) -> Bool {
  [first, second] = jobs else return false
  first.repairs == [fitting]
    and second.repairs == [sale]
    and sale.part != fitting.part
    and sale.paid_cents > 0
    and jobs.all(job => job.credits.is_empty())
    and not sale.is_needed
    and not visit.needed.has(sale.part)
    and not is_still_damaged(jobs, visit, sale.part)
    and not second.postponed.has(sale.part)
    and last_day_promised(terms, first, fitting) is some(first_end)
    and second.date <= first_end
    and last_day_promised(terms, second, sale) is some(second_end)
    and visit.date <= second_end
    and visit.findings == [finding]
    and finding.part == fitting.part
    and finding.cause == :workmanship
    and any symptom in sale.symptoms {
      visit.symptoms.has(symptom)
        and terms.symptoms.get(symptom) is some(parts)
        and parts.has(fitting.part)
    }
}

// Rule 1. The customer gets back all that they paid for the second repair, and pays nothing to have
// the first redone.
pub proof fn pays_nothing_for_bad_fitting(
  terms: Terms,
  past: [Job],
  fitting: Repair,
  sale: Repair,
  visit: Visit,
  finding: Finding,
) {
  spec jobs = jobs_on(past, visit.device)

  require is_bad_fitting(terms, jobs, fitting, sale, visit, finding)

  claim if reopen(terms, past, visit) returns settlement {
    settlement.bill.due_cents == -max(sale.paid_cents - jobs[1].discount_cents, 0)
  }

  if reopen(terms, past, visit) returns settlement {
    is_second_mistaken(terms, jobs, fitting, sale, visit, finding)
    credits_second_repair(terms, jobs, fitting, sale, visit, settlement.bill.credits)
    bills_one_free(terms, jobs, visit, finding, settlement.bill)
  }
}

// Whether the part can cause none of the returning symptoms that its repairs were sold for.
pub spec fn is_unrelated(terms: Terms, jobs: [Job], visit: Visit, part: Text) -> Bool {
  every job in jobs {
    every repair in job.repairs {
      every symptom in repair.symptoms {
        if repair.part == part
            and visit.symptoms.has(symptom)
            and terms.symptoms.get(symptom) is some(parts) {
          not parts.has(part)
        }
      }
    }
  }
}

pub spec fn differ_by(intact: Visit, damaged: Visit, damage: Finding) -> Bool {
  damage.cause == :damage
    and intact == Visit { ..damaged, findings: damaged.findings.filter(other => other != damage) }
}

// Rule 3. A customer who has damaged such a part gets every credit that they would have got
// otherwise.
pub proof fn loses_no_credit_to_damage(
  terms: Terms,
  past: [Job],
  intact: Visit,
  damaged: Visit,
  damage: Finding,
) {
  spec jobs = jobs_on(past, damaged.device)

  require differ_by(intact, damaged, damage), is_unrelated(terms, jobs, damaged, damage.part)

  claim if reopen(terms, past, intact) returns otherwise
      and reopen(terms, past, damaged) returns settlement {
    every credit in otherwise.bill.credits { settlement.bill.credits.has(credit) }
  }

  if reopen(terms, past, intact) returns otherwise
      and reopen(terms, past, damaged) returns settlement
      and History.of(terms, past, damaged.device) returns history {
    credits_mistakes_in_order(terms, past, intact)
    credits_mistakes_in_order(terms, past, damaged)
    keeps_mistakes(terms, history, intact, damaged, damage)
    same_charges_get_same_credits(history, otherwise.bill.credits, settlement.bill.credits)
  }
}

// Rule 1. Once a repair has been paid for and its job kept, the same part is mended free for as
// long as that day's terms said, whatever they say later. Only damage that's found or still open,
// or getting the money back, ends that.
pub proof fn pays_once_for_a_part(
  terms: Terms,
  past: [Job],
  visit: Visit,
  later_terms: Terms,
  later_past: [Job],
  later: Visit,
  part: Text,
) {
  require later.device == visit.device,
    not was_credited(later_past, ChargeId { job: visit.id, part })
  require terms.parts.get(part) is some(sold)
    and days_between(visit.date, later.date) <= sold.warranty_days
  require blames_no_damage(later_past, later, part)
  claim if reopen(terms, past, visit) returns first
      and first.bill.lines.any(line => line.part == part and line.billed_cents > 0)
      and later_past.has(first.record)
      and reopen(later_terms, later_past, later) returns second {
    second.bill.lines.all(line => line.part != part or line.billed_cents == 0)
  }

  if reopen(terms, past, visit) returns first
      and first.bill.lines.any(line => line.part == part and line.billed_cents > 0)
      and later_past.has(first.record) {
    records_payment(terms, jobs_on(past, visit.device), visit, first.bill, first.record, part)
    if first.record.repairs.first_where(repair => repair.part == part and repair.paid_cents > 0)
        is some(repair) {
      records_warranty(
        terms,
        jobs_on(past, visit.device),
        visit,
        first.record.repairs,
        repair,
        later.date,
      )
      stays_covered(later_terms, later_past, later, first.record, repair)
    }
  }
}

// Whether a return's job and those before it are all kept, and no other job on its device has
// credited a repair of the part.
pub spec fn is_kept_unrefunded(past: [Job], record: Job, later_past: [Job], part: Text) -> Bool {
  later_past.has(record) and every job in past { later_past.has(job) } and every job in later_past {
    if job.device == record.device and job.credits.any(credit => credit.charge.part == part) {
      job == record or past.has(job)
    }
  }
}

// Rule 6. A part that a settled statement shows as covered is mended free up to the day that it
// shows, whatever the terms say later. Only damage that's found or still open, or getting the money
// back, ends that.
pub proof fn keeps_printed_warranty(
  terms: Terms,
  past: [Job],
  visit: Visit,
  later_terms: Terms,
  later_past: [Job],
  later: Visit,
  part: Text,
) {
  require later.device == visit.device
  require blames_no_damage(later_past, later, part)
  claim if reopen(terms, past, visit) returns first
      and shows_cover(first.warranties, part, later.date)
      and is_kept_unrefunded(past, first.record, later_past, part)
      and reopen(later_terms, later_past, later) returns second {
    second.bill.lines.all(line => line.part != part or line.billed_cents == 0)
  }

  if reopen(terms, past, visit) returns first
      and shows_cover(first.warranties, part, later.date)
      and is_kept_unrefunded(past, first.record, later_past, part) {
    jobs = jobs_on(past, visit.device)
    shows_only_cover(terms, jobs + [first.record], visit.date, first.warranties, part, later.date)
    writes_cover_down(terms, past, visit, first.record, part, later.date)
    keeps_written_cover(past, first.record, later_past, part, later.date)
    honors_written_cover(later_terms, later_past, later.device, part, later.date)
  }
}

// Rule 7. A part is sent back or restocked only by a bill that gives some money back for it.
pub proof fn loses_no_part_for_nothing(terms: Terms, past: [Job], visit: Visit) {
  claim if reopen(terms, past, visit) returns settlement {
    every decision in settlement.parts {
      if decision.fate is :returned | :restocked {
        any credit in settlement.bill.credits {
          credit.charge.part == decision.part and credit.cents > 0
        }
      }
    }
  }
}

// A first visit costs just the price of its repairs, and involves no supplier.
pub proof fn pays_list_price_at_first(terms: Terms, past: [Job], visit: Visit) {
  require visit.is_first
  claim if reopen(terms, past, visit) returns settlement {
    settlement.bill.lines.all(line => line.billed_cents == line.price_cents)
      and settlement.bill.credits.is_empty()
      and settlement.supplier_claims.is_empty()
  }

  if reopen(terms, past, visit) returns settlement {
    prove jobs_on(past, visit.device).is_empty()
    prove every part: Text { facts.installed(jobs_on(past, visit.device), part) is none }
    prove settlement.supplier_claims.first() is none
    bills_without_history(terms, jobs_on(past, visit.device), visit, settlement.bill)
  }
}
