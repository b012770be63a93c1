// The rules of NOTES.md, which `reopen` claims. They read only what goes in and what comes out, and
// call none of the code that they judge.
import time { Date, days_between }
import ./bill { Bill, Line }
import ./charges { FittedPart }
import ./diagnosis { Reason, Verdict }
import ./facts {
  Installed, Opened, charge_behind, has_any_cover, has_bought, installed, is_covered,
  is_latest_cover, is_warranted, last_day_promised, open_fault, waiting_since, was_claimed,
  was_credited, was_needed, was_repaired_from,
}
import ./jobs { Cause, ChargeId, Credit, Fault, Job, Repair, SupplierClaim, WarrantyEnd }
import ./parts { Fate, PartDecision }
import ./pending { OpenFault, WaitingWork }
import ./split { Split }
import ./terms { Terms }
import ./visit { Finding, Visit }
import ./warranties { Warranty }

spec fn normal_price(finding: Finding) -> Int { finding.fix?.price_cents else 0 }

// A visit is judged by the faults that are open once it has cleared some.
pub spec fn open_before(jobs: [Job], visit: Visit, part: Text) -> Opened? {
  if visit.cleared.has(part) { none } else { open_fault(jobs, part) }
}

// Clearing a part ends its waiting work, unless there's an open fault for it to close.
pub spec fn waiting_before(jobs: [Job], visit: Visit, part: Text) -> Int? {
  if visit.cleared.has(part) and open_fault(jobs, part) is none { return none }

  waiting_since(jobs, part)
}

pub spec fn has_open_damage(jobs: [Job], visit: Visit, part: Text) -> Bool {
  open_before(jobs, visit, part)?.cause == :damage
}

pub spec fn cause_taken(jobs: [Job], visit: Visit, finding: Finding) -> Cause {
  if finding.cause != :defect or waiting_before(jobs, visit, finding.part) is not none {
    return finding.cause
  }

  if has_open_damage(jobs, visit, finding.part) { :damage } else { :defect }
}

pub spec fn has_line_for_each(visit: Visit, bill: Bill) -> Bool {
  bill.lines.size == visit.findings.size and every at, finding in visit.findings {
    line = bill.lines[at]
    line.part == finding.part
      and line.is_repaired == (finding.fix is not none)
      and line.price_cents == normal_price(finding)
  }
}

// Rule 1. A fault in a covered part costs nothing, unless it's taken as damage.
pub spec fn bills_nothing_covered(terms: Terms, jobs: [Job], visit: Visit, bill: Bill) -> Bool {
  has_line_for_each(visit, bill) and every at, finding in visit.findings {
    if cause_taken(jobs, visit, finding) != :damage
        and is_covered(terms, jobs, finding.part, visit.date) {
      bill.lines[at].verdict == :warranty and bill.lines[at].billed_cents == 0
    }
  }
}

spec fn explains(terms: Terms, part: Text, symptom: Text) -> Bool {
  terms.symptoms.get(symptom) is some(parts) and parts.has(part)
}

// Whether the part explains a symptom that the repair was sold for, and that's back.
spec fn brings_back(terms: Terms, visit: Visit, repair: Repair, part: Text) -> Bool {
  any symptom in repair.symptoms {
    visit.symptoms.has(symptom) and explains(terms, part, symptom)
  }
}

// Rule 9. Whether the part's open fault or waiting work dates from the job at position `at`, or an
// earlier one.
spec fn was_pending_by(jobs: [Job], visit: Visit, part: Text, at: Int) -> Bool {
  (open_before(jobs, visit, part) is some(open) and open.since <= at)
    or (waiting_before(jobs, visit, part) is some(since) and since <= at)
}

// Whether the finding is what a repair of the job at position `sold_in` should have been.
pub spec fn shows_mistake(
  terms: Terms,
  jobs: [Job],
  visit: Visit,
  sold_in: Int,
  repair: Repair,
  finding: Finding,
) -> Bool {
  opaque
  job = jobs.get(sold_in) else return false
  cause = cause_taken(jobs, visit, finding)
  repair.redoes is none
    and is_warranted(terms, jobs, charge_behind(job, repair), visit.date)
    and not was_needed(jobs, sold_in, repair)
    and not visit.needed.has(repair.part)
    and waiting_before(jobs, visit, repair.part) is none
    and every other in visit.findings {
      if other.part == repair.part {
        cause_taken(jobs, visit, other) == :damage
          and not brings_back(terms, visit, repair, other.part)
      }
    }
    and not (has_open_damage(jobs, visit, repair.part)
      and brings_back(terms, visit, repair, repair.part))
    and not (finding.cause == :defect and has_open_damage(jobs, visit, finding.part))
    and not was_repaired_from(jobs, finding.part, sold_in)
    // By the line above, a repair that covered the faulty part is from an earlier job.
    and ((cause == :defect and not was_pending_by(jobs, visit, finding.part, sold_in))
      or (cause == :workmanship and is_covered(terms, jobs, finding.part, job.date)))
    and brings_back(terms, visit, repair, finding.part)
}

pub spec fn was_mistake(
  terms: Terms,
  jobs: [Job],
  visit: Visit,
  sold_in: Int,
  repair: Repair,
) -> Bool {
  opaque
  any finding in visit.findings { shows_mistake(terms, jobs, visit, sold_in, repair, finding) }
}

// Only a discount makes a credit less than was billed, and `are_what_was_paid` says by how much.
pub spec fn gives_back(credit: Credit, job: Job, repair: Repair) -> Bool {
  credit.charge.job == job.id
    and credit.charge.part == repair.part
    and credit.cents <= repair.paid_cents
    and (credit.cents == repair.paid_cents or job.discount_cents > 0)
}

// Rule 1. A repair that was sold for a symptom that another part caused is given back.
pub spec fn credits_every_mistake(
  terms: Terms,
  jobs: [Job],
  visit: Visit,
  credits: [Credit],
) -> Bool {
  every at, job in jobs {
    every repair in job.repairs {
      if was_mistake(terms, jobs, visit, at, repair) {
        any credit in credits { gives_back(credit, job, repair) }
      }
    }
  }
}

pub spec fn credits_only_mistakes(
  terms: Terms,
  jobs: [Job],
  visit: Visit,
  credits: [Credit],
) -> Bool {
  every credit in credits { is_for_mistake(terms, jobs, visit, credit) }
}

pub spec fn is_for_mistake(terms: Terms, jobs: [Job], visit: Visit, credit: Credit) -> Bool {
  opaque
  any at, job in jobs {
    any repair in job.repairs {
      gives_back(credit, job, repair) and was_mistake(terms, jobs, visit, at, repair)
    }
  }
}

pub spec fn was_overlooked(terms: Terms, jobs: [Job], visit: Visit, finding: Finding) -> Bool {
  opaque
  any at, job in jobs {
    any repair in job.repairs { shows_mistake(terms, jobs, visit, at, repair, finding) }
  }
}

// The table in README.md.
pub spec fn diagnosis_of(
  terms: Terms,
  jobs: [Job],
  visit: Visit,
  finding: Finding,
) -> (Verdict, Reason) {
  if cause_taken(jobs, visit, finding) == :damage {
    (:new_fault, if has_open_damage(jobs, visit, finding.part) { :old_damage } else { :damage })
  } else if is_covered(terms, jobs, finding.part, visit.date) {
    (:warranty, :covered)
  } else if waiting_before(jobs, visit, finding.part) is not none {
    (:warranty, :postponed)
  } else if finding.cause == :workmanship and has_any_cover(terms, jobs, visit.date) {
    (:warranty, :shop_caused)
  } else if was_overlooked(terms, jobs, visit, finding) {
    (:mistaken_diagnosis, :missed)
  } else if open_before(jobs, visit, finding.part) is not none {
    (:new_fault, :advised)
  } else {
    (:new_fault, :not_covered)
  }
}

pub spec fn classifies_each(terms: Terms, jobs: [Job], visit: Visit, bill: Bill) -> Bool {
  bill.lines.size == visit.findings.size and every at, line in bill.lines {
    (line.verdict, line.reason) == diagnosis_of(terms, jobs, visit, visit.findings[at])
  }
}

// A return is of each kind that's on its bill, and a credit makes it a mistaken diagnosis.
pub spec fn sums_up(verdicts: [Verdict], bill: Bill) -> Bool {
  every verdict: Verdict {
    verdicts.has(verdict)
      == (bill.lines.any(line => line.verdict == verdict)
        or (verdict == :mistaken_diagnosis and bill.credits.size > 0))
  }
}

// A bill that admits a mistaken diagnosis has a credit on it.
pub spec fn credits_when_mistaken(bill: Bill) -> Bool {
  if bill.lines.any(line => line.verdict == :mistaken_diagnosis) { not bill.credits.is_empty() }
}

// Rule 2. Each credit gives back a repair that nothing else has credited.
pub spec fn credits_once(jobs: [Job], credits: [Credit]) -> Bool {
  credits.all_distinct(credit => credit.charge) and every credit in credits {
    jobs.any(job => job.repairs.any(repair => gives_back(credit, job, repair)))
      and not was_credited(jobs, credit.charge)
  }
}

// The new job says what was billed and credited, so later returns are judged by the truth.
pub spec fn records_bill(record: Job, visit: Visit, bill: Bill) -> Bool {
  record.id == visit.id
    and record.device == visit.device
    and record.date == visit.date
    and record.cleared == visit.cleared
    and record.needed == visit.needed
    and record.credits == bill.credits
    and record.discount_cents == bill.discount_cents
    and record.postponed
      == bill.lines
        .filter(line => line.verdict == :warranty and not line.is_repaired)
        .map(line => line.part)
    and record.repairs.map(repair => (repair.part, repair.paid_cents))
      == bill.lines.filter(line => line.is_repaired).map(line => (line.part, line.billed_cents))
}

// Later returns are judged by every field of a new repair.
pub spec fn records_repair(
  terms: Terms,
  jobs: [Job],
  visit: Visit,
  finding: Finding,
  repair: Repair,
) -> Bool {
  opaque
  (verdict, reason) = diagnosis_of(terms, jobs, visit, finding)
  is_free = verdict == :warranty
  repair.part == finding.part
    and (repair.paid_cents == 0 or not is_free)
    and repair.fitted == finding.fix?.fitted
    and repair.is_needed == (cause_taken(jobs, visit, finding) == :damage)
    and repair.symptoms
      == visit.symptoms.filter(symptom => not is_free and explains(terms, finding.part, symptom))
    and has_full_warranty(terms, visit.date, repair, is_free)
    and match repair.redoes {
      some(sold_by) =>
        reason == :covered and is_latest_cover(terms, jobs, sold_by, finding.part, visit.date)
      none => reason != :covered
    }
}

// The new job lists each finding that has no fix and isn't warranty work, and no other.
pub spec fn records_unrepaired(terms: Terms, jobs: [Job], visit: Visit, faults: [Fault]) -> Bool {
  opaque
  faults
    == visit.findings
      .filter(
        finding => finding.fix is none and diagnosis_of(terms, jobs, visit, finding).0 != :warranty
      )
      .map(finding => Fault { part: finding.part, cause: cause_taken(jobs, visit, finding) })
}

// Rule 6. A new repair is written down with just the warranty that the terms give.
spec fn has_full_warranty(terms: Terms, today: Date, repair: Repair, is_free: Bool) -> Bool {
  last_day = repair.covered_until else return false
  if is_free { return days_between(today, last_day) == terms.rework_days }

  terms.parts.get(repair.part) is some(part) and days_between(today, last_day) == part.warranty_days
}

pub spec fn records_repairs(terms: Terms, jobs: [Job], visit: Visit, repairs: [Repair]) -> Bool {
  every repair in repairs {
    any finding in visit.findings { records_repair(terms, jobs, visit, finding, repair) }
  }
}

// Rule 6. Each past repair with no end yet gets the one that today's terms give, and no other does.
pub spec fn fixes_open_ends(terms: Terms, jobs: [Job], ends: [WarrantyEnd]) -> Bool {
  opaque
  every job in jobs {
    every repair in job.repairs {
      if repair.covered_until is none {
        any end in ends { fixes(terms, end, job, repair) }
      }
    }
  }
    and every end in ends {
      any job in jobs {
        any repair in job.repairs {
          repair.covered_until is none and fixes(terms, end, job, repair)
        }
      }
    }
}

pub spec fn fixes(terms: Terms, end: WarrantyEnd, job: Job, repair: Repair) -> Bool {
  end.job == job.id
    and end.part == repair.part
    and last_day_promised(terms, job, repair) == some(end.covered_until)
}

pub spec fn records_recovered(record: Job, decisions: [PartDecision]) -> Bool {
  record.recovered == decisions
    .filter(decision => decision.fate is :returned | :restocked)
    .map(decision => decision.part)
}

// Rule 3. Damage is a new fault at its full price, and by itself earns no credit.
pub spec fn bills_damage_normally(jobs: [Job], visit: Visit, bill: Bill) -> Bool {
  has_line_for_each(visit, bill)
    and every at, finding in visit.findings {
      if cause_taken(jobs, visit, finding) == :damage {
        bill.lines[at].verdict == :new_fault
          and bill.lines[at].billed_cents == normal_price(finding)
      }
    }
    and if visit.findings.all(finding => cause_taken(jobs, visit, finding) == :damage) {
      bill.credits.is_empty()
    }
}

pub spec fn has_right_totals(visit: Visit, bill: Bill) -> Bool {
  bill.lines.sum(line => line.price_cents) == visit.findings.sum(finding => normal_price(finding))
    and bill.billed_cents == bill.lines.sum(line => line.billed_cents)
    and bill.credited_cents == bill.credits.sum(credit => credit.cents)
    and bill.discount_cents == min(visit.discount_cents, bill.billed_cents)
    and bill.due_cents == bill.billed_cents - bill.credited_cents - bill.discount_cents
}

// Rule 4. The three shares make up the job's value, and two are what the bill and the claims say.
pub spec fn adds_up(split: Split, bill: Bill, claims: [SupplierClaim]) -> Bool {
  split.customer_cents + split.supplier_cents + split.shop_cents == split.value_cents
    and split.value_cents == bill.lines.sum(line => line.price_cents) + bill.credited_cents
    and split.customer_cents == bill.credited_cents + bill.due_cents
    and split.supplier_cents == claims.sum(claimed => claimed.cents)
}

pub spec fn has_credit(credits: [Credit], charge: ChargeId) -> Bool {
  any credit in credits { credit.charge == charge }
}

pub spec fn pays_back(credits: [Credit], charge: ChargeId) -> Bool {
  any credit in credits { credit.charge == charge and credit.cents > 0 }
}

pub spec fn replaces(finding: Finding, part: Text) -> Bool {
  finding.part == part and finding.fix?.fitted is not none
}

spec fn is_damaged(visit: Visit, part: Text) -> Bool {
  any finding in visit.findings { finding.part == part and finding.cause == :damage }
}

// What becomes of the part that's in the device if the visit replaces it. No credit has a say.
pub spec fn fate_if_replaced(terms: Terms, jobs: [Job], visit: Visit, part: Text) -> Fate? {
  inside = try installed(jobs, part)
  supplier = try terms.suppliers.get(inside.fitted.supplier)
  is_defective = not has_open_damage(jobs, visit, part)
    and visit.findings.any(finding => replaces(finding, part) and finding.cause == :defect)
  is_in_time = days_between(inside.fitted.date, visit.date) <= supplier.warranty_days
  if is_defective and is_in_time { :claimed } else { :scrapped }
}

// What becomes of the part that's in the device, or none if the visit doesn't concern it.
pub spec fn fate_of(
  terms: Terms,
  jobs: [Job],
  visit: Visit,
  credits: [Credit],
  part: Text,
) -> Fate? {
  opaque
  if visit.findings.any(finding => replaces(finding, part)) {
    return fate_if_replaced(terms, jobs, visit, part)
  }

  inside = try installed(jobs, part)
  supplier = try terms.suppliers.get(inside.fitted.supplier)
  age = days_between(inside.fitted.date, visit.date)
  if not has_credit(credits, inside.paid_by) { return none }
  if not pays_back(credits, inside.paid_by) { return :left_in }
  if is_damaged(visit, part) or open_before(jobs, visit, part) is not none { return :left_in }
  if terms.parts.get(part)?.is_reusable != true or not visit.removable.has(part) { return :left_in }

  is_in_time = supplier.return_days is some(days) and age <= days
  if is_in_time and inside.fitted.cost_cents > supplier.restocking_fee_cents {
    :returned
  } else {
    :restocked
  }
}

pub spec fn supplier_pays(terms: Terms, fitted: FittedPart, fate: Fate) -> Int {
  supplier = terms.suppliers.get(fitted.supplier) else return 0
  match fate {
    :claimed => fitted.cost_cents + supplier.labor_cents
    :returned => fitted.cost_cents - supplier.restocking_fee_cents
    :scrapped | :restocked | :left_in => 0
  }
}

pub spec fn is_right_decision(
  terms: Terms,
  jobs: [Job],
  visit: Visit,
  credits: [Credit],
  decision: PartDecision,
) -> Bool {
  opaque
  fate_of(terms, jobs, visit, credits, decision.part) == some(decision.fate)
    and installed(jobs, decision.part)?.fitted == some(decision.fitted)
    and decision.claim_cents == supplier_pays(terms, decision.fitted, decision.fate)
}

pub spec fn decides_parts(
  terms: Terms,
  jobs: [Job],
  visit: Visit,
  credits: [Credit],
  decisions: [PartDecision],
) -> Bool {
  decisions.all_distinct(decision => decision.part)
    and every decision in decisions { is_right_decision(terms, jobs, visit, credits, decision) }
    and every part: Text {
      fate_of(terms, jobs, visit, credits, part) is none
        or decisions.any(decision => decision.part == part)
    }
}

// Rule 7. A customer who bought a part loses it only if the last one that they bought is refunded.
pub spec fn leaves_what_was_bought(jobs: [Job], credits: [Credit], recovered: [Text]) -> Bool {
  opaque
  every part in recovered {
    every at, job in jobs {
      if has_bought(jobs, job, part) {
        any later in at..jobs.size {
          has_bought(jobs, jobs[later], part)
            and pays_back(credits, ChargeId { job: jobs[later].id, part })
        }
      }
    }
  }
}

// Rule 8. A part that's found damaged is neither sent back, restocked nor claimed.
pub spec fn recovers_nothing_damaged(
  visit: Visit,
  decisions: [PartDecision],
  claims: [SupplierClaim],
) -> Bool {
  opaque
  every finding in visit.findings {
    if finding.cause == :damage {
      decisions.all(
        decision => decision.part != finding.part or decision.fate is :scrapped | :left_in
      ) and claims.all(claimed => claimed.part != finding.part)
    }
  }
}

// What its supplier pays for a faulty part that this visit replaces.
pub spec fn supplier_credit(terms: Terms, jobs: [Job], visit: Visit, part: Text) -> Int {
  opaque
  inside = installed(jobs, part) else return 0
  if fate_if_replaced(terms, jobs, visit, part) == :claimed {
    supplier_pays(terms, inside.fitted, :claimed)
  } else {
    0
  }
}

// Warranty work is free. Other work costs its price, less what a supplier pays for it.
pub spec fn is_billed_rightly(terms: Terms, jobs: [Job], visit: Visit, line: Line) -> Bool {
  if line.verdict == :warranty { return line.billed_cents == 0 }

  line.billed_cents == max(line.price_cents - supplier_credit(terms, jobs, visit, line.part), 0)
}

pub spec fn bills_each(terms: Terms, jobs: [Job], visit: Visit, bill: Bill) -> Bool {
  every line in bill.lines { is_billed_rightly(terms, jobs, visit, line) }
}

// Rule 5. Each claim is within its supplier's terms, for a fitted part that nothing else has
// claimed.
pub spec fn claims_once(
  terms: Terms,
  jobs: [Job],
  visit: Visit,
  credits: [Credit],
  claims: [SupplierClaim],
) -> Bool {
  claims.all_distinct(claimed => claimed.part) and every claimed in claims {
    not was_claimed(jobs, claimed.part, claimed.fitted_in)
      and is_owed(terms, jobs, visit, credits, claimed)
  }
}

// Rule 5. None of the shop's jobs, on any device, has claimed the same part.
pub spec fn repeats_no_claim(past: [Job], claims: [SupplierClaim]) -> Bool {
  every claimed in claims { not was_claimed(past, claimed.part, claimed.fitted_in) }
}

pub spec fn misses_no_claim(
  terms: Terms,
  jobs: [Job],
  visit: Visit,
  credits: [Credit],
  claims: [SupplierClaim],
) -> Bool {
  every claimed: SupplierClaim {
    if is_owed(terms, jobs, visit, credits, claimed) { claims.has(claimed) }
  }
}

// Whether the supplier's terms allow just this claim, for the part that's in the device.
pub spec fn is_owed(
  terms: Terms,
  jobs: [Job],
  visit: Visit,
  credits: [Credit],
  claimed: SupplierClaim,
) -> Bool {
  opaque
  Installed { fitted, paid_by } = installed(jobs, claimed.part) else return false
  supplier = terms.suppliers.get(fitted.supplier) else return false
  if claimed.supplier != fitted.supplier or claimed.fitted_in != fitted.job { return false }

  age = days_between(fitted.date, visit.date)
  claimed.cents > 0 and match claimed.ground {
    :defective => age <= supplier.warranty_days
      and claimed.cents == fitted.cost_cents + supplier.labor_cents
      and not has_open_damage(jobs, visit, claimed.part)
      and visit.findings.any(
        finding => replaces(finding, claimed.part) and finding.cause == :defect
      )
    :returned => supplier.return_days is some(days)
      and age <= days
      and claimed.cents == fitted.cost_cents - supplier.restocking_fee_cents
      and pays_back(credits, paid_by)
      and terms.parts.get(claimed.part)?.is_reusable == true
      and visit.removable.has(claimed.part)
      and not is_damaged(visit, claimed.part)
      and open_before(jobs, visit, claimed.part) is none
      and not visit.findings.any(finding => replaces(finding, claimed.part))
  }
}

// Rule 6. Each part is reported as covered for at least as long as was promised.
pub spec fn keeps_warranties(
  terms: Terms,
  jobs: [Job],
  today: Date,
  warranties: [Warranty],
) -> Bool {
  every part: Text, day: Date {
    if today <= day and is_covered(terms, jobs, part, day) {
      any warranty in warranties { warranty.lasts_to(part, today, day) }
    }
  }
}

// A warranty is reported to its last day and no further, and as none once it has ended. Open
// damage suspends the shop's, and leaves none of the supplier's.
pub spec fn is_right_warranty(terms: Terms, jobs: [Job], today: Date, warranty: Warranty) -> Bool {
  opaque
  is_broken = open_fault(jobs, warranty.part)?.cause == :damage
  supplier_left = supplier_warranty_left(terms, jobs, today, warranty.part)
  warranty.supplier_days_left == (if is_broken { none } else { supplier_left })
    and warranty.is_suspended == (is_broken and warranty.covered_until is not none)
    and match warranty.covered_until {
      some(last_day) => today <= last_day
        and is_covered(terms, jobs, warranty.part, last_day)
        and warranty.days_left == days_between(today, last_day)
        and every day: Date {
          if is_covered(terms, jobs, warranty.part, day) { day <= last_day }
        }
      none => warranty.days_left is none and not is_covered(terms, jobs, warranty.part, today)
    }
}

pub spec fn supplier_warranty_left(terms: Terms, jobs: [Job], today: Date, part: Text) -> Int? {
  fitted = try installed(jobs, part)?.fitted
  supplier = try terms.suppliers.get(fitted.supplier)
  left = supplier.warranty_days - days_between(fitted.date, today)
  if left >= 0 { left } else { none }
}

pub spec fn reports_warranties(
  terms: Terms,
  jobs: [Job],
  today: Date,
  warranties: [Warranty],
) -> Bool {
  every warranty in warranties { is_right_warranty(terms, jobs, today, warranty) }
}

// Rule 10. Every open fault is listed, with its own job and date, in order of part name.
pub spec fn lists_open_faults(jobs: [Job], faults: [OpenFault]) -> Bool {
  opaque
  every at in 1..faults.size { faults[at - 1].part < faults[at].part }
    and every fault in faults {
      open_fault(jobs, fault.part) is some(open)
        and fault.cause == open.cause
        and fault.job == jobs[open.since].id
        and fault.date == jobs[open.since].date
    }
    and every part: Text {
      open_fault(jobs, part) is none or faults.any(fault => fault.part == part)
    }
}

// Rule 13. All waiting work is listed, with its own job and date, in order of part name.
pub spec fn lists_waiting_work(jobs: [Job], listed: [WaitingWork]) -> Bool {
  opaque
  every at in 1..listed.size { listed[at - 1].part < listed[at].part }
    and every work in listed {
      waiting_since(jobs, work.part) is some(since)
        and work.job == jobs[since].id
        and work.date == jobs[since].date
    }
    and every part: Text {
      waiting_since(jobs, part) is none or listed.any(work => work.part == part)
    }
}
