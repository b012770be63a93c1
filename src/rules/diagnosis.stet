// What kind of fault each finding is, and which earlier repairs are credited.
part of rules

// Each finding gets the verdict and the reason that `diagnosis_of` gives. Rule 13 is one case of
// it.
pub spec fn classifies_each(terms: Terms, jobs: [Job], visit: Visit, bill: Bill) -> Bool {
  bill.lines.size == visit.findings.size and every at, line in bill.lines {
    (line.verdict, line.reason) == diagnosis_of(terms, jobs, visit, visit.findings[at])
  }
}

// A return is of each kind that's on its bill, and a credit makes it a mistaken diagnosis.
pub spec fn sums_up(verdicts: [Verdict], bill: Bill) -> Bool {
  every verdict: Verdict {
    verdicts.has(verdict)
      == (bill.lines.any(line => line.verdict == verdict)
        or (verdict == :mistaken_diagnosis and bill.credits.size > 0))
  }
}

// Rule 1. A repair that was sold for a symptom that another part caused is given back.
pub spec fn credits_every_mistake(
  terms: Terms,
  jobs: [Job],
  visit: Visit,
  credits: [Credit],
) -> Bool {
  every at, job in jobs {
    every repair in job.repairs {
      if was_mistake(terms, jobs, visit, at, repair) {
        any credit in credits { gives_back(credit, job, repair) }
      }
    }
  }
}

// Rule 9. No other repair is credited, and so none is for a defect that we'd reported.
pub spec fn credits_only_mistakes(
  terms: Terms,
  jobs: [Job],
  visit: Visit,
  credits: [Credit],
) -> Bool {
  every credit in credits { is_for_mistake(terms, jobs, visit, credit) }
}

// Rule 2. Each credit gives back a repair that nothing else has credited.
pub spec fn credits_once(jobs: [Job], credits: [Credit]) -> Bool {
  credits.all_distinct(credit => credit.charge) and every credit in credits {
    jobs.any(job => job.repairs.any(repair => gives_back(credit, job, repair)))
      and not was_credited(jobs, credit.charge)
  }
}

// A bill that admits a mistaken diagnosis has a credit on it. This reads only the bill, so it
// doesn't depend on `shows_mistake` being right.
pub spec fn credits_when_mistaken(bill: Bill) -> Bool {
  if bill.lines.any(line => line.verdict == :mistaken_diagnosis) { not bill.credits.is_empty() }
}

// ---- The terms that those use

// The table of verdicts in README.md.
pub spec fn diagnosis_of(
  terms: Terms,
  jobs: [Job],
  visit: Visit,
  finding: Finding,
) -> (Verdict, Reason) {
  if cause_taken(jobs, visit, finding) == :damage {
    (:new_fault, if has_open_damage(jobs, visit, finding.part) { :old_damage } else { :damage })
  } else if is_covered(terms, jobs, finding.part, visit.date) {
    (:warranty, :covered)
  } else if waiting_before(jobs, visit, finding.part) is not none {
    (:warranty, :postponed)
  } else if finding.cause == :workmanship and has_any_cover(terms, jobs, visit.date) {
    (:warranty, :shop_caused)
  } else if was_overlooked(terms, jobs, visit, finding) {
    (:mistaken_diagnosis, :missed)
  } else if open_before(jobs, visit, finding.part) is not none {
    (:new_fault, :advised)
  } else {
    (:new_fault, :not_covered)
  }
}

pub spec fn was_overlooked(terms: Terms, jobs: [Job], visit: Visit, finding: Finding) -> Bool {
  opaque
  any at, job in jobs {
    any repair in job.repairs { shows_mistake(terms, jobs, visit, at, repair, finding) }
  }
}

pub spec fn is_for_mistake(terms: Terms, jobs: [Job], visit: Visit, credit: Credit) -> Bool {
  opaque
  any at, job in jobs {
    any repair in job.repairs {
      gives_back(credit, job, repair) and was_mistake(terms, jobs, visit, at, repair)
    }
  }
}

pub spec fn was_mistake(
  terms: Terms,
  jobs: [Job],
  visit: Visit,
  sold_in: Int,
  repair: Repair,
) -> Bool {
  opaque
  any finding in visit.findings { shows_mistake(terms, jobs, visit, sold_in, repair, finding) }
}

// Whether the finding is what a repair of the job at position `sold_in` should have been.
pub spec fn shows_mistake(
  terms: Terms,
  jobs: [Job],
  visit: Visit,
  sold_in: Int,
  repair: Repair,
  finding: Finding,
) -> Bool {
  opaque
  job = jobs.get(sold_in) else return false
  cause = cause_taken(jobs, visit, finding)
  repair.redoes is none
    and is_warranted(terms, jobs, charge_behind(job, repair), visit.date)
    and not was_needed(jobs, sold_in, repair)
    and not visit.needed.has(repair.part)
    and waiting_before(jobs, visit, repair.part) is none
    and every other in visit.findings {
      if other.part == repair.part {
        cause_taken(jobs, visit, other) == :damage
          and not brings_back(terms, visit, repair, other.part)
      }
    }
    and not (has_open_damage(jobs, visit, repair.part)
      and brings_back(terms, visit, repair, repair.part))
    and not (finding.cause == :defect and has_open_damage(jobs, visit, finding.part))
    and not was_repaired_from(jobs, finding.part, sold_in)
    // By the line above, a repair that covered the faulty part is from an earlier job.
    and ((cause == :defect and not was_pending_by(jobs, visit, finding.part, sold_in))
      or (cause == :workmanship and is_covered(terms, jobs, finding.part, job.date)))
    and brings_back(terms, visit, repair, finding.part)
}

// Only a discount makes a credit less than was billed, and `are_what_was_paid` says by how much.
pub spec fn gives_back(credit: Credit, job: Job, repair: Repair) -> Bool {
  credit.charge.job == job.id
    and credit.charge.part == repair.part
    and credit.cents <= repair.paid_cents
    and (credit.cents == repair.paid_cents or job.discount_cents > 0)
}

// Whether the part's open fault or waiting work dates from the job at position `at`, or an earlier
// one.
spec fn was_pending_by(jobs: [Job], visit: Visit, part: Text, at: Int) -> Bool {
  (open_before(jobs, visit, part) is some(open) and open.since <= at)
    or (waiting_before(jobs, visit, part) is some(since) and since <= at)
}

// Whether the part explains a symptom that the repair was sold for, and that's back.
spec fn brings_back(terms: Terms, visit: Visit, repair: Repair, part: Text) -> Bool {
  any symptom in repair.symptoms {
    visit.symptoms.has(symptom) and explains(terms, part, symptom)
  }
}

spec fn explains(terms: Terms, part: Text, symptom: Text) -> Bool {
  terms.symptoms.get(symptom) is some(parts) and parts.has(part)
}
