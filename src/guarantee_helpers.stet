// The terms and lemmas that more than one file of guarantees uses.
import time { Date }
import ./diagnosis { mistaken_charges }
import ./facts
import ./history { History }
import ./jobs { Credit, Job }
import ./repairs { reopen }
import ./rules
import ./terms { Terms }
import ./visit { Finding, Visit }
import ./warranties { Warranty }

// ---- Terms for claims, which use none of the definitions in rules.stet

// Whether the statement shows the part as covered on that day.
pub spec fn shows_cover(warranties: [Warranty], part: Text, day: Date) -> Bool {
  any warranty in warranties {
    warranty.part == part and warranty.covered_until is some(last_day) and day <= last_day
  }
}

// Whether the same repair is among the credits. It's for the same amount too, unless its job had a
// discount, since that job's credits then share what was paid.
pub spec fn credits_same_repair(jobs: [Job], credits: [Credit], credit: Credit) -> Bool {
  is_discounted = jobs.any(job => job.id == credit.charge.job and job.discount_cents > 0)
  any other in credits {
    other.charge == credit.charge and (other.cents == credit.cents or is_discounted)
  }
}

// Whether the credit is for a job that came before the one at that position.
pub spec fn is_for_job_before(jobs: [Job], position: Int, credit: Credit) -> Bool {
  any at, job in jobs { at < position and job.id == credit.charge.job }
}

// ---- Lemmas for comparing the credits of two settlements

// A bill credits the mistaken charges in the history's order. A discounted job's credits depend on
// that order, which the rules leave open.
pub proof fn credits_mistakes_in_order(terms: Terms, past: [Job], visit: Visit) {
  claim if reopen(terms, past, visit) returns settlement
      and History.of(terms, past, visit.device) returns history {
    settlement.bill.credits.map(credit => credit.charge)
      == mistaken_charges(terms, history, visit).map(charge => charge.id)
  }
}

// Two bills that credit the same charges, in the same order, give the same amount for each.
pub proof fn same_charges_get_same_credits(history: History, a: [Credit], b: [Credit]) {
  require a.map(credit => credit.charge) == b.map(credit => credit.charge)
  require facts.are_what_was_paid(history.jobs, a), facts.are_what_was_paid(history.jobs, b)
  claim a == b

  if a.size > 0 {
    last = a.size - 1
    same_charges_get_same_credits(history, a[..last], b[..last])
  }
}

// Finding a defect in a part that has been open or waiting since the job at `position` adds no
// credit for a repair of that job or a later one. `credits` are those with that finding, and
// `otherwise` those without it.
pub proof fn pending_defect_adds_no_later_credit(
  terms: Terms,
  jobs: [Job],
  position: Int,
  visit: Visit,
  without: Visit,
  defect: Finding,
  credits: [Credit],
  otherwise: [Credit],
) {
  require without == Visit { ..visit, findings: visit.findings.filter(other => other != defect) }
  require defect.cause == :defect
  require (rules.open_before(jobs, visit, defect.part) is some(open)
      and (open.since <= position or open.cause == :damage))
    or (rules.waiting_before(jobs, visit, defect.part) is some(since) and since <= position)
  require rules.credits_only_mistakes(terms, jobs, visit, credits)
  require rules.credits_every_mistake(terms, jobs, without, otherwise)
  claim every credit in credits {
    credits_same_repair(jobs, otherwise, credit) or is_for_job_before(jobs, position, credit)
  }

  prove every at, job in jobs {
    every repair in job.repairs {
      if at >= position and rules.was_mistake(terms, jobs, visit, at, repair) {
        rules.was_mistake(terms, jobs, without, at, repair)
      }
    }
  }
}
