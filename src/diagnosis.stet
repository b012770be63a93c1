// Decides between warranty work, a mistaken diagnosis and a new fault.
part proofs/diagnosis

import ./charges { Charge }
import ./credits { Mistake, are_mistakes, refunds }
import ./history { History, knows_cover, knows_warranties, knows_work }
import ./jobs { Cause, Credit, Repair }
import ./pending { Pending, pending_on }
import ./rules {
  cause_taken, diagnosis_of, has_open_damage, open_before, shows_mistake, waiting_before,
  was_mistake, was_overlooked,
}
import ./terms { Terms }
import ./visit { Finding, Visit }

pub type Verdict = warranty | mistaken_diagnosis | new_fault

pub table Reason | verdict: Verdict {
  covered        | :warranty
  postponed      | :warranty
  shop_caused    | :warranty
  missed         | :mistaken_diagnosis
  damage         | :new_fault
  old_damage     | :new_fault
  advised        | :new_fault
  not_covered    | :new_fault
}

// Returns what's pending on the part as the visit is judged, which is after its clearing.
pub fn pending_at(history: History, visit: Visit, part: Text) -> Pending {
  claim result.open_fault?.cause == open_before(history.jobs, visit, part)?.cause
  claim result.open_fault?.since == open_before(history.jobs, visit, part)?.since
  claim result.waiting_work?.since == waiting_before(history.jobs, visit, part)
  claim result.has_open_damage() == has_open_damage(history.jobs, visit, part)

  pending = pending_on(history.pending, part)
  if visit.cleared.has(part) { pending.after_clearing() } else { pending }
}

// Returns the cause that the customer's bill goes by. A defect in a part with open damage is taken
// as damage, unless warranty work is waiting on it.
pub fn cause_of(history: History, visit: Visit, finding: Finding) -> Cause {
  claim result == cause_taken(history.jobs, visit, finding)

  if finding.cause != :defect { return finding.cause }

  pending = pending_at(history, visit, finding.part)
  if pending.has_open_damage() and pending.waiting_work is none { :damage } else { :defect }
}

pub fn classify(
  terms: Terms,
  history: History,
  visit: Visit,
  mistakes: [Mistake],
  finding: Finding,
) -> Reason {
  proved require history.keeps_promises(terms), visit.findings.has(finding)
  proved require are_mistakes(terms, history, visit, mistakes)
  claim (result.verdict, result) == diagnosis_of(terms, history.jobs, visit, finding)

  proof knows_cover(terms, history, visit.date)
  proof finds_missed(terms, history, visit, mistakes, finding)
  pending = pending_at(history, visit, finding.part)
  if cause_of(history, visit, finding) == :damage {
    return if pending.has_open_damage() { :old_damage } else { :damage }
  }

  if history.cover(finding.part, visit.date) is not none { return :covered }
  if pending.waiting_work is not none { return :postponed }

  // Work on one part can break another, so any of the device's warranties will do.
  if finding.cause == :workmanship
      and history.charges.any(charge => charge.is_under_warranty(visit.date)) {
    return :shop_caused
  }

  if mistakes.any(mistake => was_missed(terms, history, visit, mistake.charge, finding)) {
    return :missed
  }

  if pending.open_fault is not none { return :advised }

  :not_covered
}

// Returns the earlier charges that this visit shows to have been unnecessary.
pub fn mistaken_charges(terms: Terms, history: History, visit: Visit) -> List<Charge> {
  claim result.all_distinct(charge => charge.id)

  history.charges.filter(charge => is_mistaken(terms, history, visit, charge))
}

pub fn is_mistaken(terms: Terms, history: History, visit: Visit, charge: Charge) -> Bool {
  charge.is_under_warranty(visit.date)
    and not charge.is_needed
    and not visit.needed.has(charge.id.part)
    and not has_own_fault(terms, history, visit, charge)
    and visit.findings.any(finding => was_missed(terms, history, visit, charge, finding))
}

// A fault in the repaired part itself accounts for the symptom's return, unless it's damage that
// has nothing to do with the symptom.
fn has_own_fault(terms: Terms, history: History, visit: Visit, charge: Charge) -> Bool {
  part = charge.id.part
  pending = pending_at(history, visit, part)
  if pending.waiting_work is not none { return true }
  if pending.has_open_damage() and explains_return(terms, visit, charge, part) { return true }

  visit.findings.any(finding => {
    finding.part == part
      and (cause_of(history, visit, finding) != :damage
        or explains_return(terms, visit, charge, part))
  })
}

// Whether the part can cause a symptom that the repair was sold for, and that's back.
fn explains_return(terms: Terms, visit: Visit, charge: Charge, part: Text) -> Bool {
  charge.symptoms.any(symptom => visit.symptoms.has(symptom) and terms.can_cause(part, symptom))
}

// Whether the finding is what the repair that was charged for should have been.
fn was_missed(
  terms: Terms,
  history: History,
  visit: Visit,
  charge: Charge,
  finding: Finding,
) -> Bool {
  was_findable(history, visit, finding, charge)
    and explains_return(terms, visit, charge, finding.part)
    // A part that the shop repaired in that job or since has failed anew, and wasn't overlooked.
    and not history.charges.any(other => {
      other.id.part == finding.part and other.last_worked_in >= charge.sold_in
    })
}

// Whether the shop should have found the fault when it sold the repair, and hadn't.
fn was_findable(history: History, visit: Visit, finding: Finding, charge: Charge) -> Bool {
  match cause_of(history, visit, finding) {
    // Waiting warranty work keeps a damaged part's defect free, but doesn't make it a missed one.
    :defect => {
      pending = pending_at(history, visit, finding.part)
      not pending.has_open_damage() and not was_pending_at_sale(pending, charge)
    }
    :workmanship => history.cover(finding.part, charge.sold_on) is not none
    :damage => false
  }
}

// Whether the open fault or the waiting work dates from the charge's job, or an earlier one.
fn was_pending_at_sale(pending: Pending, charge: Charge) -> Bool {
  (pending.open_fault is some(open) and open.since <= charge.sold_in)
    or (pending.waiting_work is some(waiting) and waiting.since <= charge.sold_in)
}
