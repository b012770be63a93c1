// Decides what becomes of the parts that the shop fitted earlier.
part proofs/parts

import time { days_between }
import ./charges { Charge, FittedPart }
import ./credits { Mistake, are_mistakes, credits_of }
import ./diagnosis { pending_at }
import ./facts { has_bought, installed, was_claimed, was_credited }
import ./history { History }
import ./jobs { Credit, Job, SupplierClaim }
import ./money { Cents, plus }
import ./rules {
  claims_once, decides_parts, fate_if_replaced, fate_of, has_credit, is_owed, is_right_decision,
  misses_no_claim, pays_back, replaces, supplier_pays,
}
import ./terms { Terms }
import ./validity { has_modest_amounts, use_known_names }
import ./visit { Finding, Visit }

pub data PartDecision {
  part: Text,
  fitted: FittedPart,
  fate: Fate,
  // What the supplier owes for it.
  claim_cents: Cents = 0,
}

pub type Fate =
  | claimed    // It's defective, and under its supplier's warranty.
  | scrapped   // It's being replaced, and its supplier isn't liable.
  | returned   // It wasn't needed, and goes back to its supplier.
  | restocked  // It wasn't needed, and goes back on the shelf.
  | left_in    // It wasn't needed, but can't be recovered, or its credit is 0.

pub fn decide_parts(
  terms: Terms,
  history: History,
  visit: Visit,
  mistakes: [Mistake],
) -> List<PartDecision> {
  spec credits = credits_of(mistakes)

  proved require are_mistakes(terms, history, visit, mistakes)
  proved require visit.findings.all_distinct(finding => finding.part)
  proved require use_known_names(terms, history.jobs)
  claim if has_modest_amounts(terms, history.jobs, visit) { succeeds }
  claim if succeeds { result.size <= visit.findings.size + history.charges.size }
  claim if succeeds { decides_parts(terms, history.jobs, visit, credits, result) }

  faulty = decide_all_faulty(terms, history, visit)
  unneeded = decide_all_unneeded(terms, history, visit, mistakes)

  proof leaves_no_part_out(terms, history, visit, mistakes, faulty + unneeded)
  faulty + unneeded
}

fn decide_all_faulty(terms: Terms, history: History, visit: Visit) -> List<PartDecision> {
  proved require visit.findings.all_distinct(finding => finding.part)
  proved require use_known_names(terms, history.jobs)
  claim if has_modest_amounts(terms, history.jobs, visit) { succeeds }
  claim if succeeds {
    are_for_faulty(terms, history.jobs, visit, visit.findings.size, result)
  }

  var faulty = List<PartDecision>()
  for at, finding in visit.findings {
    invariant are_for_faulty(terms, history.jobs, visit, at, faulty)

    proof can_decide_faulty(terms, history, visit, finding)
    proof decides_faulty(terms, history, visit, finding)
    if decide_faulty(terms, history, visit, finding) is some(decision) { faulty.push(decision) }
  }

  faulty
}

fn decide_all_unneeded(
  terms: Terms,
  history: History,
  visit: Visit,
  mistakes: [Mistake],
) -> List<PartDecision> {
  spec credits = credits_of(mistakes)

  proved require use_known_names(terms, history.jobs), credit_own_charges(history, mistakes)

  claim succeeds and result.size <= mistakes.size and result.all_distinct(decision => decision.part)
  claim if succeeds {
    every decision in result {
      is_right_decision(terms, history.jobs, visit, credits, decision)
        and not visit.findings.any(finding => replaces(finding, decision.part))
    }
  }

  claim if succeeds {
    every mistake in mistakes {
      not keeps_its_part(visit, mistake.charge)
        or result.any(decision => decision.part == mistake.charge.id.part)
    }
  }

  // Of the charges for one part, only one can have paid for what's in the device.
  prove every i in 0..mistakes.size {
    every j in 0..i {
      mistakes[i].charge.id.part != mistakes[j].charge.id.part
        or mistakes[i].charge.fitted is none
        or mistakes[j].charge.fitted is none
    }
  }

  var unneeded = List<PartDecision>()
  for at, mistake in mistakes {
    invariant every decision in unneeded {
      is_right_decision(terms, history.jobs, visit, credits, decision) and any i in 0..at {
        mistakes[i].charge.id.part == decision.part and mistakes[i].charge.fitted is not none
      }
    }

    invariant every i in 0..at {
      not keeps_its_part(visit, mistakes[i].charge)
        or unneeded.any(decision => decision.part == mistakes[i].charge.id.part)
    }

    proof can_decide_unneeded(terms, history, visit, mistake)
    proof decides_unneeded(terms, history, visit, mistakes, mistake)
    if decide_unneeded(terms, history, visit, mistake) is some(decision) { unneeded.push(decision) }
  }

  unneeded
}

// Returns none unless the finding's fix takes out a part that the shop fitted.
pub fn decide_faulty(
  terms: Terms,
  history: History,
  visit: Visit,
  finding: Finding,
) -> PartDecision? {
  claim if succeeds {
    (result is none)
      == (finding.fix?.fitted is none or installed(history.jobs, finding.part) is none)
  }

  claim if succeeds and result is some(decision) { decision.part == finding.part }

  if finding.fix?.fitted is none { return none }
  fitted = try history.fitted(finding.part)
  supplier = terms.supplier(fitted.supplier)
  part = finding.part

  // `cause_of` won't do here. It leaves a damaged part's defect a defect while work is waiting on
  // it, so that the customer still pays nothing, but its supplier isn't liable even then.
  failed_by_itself =
    finding.cause == :defect and not pending_at(history, visit, part).has_open_damage()
  if not failed_by_itself or days_between(fitted.date, visit.date) > supplier.warranty_days {
    return PartDecision { part, fitted, fate: :scrapped }
  }

  claim_cents = plus(fitted.cost_cents, supplier.labor_cents)
  PartDecision { part, fitted, fate: :claimed, claim_cents }
}

// Returns none unless a part that the mistaken charge paid for is still in the device, and
// isn't being replaced.
fn decide_unneeded(
  terms: Terms,
  history: History,
  visit: Visit,
  mistake: Mistake,
) -> PartDecision? {
  claim if succeeds and result is some(decision) {
    decision.part == mistake.charge.id.part and keeps_its_part(visit, mistake.charge)
  }

  fitted = try mistake.charge.fitted
  part = mistake.charge.id.part
  if visit.findings.any(finding => finding.part == part and finding.fix?.fitted is not none) {
    return none
  }

  supplier = terms.supplier(fitted.supplier)

  // A part with waiting work never gets here, since `has_own_fault` lets none of its repairs count
  // as a mistake.
  is_faulty = pending_at(history, visit, part).open_fault is not none
    or visit.findings.any(finding => finding.part == part and finding.cause == :damage)
  is_refunded = mistake.credit.cents > 0
  if is_faulty or not (is_refunded and terms.part(part).is_reusable and visit.removable.has(part)) {
    return PartDecision { part, fitted, fate: :left_in }
  }

  refund = fitted.cost_cents - supplier.restocking_fee_cents
  is_in_time = supplier.return_days is some(days) and days_between(fitted.date, visit.date) <= days
  if is_in_time and refund > 0 {
    return PartDecision { part, fitted, fate: :returned, claim_cents: refund }
  }

  PartDecision { part, fitted, fate: :restocked }
}

pub fn PartDecision.is_recovered(self) -> Bool { @fate is :returned | :restocked }

pub fn PartDecision.supplier_claim(self) -> SupplierClaim? {
  if @claim_cents == 0 { return none }

  SupplierClaim {
    supplier: @fitted.supplier,
    part: @part,
    fitted_in: @fitted.job,
    ground: if @fate == :claimed { :defective } else { :returned },
    cents: @claim_cents,
  }
}
