// The customer's revised bill.
part proofs/bill

import ./credits { Mistake, are_mistakes, credits_follow_rules, credits_of }
import ./diagnosis { Reason, Verdict, classify, mistaken_charges }
import ./facts { are_what_was_paid }
import ./history { History }
import ./jobs { Credit }
import ./money { Cents, add_up }
import ./parts { can_decide_faulty, decide_faulty }
import ./rules
import ./terms { Terms }
import ./validity { has_modest_amounts, most_cents, most_repairs, use_known_names }
import ./visit { Finding, Visit }

pub data Bill {
  // One for each finding, in the same order.
  lines: List<Line>,
  credits: List<Credit>,
  billed_cents: Cents,
  credited_cents: Cents,
  // The discount given, which may be less than was offered.
  discount_cents: Cents,
  // Negative for a refund.
  due_cents: Int,
}

pub data Line {
  part: Text,
  verdict: Verdict,
  reason: Reason,
  is_repaired: Bool,
  price_cents: Cents,
  billed_cents: Cents,
}

pub fn revise_bill(terms: Terms, history: History, visit: Visit, mistakes: [Mistake]) -> Bill {
  proved require history.keeps_promises(terms)
  proved require are_mistakes(terms, history, visit, mistakes)
  proved require visit.findings.all_distinct(finding => finding.part)
  proved require use_known_names(terms, history.jobs)
  claim if has_modest_amounts(terms, history.jobs, visit) {
    succeeds and result.credited_cents <= most_cents * most_repairs
  }

  claim if succeeds { rules.classifies_each(terms, history.jobs, visit, result) }
  claim if succeeds { rules.bills_each(terms, history.jobs, visit, result) }
  claim if succeeds {
    rules.bills_nothing_covered(terms, history.jobs, visit, result)
  }

  claim if succeeds { rules.credits_once(history.jobs, result.credits) }
  claim if succeeds { are_what_was_paid(history.jobs, result.credits) }
  claim if succeeds {
    rules.credits_every_mistake(terms, history.jobs, visit, result.credits)
  }

  claim if succeeds {
    rules.credits_only_mistakes(terms, history.jobs, visit, result.credits)
  }

  claim if succeeds {
    result.credits.map(credit => credit.charge)
      == mistaken_charges(terms, history, visit).map(charge => charge.id)
  }

  claim if succeeds { result.credits == credits_of(mistakes) }

  claim if succeeds { rules.credits_when_mistaken(result) }
  claim if succeeds { rules.bills_damage_normally(history.jobs, visit, result) }
  claim if succeeds { rules.has_right_totals(visit, result) }

  lines = visit.findings.map(finding => line_for(terms, history, visit, mistakes, finding))
  credits = credits_of(mistakes)
  proof credits_follow_rules(terms, history, visit, mistakes)
  proof bounds_lines(terms, history, visit, lines)
  billed_cents = add_up(lines, line => line.billed_cents)
  credited_cents = add_up(credits, credit => credit.cents)
  discount_cents = min(visit.discount_cents, billed_cents)
  due_cents = billed_cents - discount_cents - credited_cents
  Bill { lines, credits, billed_cents, credited_cents, discount_cents, due_cents }
}

fn line_for(
  terms: Terms,
  history: History,
  visit: Visit,
  mistakes: [Mistake],
  finding: Finding,
) -> Line {
  proved require history.keeps_promises(terms), visit.findings.has(finding)
  proved require visit.findings.all_distinct(other => other.part)
  proved require are_mistakes(terms, history, visit, mistakes)
  proved require use_known_names(terms, history.jobs)
  claim if has_modest_amounts(terms, history.jobs, visit) {
    succeeds and result.billed_cents <= most_cents
  }

  claim if succeeds {
    (result.verdict, result.reason) == rules.diagnosis_of(terms, history.jobs, visit, finding)
  }

  claim if succeeds { rules.is_billed_rightly(terms, history.jobs, visit, result) }

  proof can_decide_faulty(terms, history, visit, finding)
  reason = classify(terms, history, visit, mistakes, finding)
  price_cents = finding.fix?.price_cents else 0

  // What a supplier pays comes off the bill, so that the shop isn't paid by both for the same work.
  claim_cents = decide_faulty(terms, history, visit, finding)?.claim_cents else 0
  Line {
    part: finding.part,
    verdict: reason.verdict,
    reason,
    is_repaired: finding.fix is not none,
    price_cents,
    billed_cents: if reason.verdict == :warranty { 0 } else { max(price_cents - claim_cents, 0) },
  }
}
