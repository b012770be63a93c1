// The customer's revised bill.
import ./diagnosis { Reason, Verdict }
import ./jobs { Credit }
import ./money { Cents, add_up }
import ./visit { Finding }

pub data Bill {
  // One for each finding, in the same order.
  lines: List<Line>,
  credits: List<Credit>,
  billed_cents: Cents,
  credited_cents: Cents,
  // Negative for a refund.
  due_cents: Int,
}

pub data Line {
  part: Text,
  verdict: Verdict,
  reason: Reason,
  is_repaired: Bool,
  price_cents: Cents,
  billed_cents: Cents,
}

// `claim_cents` is what a supplier pays for the part that's replaced. It comes off the bill, so
// that the shop isn't paid by both for the same work.
pub fn Line.of(finding: Finding, reason: Reason, claim_cents: Cents) -> Line {
  price_cents = finding.fix?.price_cents else 0
  Line {
    part: finding.part,
    verdict: reason.verdict,
    reason,
    is_repaired: finding.fix is not none,
    price_cents,
    billed_cents: if reason.verdict == :warranty { 0 } else { max(price_cents - claim_cents, 0) },
  }
}

pub fn Bill.of(take lines: List<Line>, take credits: List<Credit>) -> Bill {
  billed_cents = add_up(lines, line => line.billed_cents)
  credited_cents = add_up(credits, credit => credit.cents)
  Bill { lines, credits, billed_cents, credited_cents, due_cents: billed_cents - credited_cents }
}
