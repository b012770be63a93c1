// Decides what becomes of the parts that the shop fitted earlier.
import time { Date, days_between }
import ./history { Charge, FittedPart, History }
import ./jobs { SupplierClaim }
import ./money { Cents, plus }
import ./terms { Terms }
import ./visit { Finding, Visit }

pub data PartDecision {
  part: Text,
  fitted: FittedPart,
  fate: Fate,
  // What the supplier owes for it.
  claim_cents: Cents = 0,
}

pub type Fate =
  | claimed    // It's defective, and under its supplier's warranty.
  | scrapped   // It's being replaced, and its supplier isn't liable.
  | returned   // It wasn't needed, and goes back to its supplier.
  | restocked  // It wasn't needed, and goes back on the shelf.
  | left_in    // It wasn't needed, but can't be recovered.

// `mistakes` are the charges that `mistaken_charges` found for this visit.
pub fn decide_parts(
  terms: Terms,
  history: History,
  visit: Visit,
  mistakes: [Charge],
) -> List<PartDecision> {
  visit.findings.filter_map(finding => decide_faulty(terms, history, visit.date, finding))
    + mistakes.filter_map(charge => decide_unneeded(terms, visit, charge))
}

// Returns none unless the finding's fix takes out a part that the shop fitted.
pub fn decide_faulty(
  terms: Terms,
  history: History,
  today: Date,
  finding: Finding,
) -> PartDecision? {
  if finding.fix?.fitted is none { return none }
  fitted = try history.fitted(finding.part)
  supplier = terms.supplier(fitted.supplier)
  part = finding.part
  if finding.cause != :defect or days_between(fitted.date, today) > supplier.warranty_days {
    return PartDecision { part, fitted, fate: :scrapped }
  }

  claim_cents = plus(fitted.cost_cents, supplier.labor_cents)
  PartDecision { part, fitted, fate: :claimed, claim_cents }
}

// Returns none unless a part that the mistaken charge paid for is still in the device.
fn decide_unneeded(terms: Terms, visit: Visit, mistake: Charge) -> PartDecision? {
  fitted = try mistake.fitted
  supplier = terms.supplier(fitted.supplier)
  part = mistake.id.part
  if not (terms.part(part).is_reusable and visit.removable.has(part)) {
    return PartDecision { part, fitted, fate: :left_in }
  }

  refund = fitted.cost_cents - supplier.restocking_fee_cents
  is_in_time = supplier.return_days is some(days) and days_between(fitted.date, visit.date) <= days
  if is_in_time and refund > 0 {
    return PartDecision { part, fitted, fate: :returned, claim_cents: refund }
  }

  PartDecision { part, fitted, fate: :restocked }
}

pub fn PartDecision.is_recovered(self) -> Bool { @fate is :returned | :restocked }

pub fn PartDecision.supplier_claim(self) -> SupplierClaim? {
  if @claim_cents == 0 { return none }

  SupplierClaim {
    supplier: @fitted.supplier,
    part: @part,
    fitted_in: @fitted.job,
    ground: if @fate == :claimed { :defective } else { :returned },
    cents: @claim_cents,
  }
}
