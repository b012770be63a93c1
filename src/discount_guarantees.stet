// What the shop can count on when it gives a discount. As in guarantees.stet, the claims use none
// of the definitions in rules.stet.
part proofs/discount_guarantees

import time { Date }
import ./facts {
  are_what_was_paid, given_back, installed, is_covered, jobs_on, open_fault, payment_for,
}
import ./guarantee_helpers { credits_mistakes_in_order, same_charges_get_same_credits, shows_cover }
import ./history { History }
import ./jobs { ChargeId, Credit, Job, Repair, SupplierClaim, WarrantyEnd }
import ./repairs { Settlement, reopen }
import ./rules
import ./terms { Terms }
import ./validity { fit_together }
import ./visit { Finding, Visit }

// Rule 11. The discount given is never more than was offered, or than this visit's repairs are
// billed. So a refund is never more than the bill's credits.
pub proof fn gives_no_more_than_offered(terms: Terms, past: [Job], visit: Visit) {
  claim if reopen(terms, past, visit) returns settlement {
    bill = settlement.bill
    bill.discount_cents <= visit.discount_cents
      and bill.discount_cents <= bill.lines.sum(line => line.billed_cents)
      and -bill.due_cents <= bill.credits.sum(credit => credit.cents)
  }
}

// Rule 2. Over all visits, a job that had a discount is never credited for more than was paid for
// it.
pub proof fn refunds_no_discount(terms: Terms, past: [Job], visit: Visit, sale: Job) {
  spec jobs = jobs_on(past, visit.device)

  require jobs.has(sale), sale.discount_cents > 0

  claim if reopen(terms, past, visit) returns settlement {
    jobs.sum(job => given_back(job.credits, sale)) + given_back(settlement.bill.credits, sale)
      <= max(sale.repairs.sum(repair => repair.paid_cents) - sale.discount_cents, 0)
  }

  if reopen(terms, past, visit) returns settlement {
    checks_past_credits(terms, jobs, sale)
    bounds_past_credits(jobs, sale)
    bounds_new_credits(jobs, settlement.bill.credits, sale)
  }
}

pub spec fn is_discounted(visit: Visit, plain: Visit) -> Bool {
  plain == Visit { ..visit, discount_cents: 0 }
}

// Rule 12. A discount changes none of the visit's supplier claims.
pub proof fn changes_no_supplier_claim(terms: Terms, past: [Job], visit: Visit, plain: Visit) {
  require is_discounted(visit, plain)
  claim if reopen(terms, past, visit) returns settlement
      and reopen(terms, past, plain) returns otherwise {
    every claimed: SupplierClaim {
      settlement.supplier_claims.has(claimed) == otherwise.supplier_claims.has(claimed)
    }
  }

  if reopen(terms, past, visit) returns settlement
      and reopen(terms, past, plain) returns otherwise {
    jobs = jobs_on(past, visit.device)
    credits_alike(terms, past, visit, plain)
    claims_alike(terms, jobs, visit, plain, settlement, otherwise)
  }
}

// Rule 12. The same parts are shown as covered, each with the same warranties from the shop and its
// supplier.
pub proof fn changes_no_warranty(terms: Terms, past: [Job], visit: Visit, plain: Visit) {
  require is_discounted(visit, plain)
  claim if reopen(terms, past, visit) returns settlement
      and reopen(terms, past, plain) returns otherwise {
    show_same_warranties(settlement, otherwise)
      // These hold the warranties that later visits go by.
      and settlement.record.repairs == otherwise.record.repairs
      and every end: WarrantyEnd {
        settlement.record.warranty_ends.has(end) == otherwise.record.warranty_ends.has(end)
      }
  }

  if reopen(terms, past, visit) returns settlement
      and reopen(terms, past, plain) returns otherwise {
    jobs = jobs_on(past, visit.device)
    credits_alike(terms, past, visit, plain)
    claims_alike(terms, jobs, visit, plain, settlement, otherwise)
    recovers_alike(terms, jobs, visit, plain, settlement, otherwise)
    leaves_alike(terms, jobs, visit, plain, settlement.record, otherwise.record)
    bills_alike(terms, jobs, visit, plain, settlement, otherwise)
    repairs_alike(terms, jobs, visit, plain, settlement, otherwise)
    fixes_alike(terms, jobs, settlement.record, otherwise.record)
    records_alike(visit, plain, settlement, otherwise)
    warrants_alike(terms, jobs, visit.date, settlement, otherwise)
  }
}

pub spec fn show_same_warranties(a: Settlement, b: Settlement) -> Bool {
  opaque
  every part: Text, day: Date {
    shows_cover(a.warranties, part, day) == shows_cover(b.warranties, part, day)
  }
    and every warranty in a.warranties {
      b.warranties.all(other => other.part != warranty.part or other == warranty)
    }
}
