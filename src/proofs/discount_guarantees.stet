// How the guarantees about discounts follow from the rules that `reopen` claims. Where two
// settlements are compared, `a` is of the discounted visit, and `b` of the plain one.
part of discount_guarantees

spec fn credit_what_was_paid(jobs: [Job]) -> Bool {
  every at, job in jobs { are_what_was_paid(jobs[..at], job.credits) }
}

spec fn has_own_id(jobs: [Job], sale: Job) -> Bool {
  every job in jobs { job.id != sale.id or job == sale }
}

proof fn checks_past_credits(terms: Terms, jobs: [Job], sale: Job) {
  require fit_together(terms, jobs), jobs.has(sale)
  claim credit_what_was_paid(jobs)
  claim has_own_id(jobs, sale)
}

proof fn bounds_past_credits(jobs: [Job], sale: Job) {
  require credit_what_was_paid(jobs), has_own_id(jobs, sale), sale.discount_cents > 0
  claim jobs.sum(job => given_back(job.credits, sale)) <= payment_for(sale)

  if jobs.last() is some(last) {
    bounds_past_credits(jobs[..jobs.size - 1], sale)
    bounds_new_credits(jobs[..jobs.size - 1], last.credits, sale)
  }
}

proof fn bounds_new_credits(jobs: [Job], credits: [Credit], sale: Job) {
  spec earlier = jobs.sum(job => given_back(job.credits, sale))

  require are_what_was_paid(jobs, credits), has_own_id(jobs, sale), sale.discount_cents > 0
  require earlier <= payment_for(sale)

  claim earlier + given_back(credits, sale) <= payment_for(sale)

  if credits.size > 0 { bounds_new_credits(jobs, credits[..credits.size - 1], sale) }
}

proof fn judges_alike(terms: Terms, jobs: [Job], visit: Visit, plain: Visit) {
  require is_discounted(visit, plain)
  claim every at: Int, repair: Repair {
    rules.was_mistake(terms, jobs, visit, at, repair)
      == rules.was_mistake(terms, jobs, plain, at, repair)
  }

  claim every finding in visit.findings {
    rules.diagnosis_of(terms, jobs, visit, finding)
      == rules.diagnosis_of(terms, jobs, plain, finding)
  }

  prove every at: Int, repair: Repair, finding: Finding {
    rules.shows_mistake(terms, jobs, visit, at, repair, finding)
      == rules.shows_mistake(terms, jobs, plain, at, repair, finding)
  }
}

proof fn credits_alike(terms: Terms, past: [Job], visit: Visit, plain: Visit) {
  require is_discounted(visit, plain)
  claim if reopen(terms, past, visit) returns a and reopen(terms, past, plain) returns b {
    a.bill.credits == b.bill.credits
  }

  if reopen(terms, past, visit) returns a
      and reopen(terms, past, plain) returns b
      and History.of(terms, past, visit.device) returns history {
    credits_mistakes_in_order(terms, past, visit)
    credits_mistakes_in_order(terms, past, plain)
    same_charges_get_same_credits(history, a.bill.credits, b.bill.credits)
  }
}

proof fn claims_alike(
  terms: Terms,
  jobs: [Job],
  visit: Visit,
  plain: Visit,
  a: Settlement,
  b: Settlement,
) {
  require is_discounted(visit, plain), a.bill.credits == b.bill.credits
  require rules.claims_once(terms, jobs, visit, a.bill.credits, a.supplier_claims)
  require rules.misses_no_claim(terms, jobs, visit, a.bill.credits, a.supplier_claims)
  require rules.claims_once(terms, jobs, plain, b.bill.credits, b.supplier_claims)
  require rules.misses_no_claim(terms, jobs, plain, b.bill.credits, b.supplier_claims)
  claim every claimed: SupplierClaim {
    a.supplier_claims.has(claimed) == b.supplier_claims.has(claimed)
  }
}

proof fn recovers_alike(
  terms: Terms,
  jobs: [Job],
  visit: Visit,
  plain: Visit,
  a: Settlement,
  b: Settlement,
) {
  require is_discounted(visit, plain), a.bill.credits == b.bill.credits
  require rules.decides_parts(terms, jobs, visit, a.bill.credits, a.parts)
  require rules.decides_parts(terms, jobs, plain, b.bill.credits, b.parts)
  require rules.records_recovered(a.record, a.parts), rules.records_recovered(b.record, b.parts)
  claim every part: Text { a.record.recovered.has(part) == b.record.recovered.has(part) }

  prove every part: Text {
    rules.fate_of(terms, jobs, visit, a.bill.credits, part)
      == rules.fate_of(terms, jobs, plain, b.bill.credits, part)
  }
}

proof fn leaves_alike(terms: Terms, jobs: [Job], visit: Visit, plain: Visit, a: Job, b: Job) {
  require is_discounted(visit, plain)
  require rules.records_unrepaired(terms, jobs, visit, a.unrepaired)
  require rules.records_unrepaired(terms, jobs, plain, b.unrepaired)
  claim a.unrepaired == b.unrepaired

  filter_same(
    visit.findings,
    each => each.fix is none and rules.diagnosis_of(terms, jobs, visit, each).0 != :warranty,
    each => each.fix is none and rules.diagnosis_of(terms, jobs, plain, each).0 != :warranty,
  )
}

proof fn bills_alike(
  terms: Terms,
  jobs: [Job],
  visit: Visit,
  plain: Visit,
  a: Settlement,
  b: Settlement,
) {
  require is_discounted(visit, plain)
  require rules.has_line_for_each(visit, a.bill), rules.has_line_for_each(plain, b.bill)
  require rules.classifies_each(terms, jobs, visit, a.bill),
    rules.bills_each(terms, jobs, visit, a.bill)
  require rules.classifies_each(terms, jobs, plain, b.bill),
    rules.bills_each(terms, jobs, plain, b.bill)
  claim a.bill.lines == b.bill.lines

  judges_alike(terms, jobs, visit, plain)
}

proof fn repairs_alike(
  terms: Terms,
  jobs: [Job],
  visit: Visit,
  plain: Visit,
  a: Settlement,
  b: Settlement,
) {
  require is_discounted(visit, plain),
    validity.is_valid_visit(terms, jobs, visit),
    a.bill.lines == b.bill.lines
  require rules.records_bill(a.record, visit, a.bill), rules.records_bill(b.record, plain, b.bill)
  require rules.records_repairs(terms, jobs, visit, a.record.repairs)
  require rules.records_repairs(terms, jobs, plain, b.record.repairs)
  claim a.record.repairs == b.record.repairs
}

proof fn fixes_alike(terms: Terms, jobs: [Job], a: Job, b: Job) {
  require rules.fixes_open_ends(terms, jobs, a.warranty_ends)
  require rules.fixes_open_ends(terms, jobs, b.warranty_ends)
  claim every end: WarrantyEnd { a.warranty_ends.has(end) == b.warranty_ends.has(end) }
}

// Whether two jobs agree in all that a warranty depends on.
spec fn are_alike(a: Job, b: Job) -> Bool {
  opaque
  a.id == b.id
    and a.date == b.date
    and a.repairs == b.repairs
    and a.unrepaired == b.unrepaired
    and a.cleared == b.cleared
    and every id: ChargeId {
      a.credits.any(credit => credit.charge == id) == b.credits.any(credit => credit.charge == id)
    }
    and every part: Text { a.recovered.has(part) == b.recovered.has(part) }
    and every claimed: SupplierClaim {
      a.supplier_claims.has(claimed) == b.supplier_claims.has(claimed)
    }
}

proof fn records_alike(visit: Visit, plain: Visit, a: Settlement, b: Settlement) {
  require is_discounted(visit, plain), a.bill.credits == b.bill.credits
  require rules.records_bill(a.record, visit, a.bill), rules.records_bill(b.record, plain, b.bill)
  require a.record.repairs == b.record.repairs, a.record.unrepaired == b.record.unrepaired
  require every part: Text { a.record.recovered.has(part) == b.record.recovered.has(part) }
  require every claimed: SupplierClaim {
    a.record.supplier_claims.has(claimed) == b.record.supplier_claims.has(claimed)
  }

  claim are_alike(a.record, b.record)
}

proof fn covers_alike(terms: Terms, jobs: [Job], a: Job, b: Job) {
  require are_alike(a, b)
  claim every part: Text, day: Date {
    is_covered(terms, jobs + [a], part, day) == is_covered(terms, jobs + [b], part, day)
  }
}

proof fn holds_alike(jobs: [Job], a: Job, b: Job, part: Text) {
  require are_alike(a, b)
  claim installed(jobs + [a], part)?.fitted == installed(jobs + [b], part)?.fitted
  claim open_fault(jobs + [a], part)?.cause == open_fault(jobs + [b], part)?.cause
}

proof fn warrants_alike(terms: Terms, jobs: [Job], today: Date, a: Settlement, b: Settlement) {
  require are_alike(a.record, b.record)
  require rules.keeps_warranties(terms, jobs + [a.record], today, a.warranties)
  require rules.reports_warranties(terms, jobs + [a.record], today, a.warranties)
  require rules.keeps_warranties(terms, jobs + [b.record], today, b.warranties)
  require rules.reports_warranties(terms, jobs + [b.record], today, b.warranties)
  claim show_same_warranties(a, b)

  covers_alike(terms, jobs, a.record, b.record)
  prove every warranty in a.warranties {
    every other in b.warranties {
      if other.part == warranty.part { other == warranty }
    }
  } by {
    holds_alike(jobs, a.record, b.record, warranty.part)
  }
}
