// Why a credit is for what was paid, and modest credits can be added up.
part of credits

// Only one repair of one job has the charge's id.
proof fn finds_payment(history: History, charge: Charge, before: [Credit]) {
  spec jobs = history.jobs

  require history.charges.has(charge)

  claim jobs.get(charge.sold_in) is some(sale) and every credit: Credit {
    if credit.charge == charge.id {
      is_what_was_paid(jobs, before, credit)
        == (credit.cents == facts.paid_for(jobs, before, sale, charge.paid_cents))
    }
  }
}

proof fn bounds_credits(terms: Terms, history: History, visit: Visit, credits: [Credit]) {
  require credits.size <= history.charges.size
  require are_what_was_paid(history.jobs, credits)
  claim if has_modest_amounts(terms, history.jobs, visit) {
    credits.sum(credit => credit.cents) <= most_cents * most_repairs
  }
}
