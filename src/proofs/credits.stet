// Why the credits are those that the rules give, and modest ones can be added up.
part of credits

pub proof fn credits_follow_rules(
  terms: Terms,
  history: History,
  visit: Visit,
  mistakes: [Mistake],
) {
  spec credits = credits_of(mistakes)

  require history.keeps_promises(terms), are_mistakes(terms, history, visit, mistakes)

  claim if has_modest_amounts(terms, history.jobs, visit) {
    credits.sum(credit => credit.cents) <= most_cents * most_repairs
  }

  claim rules.credits_once(history.jobs, credits)
  claim credits.map(credit => credit.charge)
    == mistaken_charges(terms, history, visit).map(charge => charge.id)
  claim rules.credits_every_mistake(terms, history.jobs, visit, credits)
  claim rules.credits_only_mistakes(terms, history.jobs, visit, credits)

  bounds_credits(terms, history, visit, credits)
  credits_every_mistake(terms, history, visit, credits)
  credits_only_mistakes(terms, history, visit, credits)
}

// Only one repair of one job has the charge's id.
proof fn finds_payment(history: History, charge: Charge, before: [Credit]) {
  spec jobs = history.jobs

  require history.charges.has(charge)

  claim jobs.get(charge.sold_in) is some(sale) and every credit: Credit {
    if credit.charge == charge.id {
      is_what_was_paid(jobs, before, credit)
        == (credit.cents == facts.paid_for(jobs, before, sale, charge.paid_cents))
    }
  }
}

proof fn bounds_credits(terms: Terms, history: History, visit: Visit, credits: [Credit]) {
  require credits.size <= history.charges.size
  require are_what_was_paid(history.jobs, credits)
  claim if has_modest_amounts(terms, history.jobs, visit) {
    credits.sum(credit => credit.cents) <= most_cents * most_repairs
  }
}
