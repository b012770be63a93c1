// Works out how much is given back for each mistaken repair.
part proofs/credits

import ./charges { Charge }
import ./diagnosis { credits_every_mistake, credits_only_mistakes, mistaken_charges }
import ./facts { are_what_was_paid, given_back, is_what_was_paid }
import ./history { History }
import ./jobs { Credit, Job }
import ./rules
import ./terms { Terms }
import ./validity { has_modest_amounts, most_cents, most_repairs }
import ./visit { Visit }

// A charge that a visit shows to have been unnecessary, with what its bill gives back for it.
pub data Mistake { charge: Charge, credit: Credit }

pub fn credits_of(mistakes: [Mistake]) -> List<Credit> { mistakes.map(mistake => mistake.credit) }

pub fn find_mistakes(terms: Terms, history: History, visit: Visit) -> List<Mistake> {
  proved require history.keeps_promises(terms)
  claim are_mistakes(terms, history, visit, result)

  credit_in_turn(history, mistaken_charges(terms, history, visit))
}

fn credit_in_turn(history: History, charges: [Charge]) -> List<Mistake> {
  proved require every charge in charges { history.charges.has(charge) }
  claim result.map(mistake => mistake.charge) == charges
  claim are_credited_rightly(history.jobs, result)

  var credits = List<Credit>()
  for at, charge in charges {
    invariant credits.size == at

    credits.push(credit_for(history, charge, before: credits))
  }

  mistakes =
    List.filled_by(charges.size, at => Mistake { charge: charges[at], credit: credits[at] })
  prove credits_of(mistakes) == credits
  mistakes
}

// Returns the credit for a charge, after those that are listed `before` it on the same bill. A
// job's credits never come to more than was paid for it, so a discount isn't paid out as a refund.
pub fn credit_for(history: History, charge: Charge, before: [Credit]) -> Credit {
  proved require history.charges.has(charge)
  claim refunds(history.jobs, result, charge)
  claim every credit: Credit {
    if credit.charge == charge.id {
      is_what_was_paid(history.jobs, before, credit) == (credit == result)
    }
  }

  proof finds_payment(history, charge, before)
  sale = history.jobs[charge.sold_in]
  if sale.discount_cents == 0 {
    return Credit { charge: charge.id, cents: charge.paid_cents }
  }

  // A job that's entered by hand may have repairs that add up to more than an Int holds. It isn't
  // refused for that, so the sums are wider. The credit is at most one repair's, and always fits.
  paid = sale.repairs.sum(repair => i128(repair.paid_cents)) - sale.discount_cents
  credited = history.jobs.sum(job => credited_to(sale, job.credits)) + credited_to(sale, before)
  Credit { charge: charge.id, cents: Int((paid - credited).clamp(0, charge.paid_cents)) }
}

fn credited_to(sale: Job, credits: [Credit]) -> i128 {
  claim result == given_back(credits, sale)

  credits.sum(credit => if credit.charge.job == sale.id { i128(credit.cents) } else { 0 })
}

// Whether these are what `find_mistakes` returns.
pub spec fn are_mistakes(
  terms: Terms,
  history: History,
  visit: Visit,
  mistakes: [Mistake],
) -> Bool {
  mistakes.map(mistake => mistake.charge) == mistaken_charges(terms, history, visit)
    and are_credited_rightly(history.jobs, mistakes)
}

spec fn are_credited_rightly(jobs: [Job], mistakes: [Mistake]) -> Bool {
  are_what_was_paid(jobs, mistakes.map(mistake => mistake.credit))
    and every mistake in mistakes { refunds(jobs, mistake.credit, mistake.charge) }
}

pub spec fn refunds(jobs: [Job], credit: Credit, charge: Charge) -> Bool {
  credit.charge == charge.id
    and credit.cents <= charge.paid_cents
    and (credit.cents == charge.paid_cents or jobs.get(charge.sold_in)?.discount_cents != 0)
}
