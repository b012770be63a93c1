// Why a diagnosis from the history's charges is the one that the rules give from the jobs.
part of diagnosis

proof fn judges_repair(
  terms: Terms,
  history: History,
  visit: Visit,
  charge: Charge,
  at: Int,
  repair: Repair,
) {
  require history.keeps_promises(terms),
    history.charges.has(charge),
    charge.is_for(history.jobs, at, repair)
  claim every finding in visit.findings {
    shows_mistake(terms, history.jobs, visit, at, repair, finding)
      == (is_mistaken(terms, history, visit, charge)
        and was_missed(terms, history, visit, charge, finding))
  }

  claim is_mistaken(terms, history, visit, charge)
    == was_mistake(terms, history.jobs, visit, at, repair)

  knows_warranties(terms, history, visit.date)
  knows_work(terms, history, at)
  knows_cover(terms, history, charge.sold_on)
}

proof fn finds_mistakes(terms: Terms, history: History, visit: Visit) {
  require history.keeps_promises(terms)
  claim every charge in history.charges {
    every at, job in history.jobs {
      every repair in job.repairs {
        if charge.is_for(history.jobs, at, repair) {
          is_mistaken(terms, history, visit, charge)
            == was_mistake(terms, history.jobs, visit, at, repair)
        }
      }
    }
  } by {
    judges_repair(terms, history, visit, charge, at, repair)
  }
}

pub proof fn credits_every_mistake(
  terms: Terms,
  history: History,
  visit: Visit,
  credits: [Credit],
) {
  require history.keeps_promises(terms)
  require every charge in history.charges {
    if is_mistaken(terms, history, visit, charge) {
      credits.any(credit => refunds(history.jobs, credit, charge))
    }
  }

  claim rules.credits_every_mistake(terms, history.jobs, visit, credits)

  finds_mistakes(terms, history, visit)
}

pub proof fn credits_only_mistakes(
  terms: Terms,
  history: History,
  visit: Visit,
  credits: [Credit],
) {
  require history.keeps_promises(terms)
  require every credit in credits {
    any charge in history.charges {
      refunds(history.jobs, credit, charge) and is_mistaken(terms, history, visit, charge)
    }
  }

  claim rules.credits_only_mistakes(terms, history.jobs, visit, credits)

  prove every credit in credits { rules.is_for_mistake(terms, history.jobs, visit, credit) } by {
    if history.charges.first_where(
      charge => refunds(history.jobs, credit, charge) and is_mistaken(terms, history, visit, charge)
    ) is some(charge) {
      repairs = history.jobs[charge.sold_in].repairs
      if repairs.first_where(repair => charge.is_for(history.jobs, charge.sold_in, repair))
          is some(repair) {
        judges_repair(terms, history, visit, charge, charge.sold_in, repair)
      }
    }
  }
}

proof fn finds_missed(
  terms: Terms,
  history: History,
  visit: Visit,
  mistakes: [Mistake],
  finding: Finding,
) {
  require history.keeps_promises(terms), visit.findings.has(finding)
  require are_mistakes(terms, history, visit, mistakes)
  claim was_overlooked(terms, history.jobs, visit, finding)
    == mistakes.any(mistake => was_missed(terms, history, visit, mistake.charge, finding))

  finds_overlooked(terms, history, visit, mistaken_charges(terms, history, visit), finding)
}

proof fn finds_overlooked(
  terms: Terms,
  history: History,
  visit: Visit,
  mistakes: [Charge],
  finding: Finding,
) {
  require history.keeps_promises(terms), visit.findings.has(finding)
  require mistakes == mistaken_charges(terms, history, visit)
  claim was_overlooked(terms, history.jobs, visit, finding)
    == mistakes.any(charge => was_missed(terms, history, visit, charge, finding))

  prove every charge in history.charges {
    every at, job in history.jobs {
      every repair in job.repairs {
        if charge.is_for(history.jobs, at, repair) {
          shows_mistake(terms, history.jobs, visit, at, repair, finding)
            == (is_mistaken(terms, history, visit, charge)
              and was_missed(terms, history, visit, charge, finding))
        }
      }
    }
  } by {
    judges_repair(terms, history, visit, charge, at, repair)
  }

  if mistakes.first_where(charge => was_missed(terms, history, visit, charge, finding))
      is some(charge) {
    prove history.charges.has(charge) and is_mistaken(terms, history, visit, charge)
  }
}
