// Why a diagnosis from the history's charges is the one that the rules give from the jobs.
part of diagnosis

proof fn judges_repair(
  terms: Terms,
  history: History,
  visit: Visit,
  charge: Charge,
  at: Int,
  repair: Repair,
) {
  require history.keeps_promises(terms),
    history.charges.has(charge),
    charge.is_for(history.jobs, at, repair)
  claim every finding in visit.findings {
    shows_mistake(terms, history.jobs, visit, at, repair, finding)
      == (is_mistaken(terms, history, visit, charge)
        and was_missed(terms, history, visit, charge, finding))
  }

  claim is_mistaken(terms, history, visit, charge)
    == was_mistake(terms, history.jobs, visit, at, repair)

  knows_warranties(terms, history, visit.date)
  knows_work(terms, history, at)
}

pub proof fn finds_mistakes(terms: Terms, history: History, visit: Visit) {
  require history.keeps_promises(terms)
  claim every charge in history.charges {
    every at, job in history.jobs {
      every repair in job.repairs {
        if charge.is_for(history.jobs, at, repair) {
          is_mistaken(terms, history, visit, charge)
            == was_mistake(terms, history.jobs, visit, at, repair)
        }
      }
    }
  } by {
    judges_repair(terms, history, visit, charge, at, repair)
  }
}
