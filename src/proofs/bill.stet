// Why a bill of modest amounts can be added up.
part of bill

proof fn bounds_credits(terms: Terms, history: History, visit: Visit, credits: [Credit]) {
  require credits.size <= history.charges.size
  require are_what_was_paid(history.jobs, credits)
  claim if has_modest_amounts(terms, history.jobs, visit) {
    credits.sum(credit => credit.cents) <= most_cents * most_repairs
  }
}

proof fn bounds_lines(terms: Terms, history: History, visit: Visit, lines: [Line]) {
  require lines.size == visit.findings.size
  require if has_modest_amounts(terms, history.jobs, visit) {
    every line in lines { line.billed_cents <= most_cents }
  }

  claim if has_modest_amounts(terms, history.jobs, visit) {
    lines.sum(line => line.billed_cents) <= most_cents * most_repairs
  }
}
