// Why a bill of modest amounts can be added up.
part of bill

proof fn bounds_lines(terms: Terms, history: History, visit: Visit, lines: [Line]) {
  require lines.size == visit.findings.size
  require if has_modest_amounts(terms, history.jobs, visit) {
    every line in lines { line.billed_cents <= most_cents }
  }

  claim if has_modest_amounts(terms, history.jobs, visit) {
    lines.sum(line => line.billed_cents) <= most_cents * most_repairs
  }
}
