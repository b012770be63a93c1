// Why the new job is the one that the rules give.
part of repairs

proof fn records_finding(
  terms: Terms,
  history: History,
  visit: Visit,
  finding: Finding,
  fix: Fix,
  line: Line,
) {
  require history.keeps_promises(terms), finding.fix == some(fix), line.part == finding.part
  require (line.verdict, line.reason) == rules.diagnosis_of(terms, history.jobs, visit, finding)
  claim if repair_of(terms, history, visit, fix, line) returns repair {
    rules.records_repair(terms, history.jobs, visit, finding, repair)
  }

  knows_cover(terms, history, visit.date)
  finds_latest_cover(terms, history, finding.part, visit.date)
}

// The suppliers of the visit's new parts are checked when its job joins the history.
proof fn checks_suppliers(terms: Terms, jobs: [Job], visit: Visit, record: Job) {
  require can_follow(terms, jobs, record), rules.records_new_parts(visit.findings, record.repairs)
  claim visit.findings.all(finding => has_known_supplier(terms, finding.fix?.fitted))
}
