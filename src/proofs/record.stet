// Why the new job is the one that the rules give.
part of record

// Whether these are the repairs for the visit's first `count` findings.
spec fn are_for_findings(
  terms: Terms,
  jobs: [Job],
  visit: Visit,
  bill: Bill,
  count: Int,
  repairs: [Repair],
) -> Bool {
  0 <= count <= min(visit.findings.size, bill.lines.size)
    and repairs.map(repair => (repair.part, repair.paid_cents))
      == bill.lines[..count]
        .filter(line => line.is_repaired)
        .map(line => (line.part, line.billed_cents))
    and repairs.all_distinct(repair => repair.part)
    and every repair in repairs {
      any at in 0..count { visit.findings[at].part == repair.part }
    }
    and records_new_parts(visit.findings[..count], repairs)
    and rules.records_repairs(terms, jobs, visit, repairs)
}

// This is how `reopen` knows that checking the new job checks the visit's suppliers.
pub spec fn records_new_parts(findings: [Finding], repairs: [Repair]) -> Bool {
  every finding in findings {
    if finding.fix is some(fix) { repairs.any(repair => repair.fitted == fix.fitted) }
  }
}

proof fn records_finding(
  terms: Terms,
  history: History,
  visit: Visit,
  finding: Finding,
  fix: Fix,
  line: Line,
) {
  require history.keeps_promises(terms), finding.fix == some(fix), line.part == finding.part
  require (line.verdict, line.reason) == rules.diagnosis_of(terms, history.jobs, visit, finding)
  require line.verdict != :warranty or line.billed_cents == 0
  claim if repair_of(terms, history, visit, fix, line) returns repair {
    rules.records_repair(terms, history.jobs, visit, finding, repair)
  }

  knows_cover(terms, history, visit.date)
  finds_latest_cover(terms, history, finding.part, visit.date)
}

proof fn finds_postponed(terms: Terms, jobs: [Job], visit: Visit, bill: Bill, postponed: [Text]) {
  require rules.has_line_for_each(visit, bill), rules.classifies_each(terms, jobs, visit, bill)
  require visit.findings.all_distinct(finding => finding.part)
  require postponed
    == bill.lines
      .filter(line => line.verdict == :warranty and not line.is_repaired)
      .map(line => line.part)
  claim every finding in visit.findings {
    postponed.has(finding.part)
      == (finding.fix is none and rules.diagnosis_of(terms, jobs, visit, finding).0 == :warranty)
  }
}
