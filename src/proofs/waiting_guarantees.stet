// How the guarantees about waiting work follow from the rules that `reopen` claims.
part of waiting_guarantees

proof fn records_postponed(
  visit: Visit,
  bill: Bill,
  past: [Job],
  device: Str,
  position: Int,
  part: Text,
) {
  spec listed = listed_on(past, device)

  require listed.get(position) is some(record) and rules.records_bill(record, visit, bill)
  require leaves_waiting(bill, part)

  claim jobs_on(past, device).get(position) is some(job) and job.postponed.has(part)

  prove jobs_on(past, device) == listed.map(job => as_fixed(ends_in(listed), job))
}

proof fn stays_waiting(jobs: [Job], position: Int, part: Text) {
  require jobs.get(position) is some(job) and job.postponed.has(part)
  require is_undone_after(jobs, position, part)
  claim waiting_since(jobs, part) is some(since) and since <= position

  if position < jobs.size - 1 { stays_waiting(jobs[..jobs.size - 1], position, part) }
}

proof fn bills_nothing_waiting(terms: Terms, jobs: [Job], visit: Visit, bill: Bill, part: Text) {
  require rules.waiting_before(jobs, visit, part) is not none, rules.has_line_for_each(visit, bill)
  require visit.findings.all(finding => finding.part != part or finding.cause != :damage)
  require rules.classifies_each(terms, jobs, visit, bill),
    rules.bills_each(terms, jobs, visit, bill)
  claim bill.lines.all(line => line.part != part or line.billed_cents == 0)
}

proof fn credits_no_waiting_part(
  terms: Terms,
  jobs: [Job],
  visit: Visit,
  credits: [Credit],
  part: Text,
) {
  require rules.waiting_before(jobs, visit, part) is not none
  require rules.credits_only_mistakes(terms, jobs, visit, credits)
  claim credits.all(credit => credit.charge.part != part)
}

proof fn waits_anew(jobs: [Job], visit: Visit, bill: Bill, record: Job, part: Text) {
  require clears_waiting_work(jobs, visit.cleared, part), rules.records_bill(record, visit, bill)
  claim if waiting_since(jobs + [record], part) is some(since) {
    since == jobs.size and leaves_waiting(bill, part)
  }
}
