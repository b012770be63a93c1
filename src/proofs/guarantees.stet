// How the guarantees follow from the rules that `reopen` claims.
part of guarantees

proof fn has_one_job(terms: Terms, past: [Job], job: Job, visit: Visit) {
  require is_valid(terms, past, visit), past.filter(each => each.device == visit.device) == [job]
  claim jobs_on(past, visit.device) == [job]
  claim job.credits.is_empty() and job.repairs.all(repair => repair.redoes is none)

  jobs = jobs_on(past, visit.device)
  prove can_follow(terms, jobs[..0], job)
  prove every credit in job.credits { validity.stands(jobs[..0], credit.charge) }
}

proof fn is_plain_mistake(
  terms: Terms,
  job: Job,
  repair: Repair,
  visit: Visit,
  finding: Finding,
  symptom: Text,
) {
  require is_same_symptom_again(terms, job, repair, visit, finding, symptom)
  require job.credits.is_empty(), repair.redoes is none
  claim rules.was_mistake(terms, [job], visit, 0, repair)
  claim rules.diagnosis_of(terms, [job], visit, finding).0 != :warranty
  claim rules.supplier_credit(terms, [job], visit, finding.part) == 0
}

proof fn credits_one_repair(
  terms: Terms,
  job: Job,
  repair: Repair,
  visit: Visit,
  credits: [Credit],
) {
  require job.repairs == [repair], rules.was_mistake(terms, [job], visit, 0, repair)
  require rules.credits_every_mistake(terms, [job], visit, credits),
    rules.credits_only_mistakes(terms, [job], visit, credits)
  require credits.all_distinct(credit => credit.charge)
  claim credits.sum(credit => credit.cents) == repair.paid_cents
}

proof fn bills_one_finding(terms: Terms, job: Job, visit: Visit, finding: Finding, bill: Bill) {
  require visit.findings == [finding], rules.has_line_for_each(visit, bill)
  require rules.classifies_each(terms, [job], visit, bill),
    rules.bills_each(terms, [job], visit, bill)
  require rules.diagnosis_of(terms, [job], visit, finding).0 != :warranty
  require rules.supplier_credit(terms, [job], visit, finding.part) == 0
  claim bill.lines.sum(line => line.billed_cents) == (finding.fix?.price_cents else 0)
}

proof fn records_payment(visit: Visit, bill: Bill, record: Job, part: Text) {
  require rules.has_line_for_each(visit, bill), rules.records_bill(record, visit, bill)
  require rules.never_overcharges(bill)
  require bill.lines.any(line => line.part == part and line.billed_cents > 0)
  claim record.repairs.any(repair => repair.part == part and repair.paid_cents > 0)
}

proof fn records_warranty(
  terms: Terms,
  jobs: [Job],
  visit: Visit,
  repairs: [Repair],
  repair: Repair,
  day: Date,
) {
  require rules.records_repairs(terms, jobs, visit, repairs),
    repairs.has(repair),
    repair.paid_cents > 0
  require terms.parts.get(repair.part) is some(sold)
    and days_between(visit.date, day) <= sold.warranty_days
  claim repair.covered_until is some(last_day) and day <= last_day
}

proof fn stays_covered(terms: Terms, past: [Job], visit: Visit, job: Job, repair: Repair) {
  require past.has(job), job.device == visit.device, job.repairs.has(repair), repair.paid_cents > 0
  require not was_credited(past, ChargeId { job: job.id, part: repair.part })
  require repair.covered_until is some(last_day) and visit.date <= last_day
  claim is_covered(terms, jobs_on(past, visit.device), repair.part, visit.date)

  prove jobs_on(past, visit.device).has(job)
  prove every other in jobs_on(past, visit.device) { past.has(other) }
}

proof fn stays_postponed(visit: Visit, bill: Bill, jobs: [Job], position: Int, part: Text) {
  require jobs.get(position) is some(record) and rules.records_bill(record, visit, bill)
  require bill.lines.any(
    line => line.part == part and line.verdict == :warranty and not line.is_repaired
  )
  require is_untouched_from(jobs, part, position + 1)
  claim is_postponed(jobs, part)
}

proof fn bills_nothing_postponed(terms: Terms, jobs: [Job], visit: Visit, bill: Bill, part: Text) {
  require is_postponed(jobs, part), rules.has_line_for_each(visit, bill)
  require visit.findings.all(finding => finding.part != part or finding.cause != :damage)
  require rules.classifies_each(terms, jobs, visit, bill),
    rules.bills_each(terms, jobs, visit, bill)
  claim bill.lines.all(line => line.part != part or line.billed_cents == 0)
}
