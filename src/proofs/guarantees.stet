// How the guarantees follow from the rules that `reopen` claims.
part of guarantees

proof fn has_one_job(terms: Terms, past: [Job], job: Job, visit: Visit) {
  require is_valid(terms, past, visit), past.filter(each => each.device == visit.device) == [job]
  claim jobs_on(past, visit.device) == [job]
  claim job.credits.is_empty() and job.repairs.all(repair => repair.redoes is none)
  claim validity.has_valid_faults(terms, job)

  jobs = jobs_on(past, visit.device)
  prove jobs == [as_fixed(ends_in([job]), job)]
  prove can_follow(terms, jobs[..0], jobs[0])

  prove every credit in job.credits { validity.stands(jobs[..0], credit.charge) }
}

proof fn is_plain_mistake(
  terms: Terms,
  job: Job,
  repair: Repair,
  visit: Visit,
  finding: Finding,
  symptom: Text,
) {
  require is_same_symptom_again(terms, job, repair, visit, finding, symptom)
  require job.credits.is_empty(), repair.redoes is none, validity.has_valid_faults(terms, job)
  claim rules.was_mistake(terms, [job], visit, 0, repair)
  claim rules.diagnosis_of(terms, [job], visit, finding).0 != :warranty
  claim rules.supplier_credit(terms, [job], visit, finding.part) == 0
}

proof fn credits_one_repair(
  terms: Terms,
  job: Job,
  repair: Repair,
  visit: Visit,
  credits: [Credit],
) {
  require job.repairs == [repair], rules.was_mistake(terms, [job], visit, 0, repair)
  require rules.credits_every_mistake(terms, [job], visit, credits),
    rules.credits_only_mistakes(terms, [job], visit, credits)
  require credits.all_distinct(credit => credit.charge), job.credits.is_empty()
  require facts.are_what_was_paid([job], credits)
  claim credits.sum(credit => credit.cents) == max(repair.paid_cents - job.discount_cents, 0)
}

proof fn bills_one_finding(terms: Terms, job: Job, visit: Visit, finding: Finding, bill: Bill) {
  require visit.findings == [finding], rules.has_line_for_each(visit, bill)
  require rules.classifies_each(terms, [job], visit, bill),
    rules.bills_each(terms, [job], visit, bill)
  require rules.diagnosis_of(terms, [job], visit, finding).0 != :warranty
  require rules.supplier_credit(terms, [job], visit, finding.part) == 0
  claim bill.lines.sum(line => line.billed_cents) == (finding.fix?.price_cents else 0)
}

proof fn is_second_mistaken(
  terms: Terms,
  jobs: [Job],
  fitting: Repair,
  sale: Repair,
  visit: Visit,
  finding: Finding,
) {
  require is_bad_fitting(terms, jobs, fitting, sale, visit, finding)
  claim rules.was_mistake(terms, jobs, visit, 1, sale)
  claim not rules.was_mistake(terms, jobs, visit, 0, fitting)
  claim rules.diagnosis_of(terms, jobs, visit, finding).0 == :warranty
}

proof fn credits_second_repair(
  terms: Terms,
  jobs: [Job],
  fitting: Repair,
  sale: Repair,
  visit: Visit,
  credits: [Credit],
) {
  require jobs.size == 2, jobs[0].repairs == [fitting], jobs[1].repairs == [sale]
  require rules.was_mistake(terms, jobs, visit, 1, sale),
    not rules.was_mistake(terms, jobs, visit, 0, fitting)
  require rules.credits_every_mistake(terms, jobs, visit, credits),
    rules.credits_only_mistakes(terms, jobs, visit, credits)
  require credits.all_distinct(credit => credit.charge), fitting.part != sale.part
  require jobs.all(job => job.credits.is_empty()), facts.are_what_was_paid(jobs, credits)
  claim credits.sum(credit => credit.cents) == max(sale.paid_cents - jobs[1].discount_cents, 0)

  prove every credit in credits { rules.gives_back(credit, jobs[1], sale) }
}

proof fn bills_one_free(terms: Terms, jobs: [Job], visit: Visit, finding: Finding, bill: Bill) {
  require visit.findings == [finding],
    rules.diagnosis_of(terms, jobs, visit, finding).0 == :warranty
  require rules.classifies_each(terms, jobs, visit, bill),
    rules.bills_each(terms, jobs, visit, bill)
  claim bill.lines.sum(line => line.billed_cents) == 0
}

proof fn keeps_mistakes(
  terms: Terms,
  history: History,
  intact: Visit,
  damaged: Visit,
  damage: Finding,
) {
  require differ_by(intact, damaged, damage),
    is_unrelated(terms, history.jobs, damaged, damage.part)
  claim mistaken_charges(terms, history, intact) == mistaken_charges(terms, history, damaged)

  filter_same(
    history.charges,
    charge => is_mistaken(terms, history, intact, charge),
    charge => is_mistaken(terms, history, damaged, charge),
  )
}

proof fn records_payment(
  terms: Terms,
  jobs: [Job],
  visit: Visit,
  bill: Bill,
  record: Job,
  part: Text,
) {
  require rules.has_line_for_each(visit, bill), rules.records_bill(record, visit, bill)
  require rules.bills_each(terms, jobs, visit, bill)
  require bill.lines.any(line => line.part == part and line.billed_cents > 0)
  claim record.repairs.any(repair => repair.part == part and repair.paid_cents > 0)
}

proof fn records_warranty(
  terms: Terms,
  jobs: [Job],
  visit: Visit,
  repairs: [Repair],
  repair: Repair,
  day: Date,
) {
  require rules.records_repairs(terms, jobs, visit, repairs),
    repairs.has(repair),
    repair.paid_cents > 0
  require terms.parts.get(repair.part) is some(sold)
    and days_between(visit.date, day) <= sold.warranty_days
  claim repair.covered_until is some(last_day) and day <= last_day
}

proof fn stays_covered(terms: Terms, past: [Job], visit: Visit, job: Job, repair: Repair) {
  require past.has(job), job.device == visit.device, job.repairs.has(repair), repair.paid_cents > 0
  require not was_credited(past, ChargeId { job: job.id, part: repair.part })
  require repair.covered_until is some(last_day) and visit.date <= last_day
  claim is_covered(terms, jobs_on(past, visit.device), repair.part, visit.date)

  prove listed_on(past, visit.device).has(job)
  prove every other in listed_on(past, visit.device) { past.has(other) }

  honors_written_cover(terms, past, visit.device, repair.part, visit.date)
}

// Whether the repair itself, or any of the jobs, gives it an end on or after that day.
spec fn is_written_to(jobs: [Job], job: Job, repair: Repair, day: Date) -> Bool {
  (repair.covered_until is some(last_day) and day <= last_day) or any other in jobs {
    any end in other.warranty_ends {
      end.job == job.id and end.part == repair.part and day <= end.covered_until
    }
  }
}

// This is cover that no terms have a say in.
spec fn has_written_cover(jobs: [Job], part: Text, day: Date) -> Bool {
  opaque
  any job in jobs {
    any repair in job.repairs {
      repair.part == part
        and not was_credited(jobs, charge_behind(job, repair))
        and is_written_to(jobs, job, repair, day)
    }
  }
}

proof fn reads_written_ends(jobs: [Job], job: Job, repair: Repair, day: Date) {
  claim is_written_to(jobs, job, repair, day)
    == (last_day_written(ends_in(jobs), job, repair) is some(last_day) and day <= last_day)

  finds_latest_end(ends_in(jobs), job, repair, day)
}

proof fn finds_latest_end(ends: [WarrantyEnd], job: Job, repair: Repair, day: Date) {
  claim (last_day_written(ends, job, repair) is some(last_day) and day <= last_day)
    == ((repair.covered_until is some(own) and day <= own) or any end in ends {
      end.job == job.id and end.part == repair.part and day <= end.covered_until
    })

  if ends.size > 0 { finds_latest_end(ends[..ends.size - 1], job, repair, day) }
}

proof fn shows_only_cover(
  terms: Terms,
  jobs: [Job],
  today: Date,
  warranties: [Warranty],
  part: Text,
  day: Date,
) {
  require rules.reports_warranties(terms, jobs, today, warranties),
    shows_cover(warranties, part, day)
  claim is_covered(terms, jobs, part, day)
}

proof fn writes_cover_down(
  terms: Terms,
  past: [Job],
  visit: Visit,
  record: Job,
  part: Text,
  day: Date,
) {
  spec listed = listed_on(past, visit.device)
  spec jobs = jobs_on(past, visit.device)

  require rules.records_repairs(terms, jobs, visit, record.repairs)
  require rules.fixes_open_ends(terms, jobs, record.warranty_ends)
  require is_covered(terms, jobs + [record], part, day)

  claim has_written_cover(listed + [record], part, day)

  kept = listed + [record]
  prove every id: ChargeId {
    if was_credited(kept, id) { was_credited(jobs + [record], id) }
  }

  prove every at, job in jobs {
    every i, repair in job.repairs {
      if repair.part == part
          and not was_credited(kept, charge_behind(job, repair))
          and last_day_promised(terms, job, repair) is some(last_day)
          and day <= last_day {
        has_written_cover(kept, part, day)
      }
    }
  } by {
    writes_end_down(terms, listed, jobs, record, at, i, day)
  }
}

// This is for repair `i` of the job at position `at`.
proof fn writes_end_down(
  terms: Terms,
  listed: [Job],
  jobs: [Job],
  record: Job,
  at: Int,
  i: Int,
  day: Date,
) {
  require 0 <= at < listed.size,
    jobs.size == listed.size,
    jobs[at] == as_fixed(ends_in(listed), listed[at])
  require 0 <= i < jobs[at].repairs.size, rules.fixes_open_ends(terms, jobs, record.warranty_ends)
  require not was_credited(listed + [record], charge_behind(jobs[at], jobs[at].repairs[i]))
  require last_day_promised(terms, jobs[at], jobs[at].repairs[i]) is some(last_day)
    and day <= last_day
  claim has_written_cover(listed + [record], jobs[at].repairs[i].part, day)

  job = listed[at]
  repair = job.repairs[i]
  reads_written_ends(listed, job, repair, day)
}

proof fn keeps_written_cover(past: [Job], record: Job, later_past: [Job], part: Text, day: Date) {
  spec kept = listed_on(past, record.device) + [record]
  spec later = listed_on(later_past, record.device)

  require is_kept_unrefunded(past, record, later_past, part), has_written_cover(kept, part, day)

  claim has_written_cover(later, part, day)

  prove every job in kept { later.has(job) }
  prove every job in later {
    if job.credits.any(credit => credit.charge.part == part) { kept.has(job) }
  }

  prove every id: ChargeId {
    if id.part == part and was_credited(later, id) { was_credited(kept, id) }
  }

  prove every job in kept {
    every repair in job.repairs {
      if is_written_to(kept, job, repair, day) { is_written_to(later, job, repair, day) }
    }
  }
}

proof fn honors_written_cover(terms: Terms, past: [Job], device: Str, part: Text, day: Date) {
  spec listed = listed_on(past, device)
  spec jobs = jobs_on(past, device)

  require has_written_cover(listed, part, day)

  claim is_covered(terms, jobs, part, day)

  prove jobs == listed.map(job => as_fixed(ends_in(listed), job))
  prove every id: ChargeId {
    if was_credited(jobs, id) { was_credited(listed, id) }
  }

  prove every at, job in listed {
    every i, repair in job.repairs {
      if is_written_to(listed, job, repair, day) {
        jobs[at].repairs[i].covered_until is some(last_day) and day <= last_day
      }
    }
  } by {
    reads_written_ends(listed, job, repair, day)
  }
}

proof fn bills_without_history(terms: Terms, jobs: [Job], visit: Visit, bill: Bill) {
  require jobs.is_empty()
  require rules.classifies_each(terms, jobs, visit, bill),
    rules.bills_each(terms, jobs, visit, bill)
  claim bill.lines.all(line => line.billed_cents == line.price_cents)
}
