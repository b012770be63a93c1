// Why valid input is settled, and what holds of one device's jobs holds of the whole shop's.
part of repairs

// The suppliers of the visit's new parts are checked when its job joins the history.
proof fn checks_suppliers(terms: Terms, jobs: [Job], visit: Visit, record: Job) {
  require can_follow(terms, jobs, record), records_new_parts(visit.findings, record.repairs)
  claim visit.findings.all(finding => has_known_supplier(terms, finding.fix?.fitted))
}

// What the device's own jobs haven't credited or claimed, no other job has.
proof fn sees_whole_shop(
  terms: Terms,
  past: [Job],
  visit: Visit,
  bill: Bill,
  claims: [SupplierClaim],
) {
  spec jobs = jobs_on(past, visit.device)

  require has_none_misfiled(past, visit.device), rules.credits_once(jobs, bill.credits)
  require rules.claims_once(terms, jobs, visit, bill.credits, claims)

  claim rules.credits_once(past, bill.credits)
  claim rules.repeats_no_claim(past, claims)

  listed = listed_on(past, visit.device)
  prove jobs == listed.map(job => as_fixed(ends_in(listed), job))
  prove every job in listed { past.has(job) and job.device == visit.device }
  prove every job in jobs {
    past.any(own => own.id == job.id and own.device == visit.device)
  }

  prove every credit in bill.credits {
    listed.any(job => job.repairs.any(repair => rules.gives_back(credit, job, repair)))
  }

  prove every own in past {
    if own.device == visit.device {
      jobs.any(job => job.credits == own.credits and job.supplier_claims == own.supplier_claims)
    }
  }
}

proof fn knows_names(terms: Terms, jobs: [Job]) {
  require fit_together(terms, jobs)
  claim use_known_names(terms, jobs)
}

// The new job passes the checks that a later return will make of it.
proof fn record_fits(
  terms: Terms,
  history: History,
  visit: Visit,
  bill: Bill,
  parts: [PartDecision],
  record: Job,
) {
  spec jobs = history.jobs

  require history.keeps_promises(terms),
    is_valid_visit(terms, jobs, visit),
    use_known_names(terms, jobs)
  require jobs.all(job => job.id != visit.id)
  require rules.has_line_for_each(visit, bill), rules.records_bill(record, visit, bill)
  require record.repairs.all_distinct(repair => repair.part)
  require rules.fixes_open_ends(terms, jobs, record.warranty_ends)
  require rules.records_unrepaired(terms, jobs, visit, record.unrepaired)
  require rules.records_repairs(terms, jobs, visit, record.repairs),
    rules.records_recovered(record, parts)
  require are_what_was_paid(jobs, bill.credits)
  require rules.credits_once(jobs, bill.credits),
    rules.credits_only_mistakes(terms, jobs, visit, bill.credits)
  require rules.decides_parts(terms, jobs, visit, bill.credits, parts)
  require rules.claims_once(terms, jobs, visit, bill.credits, record.supplier_claims)

  claim if visit.findings.all(finding => has_known_supplier(terms, finding.fix?.fitted)) {
    can_follow(terms, jobs, record)
  }

  claim if can_follow(terms, jobs, record) { use_known_names(terms, jobs + [record]) }

  faults_fit(terms, jobs, visit, bill, record)
  credits_fit(terms, jobs, visit, record)
  claims_fit(terms, jobs, visit, bill.credits, record)
  if visit.findings.all(finding => has_known_supplier(terms, finding.fix?.fitted)) {
    repairs_fit(terms, history, visit, record)
  }
}

proof fn faults_fit(terms: Terms, jobs: [Job], visit: Visit, bill: Bill, record: Job) {
  require is_valid_visit(terms, jobs, visit)
  require rules.has_line_for_each(visit, bill), rules.records_bill(record, visit, bill)
  require rules.records_unrepaired(terms, jobs, visit, record.unrepaired)
  claim validity.has_valid_faults(terms, record)
}

proof fn credits_fit(terms: Terms, jobs: [Job], visit: Visit, record: Job) {
  require are_what_was_paid(jobs, record.credits)
  require rules.credits_once(jobs, record.credits),
    rules.credits_only_mistakes(terms, jobs, visit, record.credits)
  claim validity.has_valid_credits(jobs, record)
}

proof fn claims_fit(terms: Terms, jobs: [Job], visit: Visit, credits: [Credit], record: Job) {
  require rules.claims_once(terms, jobs, visit, credits, record.supplier_claims)
  claim validity.has_valid_claims(jobs, record)
}

proof fn repairs_fit(terms: Terms, history: History, visit: Visit, record: Job) {
  require history.keeps_promises(terms), is_valid_visit(terms, history.jobs, visit)
  require record.date == visit.date
  require visit.findings.all(finding => has_known_supplier(terms, finding.fix?.fitted))
  require record.repairs.all_distinct(repair => repair.part),
    rules.records_repairs(terms, history.jobs, visit, record.repairs)
  claim validity.has_valid_repairs(terms, history.jobs, record)
  claim record.repairs.all(repair => repair.covered_until is not none)

  warranted_charges_stand(terms, history, visit.date)
}

proof fn bounds_split(
  terms: Terms,
  history: History,
  visit: Visit,
  bill: Bill,
  claims: [SupplierClaim],
) {
  require rules.has_line_for_each(visit, bill),
    claims.size <= visit.findings.size + history.charges.size
  require rules.claims_once(terms, history.jobs, visit, bill.credits, claims)
  claim if has_modest_amounts(terms, history.jobs, visit) {
    bill.lines.sum(line => line.price_cents) <= most_cents * most_repairs
      and claims.sum(claimed => claimed.cents) <= Int.max_value()
  }

  if has_modest_amounts(terms, history.jobs, visit) {
    sum_bounds(claims, claimed => claimed.cents, 0, 2 * most_cents)
  }
}
