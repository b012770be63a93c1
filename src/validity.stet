// Which input `reopen` accepts. Like the rules, these call none of the code that they judge.
import ./facts {
  are_what_was_paid, charge_behind, jobs_on, last_day_promised, open_fault, waiting_since,
  was_credited, was_repaired_from,
}
import ./jobs { ChargeId, Job, NewPart, SupplierClaim }
import ./terms { Terms }
import ./visit { Visit }

pub spec fn is_valid(terms: Terms, past: [Job], visit: Visit) -> Bool {
  jobs = jobs_on(past, visit.device)
  lists_every_part(terms)
    and past.all_distinct(job => job.id)
    and past.all(job => job.id != visit.id)
    and has_none_misfiled(past, visit.device)
    and fit_together(terms, jobs)
    and is_valid_visit(terms, jobs, visit)
    and visit.findings.all(finding => has_known_supplier(terms, finding.fix?.fitted))
}

pub spec fn lists_every_part(terms: Terms) -> Bool {
  every _, parts in terms.symptoms { parts.all(part => terms.parts.has(part)) }
}

pub spec fn has_known_supplier(terms: Terms, fitted: NewPart?) -> Bool {
  if fitted is some(new_part) { terms.suppliers.has(new_part.supplier) }
}

pub spec fn is_valid_visit(terms: Terms, jobs: [Job], visit: Visit) -> Bool {
  opaque
  comes_next(jobs, visit)
    and visit.symptoms.all(symptom => terms.symptoms.has(symptom))
    and visit.findings.all_distinct(finding => finding.part)
    and visit.findings.all(finding => terms.parts.has(finding.part))
    and are_distinct_parts(terms, visit.cleared)
    and visit.cleared.all(
      part => open_fault(jobs, part) is not none or waiting_since(jobs, part) is not none
    )
    and were_repaired(jobs, visit.needed + visit.removable)
}

// A first visit starts the device's record, and any other follows its latest job.
spec fn comes_next(jobs: [Job], visit: Visit) -> Bool {
  if visit.is_first {
    jobs.is_empty() and visit.findings.all(finding => finding.cause != :workmanship)
  } else {
    jobs.last() is some(latest) and latest.date <= visit.date
  }
}

// Whether the device's jobs are credited, claimed for, redone and dated only by each other.
pub spec fn has_none_misfiled(past: [Job], device: Str) -> Bool {
  opaque
  every job in past {
    every own in past {
      if own.device == device and job.device != device { not refers_to(job, own.id) }
    }
  }
}

pub spec fn refers_to(job: Job, id: Text) -> Bool {
  job.credits.any(credit => credit.charge.job == id)
    or job.supplier_claims.any(claimed => claimed.fitted_in == id)
    or job.repairs.any(repair => repair.redoes == id)
    or job.warranty_ends.any(end => end.job == id)
}

pub spec fn fit_together(terms: Terms, jobs: [Job]) -> Bool {
  opaque
  every at, job in jobs { can_follow(terms, jobs[..at], job) }
}

// Whether the job makes sense after the `earlier` ones.
pub spec fn can_follow(terms: Terms, earlier: [Job], job: Job) -> Bool {
  opaque
  has_sound_records(terms, earlier, job)
    and job.repairs.all(repair => last_day_promised(terms, job, repair) is not none)
}

pub spec fn has_sound_records(terms: Terms, earlier: [Job], job: Job) -> Bool {
  earlier.all(other => other.id != job.id)
    and has_valid_repairs(terms, earlier, job)
    and has_valid_credits(earlier, job)
    and has_valid_claims(earlier, job)
    and has_valid_ends(earlier, job)
    and has_valid_faults(terms, job)
    and job.postponed.all(part => terms.parts.has(part))
    and were_repaired(earlier, job.needed + job.recovered)
}

pub spec fn has_valid_repairs(terms: Terms, earlier: [Job], job: Job) -> Bool {
  opaque
  job.repairs.all_distinct(repair => repair.part) and every repair in job.repairs {
    terms.parts.has(repair.part)
      and repair.symptoms.all(symptom => terms.symptoms.has(symptom))
      and has_known_supplier(terms, repair.fitted)
      and job.date <= (repair.covered_until else job.date)
      and (repair.redoes is none or stands(earlier, charge_behind(job, repair)))
  }
}

pub spec fn has_valid_credits(earlier: [Job], job: Job) -> Bool {
  opaque
  job.credits.all_distinct(credit => credit.charge)
    and job.credits.all(credit => stands(earlier, credit.charge))
    and are_what_was_paid(earlier, job.credits)
}

pub spec fn has_valid_claims(earlier: [Job], job: Job) -> Bool {
  opaque
  every claimed in job.supplier_claims { names_fitted_part(earlier, claimed) }
}

pub spec fn names_fitted_part(jobs: [Job], claimed: SupplierClaim) -> Bool {
  any job in jobs {
    job.id == claimed.fitted_in
      and job.repairs.any(repair => repair.part == claimed.part and repair.fitted is not none)
  }
}

pub spec fn has_valid_ends(earlier: [Job], job: Job) -> Bool {
  opaque
  every end in job.warranty_ends {
    any other in earlier {
      other.id == end.job and other.repairs.any(repair => repair.part == end.part)
    }
  }
}

pub spec fn has_valid_faults(terms: Terms, job: Job) -> Bool {
  opaque
  are_distinct_parts(terms, job.cleared)
    and job.unrepaired.all_distinct(fault => fault.part)
    and every fault in job.unrepaired {
      terms.parts.has(fault.part) and job.repairs.all(repair => repair.part != fault.part)
    }
}

pub spec fn are_distinct_parts(terms: Terms, parts: [Text]) -> Bool {
  parts.all_distinct(part => part) and parts.all(part => terms.parts.has(part))
}

pub spec fn were_repaired(jobs: [Job], parts: [Text]) -> Bool {
  parts.all(part => was_repaired_from(jobs, part, 0))
}

// Whether a job sold that repair, and none has credited it.
pub spec fn stands(jobs: [Job], charge: ChargeId) -> Bool {
  opaque
  not was_credited(jobs, charge) and any job in jobs {
    job.id == charge.job
      and job.repairs.any(repair => repair.part == charge.part and repair.redoes is none)
  }
}

pub spec fn use_known_names(terms: Terms, jobs: [Job]) -> Bool {
  opaque
  every job in jobs {
    every repair in job.repairs {
      terms.parts.has(repair.part) and has_known_supplier(terms, repair.fitted)
    }
  }
}

// These only bound the proof. The code refuses nothing for its size until a total overflows.
pub const most_cents = 1_000_000_000_000
pub const most_repairs = 1_000_000

pub spec fn has_modest_amounts(terms: Terms, jobs: [Job], visit: Visit) -> Bool {
  opaque
  visit.findings.size <= most_repairs
    and jobs.sum(job => job.repairs.size) <= most_repairs
    and visit.findings.all(finding => (finding.fix?.price_cents else 0) <= most_cents)
    and every _, supplier in terms.suppliers { supplier.labor_cents <= most_cents }
    and every job in jobs {
      every repair in job.repairs {
        repair.paid_cents <= most_cents and (repair.fitted?.cost_cents else 0) <= most_cents
      }
    }
}

// Whether any warranty that the visit could start would end by the year 9999.
pub spec fn fits_calendar(terms: Terms, visit: Visit) -> Bool {
  opaque
  visit.date.plus_days(terms.rework_days) is not none and every finding in visit.findings {
    terms.parts.get(finding.part) is some(part)
      and visit.date.plus_days(part.warranty_days) is not none
  }
}
