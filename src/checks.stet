// Refuses records that can't be trusted. Only the first thing that's wrong is named, so the order
// of the checks decides which message a user sees.
import ./charges { Charge }
import ./credits { credit_for }
import ./facts { was_billed }
import ./history { History }
import ./jobs { ChargeId, Job }
import ./pending { pending_on }
import ./refusal { Refusal }
import ./terms { Terms }
import ./validity {
  are_distinct_parts, has_none_misfiled, has_sound_records, has_valid_claims, has_valid_credits,
  has_valid_ends, has_valid_faults, has_valid_repairs, is_valid_visit, refers_to, stands,
}
import ./visit { Visit }

// These are the only checks that look at the jobs of other devices.
pub fn check_shop_jobs(shop_jobs: [Job], device: Str) {
  claim succeeds == (shop_jobs.all_distinct(job => job.id) and has_none_misfiled(shop_jobs, device))

  if first_repeat(shop_jobs.map(job => job.id)) is some(id) { fail Refusal.repeated_job(id) }
  check_other_devices(shop_jobs, device)
}

// A credit or a claim that's entered under another device would be missed, and so be made again.
fn check_other_devices(shop_jobs: [Job], device: Str) {
  claim succeeds == has_none_misfiled(shop_jobs, device)

  own_ids = Set.of(shop_jobs.filter(job => job.device == device).map(job => Text(job.id)))
  for job in shop_jobs {
    if job.device != device and first_named(job, own_ids) is some(id) {
      fail Refusal.other_device(job.id, id)
    }
  }
}

// Returns one of the jobs in `ids` whose work `job` credits, claims for, redoes or dates.
fn first_named(job: Job, ids: Set<Text>) -> Text? {
  claim if result is some(id) { ids.has(id) and refers_to(job, id) }
  claim if result is none {
    every id: Text { not (ids.has(id) and refers_to(job, id)) }
  }

  job.credits.first_where(credit => ids.has(credit.charge.job))?.charge.job
    else job.supplier_claims.first_where(claimed => ids.has(claimed.fitted_in))?.fitted_in
    else job.repairs.first_where(repair => repair.redoes is some(id) and ids.has(id))?.redoes
    else job.warranty_ends.first_where(end => ids.has(end.job))?.job
}

// Fails unless the job makes sense as the next one in the history.
pub fn check_job(terms: Terms, history: History, job: Job) {
  proved require history.keeps_promises(terms)
  claim succeeds == has_sound_records(terms, history.jobs, job)

  if history.jobs.any(earlier => earlier.id == job.id) { fail Refusal.repeated_job(job.id) }
  check_repairs(terms, history, job)
  check_credits(history, job)
  check_claims(history, job)
  check_ends(history, job)
  check_faults(terms, job)
  for part in job.postponed { _ = terms.part(part) }
  for part in job.needed + job.recovered {
    if not history.has_repaired(part) { fail Refusal.never_repaired(job.id, part) }
  }
}

fn check_repairs(terms: Terms, history: History, job: Job) {
  claim succeeds == has_valid_repairs(terms, history.jobs, job)

  if first_repeat(job.repairs.map(repair => repair.part)) is some(part) {
    fail Refusal.repeated_part(job.id, part)
  }

  for repair in job.repairs {
    _ = terms.part(repair.part)
    terms.check_symptoms(repair.symptoms)
    if repair.fitted is some(new_part) { _ = terms.supplier(new_part.supplier) }
    if repair.covered_until is some(last_day) and last_day < job.date {
      fail Refusal.warranty_before_job(job.id, repair.part)
    }

    if repair.redoes is some(earlier) {
      _ = standing_charge(history, job, ChargeId { job: earlier, part: repair.part })
    }
  }
}

fn check_credits(history: History, job: Job) {
  claim succeeds == has_valid_credits(history.jobs, job)

  if first_repeat(job.credits.map(credit => credit.charge)) is some(id) {
    fail Refusal.already_credited(job.id, id)
  }

  for at, credit in job.credits {
    charge = standing_charge(history, job, credit.charge)
    if credit != credit_for(history, charge, job.credits[..at]) {
      fail Refusal.wrong_credit(job.id, credit.charge)
    }
  }
}

fn check_claims(history: History, job: Job) {
  claim succeeds == has_valid_claims(history.jobs, job)

  for claimed in job.supplier_claims {
    fitting = history.jobs.first_where(earlier => earlier.id == claimed.fitted_in)
    if fitting?.repair_of(claimed.part)?.fitted is none {
      fail Refusal.never_fitted(job.id, claimed.part, claimed.fitted_in)
    }
  }
}

fn check_ends(history: History, job: Job) {
  claim succeeds == has_valid_ends(history.jobs, job)

  for end in job.warranty_ends {
    if history.jobs.first_where(earlier => earlier.id == end.job)?.repair_of(end.part) is none {
      fail Refusal.unknown_repair(job.id, end.part, end.job)
    }
  }
}

fn check_faults(terms: Terms, job: Job) {
  claim succeeds == has_valid_faults(terms, job)

  check_parts(terms, job.id, job.cleared)
  check_parts(terms, job.id, job.unrepaired.map(fault => fault.part))
  for fault in job.unrepaired {
    if job.repair_of(fault.part) is not none { fail Refusal.also_repaired(job.id, fault.part) }
  }
}

pub fn check_visit(terms: Terms, history: History, visit: Visit) {
  proved require history.keeps_promises(terms)
  claim succeeds == is_valid_visit(terms, history.jobs, visit)
  claim if succeeds { visit.findings.all_distinct(finding => finding.part) }

  if visit.is_first {
    if history.jobs.first() is some(first) { fail Refusal.known_device(visit.device, first.id) }
    if visit.findings.first_where(finding => finding.cause == :workmanship) is some(finding) {
      fail Refusal.no_earlier_work(visit.id, finding.part)
    }
  } else {
    // A misspelled device would otherwise be billed as if it had no warranty.
    latest = history.jobs.last() else fail Refusal.unknown_device(visit.device)
    if visit.date < latest.date { fail Refusal.out_of_order(visit.id, latest.id) }
  }

  terms.check_symptoms(visit.symptoms)
  check_parts(terms, visit.id, visit.findings.map(finding => finding.part))
  check_parts(terms, visit.id, visit.cleared)
  for part in visit.cleared {
    if pending_on(history.pending, part).is_empty() { fail Refusal.nothing_open(visit.id, part) }
  }

  for part in visit.needed + visit.removable {
    if not history.has_repaired(part) { fail Refusal.never_repaired(visit.id, part) }
  }
}

// Fails if one of a job's lists repeats a part, or names one that the terms don't have.
fn check_parts(terms: Terms, job: Str, parts: [Text]) {
  claim succeeds == are_distinct_parts(terms, parts)

  if first_repeat(parts) is some(part) { fail Refusal.repeated_part(job, part) }
  for part in parts { _ = terms.part(part) }
}

// Finds a charge that `job` names, which has to be an earlier one that hasn't been credited.
fn standing_charge(history: History, job: Job, id: ChargeId) -> read Charge {
  claim succeeds == stands(history.jobs, id)
  claim if succeeds { history.charges.has(result) and result.id == id }
  claim if succeeds {
    every cents: Int {
      was_billed(history.jobs, id, cents) == (cents == result.paid_cents)
    }
  }

  charge = history.charges.first_where(charge => charge.id == id)
    else fail Refusal.unknown_charge(job.id, id)
  if charge.is_credited { fail Refusal.already_credited(job.id, id) }

  charge
}

fn first_repeat<T: Key + Copy + Owned>(items: [T]) -> T? {
  claim (result is none) == items.all_distinct(item => item)

  var seen = Set<T>()
  for at, item in items {
    invariant every other: T { seen.has(other) == items[..at].has(other) }
    invariant items[..at].all_distinct(other => other)

    if seen.has(item) { return item }
    seen.add(item)
  }

  none
}
