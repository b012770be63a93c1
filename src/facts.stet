// What a device's past jobs say, in the words that the rules use. Each function reads the jobs
// themselves, oldest first, and never the `History` that the code works out from them.
import time { Date }
import ./charges { FittedPart }
import ./jobs { Cause, ChargeId, Credit, Job, Repair, WarrantyEnd }
import ./terms { Terms }

// The sort is stable, so the jobs of one day stay as they're listed.
pub spec fn listed_on(past: [Job], device: Str) -> [Job] {
  past.filter(job => job.device == device).sorted_by(job => job.date)
}

// The rules read an end that a return has fixed as if its repair had always had it.
pub spec fn jobs_on(past: [Job], device: Str) -> [Job] {
  listed = listed_on(past, device)
  listed.map(job => as_fixed(ends_in(listed), job))
}

pub spec fn ends_in(jobs: [Job]) -> [WarrantyEnd] { jobs.flat_map(job => job.warranty_ends) }

pub spec fn as_fixed(ends: [WarrantyEnd], job: Job) -> Job {
  opaque

  claim result == Job { ..job, repairs: result.repairs }

  Job {
    ..job,
    repairs: job.repairs.map(repair => Repair {
      ..repair,
      covered_until: last_day_written(ends, job, repair),
    }),
  }
}

// The latest date that the repair itself or any of the ends gives it.
pub spec fn last_day_written(ends: [WarrantyEnd], job: Job, repair: Repair) -> Date? {
  end = ends.last() else return repair.covered_until
  others = last_day_written(ends[..ends.size - 1], job, repair)
  if end.job != job.id or end.part != repair.part { return others }

  if others is some(day) and end.covered_until <= day { day } else { end.covered_until }
}

pub spec fn was_billed(jobs: [Job], charge: ChargeId, cents: Int) -> Bool {
  any job in jobs {
    job.id == charge.job
      and any repair in job.repairs { repair.part == charge.part and repair.paid_cents == cents }
  }
}

// What the customer paid for all of a job's repairs.
pub spec fn payment_for(job: Job) -> Int {
  max(job.repairs.sum(repair => repair.paid_cents) - job.discount_cents, 0)
}

pub spec fn given_back(credits: [Credit], job: Job) -> Int {
  credits.sum(credit => if credit.charge.job == job.id { credit.cents } else { 0 })
}

// What the customer is out of pocket for a repair, once the credits `before` have followed the
// jobs' own. A discount comes off no one repair, so it only shows when the job's payment runs out.
pub spec fn paid_for(jobs: [Job], before: [Credit], job: Job, billed: Int) -> Int {
  if job.discount_cents == 0 { return billed }

  credited = jobs.sum(other => given_back(other.credits, job)) + given_back(before, job)
  min(billed, max(payment_for(job) - credited, 0))
}

pub spec fn is_what_was_paid(jobs: [Job], before: [Credit], credit: Credit) -> Bool {
  opaque
  any job in jobs {
    job.id == credit.charge.job and any repair in job.repairs {
      repair.part == credit.charge.part
        and credit.cents == paid_for(jobs, before, job, repair.paid_cents)
    }
  }
}

pub spec fn are_what_was_paid(jobs: [Job], credits: [Credit]) -> Bool {
  opaque
  every at, credit in credits { is_what_was_paid(jobs, credits[..at], credit) }
}

pub spec fn was_credited(jobs: [Job], charge: ChargeId) -> Bool {
  any job in jobs {
    any credit in job.credits { credit.charge == charge }
  }
}

pub spec fn was_fitted(jobs: [Job], part: Text, fitted: FittedPart) -> Bool {
  any job in jobs {
    job.id == fitted.job and job.date == fitted.date and any repair in job.repairs {
      repair.part == part
        and repair.fitted is some(new_part)
        and new_part.supplier == fitted.supplier
        and new_part.cost_cents == fitted.cost_cents
    }
  }
}

pub spec fn was_claimed(jobs: [Job], part: Text, fitted_in: Text) -> Bool {
  any job in jobs {
    any claimed in job.supplier_claims { claimed.part == part and claimed.fitted_in == fitted_in }
  }
}

// Warranty work stands on the charge that it redoes.
pub spec fn charge_behind(job: Job, repair: Repair) -> ChargeId {
  ChargeId { job: repair.redoes else job.id, part: repair.part }
}

// Whether the job sold the customer such a part, and its price hasn't been given back.
pub spec fn has_bought(jobs: [Job], job: Job, part: Text) -> Bool {
  job.repairs.first_where(repair => repair.part == part) is some(repair)
    and repair.redoes is none
    and repair.fitted is not none
    and not was_credited(jobs, ChargeId { job: job.id, part })
}

// The charge that pays for the part that a repair fits. A free part takes the place of the last one
// that the customer bought, whichever warranty covered it.
pub spec fn payer_of(earlier: [Job], job: Job, repair: Repair) -> ChargeId {
  claim result.part == repair.part

  if repair.redoes is not none
      and earlier.find_last_where(other => has_bought(earlier, other, repair.part)) is some(at) {
    return ChargeId { job: earlier[at].id, part: repair.part }
  }

  charge_behind(job, repair)
}

pub spec data Installed { fitted: FittedPart, paid_by: ChargeId }

// The part that the shop last fitted, unless a later job took it out or claimed it.
pub spec fn installed(jobs: [Job], part: Text) -> Installed? {
  claim if result is some(inside) {
    was_fitted(jobs, part, inside.fitted) and inside.paid_by.part == part
  }

  job = jobs.last() else return none
  if job.repairs.first_where(repair => repair.part == part) is some(repair)
      and repair.fitted is some(new_part) {
    fitted = FittedPart {
      job: job.id,
      date: job.date,
      supplier: new_part.supplier,
      cost_cents: new_part.cost_cents,
    }

    return Installed { fitted, paid_by: payer_of(jobs[..jobs.size - 1], job, repair) }
  }

  earlier = try installed(jobs[..jobs.size - 1], part)
  is_claimed = job.supplier_claims.any(
    claimed => claimed.part == part and claimed.fitted_in == earlier.fitted.job
  )
  if is_claimed or job.recovered.has(part) { none } else { earlier }
}

pub spec fn last_day_promised(terms: Terms, job: Job, repair: Repair) -> Date? {
  if repair.covered_until is not none { return repair.covered_until }
  if repair.redoes is not none { return job.date.plus_days(terms.rework_days) }

  job.date.plus_days(try terms.parts.get(repair.part)?.warranty_days)
}

// Whether any repair of the part, whose price hasn't been given back, is warranted on that day.
pub spec fn is_covered(terms: Terms, jobs: [Job], part: Text, day: Date) -> Bool {
  any job in jobs {
    any repair in job.repairs {
      repair.part == part
        and not was_credited(jobs, charge_behind(job, repair))
        and last_day_promised(terms, job, repair) is some(last_day)
        and day <= last_day
    }
  }
}

pub spec fn has_any_cover(terms: Terms, jobs: [Job], day: Date) -> Bool {
  opaque
  any job in jobs {
    any repair in job.repairs { is_covered(terms, jobs, repair.part, day) }
  }
}

// Whether a charge's own warranty runs on that day, as sold or as free work has lengthened it.
pub spec fn is_warranted(terms: Terms, jobs: [Job], charge: ChargeId, day: Date) -> Bool {
  not was_credited(jobs, charge) and was_promised(terms, jobs, charge, day)
}

// Whether that job sold the latest repair of the part whose warranty runs on that day.
pub spec fn is_latest_cover(
  terms: Terms,
  jobs: [Job],
  sold_by: Text,
  part: Text,
  day: Date,
) -> Bool {
  opaque
  any at, job in jobs {
    job.id == sold_by
      and is_warranted(terms, jobs, ChargeId { job: job.id, part }, day)
      and every later in at + 1..jobs.size {
        not is_warranted(terms, jobs, ChargeId { job: jobs[later].id, part }, day)
      }
  }
}

pub spec fn was_promised(terms: Terms, jobs: [Job], charge: ChargeId, day: Date) -> Bool {
  any job in jobs { promises(terms, job, charge, day) }
}

pub spec fn promises(terms: Terms, job: Job, charge: ChargeId, day: Date) -> Bool {
  any repair in job.repairs {
    charge_behind(job, repair) == charge
      and last_day_promised(terms, job, repair) is some(last_day)
      and day <= last_day
  }
}

// Whether the job at position `first`, or a later one, worked on the part.
pub spec fn was_repaired_from(jobs: [Job], part: Text, first: Int) -> Bool {
  any at, job in jobs {
    at >= first and job.repairs.any(repair => repair.part == part)
  }
}

// Whether a repair of the job at position `sold_in` was known to be needed, then or since.
pub spec fn was_needed(jobs: [Job], sold_in: Int, repair: Repair) -> Bool {
  repair.is_needed or any at, job in jobs { at > sold_in and job.needed.has(repair.part) }
}

// Whether the job clears a fault of that cause in the part, or does a repair that ends it.
pub spec fn ends_open_fault(job: Job, part: Text, cause: Cause) -> Bool {
  job.cleared.has(part) or any repair in job.repairs {
    repair.part == part and (cause != :damage or repair.fitted is not none or repair.is_needed)
  }
}

// The cause of a part's open fault, and the position of the job that it dates from.
pub spec data Opened { cause: Cause, since: Int }

pub spec fn open_fault(jobs: [Job], part: Text) -> Opened? {
  claim if result is some(open) { 0 <= open.since < jobs.size }

  job = jobs.last() else return none
  earlier = open_fault(jobs[..jobs.size - 1], part)
  kept = if earlier is some(open) and not ends_open_fault(job, part, open.cause) {
    earlier
  } else {
    none
  }

  found = job.unrepaired.first_where(fault => fault.part == part) else return kept
  if kept is some(known) and (known.cause == :damage or found.cause != :damage) { return kept }

  Opened { cause: found.cause, since: jobs.size - 1 }
}

// Whether the job clears a part that has no open fault, takes it out, or does any repair of it but
// labor that's marked as needed.
pub spec fn ends_waiting_work(earlier: [Job], job: Job, part: Text) -> Bool {
  if job.cleared.has(part) and open_fault(earlier, part) is none { return true }

  job.recovered.has(part) or any repair in job.repairs {
    repair.part == part and not (repair.is_needed and repair.fitted is none)
  }
}

// The position of the job that the part's waiting work dates from, or none if it has none.
pub spec fn waiting_since(jobs: [Job], part: Text) -> Int? {
  claim if result is some(at) { 0 <= at < jobs.size }

  job = jobs.last() else return none
  earlier = jobs[..jobs.size - 1]
  if waiting_since(earlier, part) is some(at) and not ends_waiting_work(earlier, job, part) {
    return at
  }

  if job.postponed.has(part) { earlier.size } else { none }
}
