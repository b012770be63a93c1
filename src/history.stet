// Replays one device's past jobs, to work out what stands on it today.
part proofs/history

import time { Date }
import ./charges {
  Charge, FittedPart, are_all_kept, are_in_order, are_sales, carry_on, has_every_sale,
  hold_all_installed, hold_one_of_each, hold_only_installed, hold_unclaimed, is_kept,
  know_last_work, last_bought, new_charge, owner_of_free_part, were_promised,
}
import ./checks { check_job, check_shop_jobs }
import ./facts {
  charge_behind, has_any_cover, has_bought, installed, is_covered, is_latest_cover, is_warranted,
  jobs_on, listed_on, payer_of, was_billed, was_claimed, was_credited, was_repaired_from,
}
import ./jobs { ChargeId, Job }
import ./pending { PendingParts, are_pending_after, pending_after }
import ./terms { Terms }
import ./validity {
  can_follow, fit_together, has_none_misfiled, has_sound_records, has_valid_credits,
  has_valid_repairs, stands,
}
import ./warranty_ends { with_fixed_ends }

pub type History {
  // The device's jobs, oldest first, with each fixed end written into its repair.
  pub readonly jobs: List<Job> = [],
  pub readonly charges: List<Charge> = [],
  // The open faults and the waiting work.
  pub readonly pending: PendingParts = Map(),
}
  claim have_no_repeats(@jobs)
  claim @charges.all_distinct(charge => charge.id)
  // The charges are just the repairs that redo no other.
  claim are_sales(@charges, @jobs)
  claim has_every_sale(@charges, @jobs)
  claim @charges.size <= @jobs.sum(job => job.repairs.size)
  claim are_in_order(@charges)
  claim know_last_work(@charges, @jobs)
  claim every charge in @charges { was_billed(@jobs, charge.id, charge.paid_cents) }
  claim every charge in @charges { charge.is_credited == was_credited(@jobs, charge.id) }
  claim hold_unclaimed(@charges, @jobs)
  claim hold_one_of_each(@charges)
  claim hold_only_installed(@charges, @jobs)
  claim hold_all_installed(@charges, @jobs)
  claim are_pending_after(@pending, @jobs)
  // No job names one that's still to come, so a new job's work starts uncredited and unclaimed.
  claim every job in @jobs {
    every credit in job.credits { @jobs.any(earlier => earlier.id == credit.charge.job) }
  }
  claim every job in @jobs {
    every claimed in job.supplier_claims { @jobs.any(earlier => earlier.id == claimed.fitted_in) }
  }

// The jobs may be in any order, but those of one day are taken as they're listed.
pub fn History.of(terms: Terms, shop_jobs: [Job], device: Str) -> History {
  claim succeeds
    == (shop_jobs.all_distinct(job => job.id)
      and has_none_misfiled(shop_jobs, device)
      and fit_together(terms, jobs_on(shop_jobs, device)))
  claim if succeeds { result.jobs == jobs_on(shop_jobs, device) }
  claim if succeeds { result.keeps_promises(terms) }

  check_shop_jobs(shop_jobs, device)

  var history = History {}
  listed = shop_jobs.filter(job => job.device == device).sorted_by(job => job.date)
  proof stable_sorts_agree(
    listed,
    listed_on(shop_jobs, device),
    shop_jobs.filter(job => job.device == device),
    (a, b) => a.date < b.date,
  )
  jobs = with_fixed_ends(listed)
  for at, job in jobs {
    invariant history.jobs == jobs[..at] and history.keeps_promises(terms)
    invariant fit_together(terms, jobs[..at])

    history = history.with_job(terms, job)
  }

  history
}

// Returns the history with one more job, or fails if the job doesn't fit it.
pub fn History.with_job(take self, terms: Terms, job: Job) -> History {
  proved require @keeps_promises(terms)
  claim succeeds == can_follow(terms, (old self).jobs, job)
  claim if succeeds { result.jobs == (old self).jobs + [job] }
  claim if succeeds { result.keeps_promises(terms) }

  check_job(terms, self, job)
  position = @jobs.size
  added = job.repairs
    .filter(repair => repair.redoes is none)
    .map(repair => new_charge(terms, job, repair, position))
  spec owners = job.repairs.filter_map(repair => owner_of_free_part(@charges, repair))
  History { jobs, charges, pending } = take self
  carried = carry_on(charges, terms, job, position)
  proof {
    step = Step { terms, before: old self, job, owners, carried, added }
    redoes_known_charges(step)
    credits_earlier_jobs(step)
    finds_owners(step)
    keeps_sales(step)
    keeps_order(step)
    keeps_credited(step)
    keeps_last_work(step)
    keeps_unclaimed(step)
    keeps_one_of_each(step)
    keeps_only_installed(step)
    keeps_all_installed(step)
    drops_no_promise(step)
    adds_no_promise(step)
  }

  still_pending = pending_after(pending, jobs, job)
  History { jobs: jobs + [job], charges: carried + added, pending: still_pending }
}

// Returns the latest charge whose warranty covers `part` today.
pub fn History.cover(self, part: Str, today: Date) -> read Charge? {
  @charges.last_where(charge => charge.id.part == part and charge.is_under_warranty(today))
}

pub fn History.has_repaired(self, part: Str) -> Bool {
  @charges.any(charge => charge.id.part == part)
}

// Returns the part that the shop fitted, if that's the one in the device.
pub fn History.fitted(self, part: Str) -> FittedPart? {
  claim result == installed(@jobs, part)?.fitted

  @charges.last_where(charge => charge.id.part == part and charge.fitted is not none)?.fitted
}

// Each charge has all the warranty that was promised, and no more.
pub spec fn History.keeps_promises(self, terms: Terms) -> Bool {
  are_all_kept(@charges, terms, @jobs) and were_promised(@charges, terms, @jobs)
}

spec fn have_no_repeats(jobs: [Job]) -> Bool {
  opaque
  jobs.all_distinct(job => job.id)
    and every job in jobs { job.repairs.all_distinct(repair => repair.part) }
}
