// Works out from past jobs what stands on one device: its charges, warranties and fitted parts.
part proofs/history

import time { Date }
import ./checks { check_job, check_shop_jobs }
import ./facts {
  charge_behind, has_any_cover, has_bought, installed, is_covered, is_latest_cover, is_warranted,
  jobs_on, last_day_promised, listed_on, payer_of, promises, was_billed, was_claimed, was_credited,
  was_fitted, was_needed, was_promised, was_repaired_from,
}
import ./faults { Report, are_open_after, reports_after }
import ./jobs { ChargeId, Job, NewPart, Repair }
import ./money { Cents }
import ./terms { Terms }
import ./validity {
  can_follow, fit_together, has_none_misfiled, has_sound_records, has_valid_credits,
  has_valid_repairs, stands,
}
import ./waiting { Waits, are_waiting_after, waits_after }
import ./warranty_ends { promised_until, with_fixed_ends }

pub type History {
  // The device's jobs, oldest first, with each fixed end written into its repair.
  pub readonly jobs: List<Job> = [],
  pub readonly charges: List<Charge> = [],
  // The open fault of each part that has one.
  pub readonly reports: Map<Text, Report> = Map(),
  pub readonly waits: Waits = Map(),
}
  claim have_no_repeats(@jobs)
  claim @charges.all_distinct(charge => charge.id)
  // The charges are just the repairs that redo no other.
  claim are_sales(@charges, @jobs)
  claim has_every_sale(@charges, @jobs)
  claim @charges.size <= @jobs.sum(job => job.repairs.size)
  claim are_in_order(@charges)
  claim know_last_work(@charges, @jobs)
  claim every charge in @charges { was_billed(@jobs, charge.id, charge.paid_cents) }
  claim every charge in @charges { charge.is_credited == was_credited(@jobs, charge.id) }
  claim hold_unclaimed(@charges, @jobs)
  claim hold_one_of_each(@charges)
  claim hold_only_installed(@charges, @jobs)
  claim hold_all_installed(@charges, @jobs)
  claim are_open_after(@reports, @jobs)
  claim are_waiting_after(@waits, @jobs)
  // No job names one that's still to come, so a new job's work starts uncredited and unclaimed.
  claim every job in @jobs {
    every credit in job.credits { @jobs.any(earlier => earlier.id == credit.charge.job) }
  }
  claim every job in @jobs {
    every claimed in job.supplier_claims { @jobs.any(earlier => earlier.id == claimed.fitted_in) }
  }

pub data Charge {
  id: ChargeId,
  paid_cents: Cents,
  symptoms: List<Text>,
  sold_on: Date,
  covered_until: Date,
  is_labor_only: Bool,
  // The part that this charge paid for, or its free replacement, while it's in the device and
  // hasn't been claimed.
  fitted: FittedPart?,
  is_needed: Bool,
  is_credited: Bool = false,
  // Positions in the history, since two jobs may share a date. One is of the job that sold the
  // repair, and the other of the latest job that worked on the same part.
  sold_in: Int,
  last_worked_in: Int,
}

pub data FittedPart { job: Text, date: Date, supplier: Text, cost_cents: Cents }

// A repair's warranty ends when its price is given back.
pub fn Charge.is_under_warranty(self, today: Date) -> Bool {
  not @is_credited and today <= @covered_until
}

// Whether this is the charge for a repair of the job at position `at`.
pub spec fn Charge.is_for(self, jobs: [Job], at: Int, repair: Repair) -> Bool {
  0 <= at < jobs.size
    and @sold_in == at
    and @sold_on == jobs[at].date
    and repair.redoes is none
    and @id.job == jobs[at].id
    and @id.part == repair.part
    and @paid_cents == repair.paid_cents
    and @symptoms == repair.symptoms
    and @is_labor_only == (repair.fitted is none)
    and @is_needed == was_needed(jobs, at, repair)
}

spec fn are_sales(charges: [Charge], jobs: [Job]) -> Bool {
  opaque
  every charge in charges { charge.is_from(jobs) }
}

pub spec fn Charge.is_from(self, jobs: [Job]) -> Bool {
  0 <= @sold_in < jobs.size
    and any repair in jobs[@sold_in].repairs { @is_for(jobs, @sold_in, repair) }
}

spec fn has_every_sale(charges: [Charge], jobs: [Job]) -> Bool {
  opaque
  every at, job in jobs {
    every repair in job.repairs {
      if repair.redoes is none {
        any charge in charges { charge.is_for(jobs, at, repair) }
      }
    }
  }
}

spec fn have_no_repeats(jobs: [Job]) -> Bool {
  opaque
  jobs.all_distinct(job => job.id)
    and every job in jobs { job.repairs.all_distinct(repair => repair.part) }
}

spec fn are_in_order(charges: [Charge]) -> Bool {
  opaque
  every later in 0..charges.size {
    every earlier in 0..later { charges[earlier].sold_in <= charges[later].sold_in }
  }
}

spec fn know_last_work(charges: [Charge], jobs: [Job]) -> Bool {
  opaque
  every charge in charges { charge.knows_last_work(jobs) }
}

spec fn Charge.knows_last_work(self, jobs: [Job]) -> Bool {
  was_repaired_from(jobs, @id.part, @last_worked_in)
    and not was_repaired_from(jobs, @id.part, @last_worked_in + 1)
}

spec fn hold_unclaimed(charges: [Charge], jobs: [Job]) -> Bool {
  opaque
  every charge in charges { charge.holds_unclaimed(jobs) }
}

spec fn Charge.holds_unclaimed(self, jobs: [Job]) -> Bool {
  if @fitted is some(fitted) {
    was_fitted(jobs, @id.part, fitted) and not was_claimed(jobs, @id.part, fitted.job)
  }
}

// A device holds one of each part.
spec fn hold_one_of_each(charges: [Charge]) -> Bool {
  opaque
  every charge in charges {
    every other in charges {
      if charge.id.part == other.id.part
          and charge.fitted is not none
          and other.fitted is not none {
        charge.id == other.id
      }
    }
  }
}

spec fn Charge.holds_installed(self, jobs: [Job]) -> Bool {
  installed(jobs, @id.part) is some(inside)
    and inside.paid_by == @id
    and @fitted == some(inside.fitted)
}

spec fn hold_only_installed(charges: [Charge], jobs: [Job]) -> Bool {
  opaque
  every charge in charges { charge.fitted is none or charge.holds_installed(jobs) }
}

spec fn hold_all_installed(charges: [Charge], jobs: [Job]) -> Bool {
  opaque
  every part: Text {
    installed(jobs, part) is none
      or any charge in charges { charge.id.part == part and charge.holds_installed(jobs) }
  }
}

// Each charge has all the warranty that was promised, and no more.
pub spec fn History.keeps_promises(self, terms: Terms) -> Bool {
  are_all_kept(@charges, terms, @jobs) and were_promised(@charges, terms, @jobs)
}

spec fn were_promised(charges: [Charge], terms: Terms, jobs: [Job]) -> Bool {
  opaque
  every charge in charges { was_promised(terms, jobs, charge.id, charge.covered_until) }
}

spec fn are_all_kept(charges: [Charge], terms: Terms, jobs: [Job]) -> Bool {
  opaque
  every job in jobs {
    every repair in job.repairs { is_kept(charges, terms, job, repair) }
  }
}

// Whether the repair's warranty lives on in a charge, and has only been lengthened.
spec fn is_kept(charges: [Charge], terms: Terms, job: Job, repair: Repair) -> Bool {
  any charge in charges {
    charge.id == charge_behind(job, repair)
      and last_day_promised(terms, job, repair) is some(last_day)
      and last_day <= charge.covered_until
  }
}

pub proof fn has_cover_for_promises(terms: Terms, history: History) {
  require history.keeps_promises(terms)
  claim every part: Text, day: Date {
    if is_covered(terms, history.jobs, part, day) {
      any charge in history.charges { charge.id.part == part and charge.is_under_warranty(day) }
    }
  }
}

// The jobs may be in any order, but those of one day are taken as they're listed.
pub fn History.of(terms: Terms, shop_jobs: [Job], device: Str) -> History {
  claim succeeds
    == (shop_jobs.all_distinct(job => job.id)
      and has_none_misfiled(shop_jobs, device)
      and fit_together(terms, jobs_on(shop_jobs, device)))
  claim if succeeds { result.jobs == jobs_on(shop_jobs, device) }
  claim if succeeds { result.keeps_promises(terms) }

  check_shop_jobs(shop_jobs, device)

  var history = History {}
  listed = shop_jobs.filter(job => job.device == device).sorted_by(job => job.date)
  proof stable_sorts_agree(
    listed,
    listed_on(shop_jobs, device),
    shop_jobs.filter(job => job.device == device),
    (a, b) => a.date < b.date,
  )
  jobs = with_fixed_ends(listed)
  for at, job in jobs {
    invariant history.jobs == jobs[..at] and history.keeps_promises(terms)
    invariant fit_together(terms, jobs[..at])

    history = history.with_job(terms, job)
  }

  history
}

// Returns the latest charge whose warranty covers `part` today.
pub fn History.cover(self, part: Str, today: Date) -> read Charge? {
  @charges.last_where(charge => charge.id.part == part and charge.is_under_warranty(today))
}

pub fn History.has_repaired(self, part: Str) -> Bool {
  @charges.any(charge => charge.id.part == part)
}

// Returns the part that the shop fitted, if that's the one in the device.
pub fn History.fitted(self, part: Str) -> FittedPart? {
  claim result == installed(@jobs, part)?.fitted

  @charges.last_where(charge => charge.id.part == part and charge.fitted is not none)?.fitted
}

// Returns the charge that a free part belongs to, or none if the repair redoes no other. That's the
// last one that bought such a part, so that no other credit takes the part away.
fn History.owner_of(self, repair: Repair) -> ChargeId? {
  redone = ChargeId { job: try repair.redoes, part: repair.part }
  @last_bought(repair.part)?.id else redone
}

fn History.last_bought(self, part: Str) -> read Charge? {
  @charges.last_where(
    charge => charge.id.part == part and not charge.is_labor_only and not charge.is_credited
  )
}

// Returns the history with one more job, or fails if the job doesn't fit it.
pub fn History.with_job(take self, terms: Terms, job: Job) -> History {
  proved require @keeps_promises(terms)
  claim succeeds == can_follow(terms, (old self).jobs, job)
  claim if succeeds { result.jobs == (old self).jobs + [job] }
  claim if succeeds { result.keeps_promises(terms) }

  check_job(terms, self, job)
  position = @jobs.size
  added = job.repairs
    .filter(repair => repair.redoes is none)
    .map(repair => new_charge(terms, job, repair, position))
  owners = job.repairs.filter_map(repair => @owner_of(repair))
  History { jobs, charges, reports, waits } = take self
  carried = carry_on(charges, terms, job, position, owners)
  proof {
    step = Step { terms, before: old self, job, owners, carried, added }
    redoes_known_charges(step)
    credits_earlier_jobs(step)
    finds_owners(step)
    keeps_sales(step)
    keeps_order(step)
    keeps_credited(step)
    keeps_last_work(step)
    keeps_unclaimed(step)
    keeps_one_of_each(step)
    keeps_only_installed(step)
    keeps_all_installed(step)
    drops_no_promise(step)
    adds_no_promise(step)
  }

  owed = waits_after(waits, reports, jobs, job)
  open = reports_after(reports, jobs, job)
  History { jobs: jobs + [job], charges: carried + added, reports: open, waits: owed }
}

fn new_charge(terms: Terms, job: Job, repair: Repair, position: Int) -> Charge {
  claim succeeds == (last_day_promised(terms, job, repair) is not none)
  claim if succeeds {
    last_day_promised(terms, job, repair) == some(result.covered_until)
  }

  Charge {
    id: ChargeId { job: job.id, part: repair.part },
    paid_cents: repair.paid_cents,
    symptoms: repair.symptoms,
    sold_on: job.date,
    covered_until: promised_until(terms, job, repair),
    is_labor_only: repair.fitted is none,
    fitted: repair.fitted.map(new_part => fitted_in(job, new_part)),
    is_needed: repair.is_needed,
    sold_in: position,
    last_worked_in: position,
  }
}

// Returns the charges as a later job leaves them. They're changed in place, since moving each one
// for every job would take most of a long history's time.
fn carry_on(
  take charges: List<Charge>,
  terms: Terms,
  job: Job,
  position: Int,
  owners: [ChargeId],
) -> List<Charge> {
  claim succeeds or job.repairs.any(repair => last_day_promised(terms, job, repair) is none)
  claim if succeeds {
    result.size == (old charges).size and every at, before in old charges {
      before.after(terms, job, position, owners.has(before.id)) returns next and next == result[at]
    }
  }

  var carried = charges
  for edit charge in carried {
    owns_free_part = owners.has(charge.id)
    charge.follow(terms, job, position, owns_free_part)
  }

  carried
}

// Changes the charge as a later job does.
fn Charge.follow(edit self, terms: Terms, job: Job, position: Int, owns_free_part: Bool) {
  claim succeeds or job.repairs.any(repair => last_day_promised(terms, job, repair) is none)

  if job.needed.has(@id.part) { @is_needed = true }
  if job.credits.any(credit => credit.charge == @id) { @is_credited = true }
  is_claimed = job.supplier_claims.any(
    claimed => claimed.part == @id.part and claimed.fitted_in == @fitted?.job
  )
  if is_claimed or job.recovered.has(@id.part) { @fitted = none }
  if job.repair_of(@id.part) is some(repair) {
    @last_worked_in = position
    if repair.redoes == @id.job {
      @covered_until = max(@covered_until, promised_until(terms, job, repair))
    }

    if repair.fitted is some(new_part) {
      @fitted = if owns_free_part { fitted_in(job, new_part) } else { none }
    }
  }
}

fn fitted_in(job: Job, new_part: NewPart) -> FittedPart {
  FittedPart {
    job: job.id,
    date: job.date,
    supplier: new_part.supplier,
    cost_cents: new_part.cost_cents,
  }
}
