// What a `History` claims of its charges: that they say just what the jobs do.
part of charges

// ---- Which charges there are

// Whether this is the charge for a repair of the job at position `at`.
pub spec fn Charge.is_for(self, jobs: [Job], at: Int, repair: Repair) -> Bool {
  0 <= at < jobs.size
    and @sold_in == at
    and @sold_on == jobs[at].date
    and repair.redoes is none
    and @id.job == jobs[at].id
    and @id.part == repair.part
    and @paid_cents == repair.paid_cents
    and @symptoms == repair.symptoms
    and @is_labor_only == (repair.fitted is none)
    and @is_needed == was_needed(jobs, at, repair)
}

pub spec fn are_sales(charges: [Charge], jobs: [Job]) -> Bool {
  opaque
  every charge in charges { charge.is_from(jobs) }
}

pub spec fn Charge.is_from(self, jobs: [Job]) -> Bool {
  0 <= @sold_in < jobs.size
    and any repair in jobs[@sold_in].repairs { @is_for(jobs, @sold_in, repair) }
}

pub spec fn has_every_sale(charges: [Charge], jobs: [Job]) -> Bool {
  opaque
  every at, job in jobs {
    every repair in job.repairs {
      if repair.redoes is none {
        any charge in charges { charge.is_for(jobs, at, repair) }
      }
    }
  }
}

pub spec fn are_in_order(charges: [Charge]) -> Bool {
  opaque
  every later in 0..charges.size {
    every earlier in 0..later { charges[earlier].sold_in <= charges[later].sold_in }
  }
}

pub spec fn know_last_work(charges: [Charge], jobs: [Job]) -> Bool {
  opaque
  every charge in charges { charge.knows_last_work(jobs) }
}

spec fn Charge.knows_last_work(self, jobs: [Job]) -> Bool {
  was_repaired_from(jobs, @id.part, @last_worked_in)
    and not was_repaired_from(jobs, @id.part, @last_worked_in + 1)
}

// ---- The parts that they hold

pub spec fn hold_unclaimed(charges: [Charge], jobs: [Job]) -> Bool {
  opaque
  every charge in charges { charge.holds_unclaimed(jobs) }
}

pub spec fn Charge.holds_unclaimed(self, jobs: [Job]) -> Bool {
  if @fitted is some(fitted) {
    was_fitted(jobs, @id.part, fitted) and not was_claimed(jobs, @id.part, fitted.job)
  }
}

// A device holds one of each part.
pub spec fn hold_one_of_each(charges: [Charge]) -> Bool {
  opaque
  every charge in charges {
    every other in charges {
      if charge.id.part == other.id.part
          and charge.fitted is not none
          and other.fitted is not none {
        charge.id == other.id
      }
    }
  }
}

pub spec fn Charge.holds_installed(self, jobs: [Job]) -> Bool {
  installed(jobs, @id.part) is some(inside)
    and inside.paid_by == @id
    and @fitted == some(inside.fitted)
}

pub spec fn hold_only_installed(charges: [Charge], jobs: [Job]) -> Bool {
  opaque
  every charge in charges { charge.fitted is none or charge.holds_installed(jobs) }
}

pub spec fn hold_all_installed(charges: [Charge], jobs: [Job]) -> Bool {
  opaque
  every part: Text {
    installed(jobs, part) is none
      or any charge in charges { charge.id.part == part and charge.holds_installed(jobs) }
  }
}

// ---- Their warranties

pub spec fn were_promised(charges: [Charge], terms: Terms, jobs: [Job]) -> Bool {
  opaque
  every charge in charges { was_promised(terms, jobs, charge.id, charge.covered_until) }
}

pub spec fn are_all_kept(charges: [Charge], terms: Terms, jobs: [Job]) -> Bool {
  opaque
  every job in jobs {
    every repair in job.repairs { is_kept(charges, terms, job, repair) }
  }
}

// Whether the repair's warranty lives on in a charge, and has only been lengthened.
pub spec fn is_kept(charges: [Charge], terms: Terms, job: Job, repair: Repair) -> Bool {
  any charge in charges {
    charge.id == charge_behind(job, repair)
      and last_day_promised(terms, job, repair) is some(last_day)
      and last_day <= charge.covered_until
  }
}
