// Why `History.with_job` keeps the history's claims, and what follows from them.
part of history

// One job's effect on a history. It carries on the earlier charges, and adds its own.
spec data Step {
  terms: Terms,
  before: History,
  job: Job,
  owners: List<ChargeId>,
  carried: List<Charge>,
  added: List<Charge>,
}

spec fn Step.jobs(self) -> [Job] { @before.jobs + [@job] }
spec fn Step.charges(self) -> [Charge] { @carried + @added }

spec fn Step.is_as_computed(self) -> Bool {
  position = @before.jobs.size
  sales = @job.repairs.filter(repair => repair.redoes is none)
  @job.repairs.all_distinct(repair => repair.part)
    and @carried.size == @before.charges.size
    and @added.size == sales.size
    and every at, charge in @before.charges {
      charge.after(@terms, @job, position, @owners.has(charge.id)) returns next
        and next == @carried[at]
    }
    and every at, repair in sales {
      new_charge(@terms, @job, repair, position) returns charge and charge == @added[at]
    }
}

spec fn Step.redoes_earlier_charges(self) -> Bool {
  every repair in @job.repairs {
    repair.redoes is none or @before.charges.any(charge => charge.id == charge_behind(@job, repair))
  }
}

spec fn Step.has_right_owners(self) -> Bool {
  every repair in @job.repairs {
    every charge in @before.charges {
      if charge.id.part == repair.part {
        @owners.has(charge.id)
          == (repair.redoes is not none and charge.id == payer_of(@before.jobs, @job, repair))
      }
    }
  }
}

spec fn Step.has_every_owner(self) -> Bool {
  every repair in @job.repairs {
    repair.redoes is none
      or @before.charges.any(charge => charge.id == payer_of(@before.jobs, @job, repair))
  }
}

proof fn redoes_known_charges(step: Step) {
  require has_valid_repairs(step.terms, step.before.jobs, step.job)
  claim step.redoes_earlier_charges()
}

proof fn finds_owners(step: Step) {
  require step.job.repairs.all_distinct(repair => repair.part), step.redoes_earlier_charges()
  require step.owners
    == step.job.repairs.filter_map(repair => owner_of_free_part(step.before.charges, repair))
  claim step.has_right_owners()
  claim step.has_every_owner()

  prove every repair in step.job.repairs {
    if repair.redoes is not none {
      owner_of_free_part(step.before.charges, repair)
        == some(payer_of(step.before.jobs, step.job, repair))
    }
  } by {
    finds_last_bought(step.before, repair.part)
  }
}

proof fn finds_last_bought(history: History, part: Text) {
  spec jobs = history.jobs

  claim last_bought(history.charges, part)?.sold_in
    == jobs.find_last_where(job => has_bought(jobs, job, part))
  claim if last_bought(history.charges, part) is some(charge) {
    charge.id == ChargeId { job: jobs[charge.sold_in].id, part }
  }

  prove every at, job in jobs {
    if has_bought(jobs, job, part) {
      any charge in history.charges {
        charge.sold_in == at
          and charge.id.part == part
          and not charge.is_labor_only
          and not charge.is_credited
      }
    }
  }

  if last_bought(history.charges, part) is some(charge) {
    prove charge.is_from(jobs)
    prove has_bought(jobs, jobs[charge.sold_in], part)
  }
}

proof fn keeps_sales(step: Step) {
  require step.is_as_computed()
  claim are_sales(step.charges(), step.jobs())
  claim has_every_sale(step.charges(), step.jobs())

  prove every charge in step.carried { charge.is_from(step.jobs()) }
  prove every charge in step.added { charge.is_from(step.jobs()) }
}

proof fn keeps_order(step: Step) {
  require step.is_as_computed()
  claim are_in_order(step.charges())
}

proof fn keeps_credited(step: Step) {
  require step.is_as_computed(), has_sound_records(step.terms, step.before.jobs, step.job)
  claim every charge in step.carried { charge.is_credited == was_credited(step.jobs(), charge.id) }
  claim every charge in step.added { charge.is_credited == was_credited(step.jobs(), charge.id) }
}

proof fn keeps_last_work(step: Step) {
  require step.is_as_computed()
  claim know_last_work(step.charges(), step.jobs())
}

proof fn keeps_unclaimed(step: Step) {
  require step.is_as_computed(), has_sound_records(step.terms, step.before.jobs, step.job)
  claim hold_unclaimed(step.charges(), step.jobs())

  prove every part: Text { not was_claimed(step.jobs(), part, step.job.id) }
  prove every charge in step.carried { charge.holds_unclaimed(step.jobs()) }
  prove every charge in step.added { charge.holds_unclaimed(step.jobs()) }
}

proof fn keeps_one_of_each(step: Step) {
  require step.is_as_computed(), step.has_right_owners()
  claim hold_one_of_each(step.charges())
}

proof fn keeps_only_installed(step: Step) {
  require step.is_as_computed(), step.has_right_owners()
  claim hold_only_installed(step.charges(), step.jobs())

  prove every charge in step.carried {
    charge.fitted is none or charge.holds_installed(step.jobs())
  }
}

proof fn keeps_all_installed(step: Step) {
  require step.is_as_computed(), step.has_right_owners(), step.has_every_owner()
  claim hold_all_installed(step.charges(), step.jobs())

  prove every part: Text {
    installed(step.jobs(), part) is none or any charge in step.charges() {
      charge.id.part == part and charge.holds_installed(step.jobs())
    }
  } by {
    keeps_installed(step, part)
  }
}

proof fn keeps_installed(step: Step, part: Text) {
  require step.is_as_computed(),
    step.has_right_owners(),
    step.has_every_owner(),
    installed(step.jobs(), part) is not none
  claim any charge in step.charges() {
    charge.id.part == part and charge.holds_installed(step.jobs())
  }

  if step.job.repair_of(part) is some(repair)
      and repair.fitted is not none
      and repair.redoes is none {
    prove any charge in step.added {
      charge.id.part == part and charge.holds_installed(step.jobs())
    }
  } else if step.job.repair_of(part) is some(repair) and repair.fitted is not none {
    payer = payer_of(step.before.jobs, step.job, repair)
    prove installed(step.jobs(), part)?.paid_by == some(payer)
    if step.before.charges.find_where(charge => charge.id == payer) is some(at) {
      prove step.owners.has(payer)
      prove step.carried[at].holds_installed(step.jobs())
    }
  } else {
    // The job fits no such part, so the charge that held it still does.
    prove installed(step.before.jobs, part) is not none
    if step.before.charges.find_where(
      charge => charge.id.part == part and charge.holds_installed(step.before.jobs)
    ) is some(at) {
      keeps_holder(step, at)
    }
  }
}

proof fn keeps_holder(step: Step, at: Int) {
  require step.is_as_computed(), 0 <= at < step.before.charges.size
  require step.before.charges[at].holds_installed(step.before.jobs)
  require step.job.repair_of(step.before.charges[at].id.part)?.fitted is none
  require installed(step.jobs(), step.before.charges[at].id.part) is not none
  claim step.carried[at].id == step.before.charges[at].id
  claim step.carried[at].holds_installed(step.jobs())
}

proof fn drops_no_promise(step: Step) {
  require step.is_as_computed(), are_all_kept(step.before.charges, step.terms, step.before.jobs)
  require step.redoes_earlier_charges()
  claim are_all_kept(step.charges(), step.terms, step.jobs())

  prove are_all_kept(step.carried, step.terms, step.before.jobs)
  prove every repair in step.job.repairs {
    if repair.redoes is none { is_kept(step.added, step.terms, step.job, repair) }
  }

  prove every repair in step.job.repairs {
    if repair.redoes is not none { is_kept(step.carried, step.terms, step.job, repair) }
  }
}

proof fn adds_no_promise(step: Step) {
  require step.is_as_computed(), were_promised(step.before.charges, step.terms, step.before.jobs)
  claim were_promised(step.charges(), step.terms, step.jobs())
}

pub proof fn has_cover_for_promises(terms: Terms, history: History) {
  require history.keeps_promises(terms)
  claim every part: Text, day: Date {
    if is_covered(terms, history.jobs, part, day) {
      any charge in history.charges { charge.id.part == part and charge.is_under_warranty(day) }
    }
  }
}

pub proof fn knows_warranties(terms: Terms, history: History, day: Date) {
  require history.keeps_promises(terms)
  claim every charge in history.charges {
    charge.is_under_warranty(day) == is_warranted(terms, history.jobs, charge.id, day)
  }
}

pub proof fn knows_work(terms: Terms, history: History, first: Int) {
  require history.keeps_promises(terms)
  claim every part: Text {
    was_repaired_from(history.jobs, part, first)
      == history.charges.any(charge => charge.id.part == part and charge.last_worked_in >= first)
  }
}

pub proof fn knows_cover(terms: Terms, history: History, day: Date) {
  require history.keeps_promises(terms)
  claim every part: Text {
    is_covered(terms, history.jobs, part, day)
      == history.charges.any(charge => charge.id.part == part and charge.is_under_warranty(day))
  }

  claim has_any_cover(terms, history.jobs, day)
    == history.charges.any(charge => charge.is_under_warranty(day))
}

pub proof fn finds_latest_cover(terms: Terms, history: History, part: Text, day: Date) {
  require history.keeps_promises(terms)
  claim if history.cover(part, day) is some(charge) {
    is_latest_cover(terms, history.jobs, charge.id.job, part, day)
  }

  knows_warranties(terms, history, day)
  if history.cover(part, day) is some(charge) {
    prove charge.is_from(history.jobs)

    prove every at, job in history.jobs {
      if is_warranted(terms, history.jobs, ChargeId { job: job.id, part }, day) {
        at <= charge.sold_in
      }
    } by {
      has_charge_for_warranty(terms, history, at, part, day)
    }
  }
}

proof fn has_charge_for_warranty(terms: Terms, history: History, at: Int, part: Text, day: Date) {
  require history.keeps_promises(terms), 0 <= at < history.jobs.size
  require is_warranted(terms, history.jobs, ChargeId { job: history.jobs[at].id, part }, day)
  claim any charge in history.charges {
    charge.sold_in == at and charge.id.part == part and charge.is_under_warranty(day)
  }
}

pub proof fn warranted_charges_stand(terms: Terms, history: History, day: Date) {
  require history.keeps_promises(terms)
  claim every id: ChargeId {
    if is_warranted(terms, history.jobs, id, day) { stands(history.jobs, id) }
  }
}

proof fn credits_earlier_jobs(step: Step) {
  require has_valid_credits(step.before.jobs, step.job)
  claim every credit in step.job.credits {
    step.before.jobs.any(job => job.id == credit.charge.job)
  }
}
