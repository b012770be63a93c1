// A charge is one repair that the customer was billed for. It holds that repair's warranty and its
// part, and each later job on the device may change those.
part charge_facts

import time { Date }
import ./facts {
  charge_behind, installed, last_day_promised, promises, was_claimed, was_fitted, was_needed,
  was_promised, was_repaired_from,
}
import ./jobs { ChargeId, Job, NewPart, Repair }
import ./money { Cents }
import ./terms { Terms }
import ./warranty_ends { promised_until }

pub data Charge {
  id: ChargeId,
  paid_cents: Cents,
  symptoms: List<Text>,
  sold_on: Date,
  covered_until: Date,
  is_labor_only: Bool,
  // The part that this charge paid for, or its free replacement, while it's in the device and
  // hasn't been claimed.
  fitted: FittedPart?,
  is_needed: Bool,
  is_credited: Bool = false,
  // Positions in the history, since two jobs may share a date. One is of the job that sold the
  // repair, and the other of the latest job that worked on the same part.
  sold_in: Int,
  last_worked_in: Int,
}

pub data FittedPart { job: Text, date: Date, supplier: Text, cost_cents: Cents }

// A repair's warranty ends when its price is given back.
pub fn Charge.is_under_warranty(self, today: Date) -> Bool {
  not @is_credited and today <= @covered_until
}

// Returns the charges as a later job leaves them. They're changed in place, since moving each one
// for every job would take most of a long history's time.
pub fn carry_on(take charges: List<Charge>, terms: Terms, job: Job, position: Int) -> List<Charge> {
  claim succeeds or job.repairs.any(repair => last_day_promised(terms, job, repair) is none)
  claim if succeeds {
    owners = job.repairs.filter_map(repair => owner_of_free_part(old charges, repair))
    result.size == (old charges).size and every at, before in old charges {
      before.after(terms, job, position, owners.has(before.id)) returns next and next == result[at]
    }
  }

  // The owners are found first, so the job's own credits have no say in them.
  owners = job.repairs.filter_map(repair => owner_of_free_part(charges, repair))
  var carried = charges
  for edit charge in carried {
    charge.follow(terms, job, position)
    if owners.has(charge.id) { charge.take_part_from(job) }
  }

  carried
}

// Returns the charge that gets the part that free work fits, or none if the repair redoes no other.
// That's the last one that bought such a part, so that no other credit takes the part away. If the
// customer never bought one, it's the charge that's redone.
pub fn owner_of_free_part(charges: [Charge], repair: Repair) -> ChargeId? {
  redone = ChargeId { job: try repair.redoes, part: repair.part }
  last_bought(charges, repair.part)?.id else redone
}

pub fn last_bought(charges: [Charge], part: Str) -> read Charge? {
  charges.last_where(
    charge => charge.id.part == part and not charge.is_labor_only and not charge.is_credited
  )
}

fn Charge.take_part_from(edit self, job: Job) {
  if job.repair_of(@id.part)?.fitted is some(new_part) { @fitted = fitted_in(job, new_part) }
}

// Changes the charge as a later job does. If the job fits a new part, the charge loses its own.
fn Charge.follow(edit self, terms: Terms, job: Job, position: Int) {
  claim succeeds or job.repairs.any(repair => last_day_promised(terms, job, repair) is none)

  if job.needed.has(@id.part) { @is_needed = true }
  if job.credits.any(credit => credit.charge == @id) { @is_credited = true }
  is_claimed = job.supplier_claims.any(
    claimed => claimed.part == @id.part and claimed.fitted_in == @fitted?.job
  )
  if is_claimed or job.recovered.has(@id.part) { @fitted = none }
  if job.repair_of(@id.part) is some(repair) {
    @last_worked_in = position
    if repair.redoes == @id.job {
      @covered_until = max(@covered_until, promised_until(terms, job, repair))
    }

    if repair.fitted is not none { @fitted = none }
  }
}

pub fn new_charge(terms: Terms, job: Job, repair: Repair, position: Int) -> Charge {
  claim succeeds == (last_day_promised(terms, job, repair) is not none)
  claim if succeeds {
    last_day_promised(terms, job, repair) == some(result.covered_until)
  }

  Charge {
    id: ChargeId { job: job.id, part: repair.part },
    paid_cents: repair.paid_cents,
    symptoms: repair.symptoms,
    sold_on: job.date,
    covered_until: promised_until(terms, job, repair),
    is_labor_only: repair.fitted is none,
    fitted: repair.fitted.map(new_part => fitted_in(job, new_part)),
    is_needed: repair.is_needed,
    sold_in: position,
    last_worked_in: position,
  }
}

fn fitted_in(job: Job, new_part: NewPart) -> FittedPart {
  FittedPart {
    job: job.id,
    date: job.date,
    supplier: new_part.supplier,
    cost_cents: new_part.cost_cents,
  }
}

// Returns one charge as `carry_on` leaves it. Only claims call this.
pub fn Charge.after(
  take self,
  terms: Terms,
  job: Job,
  position: Int,
  owns_free_part: Bool,
) -> Charge {
  claim succeeds or job.repairs.any(repair => last_day_promised(terms, job, repair) is none)
  claim if succeeds {
    result.id == (old self).id and (old self).covered_until <= result.covered_until
  }

  claim if succeeds {
    result.covered_until == (old self).covered_until
      or promises(terms, job, (old self).id, result.covered_until)
  }

  var charge = self
  charge.follow(terms, job, position)
  if owns_free_part { charge.take_part_from(job) }
  charge
}
