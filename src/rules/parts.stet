// What becomes of the fitted parts, and what their suppliers are asked to pay.
part of rules

// Rules 7 and 8. Each part that the visit concerns is listed once, with the fate that `fate_of`
// gives.
pub spec fn decides_parts(
  terms: Terms,
  jobs: [Job],
  visit: Visit,
  credits: [Credit],
  decisions: [PartDecision],
) -> Bool {
  decisions.all_distinct(decision => decision.part)
    and every decision in decisions { is_right_decision(terms, jobs, visit, credits, decision) }
    and every part: Text {
      fate_of(terms, jobs, visit, credits, part) is none
        or decisions.any(decision => decision.part == part)
    }
}

// Rule 7. A customer who bought a part loses it only if the last one that they bought is refunded.
pub spec fn leaves_what_was_bought(jobs: [Job], credits: [Credit], recovered: [Text]) -> Bool {
  opaque
  every part in recovered {
    every at, job in jobs {
      if has_bought(jobs, job, part) {
        any later in at..jobs.size {
          has_bought(jobs, jobs[later], part)
            and pays_back(credits, ChargeId { job: jobs[later].id, part })
        }
      }
    }
  }
}

// Rule 8. A part that's found damaged is neither sent back, restocked nor claimed.
pub spec fn recovers_nothing_damaged(
  visit: Visit,
  decisions: [PartDecision],
  claims: [SupplierClaim],
) -> Bool {
  opaque
  every finding in visit.findings {
    if finding.cause == :damage {
      decisions.all(
        decision => decision.part != finding.part or decision.fate is :scrapped | :left_in
      ) and claims.all(claimed => claimed.part != finding.part)
    }
  }
}

// Rule 5. Each claim is within its supplier's terms, for a fitted part that nothing else has
// claimed.
pub spec fn claims_once(
  terms: Terms,
  jobs: [Job],
  visit: Visit,
  credits: [Credit],
  claims: [SupplierClaim],
) -> Bool {
  claims.all_distinct(claimed => claimed.part) and every claimed in claims {
    not was_claimed(jobs, claimed.part, claimed.fitted_in)
      and is_owed(terms, jobs, visit, credits, claimed)
  }
}

// Rule 5. None of the shop's jobs, on any device, has claimed the same part.
pub spec fn repeats_no_claim(past: [Job], claims: [SupplierClaim]) -> Bool {
  every claimed in claims { not was_claimed(past, claimed.part, claimed.fitted_in) }
}

// Suppliers are asked for all that their terms allow.
pub spec fn misses_no_claim(
  terms: Terms,
  jobs: [Job],
  visit: Visit,
  credits: [Credit],
  claims: [SupplierClaim],
) -> Bool {
  every claimed: SupplierClaim {
    if is_owed(terms, jobs, visit, credits, claimed) { claims.has(claimed) }
  }
}

// ---- The terms that those use

pub spec fn is_right_decision(
  terms: Terms,
  jobs: [Job],
  visit: Visit,
  credits: [Credit],
  decision: PartDecision,
) -> Bool {
  opaque
  fate_of(terms, jobs, visit, credits, decision.part) == some(decision.fate)
    and installed(jobs, decision.part)?.fitted == some(decision.fitted)
    and decision.claim_cents == supplier_pays(terms, decision.fitted, decision.fate)
}

// What becomes of the part that's in the device, or none if the visit doesn't concern it.
pub spec fn fate_of(
  terms: Terms,
  jobs: [Job],
  visit: Visit,
  credits: [Credit],
  part: Text,
) -> Fate? {
  opaque
  if visit.findings.any(finding => replaces(finding, part)) {
    return fate_if_replaced(terms, jobs, visit, part)
  }

  inside = try installed(jobs, part)
  supplier = try terms.suppliers.get(inside.fitted.supplier)
  age = days_between(inside.fitted.date, visit.date)
  if not has_credit(credits, inside.paid_by) { return none }
  if not pays_back(credits, inside.paid_by) { return :left_in }
  if is_damaged(visit, part) or open_before(jobs, visit, part) is not none { return :left_in }
  if terms.parts.get(part)?.is_reusable != true or not visit.removable.has(part) { return :left_in }

  is_in_time = supplier.return_days is some(days) and age <= days
  if is_in_time and inside.fitted.cost_cents > supplier.restocking_fee_cents {
    :returned
  } else {
    :restocked
  }
}

// What becomes of the part that's in the device if the visit replaces it. No credit has a say.
pub spec fn fate_if_replaced(terms: Terms, jobs: [Job], visit: Visit, part: Text) -> Fate? {
  inside = try installed(jobs, part)
  supplier = try terms.suppliers.get(inside.fitted.supplier)
  is_defective = not has_open_damage(jobs, visit, part)
    and visit.findings.any(finding => replaces(finding, part) and finding.cause == :defect)
  is_in_time = days_between(inside.fitted.date, visit.date) <= supplier.warranty_days
  if is_defective and is_in_time { :claimed } else { :scrapped }
}

pub spec fn supplier_pays(terms: Terms, fitted: FittedPart, fate: Fate) -> Int {
  supplier = terms.suppliers.get(fitted.supplier) else return 0
  match fate {
    :claimed => fitted.cost_cents + supplier.labor_cents
    :returned => fitted.cost_cents - supplier.restocking_fee_cents
    :scrapped | :restocked | :left_in => 0
  }
}

// Whether the supplier's terms allow just this claim, for the part that's in the device.
pub spec fn is_owed(
  terms: Terms,
  jobs: [Job],
  visit: Visit,
  credits: [Credit],
  claimed: SupplierClaim,
) -> Bool {
  opaque
  Installed { fitted, paid_by } = installed(jobs, claimed.part) else return false
  supplier = terms.suppliers.get(fitted.supplier) else return false
  if claimed.supplier != fitted.supplier or claimed.fitted_in != fitted.job { return false }

  age = days_between(fitted.date, visit.date)
  claimed.cents > 0 and match claimed.ground {
    :defective => age <= supplier.warranty_days
      and claimed.cents == fitted.cost_cents + supplier.labor_cents
      and not has_open_damage(jobs, visit, claimed.part)
      and visit.findings.any(
        finding => replaces(finding, claimed.part) and finding.cause == :defect
      )
    :returned => supplier.return_days is some(days)
      and age <= days
      and claimed.cents == fitted.cost_cents - supplier.restocking_fee_cents
      and pays_back(credits, paid_by)
      and terms.parts.get(claimed.part)?.is_reusable == true
      and visit.removable.has(claimed.part)
      and not is_damaged(visit, claimed.part)
      and open_before(jobs, visit, claimed.part) is none
      and not visit.findings.any(finding => replaces(finding, claimed.part))
  }
}

pub spec fn has_credit(credits: [Credit], charge: ChargeId) -> Bool {
  any credit in credits { credit.charge == charge }
}

pub spec fn pays_back(credits: [Credit], charge: ChargeId) -> Bool {
  any credit in credits { credit.charge == charge and credit.cents > 0 }
}

pub spec fn replaces(finding: Finding, part: Text) -> Bool {
  finding.part == part and finding.fix?.fitted is not none
}

spec fn is_damaged(visit: Visit, part: Text) -> Bool {
  any finding in visit.findings { finding.part == part and finding.cause == :damage }
}
