// Why the decisions about parts are those that the rules give, and lead to the right claims.
part of parts

// This is `is_right_decision` for a part that the visit replaces, whatever the bill credits.
spec fn is_right_if_replaced(
  terms: Terms,
  jobs: [Job],
  visit: Visit,
  decision: PartDecision,
) -> Bool {
  opaque
  fate_if_replaced(terms, jobs, visit, decision.part) == some(decision.fate)
    and installed(jobs, decision.part)?.fitted == some(decision.fitted)
    and decision.claim_cents == supplier_pays(terms, decision.fitted, decision.fate)
}

// Whether these are the decisions for the visit's first `count` findings.
spec fn are_for_faulty(
  terms: Terms,
  jobs: [Job],
  visit: Visit,
  count: Int,
  decisions: [PartDecision],
) -> Bool {
  decisions.size <= count
    and decisions.all_distinct(decision => decision.part)
    and every decision in decisions {
      is_right_if_replaced(terms, jobs, visit, decision)
        and any at, finding in visit.findings { at < count and replaces(finding, decision.part) }
    }
    and every at, finding in visit.findings {
      if at < count
          and finding.fix?.fitted is not none
          and installed(jobs, finding.part) is not none {
        decisions.any(decision => decision.part == finding.part)
      }
    }
}

// Whether a part that the charge paid for is in the device, and the visit doesn't replace it.
spec fn keeps_its_part(visit: Visit, charge: Charge) -> Bool {
  charge.fitted is not none and not visit.findings.any(finding => replaces(finding, charge.id.part))
}

proof fn decides_faulty(terms: Terms, history: History, visit: Visit, finding: Finding) {
  require visit.findings.has(finding), visit.findings.all_distinct(other => other.part)
  claim if decide_faulty(terms, history, visit, finding) returns some(decision) {
    is_right_if_replaced(terms, history.jobs, visit, decision)
  }
}

// Whether each mistake is another of the history's charges, and its credit names that charge.
spec fn credit_own_charges(history: History, mistakes: [Mistake]) -> Bool {
  mistakes.all_distinct(mistake => mistake.charge.id) and every mistake in mistakes {
    history.charges.has(mistake.charge) and mistake.credit.charge == mistake.charge.id
  }
}

proof fn decides_unneeded(
  terms: Terms,
  history: History,
  visit: Visit,
  mistakes: [Mistake],
  mistake: Mistake,
) {
  require credit_own_charges(history, mistakes), mistakes.has(mistake)
  claim if decide_unneeded(terms, history, visit, mistake) returns some(decision) {
    is_right_decision(terms, history.jobs, visit, credits_of(mistakes), decision)
  }

  prove has_credit(credits_of(mistakes), mistake.charge.id)
  prove pays_back(credits_of(mistakes), mistake.charge.id) == (mistake.credit.cents > 0)
}

proof fn leaves_no_part_out(
  terms: Terms,
  history: History,
  visit: Visit,
  mistakes: [Mistake],
  decisions: [PartDecision],
) {
  spec credits = credits_of(mistakes)

  require credit_own_charges(history, mistakes)
  require every mistake in mistakes {
    not keeps_its_part(visit, mistake.charge)
      or decisions.any(decision => decision.part == mistake.charge.id.part)
  }

  require every finding in visit.findings {
    if finding.fix?.fitted is not none and installed(history.jobs, finding.part) is not none {
      decisions.any(decision => decision.part == finding.part)
    }
  }

  claim every part: Text {
    fate_of(terms, history.jobs, visit, credits, part) is none
      or decisions.any(decision => decision.part == part)
  }
}

proof fn claims_what_is_owed(
  terms: Terms,
  history: History,
  visit: Visit,
  credits: [Credit],
  decision: PartDecision,
) {
  require is_right_decision(terms, history.jobs, visit, credits, decision)
  claim if decision.supplier_claim() is some(claimed) {
    is_owed(terms, history.jobs, visit, credits, claimed)
      and not was_claimed(history.jobs, claimed.part, claimed.fitted_in)
  }

  claim every claimed: SupplierClaim {
    if claimed.part == decision.part and is_owed(terms, history.jobs, visit, credits, claimed) {
      decision.supplier_claim() == some(claimed)
    }
  }
}

proof fn claims_each_part_once(decisions: [PartDecision]) {
  require decisions.all_distinct(decision => decision.part)
  claim decisions
    .filter_map(decision => decision.supplier_claim())
    .all_distinct(claimed => claimed.part)
}

pub proof fn claims_follow_decisions(
  terms: Terms,
  history: History,
  visit: Visit,
  credits: [Credit],
  decisions: [PartDecision],
  claims: [SupplierClaim],
) {
  require decides_parts(terms, history.jobs, visit, credits, decisions)
  require claims == decisions.filter_map(decision => decision.supplier_claim())
  claim claims_once(terms, history.jobs, visit, credits, claims)
  claim misses_no_claim(terms, history.jobs, visit, credits, claims)

  claims_each_part_once(decisions)
  prove every decision in decisions {
    if decision.supplier_claim() is some(claimed) {
      is_owed(terms, history.jobs, visit, credits, claimed)
        and not was_claimed(history.jobs, claimed.part, claimed.fitted_in)
    }
  } by {
    claims_what_is_owed(terms, history, visit, credits, decision)
  }

  prove every claimed: SupplierClaim {
    if is_owed(terms, history.jobs, visit, credits, claimed) { claims.has(claimed) }
  } by {
    prove fate_of(terms, history.jobs, visit, credits, claimed.part) is not none
    if decisions.first_where(decision => decision.part == claimed.part) is some(decision) {
      claims_what_is_owed(terms, history, visit, credits, decision)
    }
  }
}

pub proof fn can_decide_faulty(terms: Terms, history: History, visit: Visit, finding: Finding) {
  require use_known_names(terms, history.jobs)
  claim if has_modest_amounts(terms, history.jobs, visit) {
    decide_faulty(terms, history, visit, finding) succeeds
  }
}

proof fn can_decide_unneeded(terms: Terms, history: History, visit: Visit, mistake: Mistake) {
  require use_known_names(terms, history.jobs), history.charges.has(mistake.charge)
  claim decide_unneeded(terms, history, visit, mistake) succeeds
}

// Until its charge is credited, the part in the device belongs to the last one that was bought.
proof fn follows_last_bought(jobs: [Job], part: Text) {
  claim if installed(jobs, part) is some(inside) and not was_credited(jobs, inside.paid_by) {
    every at, job in jobs {
      if has_bought(jobs, job, part) {
        any later in at..jobs.size {
          has_bought(jobs, jobs[later], part) and jobs[later].id == inside.paid_by.job
        }
      }
    }
  }

  if jobs.size > 0 {
    earlier = jobs[..jobs.size - 1]
    follows_last_bought(earlier, part)
  }
}

proof fn pays_back_recovered(
  terms: Terms,
  jobs: [Job],
  visit: Visit,
  credits: [Credit],
  part: Text,
) {
  claim if fate_of(terms, jobs, visit, credits, part) is some(:returned | :restocked) {
    installed(jobs, part) is some(inside) and pays_back(credits, inside.paid_by)
  }
}

pub proof fn recovers_only_refunded(
  terms: Terms,
  jobs: [Job],
  visit: Visit,
  credits: [Credit],
  decisions: [PartDecision],
  record: Job,
) {
  require decides_parts(terms, jobs, visit, credits, decisions)
  require rules.records_recovered(record, decisions)
  require every credit in credits { not was_credited(jobs, credit.charge) }
  claim rules.leaves_what_was_bought(jobs, credits, record.recovered)

  prove every part in record.recovered {
    installed(jobs, part) is some(inside) and pays_back(credits, inside.paid_by)
  } by {
    pays_back_recovered(terms, jobs, visit, credits, part)
  }

  prove every part in record.recovered { rules.leaves_what_was_bought(jobs, credits, [part]) } by {
    follows_last_bought(jobs, part)
  }
}

pub proof fn leaves_damaged_parts(
  terms: Terms,
  jobs: [Job],
  visit: Visit,
  credits: [Credit],
  decisions: [PartDecision],
  claims: [SupplierClaim],
) {
  require visit.findings.all_distinct(finding => finding.part)
  require decides_parts(terms, jobs, visit, credits, decisions),
    claims_once(terms, jobs, visit, credits, claims)
  claim rules.recovers_nothing_damaged(visit, decisions, claims)
}
