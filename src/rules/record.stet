// What the new job says, which later returns are judged by.
part of rules

// The new job says what was billed and credited, so later returns are judged by the truth.
pub spec fn records_bill(record: Job, visit: Visit, bill: Bill) -> Bool {
  record.id == visit.id
    and record.device == visit.device
    and record.date == visit.date
    and record.cleared == visit.cleared
    and record.needed == visit.needed
    and record.credits == bill.credits
    and record.discount_cents == bill.discount_cents
    and record.postponed
      == bill.lines
        .filter(line => line.verdict == :warranty and not line.is_repaired)
        .map(line => line.part)
    and record.repairs.map(repair => (repair.part, repair.paid_cents))
      == bill.lines.filter(line => line.is_repaired).map(line => (line.part, line.billed_cents))
}

// Rule 6. Each new repair is written down as `records_repair` says, with its whole warranty.
pub spec fn records_repairs(terms: Terms, jobs: [Job], visit: Visit, repairs: [Repair]) -> Bool {
  every repair in repairs {
    any finding in visit.findings { records_repair(terms, jobs, visit, finding, repair) }
  }
}

// The new job lists each finding that has no fix and isn't warranty work, and no other.
pub spec fn records_unrepaired(terms: Terms, jobs: [Job], visit: Visit, faults: [Fault]) -> Bool {
  opaque
  faults
    == visit.findings
      .filter(
        finding => finding.fix is none and diagnosis_of(terms, jobs, visit, finding).0 != :warranty
      )
      .map(finding => Fault { part: finding.part, cause: cause_taken(jobs, visit, finding) })
}

// The new job lists just the parts that were taken out.
pub spec fn records_recovered(record: Job, decisions: [PartDecision]) -> Bool {
  record.recovered == decisions
    .filter(decision => decision.fate is :returned | :restocked)
    .map(decision => decision.part)
}

// Rule 6. Each past repair with no end yet gets the one that today's terms give, and no other does.
pub spec fn fixes_open_ends(terms: Terms, jobs: [Job], ends: [WarrantyEnd]) -> Bool {
  opaque
  every job in jobs {
    every repair in job.repairs {
      if repair.covered_until is none {
        any end in ends { fixes(terms, end, job, repair) }
      }
    }
  }
    and every end in ends {
      any job in jobs {
        any repair in job.repairs {
          repair.covered_until is none and fixes(terms, end, job, repair)
        }
      }
    }
}

// ---- The terms that those use

// Later returns are judged by every field of a new repair.
pub spec fn records_repair(
  terms: Terms,
  jobs: [Job],
  visit: Visit,
  finding: Finding,
  repair: Repair,
) -> Bool {
  opaque
  (verdict, reason) = diagnosis_of(terms, jobs, visit, finding)
  is_free = verdict == :warranty
  repair.part == finding.part
    and (repair.paid_cents == 0 or not is_free)
    and repair.fitted == finding.fix?.fitted
    and repair.is_needed == (cause_taken(jobs, visit, finding) == :damage)
    and repair.symptoms
      == visit.symptoms.filter(symptom => not is_free and explains(terms, finding.part, symptom))
    and has_full_warranty(terms, visit.date, repair, is_free)
    and match repair.redoes {
      some(sold_by) =>
        reason == :covered and is_latest_cover(terms, jobs, sold_by, finding.part, visit.date)
      none => reason != :covered
    }
}

// Whether the repair has just the warranty that the terms give.
spec fn has_full_warranty(terms: Terms, today: Date, repair: Repair, is_free: Bool) -> Bool {
  last_day = repair.covered_until else return false
  if is_free { return days_between(today, last_day) == terms.rework_days }

  terms.parts.get(repair.part) is some(part) and days_between(today, last_day) == part.warranty_days
}

pub spec fn fixes(terms: Terms, end: WarrantyEnd, job: Job, repair: Repair) -> Bool {
  end.job == job.id
    and end.part == repair.part
    and last_day_promised(terms, job, repair) == some(end.covered_until)
}
