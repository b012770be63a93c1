// What a settlement shows as standing after the visit: warranties, open faults and waiting work.
part of rules

// Rule 6. Each part is reported as covered for at least as long as was promised.
pub spec fn keeps_warranties(
  terms: Terms,
  jobs: [Job],
  today: Date,
  warranties: [Warranty],
) -> Bool {
  every part: Text, day: Date {
    if today <= day and is_covered(terms, jobs, part, day) {
      any warranty in warranties { warranty.lasts_to(part, today, day) }
    }
  }
}

// No warranty is reported as longer or shorter than it is.
pub spec fn reports_warranties(
  terms: Terms,
  jobs: [Job],
  today: Date,
  warranties: [Warranty],
) -> Bool {
  every warranty in warranties { is_right_warranty(terms, jobs, today, warranty) }
}

// Rule 10. Every open fault is listed, with its own job and date, in order of part name.
pub spec fn lists_open_faults(jobs: [Job], faults: [OpenFault]) -> Bool {
  opaque
  every at in 1..faults.size { faults[at - 1].part < faults[at].part }
    and every fault in faults {
      open_fault(jobs, fault.part) is some(open)
        and fault.cause == open.cause
        and fault.job == jobs[open.since].id
        and fault.date == jobs[open.since].date
    }
    and every part: Text {
      open_fault(jobs, part) is none or faults.any(fault => fault.part == part)
    }
}

// Rule 13. All waiting work is listed, with its own job and date, in order of part name.
pub spec fn lists_waiting_work(jobs: [Job], listed: [WaitingWork]) -> Bool {
  opaque
  every at in 1..listed.size { listed[at - 1].part < listed[at].part }
    and every work in listed {
      waiting_since(jobs, work.part) is some(since)
        and work.job == jobs[since].id
        and work.date == jobs[since].date
    }
    and every part: Text {
      waiting_since(jobs, part) is none or listed.any(work => work.part == part)
    }
}

// ---- The terms that those use

// A warranty is reported to its last day and no further, and as none once it has ended. Open
// damage suspends the shop's, and leaves none of the supplier's.
pub spec fn is_right_warranty(terms: Terms, jobs: [Job], today: Date, warranty: Warranty) -> Bool {
  opaque
  is_broken = open_fault(jobs, warranty.part)?.cause == :damage
  supplier_left = supplier_warranty_left(terms, jobs, today, warranty.part)
  warranty.supplier_days_left == (if is_broken { none } else { supplier_left })
    and warranty.is_suspended == (is_broken and warranty.covered_until is not none)
    and match warranty.covered_until {
      some(last_day) => today <= last_day
        and is_covered(terms, jobs, warranty.part, last_day)
        and warranty.days_left == days_between(today, last_day)
        and every day: Date {
          if is_covered(terms, jobs, warranty.part, day) { day <= last_day }
        }
      none => warranty.days_left is none and not is_covered(terms, jobs, warranty.part, today)
    }
}

pub spec fn supplier_warranty_left(terms: Terms, jobs: [Job], today: Date, part: Text) -> Int? {
  fitted = try installed(jobs, part)?.fitted
  supplier = try terms.suppliers.get(fitted.supplier)
  left = supplier.warranty_days - days_between(fitted.date, today)
  if left >= 0 { left } else { none }
}
