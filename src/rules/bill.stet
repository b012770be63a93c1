// What the customer is billed, and who bears the job's value.
part of rules

// Rule 1. A fault in a covered part costs nothing, unless it's taken as damage.
pub spec fn bills_nothing_covered(terms: Terms, jobs: [Job], visit: Visit, bill: Bill) -> Bool {
  has_line_for_each(visit, bill) and every at, finding in visit.findings {
    if cause_taken(jobs, visit, finding) != :damage
        and is_covered(terms, jobs, finding.part, visit.date) {
      bill.lines[at].verdict == :warranty and bill.lines[at].billed_cents == 0
    }
  }
}

// Rule 3. Damage is a new fault at its full price, and by itself earns no credit.
pub spec fn bills_damage_normally(jobs: [Job], visit: Visit, bill: Bill) -> Bool {
  has_line_for_each(visit, bill)
    and every at, finding in visit.findings {
      if cause_taken(jobs, visit, finding) == :damage {
        bill.lines[at].verdict == :new_fault
          and bill.lines[at].billed_cents == normal_price(finding)
      }
    }
    and if visit.findings.all(finding => cause_taken(jobs, visit, finding) == :damage) {
      bill.credits.is_empty()
    }
}

// Warranty work is free. Other work costs its price, less what a supplier pays for it.
pub spec fn bills_each(terms: Terms, jobs: [Job], visit: Visit, bill: Bill) -> Bool {
  every line in bill.lines { is_billed_rightly(terms, jobs, visit, line) }
}

// Rule 11. The discount given is the lesser of what's offered and what's billed, and the bill adds
// up.
pub spec fn has_right_totals(visit: Visit, bill: Bill) -> Bool {
  bill.lines.sum(line => line.price_cents) == visit.findings.sum(finding => normal_price(finding))
    and bill.billed_cents == bill.lines.sum(line => line.billed_cents)
    and bill.credited_cents == bill.credits.sum(credit => credit.cents)
    and bill.discount_cents == min(visit.discount_cents, bill.billed_cents)
    and bill.due_cents == bill.billed_cents - bill.credited_cents - bill.discount_cents
}

// Rule 4. The three shares make up the job's value, and two are what the bill and the claims say.
pub spec fn adds_up(split: Split, bill: Bill, claims: [SupplierClaim]) -> Bool {
  split.customer_cents + split.supplier_cents + split.shop_cents == split.value_cents
    and split.value_cents == bill.lines.sum(line => line.price_cents) + bill.credited_cents
    and split.customer_cents == bill.credited_cents + bill.due_cents
    and split.supplier_cents == claims.sum(claimed => claimed.cents)
}

// ---- The terms that those use

pub spec fn has_line_for_each(visit: Visit, bill: Bill) -> Bool {
  bill.lines.size == visit.findings.size and every at, finding in visit.findings {
    line = bill.lines[at]
    line.part == finding.part
      and line.is_repaired == (finding.fix is not none)
      and line.price_cents == normal_price(finding)
  }
}

pub spec fn is_billed_rightly(terms: Terms, jobs: [Job], visit: Visit, line: Line) -> Bool {
  if line.verdict == :warranty { return line.billed_cents == 0 }

  line.billed_cents == max(line.price_cents - supplier_credit(terms, jobs, visit, line.part), 0)
}

// What its supplier pays for a faulty part that this visit replaces.
pub spec fn supplier_credit(terms: Terms, jobs: [Job], visit: Visit, part: Text) -> Int {
  opaque
  inside = installed(jobs, part) else return 0
  if fate_if_replaced(terms, jobs, visit, part) == :claimed {
    supplier_pays(terms, inside.fitted, :claimed)
  } else {
    0
  }
}

spec fn normal_price(finding: Finding) -> Int { finding.fix?.price_cents else 0 }
