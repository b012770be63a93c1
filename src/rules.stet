// The rules of NOTES.md, which `reopen` claims. They read only what goes in and what comes out, and
// call none of the code that they judge.
import ./bill { Bill }
import ./jobs { ChargeId, Credit, Job }
import ./repairs { Settlement }
import ./visit { Finding, Visit }

spec fn normal_price(finding: Finding) -> Int { finding.fix?.price_cents else 0 }

pub spec fn jobs_on(past: [Job], device: Str) -> [Job] { past.filter(job => job.device == device) }

pub spec fn was_credited(jobs: [Job], charge: ChargeId) -> Bool {
  any job in jobs {
    any credit in job.credits { credit.charge == charge }
  }
}

pub spec fn was_paid(jobs: [Job], charge: ChargeId, cents: Int) -> Bool {
  any job in jobs {
    job.id == charge.job
      and any repair in job.repairs { repair.part == charge.part and repair.paid_cents == cents }
  }
}

// Each credit gives back just what was paid for a repair that nothing else has credited.
pub spec fn credits_once(jobs: [Job], credits: [Credit]) -> Bool {
  credits.all_distinct(credit => credit.charge) and every credit in credits {
    was_paid(jobs, credit.charge, credit.cents) and not was_credited(jobs, credit.charge)
  }
}

pub spec fn has_line_for_each(visit: Visit, bill: Bill) -> Bool {
  bill.lines.size == visit.findings.size and every at, finding in visit.findings {
    line = bill.lines[at]
    line.part == finding.part
      and line.is_repaired == (finding.fix is not none)
      and line.price_cents == normal_price(finding)
  }
}

// The new job says what was billed and credited, so later returns are judged by the truth.
pub spec fn records_bill(record: Job, visit: Visit, bill: Bill) -> Bool {
  record.id == visit.id
    and record.device == visit.device
    and record.date == visit.date
    and record.credits == bill.credits
    and record.repairs.map(repair => (repair.part, repair.paid_cents))
      == bill.lines.filter(line => line.is_repaired).map(line => (line.part, line.billed_cents))
}

// Damage is a new fault at its full price, and by itself earns no credit.
pub spec fn bills_damage_normally(visit: Visit, bill: Bill) -> Bool {
  has_line_for_each(visit, bill)
    and every at, finding in visit.findings {
      if finding.cause == :damage {
        bill.lines[at].verdict == :new_fault
          and bill.lines[at].billed_cents == normal_price(finding)
      }
    }
    and if visit.findings.all(finding => finding.cause == :damage) { bill.credits.is_empty() }
}

// The three shares make up the job's value, and the first two are what the bill and the claims say.
pub spec fn adds_up(visit: Visit, settlement: Settlement) -> Bool {
  split = settlement.split
  billed = settlement.bill.lines.sum(line => line.billed_cents)
  credited = settlement.bill.credits.sum(credit => credit.cents)
  split.customer_cents + split.supplier_cents + split.shop_cents == split.value_cents
    and split.value_cents == visit.findings.sum(finding => normal_price(finding)) + credited
    and settlement.bill.due_cents == billed - credited
    and split.customer_cents == credited + settlement.bill.due_cents
    and split.supplier_cents == settlement.supplier_claims.sum(claimed => claimed.cents)
}
