// The rules of NOTES.md, which `reopen` claims. They read only what goes in and what comes out, and
// call none of the code that they judge.
import ./bill { Bill }
import ./repairs { Settlement }
import ./visit { Finding, Visit }

spec fn normal_price(finding: Finding) -> Int { finding.fix?.price_cents else 0 }

// Damage is a new fault at its full price, and by itself earns no credit.
pub spec fn bills_damage_normally(visit: Visit, bill: Bill) -> Bool {
  bill.lines.size == visit.findings.size
    and every at, finding in visit.findings {
      if finding.cause == :damage {
        bill.lines[at].verdict == :new_fault
          and bill.lines[at].billed_cents == normal_price(finding)
      }
    }
    and if visit.findings.all(finding => finding.cause == :damage) { bill.credits.is_empty() }
}

// The three shares make up the job's value, and the first two are what the bill and the claims say.
pub spec fn adds_up(visit: Visit, settlement: Settlement) -> Bool {
  split = settlement.split
  billed = settlement.bill.lines.sum(line => line.billed_cents)
  credited = settlement.bill.credits.sum(credit => credit.cents)
  split.customer_cents + split.supplier_cents + split.shop_cents == split.value_cents
    and split.value_cents == visit.findings.sum(finding => normal_price(finding)) + credited
    and settlement.bill.due_cents == billed - credited
    and split.customer_cents == credited + settlement.bill.due_cents
    and split.supplier_cents == settlement.supplier_claims.sum(claimed => claimed.cents)
}
