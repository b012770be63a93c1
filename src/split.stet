// Says who bears the value of a reopened job.
import ./bill { Bill }
import ./jobs { SupplierClaim }
import ./money { Cents, add_up, plus }

pub data Split {
  // The normal price of this visit's repairs, plus the earlier charges that it credits.
  value_cents: Cents,
  // What the customer had paid for those earlier charges, plus what's due now or less the refund.
  customer_cents: Cents,
  supplier_cents: Cents,
  // Negative if suppliers pay more than the shop gives up.
  shop_cents: Int,
}

pub fn Split.of(bill: Bill, claims: [SupplierClaim]) -> Split {
  claim succeeds
    == (bill.lines.sum(line => line.price_cents) + bill.credited_cents <= Int.max_value()
      and claims.sum(claimed => claimed.cents) <= Int.max_value())

  price_cents = add_up(bill.lines, line => line.price_cents)
  supplier_cents = add_up(claims, claimed => claimed.cents)
  value_cents = plus(price_cents, bill.credited_cents)
  waived_cents = price_cents - bill.billed_cents + bill.discount_cents
  Split {
    value_cents,
    customer_cents: bill.credited_cents + bill.due_cents,
    supplier_cents,
    shop_cents: waived_cents + bill.credited_cents - supplier_cents,
  }
}
