# Notes

## Rules that must always hold
1. A customer never pays twice for the same covered fault.
2. Each earlier charge is credited at most once, and for just what was paid.
3. Unrelated new damage is billed normally.
4. Customer payments, supplier credits and the shop's share add up to the job's value, to the cent.
5. A supplier is never asked to pay twice for one part, or for a part outside its current terms.
6. A customer never loses warranty that they paid for, unless they get that money back.
   The one limit is that a repair with no `covered_until` follows today's terms until a return fixes
   its end. So a shop warranty that a settled statement shows is never lost, unless it's refunded.
7. A part that a customer paid for, or its free replacement, is never taken out unless they get that
   money back.
8. A part that a return finds damaged is neither sent back nor restocked by that return.

## Other rules
Warranties
- A warranty includes its last day, so one of 0 days covers the day of the repair.
- A return fixes the ends of free and credited repairs too. A job that's entered after it waits for
  the next return, even if it's dated earlier.
- If an edit by hand gives a repair a second end, the later one counts.
- Free work keeps the warranty that was left, or gets `rework_days` if that's longer.
- Of two covered repairs of one part, free work redoes the later.
- A fault that the shop's work caused is free while any of the device's warranties runs.
- Warranty work may wait without limit. A fault that was settled as warranty work, with no `fix`,
  stays free until the part is repaired or taken out, even if its repair is credited meanwhile.
- Warranty work that waited past the warranty gets `rework_days` from the day that it's done. Its
  supplier's warranty doesn't wait. A visit that found no fault holds nothing open.
- A credit ends that repair's warranty, even if its part stays in.
- Cover goes by the part's name, so give a service such as cleaning a name of its own.

Credits
- After a mistaken diagnosis, the customer pays for the right repair unless it's warranty work, and
  gets back all that they paid for the wrong one. So they pay the difference, or get a refund.
- A repair that was sold for two symptoms is credited in full when one is back and another part
  explains it, unless a technician lists it as `needed`.
- A repair isn't credited if it mended damage, or if a defect or workmanship is found in its own
  part. Damage to that part only cancels the credit if the table says that the part can cause a
  symptom that the repair was sold for and that's back.
- A part that the shop repaired in the same job or since has failed anew, and earns no credit.
- Workmanship shows a mistake as a defect does, but only if the faulty part has a repair from an
  earlier job than the mistaken one, which has never been credited, and whose warranty ran on the
  day that the mistaken one was sold. The workmanship itself is still free.
- `needed` protects a part's earlier repairs for good, and says nothing of today's.
- A customer who turns down the right repair still gets the credit.

Parts and suppliers
- A part is claimed as defective only if it failed by itself and is replaced. The claim is its cost
  and the supplier's `labor_cents`, and is counted as paid.
- Once the shop's own warranty has ended, a supplier's credit goes to the customer, up to the price
  of the repair, so that the shop isn't paid twice for one part.
- A free replacement belongs to the last uncredited repair that sold such a part, or if there's
  none, to the repair that it redoes. Only a credit for that repair makes it unneeded.
- An unneeded part comes out only if it's reusable and listed as `removable`. It goes back to its
  supplier if that's in time and worth more than the fee, and is otherwise restocked.
- A damaged part is listed once: as scrapped if it's replaced, and otherwise as left in if the
  repair that paid for it is credited. Damage that wasn't repaired isn't remembered, so the
  technician has to report it again on a later return.

The job's value
- It's the normal price of this visit's repairs, plus the earlier charges that the visit credits.
  The shop's share is the part that neither customer nor supplier pays.
- The shop's share is negative if suppliers pay more than the shop gives up. Restocked parts don't
  count toward it.

Input
- Amounts are in one currency, and include any tax.
- An unknown device, part, symptom, supplier or JSON field is refused, and so is a visit that's
  dated before the device's latest job, or whose id is already a job's.
- A total that's too large for 64 bits is refused, and so is a warranty that ends after 9999.
- Jobs that were entered by hand aren't audited for double charges. If two of them charged for one
  covered fault, neither is refunded for that.
- A past supplier claim has to name a part that was fitted, but its supplier and amount aren't
  checked, and nor is whether it repeats another past claim.
- A warranty that ends before its own job's date is refused. It may end on that date.
- A fixed end has to name a repair of an earlier job.
- Jobs of one day are taken in the order that they're listed.
- Only the returning device's jobs are checked against the terms and each other. But a return is
  refused while a job on another device credits, claims for, redoes or fixes an end for one of them.
- `settle` rewrites the file of jobs in its own layout, and changes nothing that an earlier job says.
