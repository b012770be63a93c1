# Notes

## Open questions
None.

## Rules that must always hold
1. A customer never pays twice for the same covered fault.
2. Each earlier charge is credited at most once, and for just what was paid.
3. Unrelated new damage is billed normally.
4. Customer payments, supplier credits and the shop's share add up to the job's value, to the cent.
5. A supplier is never asked to pay twice for one part, or for a part outside its current terms.
6. A customer never loses warranty that they paid for, unless they get that money back.
   There are two limits. A repair with no `covered_until` follows today's terms until a return fixes
   its end. And a warranty is suspended while its part has open damage, though it keeps its end.
   So a shop warranty that a settled statement shows is never lost, unless it's refunded or
   suspended.
7. A part that a customer paid for, or its free replacement, is never taken out unless they get that
   money back: it's only sent back or restocked if that bill credits more than 0.00 for it. A credit
   of 0.00, whatever made it so, is listed and ends the repair's warranty, but leaves the part in,
   even if the same bill refunds an earlier such part, or labor on it.
8. A faulty part is never passed on. No part is sent back or restocked if the return finds it
   damaged, or while it has an open fault or waiting work. No supplier is asked to pay for one
   that's found damaged, or has open damage, and it's scrapped if it's replaced. A damaged part, or
   one with an open fault, that isn't replaced is listed as left in if the repair that paid for it
   is credited.
9. A defect that we reported never earns a credit for a repair that was sold in that job or since,
   while the part's open fault or waiting work, of any cause, is still there.
10. An open fault is on every statement until it's repaired or cleared.
11. The discount given is never more than was offered, or than the visit's repairs are billed.
12. A discount changes no supplier claim and no warranty, except where rule 7 leaves a part in.
13. Waiting warranty work stays free, and is on every statement, until it's done or cleared, or its
    part is replaced or gone.

## Other rules
Discounts
- A discount belongs to its job, and to no one repair. So a repair's `paid_cents` is what its line
  was billed, and the job was paid the sum of those, less its `discount_cents`.
- A discounted job's repair is credited for what it was billed, or for what's left of the job's
  payment if that's less, so a voucher isn't given back. Credits draw on that payment in the order
  that they're listed, and a past credit for any other amount is refused.
- A job that's entered by hand with a discount above its repairs' total was paid nothing.

First visits
- A visit with `is_first` is judged as a return with no history. It's refused if the device already
  has a job, or if a finding is `workmanship`.

Open faults
- A finding that has no `fix` and isn't warranty work goes into its job's `unrepaired`. It's open
  until a later job repairs that part or clears it. Taking the part out doesn't close it.
- Open damage outlasts a repair that neither fits a part nor is marked `is_needed`.
- A part has one open fault at most. Finding it again changes nothing, except that damage replaces
  another cause, and brings its own job and date.
- A finding on a part with an open fault is `advised` if it would otherwise be `not_covered`.

Open damage
- A defect in the part is taken as damage in every rule, and is recorded as damage if it's left
  unrepaired. But if warranty work is waiting on the part, it's still a defect, and is free.
  Either way, it never shows an earlier repair to have been mistaken.
- Damage on the part, found or so taken, is `old_damage`, and is billed in full.
- The part's supplier's warranty is shown as none. A shop warranty that's running is shown as
  suspended, and counts as running for every other rule, such as those for credits and workmanship.

Warranties
- A warranty includes its last day, so one of 0 days covers the day of the repair.
- A return fixes the ends of free and credited repairs too. A job that's entered after it waits for
  the next return, even if it's dated earlier.
- If an edit by hand gives a repair a second end, the later one counts.
- Free work keeps the warranty that was left, or gets `rework_days` if that's longer.
- Of two covered repairs of one part, free work redoes the later.
- A fault that the shop's work caused is free while any of the device's warranties runs.
- A credit of any amount ends that repair's warranty, even if its part stays in.
- Cover goes by the part's name, so give a service such as cleaning a name of its own.

Waiting warranty work
- A fault that's settled as warranty work, with no `fix`, goes into its job's `postponed`. It may
  wait without limit, and stays free, even if a past job has credited its repair meanwhile.
- A wait dates from the job that first put the work off. Finding the fault again doesn't move it.
- The wait ends when a later job repairs the part or takes it out. But it outlasts a repair that's
  marked `is_needed`, as work on damage is, and that fits no part.
- Warranty work that waited past the warranty gets `rework_days` from the day that it's done. Its
  supplier's warranty doesn't wait.

Clearing
- Clearing a part closes its open fault, or if it has none, ends its waiting work. It leaves the
  part's warranty alone.
- A visit's `cleared` counts before the visit is judged, so the same visit can report the part anew.
- A visit that clears a part with nothing open or waiting is refused, but a past job that does is
  accepted. So if a repair that's entered late closes a fault first, the job that cleared that fault
  ends the part's waiting work instead, if it has any.

Credits
- After a mistaken diagnosis, the customer pays for the right repair unless it's warranty work, and
  gets back all that they paid for the wrong one. So they pay the difference, or get a refund.
- A repair that was sold for two symptoms is credited in full when one is back and another part
  explains it, unless a technician lists it as `needed`.
- A repair isn't credited if it mended damage, or if a defect or workmanship is found in its own
  part. Damage to that part, whether it's found or still open, only cancels the credit if the table
  says that the part can cause a symptom that the repair was sold for and that's back.
- While warranty work is waiting on a part, none of its repairs is credited.
- A part that the shop repaired in the same job or since has failed anew, and earns no credit.
- Workmanship shows a mistake as a defect does, but only if the faulty part has a repair from an
  earlier job than the mistaken one, which has never been credited, and whose warranty ran on the
  day that the mistaken one was sold.
- `needed` protects a part's earlier repairs for good, and says nothing of today's.
- A customer who turns down the right repair still gets the credit.

Parts and suppliers
- A part is claimed as defective only if it failed by itself and is replaced. The claim is its cost
  and the supplier's `labor_cents`, and is counted as paid.
- Once the shop's own warranty has ended, a supplier's credit goes to the customer, up to the price
  of the repair, so that the shop isn't paid twice for one part.
- A free replacement belongs to the last uncredited repair that sold such a part, or if there's
  none, to the repair that it redoes. Only a credit for that repair makes it unneeded.
- An unneeded part comes out only if it's reusable and listed as `removable`. It goes back to its
  supplier if that's in time and worth more than the fee, and is otherwise restocked.

The job's value
- It's the normal price of this visit's repairs, plus the earlier charges that the visit credits.
  The shop's share is the part that neither customer nor supplier pays.
- The shop's share is negative if suppliers pay more than the shop gives up. Restocked parts don't
  count toward it.

Input
- Amounts are in one currency, and include any tax.
- An unknown part, symptom, supplier or JSON field is refused, and so is an unknown device without
  `is_first`, and a visit that's dated before the device's latest job, or whose id is already a
  job's.
- The list of jobs may be empty, but its file has to exist, even for a first visit.
- A part can't be listed twice in `unrepaired` or in `cleared`, or as unrepaired by a job that
  repairs it.
- A total that's too large for 64 bits is refused, and so is a warranty that ends after 9999.
- Jobs that were entered by hand aren't audited for double charges. If two of them charged for one
  covered fault, neither is refunded for that.
- A past supplier claim has to name a part that was fitted, but its supplier and amount aren't
  checked, and nor is whether it repeats another past claim.
- A warranty that ends before its own job's date is refused. It may end on that date.
- A fixed end has to name a repair of an earlier job.
- Jobs of one day are taken in the order that they're listed.
- Only the returning device's jobs are checked against the terms and each other. But a return is
  refused while a job on another device credits, claims for, redoes or fixes an end for one of them.
- `settle` rewrites the file of jobs in its own layout, and changes nothing that an earlier job
  says.
