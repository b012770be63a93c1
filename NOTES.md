# Notes

## Open questions
None.

## Rules that must always hold
1. A customer never pays twice for the same covered fault.
2. Each earlier charge is credited at most once, and for just what was paid.
3. Unrelated new damage is billed normally.
4. Customer payments, supplier credits and the shop's share add up to the job's value, to the cent.
5. A supplier is never asked to pay twice for one part, or for a part outside its current terms.
6. A customer never loses warranty that they paid for, unless they get that money back.
   There are two limits. A repair with no `covered_until` follows today's terms until a return fixes
   its end. And a warranty is suspended while its part has open damage, though it keeps its end.
   So a shop warranty that a settled statement shows is never lost, unless it's refunded or
   suspended.
7. A part that a customer paid for, or its free replacement, is never taken out unless they get that
   money back: it's only sent back or restocked if that bill credits more than 0.00 for it. A credit
   of 0.00, whatever made it so, is listed and ends the repair's warranty, but leaves the part in,
   even if the same bill refunds an earlier such part, or labor on it.
8. A faulty part is never passed on. No part is sent back or restocked if the return finds it
   damaged, or while it has an open fault or waiting work. No supplier is asked to pay for one
   that's found damaged, or has open damage, and it's scrapped if it's replaced. A damaged part, or
   one with an open fault, that isn't replaced is listed as left in if the repair that paid for it
   is credited.
9. A defect in a part that we reported, for any cause, and that's still open or waiting, never earns
   a credit for a repair sold in that job or since.
10. An open fault is on every statement until it's repaired or cleared.
11. The discount given is never more than was offered, or than the visit's repairs are billed.
12. A discount changes no supplier claim and no warranty, except where rule 7 leaves a part in.
13. Waiting warranty work stays free, and is on every statement, until it's done or cleared, or its
    part is replaced or gone.

## Other rules
These are the ones that neither SPEC.md nor README.md gives.

Warranties
- A warranty includes its last day, so one of 0 days covers the day of the repair.
- Free work keeps the warranty that was left, or gets `rework_days` from the day that it's done if
  that's longer. Of two covered repairs of one part, it redoes the later.
- A credit ends that repair's warranty, even if its part stays in.
- A return fixes the ends of free and credited repairs too. A job that's entered after it waits for
  the next return, even if it's dated earlier.
- If an edit by hand gives a repair a second end, the later one counts.
- A settlement lists every part that the shop has repaired, even if its warranty has ended.

Credits
- A visit's repair is recorded as sold for those of its symptoms that the terms say the part can
  cause, or for none if it's warranty work. Only those can earn it a credit.
- A repair that was sold for two symptoms is credited in full when one is back and another part
  explains it.
- A repair isn't credited if a defect or workmanship is found in its own part. Damage to that part,
  whether it's found or still open, only cancels the credit if the terms say that the part can cause
  a symptom that the repair was sold for and that's back.
- A part that the shop repaired in the same job or since has failed anew, and earns no credit.
- Workmanship shows a mistake as a defect does, but only if the faulty part has a repair from an
  earlier job than the mistaken one, which has never been credited, and whose warranty ran on the
  day that the mistaken one was sold.
- `needed` says nothing of today's repair of the part.
- A customer who turns down the right repair still gets the credit.
- A discounted job was paid the sum of its repairs less its discount, or nothing if the discount is
  larger. Its credits draw on that payment in the order that they're listed.

Open faults
- An open fault lasts until a later job repairs or clears its part. Taking the part out doesn't
  close it.
- A part has one open fault at most. Finding it again changes nothing, except that damage replaces
  another cause, and brings its own job and date.
- A finding on a part with an open fault is `advised` if it would otherwise be `not_covered`.
- A defect in a part with open damage is taken as damage in every rule, and is recorded as damage.
  Like damage that's found again, its reason is `old_damage`. But if work is waiting on the part,
  it's still a defect, and is free. Either way, it shows no earlier repair to have been mistaken.
- Open damage shows the supplier's warranty as none. The shop's is suspended, but counts as running
  for every other rule, such as those for credits and workmanship.

Waiting work, and clearing
- Waiting work stays free even if a past job has credited its repair meanwhile. Its supplier's
  warranty doesn't wait.
- Open faults and waiting work are each listed in order of part name.
- A visit's `cleared` counts before the visit is judged, so the same visit can report the part anew.
- A visit that clears a part with nothing open or waiting is refused, but a past job that does is
  accepted. So if a repair that's entered late closes a fault first, the job that cleared that fault
  ends the part's waiting work instead, if it has any.

Parts and suppliers
- A part is claimed as defective only if it failed by itself and is replaced. The claim is its cost
  and the supplier's `labor_cents`, and is counted as paid. Any other replaced part is scrapped.
- Once the shop's own warranty has ended, a supplier's credit goes to the customer, up to the price
  of the repair, so that the shop isn't paid twice for one part.
- A free replacement belongs to the last uncredited repair that sold such a part, or if there's
  none, to the repair that it redoes. Only a credit for that repair makes it unneeded.
- An unneeded part comes out only if it's reusable and listed as `removable`. It goes back to its
  supplier if that's in time and worth more than the fee, and is otherwise restocked.
- The shop's share is negative if suppliers pay more than the shop gives up. Restocked parts don't
  count toward it.

Input
- A first visit is judged as a return with no history, and is refused if a finding is `workmanship`.
- A part can't be listed twice in `unrepaired` or in `cleared`, or as unrepaired by a job that
  repairs it. A part that's listed as `needed`, `removable` or `recovered` has to be one that an
  earlier job repaired.
- A total that's too large for 64 bits is refused, and so is a warranty that ends after 9999, or
  before its own job's date.
- A past credit is refused if it's for the wrong amount, or credits a charge again. A fixed end has
  to name a repair of an earlier job.
- A past supplier claim has to name a part that was fitted, but its supplier and amount aren't
  checked, and nor is whether it repeats another past claim.
- Jobs that were entered by hand aren't audited for double charges. If two of them charged for one
  covered fault, neither is refunded for that.
- Only the returning device's jobs are checked against the terms and each other. But a return is
  refused while a job on another device credits, claims for, redoes or fixes an end for one of them.
- `settle` rewrites the file of jobs in its own layout, and changes nothing that an earlier job
  says.
