# Repeat Repair Credits

A library, with a small command, that reopens a paid electronics repair when the device comes back.
From the shop's terms, its past jobs and the technician's findings, it works out the revised bill,
what becomes of the fitted parts, the supplier claims, the warranty left on each part, the faults
that are still open, and the warranty work that's waiting. It takes in new devices too.

| A fault is | when | and the customer |
|-|-|-|
| warranty work | a part under the shop's warranty has failed, or the shop's work broke something and any of its warranties on the device still runs | pays nothing, even if the repair has to wait |
| a mistaken diagnosis | a symptom is back within the warranty, no warranty work is waiting on the part that was repaired, and another part explains it, by a defect that we hadn't reported by then, in a part with no open damage, or by the shop's earlier work on it | pays for the right repair unless that's warranty work, and is credited for the wrong one |
| a new fault | it's damage, or a defect in a part with open damage and no warranty work waiting, or nothing covers it | pays for it |

NOTES.md has the finer rules.

## The command
`stet build` writes the program to tmp/main. Here a phone that was sold a charging port comes back
three weeks later, with a bad battery and a cracked screen:

    $ tmp/main quote examples/terms.json examples/jobs.json examples/visit.json
    Job J2 on phone-4471, 2027-01-25: mistaken diagnosis, new fault

    BILL                                      price  billed
    battery  missed by an earlier diagnosis   80.00   80.00
    screen   new damage                      120.00  120.00
    port     credit: not needed in job J1            -65.00
    Due                                              135.00

    FITTED PARTS  from job
    port          J1        take it out and send it back

    SUPPLIER CLAIMS
    acme             port of job J1  returned  12.00

    WARRANTY LEFT  shop's                   supplier's
    port           none                     none
    battery        180 days, to 2027-07-24  365 days
    screen         90 days, to 2027-04-25   365 days

    JOB'S VALUE  265.00
    customer     200.00
    suppliers     12.00
    shop          53.00

`quote` changes nothing. `settle` prints the same, and adds the visit to the file of jobs, which is
what stops a later return from crediting the same charge. `--json` prints JSON.

    cp examples/jobs.json tmp/jobs.json
    tmp/main settle --json examples/terms.json tmp/jobs.json examples/visit.json

It exits with 1 if the input is refused, with 2 if a file or the command line can't be read, and
with 3 if the jobs or the output can't be written.

The three files are JSON, and amounts are whole cents. Start from those in examples/. The fields are
explained in src/terms.stet, src/jobs.stet and src/visit.stet.

## Discounts
For a voucher, or to round a bill down, give any visit a `discount_cents`. With
`"discount_cents": 1500`, the bill above becomes:

    BILL                                       price  billed
    battery   missed by an earlier diagnosis   80.00   80.00
    screen    new damage                      120.00  120.00
    port      credit: not needed in job J1            -65.00
    Discount                                          -15.00
    Due                                               120.00

The shop bears it, so the customer's share is now 185.00, and the shop's 68.00. The discount given
is at most what this visit's repairs are billed, and the rest is lost. In JSON it's the
`discount_cents` of the bill and of the new job. It isn't taken off `billed_cents`, or off a
repair's `paid_cents`.

Later visits are settled as they would have been without it, except that **a job's credits never
come to more than was paid for it.** If a port is sold alone for 65.00, with 10.00 off, and turns
out to be a mistake, its credit is 55.00. Had that job sold a screen too, the port's credit would be
65.00, and the discount would stay with the screen. **A credit of 0.00 leaves its part in,** whether
a discount or anything else made it 0.00. It's still listed, and still ends the repair's warranty.

## A device's life
These four visits are in examples/life/. Each statement also ends with the job's value, as above.

**A first visit** has `"is_first": true`, and the list of jobs may be empty. Here the port is
replaced, and the customer turns down a battery. That finding has no `fix`, so it stays open.

    $ echo '[]' > tmp/jobs.json
    $ tmp/main settle examples/terms.json tmp/jobs.json examples/life/1.json
    Job J1 on phone-5120, 2027-01-04: new fault

    BILL                                       price  billed
    port     not under warranty                65.00   65.00
    battery  not under warranty; not repaired
    Due                                                65.00

    WARRANTY LEFT  shop's                  supplier's
    port           90 days, to 2027-04-04  365 days

    OPEN FAULTS  cause   from job  date
    battery      defect  J1        2027-01-04

**What we reported, we didn't miss.** The phone still won't charge, and the battery is replaced. The
port isn't credited, since the battery was reported when it was sold.

    $ tmp/main settle examples/terms.json tmp/jobs.json examples/life/2.json
    Job J2 on phone-5120, 2027-01-25: new fault

    BILL                       price  billed
    battery  reported earlier  80.00   80.00
    Due                                80.00

    WARRANTY LEFT  shop's                   supplier's
    port           69 days, to 2027-04-04   344 days
    battery        180 days, to 2027-07-24  365 days

**Damage that isn't repaired** suspends the part's warranty.

    $ tmp/main settle examples/terms.json tmp/jobs.json examples/life/3.json
    Job J3 on phone-5120, 2027-02-01: new fault

    BILL                            price  billed
    port  new damage; not repaired
    Due                                      0.00

    WARRANTY LEFT  shop's                             supplier's
    port           62 days, to 2027-04-04, suspended  none
    battery        173 days, to 2027-07-24            358 days

    OPEN FAULTS  cause   from job  date
    port         damage  J3        2027-02-01

**Open damage still counts.** When the port fails, its `defect` is taken as that damage. It's billed
in full, and its supplier isn't asked to pay.

    $ tmp/main settle examples/terms.json tmp/jobs.json examples/life/4.json
    Job J4 on phone-5120, 2027-02-15: new fault

    BILL                           price  billed
    port  damage reported earlier  65.00   65.00
    Due                                    65.00

    FITTED PARTS  from job
    port          J1        scrap it

    WARRANTY LEFT  shop's                   supplier's
    port           90 days, to 2027-05-16   365 days
    battery        159 days, to 2027-07-24  344 days

If the technician finds that a fault is gone or was wrongly reported, the visit lists its part, as
in `"cleared": ["port"]`. That would have made this last repair warranty work. A job that's entered
by hand can leave a fault open too, with `"unrepaired": [{"part": "battery", "cause": "defect"}]`.
Jobs that were settled before there was such a list have no open faults, unless you add them.

## Waiting warranty work
A finding that's warranty work, and has no `fix`, is a free repair that the shop owes. Every
statement shows it, just before the job's value, with the job that first put it off. In JSON it's
`waiting`.

    WAITING WARRANTY WORK  from job  date
    port                   J2        2027-01-10

While it waits, none of the part's repairs is credited, so the part stays in. It counts as reported,
so its defect earns no credit for a repair that was sold in that job or since.

Repairing the part ends the wait, unless the repair fits nothing and is marked `is_needed`, as work
on damage is. To withdraw a wrong report, list the part in `cleared`, which leaves its warranty
alone. If the part has an open fault too, that closes only the fault, and the wait takes another
visit to clear.

## Limits
- Once a credit has ended a device's last warranty, the customer pays even for a part that the
  shop's work broke, unless that repair was already waiting.
- Any paid labor on a part with open damage closes the damage, even if the crack wasn't mended, so
  the part can later be replaced free and claimed, or sent back as a working one.
- A part that we reported as our own `workmanship` is still claimed from its supplier if the visit
  that replaces it calls the fault a `defect`.
- A small paid job on a part closes its open defect and covers the whole part, so a repair that the
  customer had turned down can become free.

## When the terms change
Settling a return fixes the end of each past repair on that device that has none yet, at the date
that the terms then give, even if it has passed. Later terms neither shorten nor lengthen it. The
dates are kept in the new job's `warranty_ends`, so no earlier job is edited. A quote fixes nothing.

**Until it's fixed, a repair with no `covered_until` follows today's terms,** so a shorter term
takes cover away from it. That includes one whose returns were all settled before jobs had
`warranty_ends`.

Suppliers' terms are always today's. When a supplier's terms change, list it under a second name for
the parts that you buy from then on, and keep the first name for those that are already fitted.

## The library
`reopen` in src/repairs.stet is the one call. It reads and writes nothing, and fails with a
`Refusal`.

    import ./jobs { Job }
    import ./repairs { reopen }
    import ./terms { Terms }
    import ./visit { Visit }

    pub fn amount_due(terms: Terms, edit jobs: List<Job>, visit: Visit) -> Int {
      settlement = reopen(terms, jobs, visit)
      jobs.push(settlement.record)  // Keep this, or the next return won't know what it settled.
      settlement.bill.due_cents
    }

## What's proved
The proofs are about `reopen`, for any terms and for past jobs in any order. One device's jobs of
one day count in the order that they're listed.

**What a customer can count on** (src/guarantees.stet):
- Say that a device has had one job, of one repair, and is back within its warranty with the same
  symptom. If the only finding is a defect in another part that can cause it, they pay over both
  visits for just the right repair, less the return's discount. That doesn't hold if the first
  repair was `needed`, or its job reported a fault in the other part that hasn't been cleared, or
  put off warranty work on either part.
- If they paid for a part to cure a symptom that the shop's covered work on another was causing, a
  return within its warranty that finds just that refunds what they paid and bills nothing, unless
  the part was `needed`, has open damage, or had work put off by the job that sold it. This
  guarantee is for a device whose only jobs are those two repairs, with no credit.
- Finding damage as well takes away none of that return's credits, unless the damaged part was
  repaired for a symptom that's back and that it can cause.
- Once they've paid for a repair on a visit, that part is mended free for as long as that day's
  terms said, whatever the terms say later, unless the repair was credited, the part is found
  damaged, or it fails by a defect while it has open damage.
- A part that a settled return shows as covered by the shop is mended free up to the day shown,
  whatever the terms say later, unless a repair of it has been credited since, it's found damaged,
  or it fails by a defect while it has open damage.
- A part is sent back or restocked only when that bill credits more than 0.00 for it.
- A first visit's lines are billed at just their prices, with no credit and no supplier claim.

**What the shop can count on,** from the job that leaves a fault open until one repairs or
clears it (src/guarantees.stet):
- Finding a defect in that part earns no credit for a repair that was sold in that job or since.
- The part isn't returned or restocked, and if the fault is damage, no supplier is asked to pay.
- Every settlement lists the part among its open faults, and damage stays listed as damage.

**What both can count on once a job has put off warranty work,** until the wait is cleared, or the
part is taken out or repaired (src/waiting_guarantees.stet). Labor that's marked `is_needed` doesn't
count as that repair.
- A fault in that part is mended free, however late it is and whatever the terms say by then, unless
  the part is found damaged at that visit.
- None of the part's repairs is credited, and it isn't returned or restocked.
- Finding a defect in it earns no credit for a repair that was sold in that job or since.
- Every settlement lists it as waiting. One that clears the wait doesn't, unless it puts the work
  off anew.

**What the shop can count on when it gives a discount** (src/discount_guarantees.stet):
- The discount given is never more than was offered, or than the visit's repairs are billed.
- The visit has the same supplier claims as without it, shows the same parts as covered, with the
  same warranties, and records the same warranties. For later visits, that is only tested, and
  doesn't hold where the discount cuts a credit to 0.00, since that part stays in.
- Over all of a device's visits, a discounted job is never credited for more than was paid for it.

**Every settlement follows the rules** (src/rules.stet, in the words of src/facts.stet):
- Each fault gets the verdict and the reason that the table above and NOTES.md give.
- Warranty work is free. Damage is billed in full, and so is a defect that's taken as damage. Other
  work is billed at its price, less what a supplier pays for the part that it replaces, and never
  below nothing.
- Every mistaken repair is credited, and no other. Each credit is for just what the repair was
  billed, or for what's left of a discounted job's payment if that's less. No past job, on any
  device, or other credit on the bill has credited that repair.
- The discount given is the lesser of what's offered and what's billed. What's due is what's billed,
  less that discount and the credits.
- The customer's, the suppliers' and the shop's shares add up to the job's value. The customer's is
  what they had paid for the credited repairs plus what's due, and the suppliers' is their claims.
- Each fitted part that's replaced or wasn't needed is claimed, scrapped, returned, restocked or
  left in, as NOTES.md says. If the customer has bought such a part, it's returned or restocked only
  when this bill credits more than 0.00 for the last one that they were sold and that hasn't been
  credited.
- No part gets two fates, and one that this return finds damaged isn't returned, restocked or
  claimed.
- Suppliers are asked for all that their terms allow, and nothing else. A claim is for the part
  that's in the device, which nothing has claimed before. A defective part is being replaced, and a
  returned one is reusable, removable and from a repair that this visit credits.
- Each warranty that's reported has just the days that are left of the shop's and the supplier's,
  and no part that the shop still covers is left out. Open damage, and nothing else, suspends the
  shop's while it runs, and shows the supplier's as none.
- The open faults are just those that NOTES.md gives, each with its cause, job and date, in order of
  part name. So is the waiting work, with its job and date.
- The new job records the visit's payments, discount, credits, claims, the warranty work that it
  puts off, the other faults that it leaves unrepaired, and cleared, needed and recovered parts.
  Each of its repairs has the right part and warranty, is marked as needed just if it's billed as
  damage, and names the covered repair that it redoes.
- A new repair is recorded as sold for those of the visit's symptoms that the terms say its part can
  cause, or for none if it's warranty work. Only those can earn it a credit later.
- The new job fixes the end of each past repair that has none, by today's terms, and of no other.

**Which returns are settled** (src/validity.stet):
- Input that isn't valid is refused. That includes:
  - an unknown name in the visit or the device's jobs, and a repeated job id
  - a past job on the device that credits the wrong amount, credits a charge again, or has a
    warranty that ends before its own date
  - a job on another device that credits, claims for, redoes or fixes an end for this device's work
  - a first visit that finds workmanship, or whose device already has a job
  - a visit that clears a part with nothing open or waiting.
- Valid input isn't refused. That's proved for amounts of up to 10^12 cents each, up to a million
  findings and a million past repairs on the device, and warranties that end by the year 9999.

The proofs take the past jobs and the findings as true, so the caller has to keep each new job, and
leave the earlier ones as they are. They say nothing about a call that panics or runs out of memory.

## What's only tested
- That `reopen` doesn't panic, the order of a settlement's credits, parts and claims, and that each
  repaired part is listed once among the warranties, even when the shop's has ended. Generated
  lifetimes of several devices are compared with a plain model, with terms that change between
  visits and jobs that are listed out of order.
- Which reason a refusal gives, and amounts beyond the bounds above.
- The command: reading the files, the printed statement and JSON, and that `settle` saves the new
  job, saves all or nothing and takes turns with other runs.

A million past jobs take about 3 seconds and about 2 GB. The time grows with the square of one
device's jobs: 2,000 on one phone take a fraction of a second, and 20,000 take 6 to 10 seconds, or
about 5 more if a part has had open damage throughout, or every job has had a discount.
