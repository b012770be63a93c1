# Repeat Repair Credits

This program works out who pays when a device comes back to a repair shop. You give it the shop's
terms, its past jobs and the technician's new findings. It decides whether each fault is warranty
work, a mistaken diagnosis or a new fault, and credits any earlier repair that wasn't needed. Then
it prints the customer's bill, what to do with the fitted parts, what to claim from suppliers, and
the warranty that's left on each part. It's a library, with a small command that drives it.

## Settling a return
Run `stet build`, which writes the command to tmp/main. In the example, a phone was sold a charging
port, and is back three weeks later because it still won't charge. The technician finds a bad
battery, and a cracked screen too. `quote` shows the settlement, and changes nothing:

    $ tmp/main quote examples/terms.json examples/jobs.json examples/visit.json
    Job J2 on phone-4471, 2027-01-25: mistaken diagnosis, new fault

    BILL                                      price  billed
    battery  missed by an earlier diagnosis   80.00   80.00
    screen   new damage                      120.00  120.00
    port     credit: not needed in job J1            -65.00
    Due                                              135.00

    FITTED PARTS  from job
    port          J1        take it out and send it back

    SUPPLIER CLAIMS
    acme             port of job J1  returned  12.00

    WARRANTY LEFT  shop's                   supplier's
    port           none                     none
    battery        180 days, to 2027-07-24  365 days
    screen         90 days, to 2027-04-25   365 days

    JOB'S VALUE  265.00
    customer     200.00
    suppliers     12.00
    shop          53.00

The battery was the fault all along, so the customer pays for it, and gets the port's 65.00 back.
The screen is new damage, and is billed in full. The job's value is the price of today's repairs
plus the charge that's credited, and the last three lines say who bears it.

`settle` prints the same, and adds the visit to the file of jobs. That's what stops a later return
from crediting the same charge again, so settle every visit that goes ahead.

    cp examples/jobs.json tmp/jobs.json
    tmp/main settle examples/terms.json tmp/jobs.json examples/visit.json

With `--json`, either command prints JSON. The exit code is 1 if the input is refused, 2 if a file
or the command line can't be read, and 3 if the jobs or the output can't be written.

## The three files
The files are JSON, and it's easiest to start from those in examples/. Amounts are whole cents, in
one currency, and include any tax. Dates are written as `2027-01-25`. A field, part, symptom or
supplier that isn't known is refused, since it's probably misspelled. You can leave out the fields
that are marked with a star.

**The terms** are written once, and edited when they change.

| Field | What it holds |
|-|-|
| `parts` | Each part that you repair, by name, with the fields below. Cover goes by the name, so give a service such as cleaning a name of its own. |
| - `warranty_days` | How long you cover a paid repair of the part. |
| - `is_reusable`\* | `true` if the part can be sold again once it has been fitted. |
| `symptoms` | Each symptom, by name, with the list of parts that can cause it. |
| `suppliers`\* | Each supplier, by name, with the fields below. Their days count from when a part is fitted. |
| - `warranty_days` | How long the supplier pays for a defective part. |
| - `labor_cents`\* | What it pays on top, for the work of replacing one. |
| - `return_days`\* | How long a working part may be sent back. Without this, it never may. |
| - `restocking_fee_cents`\* | What it keeps when you send one back. |
| `rework_days`\* | The least warranty that free work gets. |

**A visit** is written each time that a device comes in.

| Field | What it holds |
|-|-|
| `id` | A name for the job that the visit becomes, which no other job has. |
| `device`, `date` | Which device it is, and the day, which can't be before the device's latest job. |
| `is_first`\* | `true` just if the device has no job yet. |
| `symptoms` | What the device is doing wrong. |
| `findings` | The faults that were found, at most one for each part, with the fields below. |
| - `part` | The faulty part. |
| - `cause` | `defect` if it failed by itself, `workmanship` if the shop's earlier work broke it, or `damage` if it was dropped, got wet or was tampered with. |
| - `fix`\* | The repair, unless the fault is left as it is. Its `price_cents` is the normal price for part and labor, even if the work will be free. Its `fitted`\* is the new part's `supplier` and `cost_cents`, unless the work is labor only. |
| `removable`\* | Parts that you fitted which can come out unharmed, with the customer's old one at hand to go back in. |
| `needed`\* | Parts whose earlier repairs were needed, even if they didn't cure the symptom. Those repairs are then never credited. |
| `cleared`\* | Parts whose reported faults are gone, or were wrongly reported. |
| `discount_cents`\* | What's offered off the whole bill. |

**The jobs** are a list, which may be empty, though its file has to exist. `settle` adds to it, so
you only enter a job by hand if it was done without this program. The jobs may be in any order,
except that one device's jobs of one day have to be listed in the order that they were done.

| Field | What it holds |
|-|-|
| `id`, `device`, `date` | These are as in a visit. |
| `repairs` | The work that was done, at most one entry for each part, with the fields below. |
| - `part`, `symptoms` | The part, and what its repair was sold to cure. |
| - `paid_cents` | What was billed for part and labor, before any discount. |
| - `fitted`\* | The new part's `supplier` and `cost_cents`, unless the work was labor only. |
| - `covered_until`\* | The last day of the warranty that you promised, if it isn't to come from the terms. |
| - `is_needed`\* | `true` if the repair is known to have been needed, so that it's never credited. `settle` sets it for work on damage. Labor alone closes open damage only if this is set, and ends waiting work only if it isn't. |
| - `redoes`\* | For free warranty work, the id of the job that sold the repair. `paid_cents` is then 0. |
| `discount_cents`\* | The discount that was given off the whole job. |
| `unrepaired`\* | The faults that were left open, as in `[{"part": "battery", "cause": "defect"}]`. |
| `postponed`\* | The parts whose warranty work was left waiting. |

`settle` also writes a job's `cleared`, `needed`, `credits`, `recovered`, `supplier_claims` and
`warranty_ends`. Leave those as they are, since later returns are judged by them.

## How a fault is judged
| A fault is | when | and the customer |
|-|-|-|
| warranty work | a part under the shop's warranty has failed, or the shop's work broke something and any of its warranties on the device still runs | pays nothing, even if the repair has to wait |
| a mistaken diagnosis | a symptom is back within the warranty, no warranty work is waiting on the part that was repaired, and another part explains it, by a defect that we hadn't reported by then, in a part with no open damage, or by the shop's earlier work on it | pays for the right repair unless that's warranty work, and is credited for the wrong one |
| a new fault | it's damage, or a defect in a part with open damage and no warranty work waiting, or nothing covers it | pays for it |

A finding that has no `fix` stays on every statement until it's dealt with. If it's warranty work,
it's called **waiting work**, and otherwise it's an **open fault**. The sections below show both,
and NOTES.md has the finer rules.

## A device's life
These four visits are in examples/life/. Each statement also ends with the job's value, as above.

**A first visit** has `"is_first": true`, and the list of jobs may be empty. Here the port is
replaced, and the customer turns down a battery. That finding has no `fix`, so it stays open.

    $ echo '[]' > tmp/jobs.json
    $ tmp/main settle examples/terms.json tmp/jobs.json examples/life/1.json
    Job J1 on phone-5120, 2027-01-04: new fault

    BILL                                       price  billed
    port     not under warranty                65.00   65.00
    battery  not under warranty; not repaired
    Due                                                65.00

    WARRANTY LEFT  shop's                  supplier's
    port           90 days, to 2027-04-04  365 days

    OPEN FAULTS  cause   from job  date
    battery      defect  J1        2027-01-04

**What we reported, we didn't miss.** The phone still won't charge, and the battery is replaced. The
port isn't credited, since the battery was reported when it was sold.

    $ tmp/main settle examples/terms.json tmp/jobs.json examples/life/2.json
    Job J2 on phone-5120, 2027-01-25: new fault

    BILL                       price  billed
    battery  reported earlier  80.00   80.00
    Due                                80.00

    WARRANTY LEFT  shop's                   supplier's
    port           69 days, to 2027-04-04   344 days
    battery        180 days, to 2027-07-24  365 days

**Damage that isn't repaired** suspends the part's warranty.

    $ tmp/main settle examples/terms.json tmp/jobs.json examples/life/3.json
    Job J3 on phone-5120, 2027-02-01: new fault

    BILL                            price  billed
    port  new damage; not repaired
    Due                                      0.00

    WARRANTY LEFT  shop's                             supplier's
    port           62 days, to 2027-04-04, suspended  none
    battery        173 days, to 2027-07-24            358 days

    OPEN FAULTS  cause   from job  date
    port         damage  J3        2027-02-01

**Open damage still counts.** When the port fails, its `defect` is taken as that damage. It's billed
in full, and its supplier isn't asked to pay.

    $ tmp/main settle examples/terms.json tmp/jobs.json examples/life/4.json
    Job J4 on phone-5120, 2027-02-15: new fault

    BILL                           price  billed
    port  damage reported earlier  65.00   65.00
    Due                                    65.00

    FITTED PARTS  from job
    port          J1        scrap it

    WARRANTY LEFT  shop's                   supplier's
    port           90 days, to 2027-05-16   365 days
    battery        159 days, to 2027-07-24  344 days

## Waiting work, and clearing
Waiting work is a free repair that's still to be done, and it may wait without limit. Every
statement shows it, with the job that first left it waiting. In JSON it's `waiting`.

    WAITING WARRANTY WORK  from job  date
    port                   J2        2027-01-10

While it waits, none of the part's repairs is credited, so the part stays in. It ends when the part
is repaired, unless that's labor on damage, which fits nothing and is marked `is_needed`.

If a fault is gone or was wrongly reported, list its part in the visit, as in `"cleared": ["port"]`.
That would have made J4's repair above warranty work. Clearing a part closes its open fault, or if
it has none, ends its waiting work, so a part that has both takes two visits to clear. It takes no
warranty away.

## Discounts
For a voucher, or to round a bill down, give any visit a `discount_cents`. With
`"discount_cents": 1500`, the first example's bill becomes:

    BILL                                       price  billed
    battery   missed by an earlier diagnosis   80.00   80.00
    screen    new damage                      120.00  120.00
    port      credit: not needed in job J1            -65.00
    Discount                                          -15.00
    Due                                               120.00

The shop bears it, so the customer's share is now 185.00, and the shop's 68.00. The discount given
is at most what this visit's repairs are billed, and the rest is lost. In JSON it's the
`discount_cents` of the bill and of the new job. It isn't taken off `billed_cents`, or off a
repair's `paid_cents`.

Later visits are settled as they would have been without it, except that **a job's credits never
come to more than was paid for it.** If a port is sold alone for 65.00, with 10.00 off, and turns
out to be a mistake, its credit is 55.00. Had that job sold a screen too, the port's credit would be
65.00, and the discount would stay with the screen. A part whose credit comes to 0.00 is left in.

## When the terms change
Settling a return fixes the end of each past repair on that device that has none yet, at the date
that the terms then give, even if it has passed. Later terms neither shorten nor lengthen it. The
dates are kept in the new job's `warranty_ends`, so no earlier job is edited. A quote fixes nothing.

**Until it's fixed, a repair with no `covered_until` follows today's terms,** so a shorter term
takes cover away from it. That includes one whose returns were all settled before jobs had
`warranty_ends`.

Suppliers' terms are always today's. When a supplier's terms change, list it under a second name for
the parts that you buy from then on, and keep the first name for those that are already fitted.

## Limits
- Once a credit has ended a device's last warranty, the customer pays even for a part that the
  shop's work broke, unless that repair was already waiting.
- Any paid labor on a part with open damage closes the damage, even if the crack wasn't mended, so
  the part can later be replaced free and claimed, or sent back as a working one.
- A part that we reported as our own `workmanship` is still claimed from its supplier if the visit
  that replaces it calls the fault a `defect`.
- A small paid job on a part closes its open defect and covers the whole part, so a repair that the
  customer had turned down can become free.
- The time grows with the square of one device's jobs. 2,000 on one phone take a fraction of a
  second, and 20,000 take up to 15 seconds. A shop's million jobs take about 3 seconds and 2 GB.

## The library
`reopen` in src/repairs.stet is the one call. It reads and writes nothing, and fails with a
`Refusal`.

    import ./jobs { Job }
    import ./repairs { reopen }
    import ./terms { Terms }
    import ./visit { Visit }

    pub fn amount_due(terms: Terms, edit jobs: List<Job>, visit: Visit) -> Int {
      settlement = reopen(terms, jobs, visit)
      jobs.push(settlement.record)  // Keep this, or the next return won't know what it settled.
      settlement.bill.due_cents
    }

To follow the code, start at `reopen`, whose claims are listed under the rules of NOTES.md.
src/rules/ defines those claims, and the four files of guarantees restate them from the customer's
and the shop's side. src/cases/ has each rule's tests. `stet prove` and `stet test --scripts` check
it all.

## What's proved
These are proved of `reopen`, for any terms, jobs and visit that it settles:
- Each fault gets the verdict that the table above and NOTES.md give. Warranty work is free, and
  damage is billed in full. Other work costs its price, less what a supplier pays for it, and never
  less than nothing.
- Every mistaken repair is credited, and no other. None is credited twice, and each credit is for
  just what was paid. A discounted job's credits never come to more than was paid for it.
- The customer's, the suppliers' and the shop's shares add up to the job's value.
- Suppliers are asked for all that their terms allow and nothing else, and never twice for a part.
- A part is sent back or restocked only if that bill credits more than 0.00 for it, and never if
  it's found damaged, or still has an open fault or waiting work.
- The warranties, open faults and waiting work that are listed are right, and none that still
  stands is left out. The new job records what was settled.
- A part that a settled return shows as covered is mended free up to the day shown, whatever the
  terms say later. That doesn't hold if a repair of it has been credited since, it's found damaged,
  or it fails by a defect while it has open damage.
- Waiting work is free however late it's done, unless the part is found damaged at that visit.
- While a part's fault is open or waiting, its defect earns no credit for a repair that was sold in
  the job that reported it, or since.
- The discount given is the lesser of what's offered and what's billed, and changes none of that
  visit's supplier claims or warranties.

It's also proved that `reopen` refuses the input that src/validity.stet calls invalid. It settles
all other input, given amounts of up to 10^12 cents each, up to a million findings and a million
past repairs on the device, and warranties that end by the year 9999.

The proofs take the past jobs and the findings as true, so the caller has to keep each new job, and
leave the earlier ones as they are. They say nothing about a call that panics or runs out of memory.

## What's only tested
- Generated lives of several devices are compared with a plain model. That tests that `reopen`
  doesn't panic, the order of a settlement's credits, parts and claims, that each repaired part is
  listed once among the warranties, and how a discount affects later visits' claims and warranties.
- Which reason a refusal gives is only tested, and so are amounts beyond the bounds above.
- So is the command: reading the files, the printed statement and JSON, and that `settle` saves the
  new job, saves all or nothing and takes turns with other runs.
