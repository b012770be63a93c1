# Repeat Repair Credits

A library, with a small command, that reopens a paid electronics repair when the device comes back.
From the shop's terms, its past jobs and the technician's findings, it works out the revised bill,
what becomes of the fitted parts, the supplier claims, and the warranty left on each part.

| A fault is | when | and the customer |
|-|-|-|
| warranty work | a part under the shop's warranty has failed, or the shop's work broke something | pays nothing |
| a mistaken diagnosis | a symptom is back within the warranty, and a defect in another part explains it | pays for the right repair, and is credited for the wrong one |
| a new fault | it's damage, or nothing covers it | pays for it |

NOTES.md has the open questions and the finer rules.

## The command
`stet build` writes the program to tmp/main. Here a phone that was sold a charging port comes back
three weeks later, with a bad battery and a cracked screen:

    $ tmp/main quote examples/terms.json examples/jobs.json examples/visit.json
    Job J2 on phone-4471, 2027-01-25: mistaken diagnosis, new fault

    BILL                                      price  billed
    battery  missed by an earlier diagnosis   80.00   80.00
    screen   new damage                      120.00  120.00
    port     credit: not needed in job J1            -65.00
    Due                                              135.00

    FITTED PARTS  from job
    port          J1        take it out and send it back

    SUPPLIER CLAIMS
    acme             port of job J1  returned  12.00

    WARRANTY LEFT  shop's                   supplier's
    port           none                     none
    battery        180 days, to 2027-07-24  365 days
    screen         90 days, to 2027-04-25   365 days

    JOB'S VALUE  265.00
    customer     200.00
    suppliers     12.00
    shop          53.00

`quote` changes nothing. `settle` prints the same, and adds the visit to the file of jobs, which is
what stops a later return from crediting the same charge. `--json` prints JSON.

    cp examples/jobs.json tmp/jobs.json
    tmp/main settle --json examples/terms.json tmp/jobs.json examples/visit.json

It exits with 1 if the input is refused, with 2 if a file or the command line can't be read, and
with 3 if the jobs or the output can't be written.

The three files are JSON, and amounts are whole cents. Start from those in examples/. The fields are
explained in src/terms.stet, src/jobs.stet and src/visit.stet.

## The library
`reopen` in src/repairs.stet is the one call. It reads and writes nothing, and fails with a `Refusal`.

    import ./jobs { Job }
    import ./repairs { reopen }
    import ./terms { Terms }
    import ./visit { Visit }

    pub fn amount_due(terms: Terms, edit jobs: List<Job>, visit: Visit) -> Int {
      settlement = reopen(terms, jobs, visit)
      jobs.push(settlement.record)  // Keep this, or the next return won't know of its credits.
      settlement.bill.due_cents
    }

## What's proved
These hold for every settlement that `reopen` returns, given the device's past jobs that it was
passed. src/rules.stet states them.
- A fault in a part that's under the shop's warranty is billed nothing, unless it's damage.
- Each credit is for just what was paid for a past repair, which no past job and no other credit on
  the bill has credited. A bill with a mistaken diagnosis on it has a credit.
- Damage is billed at its full price, and a visit that finds only damage earns no credit.
- The customer's, the suppliers' and the shop's shares add up to the job's value. The customer's is
  what they had paid for the credited repairs plus what's due, and the suppliers' is their claims.
- Each supplier claim is for a part that the shop fitted and hasn't claimed before, within that
  supplier's period and for the amount that its terms give.
- No part's warranty is reported as shorter than a job promised, unless that repair was credited.
- The new job records the same payments, credits and claims as the settlement.

## What's only tested
- Which repairs count as mistaken, that other new faults are billed, that the shop's own breakages
  are free, that no claim or recovery is missed, and the exact days of warranty left. Generated
  lifetimes of a phone are compared with a plain model.
- Which input is refused. Unknown names, repeated jobs and records that contradict each other are
  checked for on every call.
- The command: reading the files, the printed statement, and that `settle` saves all or nothing and
  takes turns with other runs.

A million past jobs take under 3 seconds and 1.5 GB. The time grows with the square of one device's
jobs: 2,000 on one phone take a fraction of a second, and 20,000 take half a minute.
