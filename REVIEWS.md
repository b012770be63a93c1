# Reviews
Bugs 1 to 3 below have since been fixed, with numbers 5 and 6, and a part that's credited 0.00 now
stays in. The owner has decided that the rest stand as built.

## 2027-01-08, at 640292f
I read the code and its claims, and tried the built command on:
- about 30 lives of a device, with a warranty's last day, and with waiting work, open faults,
  credits and discounts meeting each other;
- discounts from -1 to 2^63, bad dates, repeated fields, a byte-order mark, and control characters
  in names;
- a file of jobs that's empty, cut short, doubled, piped or reached by a link, a full output disk,
  and 30 runs at once, which kept every job and gave one credit;
- a million jobs (3.6 s, and 2.1 GB once `settle` has rewritten the file), and 20,000 discounted
  jobs on one device (12 s).

I found two bugs, both where warranty work is waiting. I saw no panic, lost job or wrong sum.

Each case below uses examples/terms.json, one device and a list of jobs that starts empty. Dates are
in 2027, J1 is a first visit on 01-04, and every visit is settled, with the symptom `no_charge`
unless another is given. Parts are from acme: a port costs 15.00 and sells at 65.00, a battery 20.00
and 80.00, and a screen 55.00 and 120.00.

### Bug 1. A part that's known to be faulty is restocked, or sent back as a working one
**Input.** J1 replaces the port for a defect. J2, on 01-10, finds a defect in the port, with no
`fix`, and prints "under warranty; not repaired". J3, on 02-15, replaces the battery for a defect,
with `"removable": ["port"]`.

**The right answer.** The port is neither restocked nor returned. The shop found it defective, and
nothing has repaired or cleared it. README.md promises that "from the job that leaves a fault
unrepaired until one repairs or clears it", "the part isn't returned or restocked". NOTES.md doesn't
count waiting work as an open fault, but no owner would want this port sold to the next customer.

**What it did.** It says "take it out and restock it", with no word of the defect. It also credits
the port's 65.00 as "not needed", and drops the free repair that was waiting. The same happens if J2
finds `workmanship`. With J3 on 01-25, it says "take it out and send it back", and claims 12.00 from
acme as `returned`, which src/terms.stet allows only for a working part. If J3 merely repeats J2's
finding, the port stays in, nothing is credited, and 80.00 is due in place of 15.00.

### Bug 2. A defect that we reported earns a credit, if it was reported under warranty
**Input.** J1 replaces the battery for a defect. J2, on 01-10, finds a defect in the battery, with
no `fix`, and replaces the port for a defect, for 65.00. J3, on 01-25, replaces the battery for a
defect.

**The right answer.** The battery is free, nothing is credited, 0.00 is due, and the port stays
covered to 04-10. The battery's defect is on the very bill that sold the port. In README.md, a
mistaken diagnosis needs "a defect that we hadn't reported by then", and a fault that's left
unrepaired "earns no credit for a repair that was sold in that job or since".

**What it did.** It calls J3 a mistaken diagnosis, refunds 65.00, and ends the port's warranty. If
the port is `removable`, it also has it taken out and sent back. If J1 is a year older, so that the
battery isn't covered, the same J2 and J3 rightly credit nothing.

### For the owner to decide
I saw each of these. They could be what you want, but each could cost someone money.
1. **A discount can change a later visit,** though the ticket says that it doesn't. J1 sells a port
   with 10.00 off, and J2 replaces the battery for a defect. The credit is 55.00, and 25.00 is due,
   where the ticket gives 15.00. Had J1 sold a screen too, 15.00 would be due. A port that a voucher
   paid for in full is credited 0.00, and still loses its warranty and can be taken out. This is the
   open question in NOTES.md.
2. **Entering an old discount can block a device.** If you add a discount that was given by pen to a
   job that has since been credited in full, every later visit is refused: "job J2's credit isn't
   what was paid for the port of job J1".
3. **A screen that's sold for `no_charge` is only credited if its job was entered by hand.** J1
   replaces the screen for a defect, and J2, on 01-25, the battery. Nothing is credited, and 80.00
   is due. With that J1 entered by hand, the refund is 40.00, as you asked for. A visit records only
   the symptoms that the table says the part can cause.
4. **The customer can pay for what the shop broke.** J1 sells a port. J2, on 01-10, finds a defect
   in the battery, with no `fix`, and the port is credited and taken out. The next day, J3 replaces
   the screen for `workmanship`, with `no_picture`. It's billed 120.00, since no warranty is left.
5. **Waiting warranty work is on no later statement, and can't be cleared.** So nothing reminds the
   shop that it owes a repair, and one that was wrongly reported stays owed.
6. **Paid labor uses up a waiting free repair.** J1 sells a port, and J2, on 04-01, finds it
   defective, with no `fix`. J3, on 04-20, mends damage to it for 9.00, fitting nothing. When J4
   replaces it for the defect, on 09-20, 45.00 is due.
7. **A repair that we advised can be refunded as not needed.** J1 sells a port, and reports the
   battery. J2, on 01-25, replaces the battery. When the port fails, on 02-25, the battery's 80.00
   is refunded, unless the technician lists it as `needed`.
8. **A mistyped year is settled.** examples/visit.json, dated 2072, is billed 200.00 in place of
   135.00. After such a job, the device's real visits are refused until the file is mended by hand.

The limits that you've already accepted are as written: shorter terms take cover from a repair whose
end isn't fixed, suppliers' terms reach back, and a double charge that was entered by hand isn't
refunded.

## 2027-01-08, at b8354e4
I read the code, and looked where the review above didn't. I tried:
- about 45 lives of a device, mostly with labor-only work, prices of 0, and a part repaired twice;
- 5,000 random lives of eight visits, against a separate ledger of money, fitted parts and claims;
- 2,000 lives that were settled by four older builds, which all open with the same warranties;
- 2,500 inputs with one field of the three files dropped, repeated, mistyped or at its limit;
- `settle` killed at 40 moments, stopped by a limit on file size, and with its jobs replaced as it
  ran, and the files given in the wrong order;
- 3,000 findings and 3,000 credits on one bill (0.6 s), and README.md's call of the library.

I found one new bug. I saw no panic, lost job, repeated claim or wrong sum. The code hasn't changed
since bugs 1 and 2 were found. The cases below have the same terms, prices and defaults as above.

### Bug 3. A free replacement is taken out, and the customer gets nothing back
**Input.** J1 replaces the port for a defect, for 65.00. It fails on 04-05, a day after its warranty
ends, and J2 replaces it for the defect as a favor, with `"price_cents": 0`. J3, on 04-20, replaces
the battery for a defect, with `"removable": ["port"]`.

**The right answer.** The port stays in, unless J1's 65.00 is credited. Rule 7 of NOTES.md says that
"a part that a customer paid for, or its free replacement, is never taken out unless they get that
money back". README.md calls it proved that a part only comes out when the bill "credits the last
one that they bought", and the only port that they paid for is J1's.

**What it did.** It credits 0.00 as "not needed in job J2", says "take it out and send it back",
claims 12.00 from acme, and asks for 80.00. The customer has paid 65.00 for a port, and has neither
it nor the money. The same happens at the normal price if the supplier's credit covers J2's bill, as
it does with `labor_cents` 5000. It also happens if J2 is within the warranty, on 03-25, and is
entered by hand with `paid_cents` 0 and no `redoes`. With J2 settled on 04-04, J3 credits the 65.00.

### For the owner to decide
I saw each of these. They follow the tickets or the notes, but each could cost someone money.

9. **Any paid labor on a cracked part closes its damage.** J1 sells a screen, for `no_picture`. J2,
   on 01-18, finds it damaged, with no `fix`. J3, on 02-01, mends a `defect` in it for 9.00, fitting
   nothing. When J4 replaces it for a defect, on 04-20, it's free, and 60.00 is claimed from acme,
   though nobody said that the crack was mended. Without J3, 120.00 is due, and nothing is claimed.
   A damaged port that's treated so can be sent back as a working one.
10. **A supplier is asked to pay for a part that we said we broke.** J1 sells a port. J2, on 05-01,
    finds `workmanship` in it, with no `fix`. J3, on 05-10, replaces it for a `defect`, and clears
    nothing. It claims 20.00. So it does if J2 and J3 are within the warranty.
11. **Splitting a visit in two earns a credit.** J1 sells a port. J2, on 01-10, replaces the port and
    the battery for defects, and 80.00 is due. If the customer turns the battery down, and has it
    fitted later that day, the port is credited as not needed, and 15.00 is due.
12. **A small job makes a declined repair free.** J1 reports a defect in the battery, with no `fix`.
    J2, on 01-10, mends damage to it for 9.00, fitting nothing. That closes the defect, and covers
    the customer's own battery for 180 days, so on 01-20 the 80.00 replacement is free.
13. **A part that was sold for a fault that we caused isn't always credited.** J1 sells a screen, for
    `no_picture`, and J2, on 01-10, a battery. J3, on 01-20, finds that our work broke the power
    chip. The chip is free, but the battery's 80.00 is kept. It's refunded if J1 sold the chip.
14. **Waiting for warranty work can cost a credit.** J1 sells a port, which is found defective on
    04-04. On 04-20 the battery is replaced for a defect. If the port was replaced on 04-04, 15.00
    is due. If that free repair had to wait until 04-05, 80.00 is due.
15. **Correcting a job's date doesn't correct its fixed end.** J1 sells a port, and is entered by
    hand as 2026-12-04. A return on 01-10 finds no fault, and J1 is then corrected to 01-04. Its
    cover still ends on 03-04, with no warning, so a defect on 03-20 is billed 45.00.
