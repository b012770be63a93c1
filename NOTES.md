# Notes

## Open questions
SPEC.md is a short brief. These are the choices that the owner is likeliest to want changed.

- **Who pays for the right repair after a mistaken diagnosis?** The customer does, and gets back all
  that they paid for the wrong one. So they pay the difference, or get a refund.
- **Who has to show that an earlier repair was unnecessary?** If any symptom that it was sold for is
  back, and another part explains it, it's credited unless a technician lists it as `needed`.
- **What is "the job's value"?** The normal price of this visit's repairs, plus the earlier charges
  that the visit credits. The shop's share is the part that neither customer nor supplier pays.
- **Who gets a supplier's credit once the shop's own warranty has ended?** The customer, up to the
  price of the repair, so that the shop isn't paid twice for one part.

## Rules that must always hold
1. A customer never pays twice for the same covered fault.
2. Each earlier charge is credited at most once, and for just what was paid.
3. Unrelated new damage is billed normally.
4. Customer payments, supplier credits and the shop's share add up to the job's value, to the cent.
5. A supplier is never asked to pay twice for one part, or for a part outside its terms.
6. A customer never loses warranty that they paid for, unless they get that money back.
