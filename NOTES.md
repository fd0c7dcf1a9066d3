# Notes

## Open questions
- **Should damage that's found after delivery was signed for be paid?** The spec values claims from
  the stored records, and a countersigned record can't change, so it earns nothing.
- **Should damage that's noted on the way, but not at delivery, be paid?** It's taken to have been
  repaired or noted by mistake, so it earns nothing.
- **May an adjuster pay some other amount than the calculated one?** The spec says "reviews", so an
  adjuster approves or denies a claim whole.
- **Who enrolls people, supplies the terms and books moves?** The spec doesn't say, so there's a
  fourth role, the office. It hands out every token, so it's trusted not to sign as a customer.

## What must always hold
1. Nobody can change a record that I've countersigned, and nobody else can countersign for me.
2. Only damage or loss that appeared after pickup is paid. A scratch from the first day earns nothing.
3. I bear the deductible once for my move, however many claims I file.
4. No item is paid for twice, or for more than the plan covers it.
5. My claims are valued by the plan and the values that I chose before pickup.
6. No other customer can see or touch my move.
7. Only an adjuster decides a claim, and the decision stands.
