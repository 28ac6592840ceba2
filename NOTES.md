# Notes

## Open questions
SPEC.md leaves these open. Each has the answer that the program gives today.

1. **Is a guarantee for each evening, or for the whole run?** The agreement has to say which. One
   that's `per_evening` is compared evening by evening, so a full house doesn't offset an empty one.
   One that's `per_run` is compared once, with the run's total.
2. **Is a holder's guarantee pooled across works?** No. Each agreement covers one work and is
   compared by itself. The advance is pooled: it comes off all of that holder's royalties together.
3. **Is a run's guarantee owed if the work was never performed?** No, since a work earns only when
   it's performed. Score rental and coaching fees are still owed.
4. **What if an advance is more than the royalties?** Nothing is refunded, and it doesn't come off
   fees or anyone else's share. The invoice shows what's left of it.
5. **What if an evening's permitted costs are more than its receipts?** Its works divide nothing,
   guarantees still apply, and the loss isn't carried to another evening.
6. **Do all currencies have cents?** The program assumes so. A run has one currency, which is only
   a label, and every amount has two decimal places. So 10% of 1,005 yen is billed as 100.50, and
   dinars with three places are refused.
8. **May a work's holders together get more than their percents come to?** Yes, by up to half a cent
   for each agreement on each evening. Two holders with 50% of 1,000.01 get 500.01 each. The
   percentages could instead be divided to the cent, as an evening is.

## Rules that must always hold
1. An evening's receipts, less only the permitted costs, are divided among its works to the cent, by
   running time. A work that owes no royalty takes its share too.
2. A work earns royalties only on evenings when it was performed.
3. An agreement pays the greater of its percentage and its guarantee: never less, and never both.
4. An advance is deducted once, and never leaves a holder owing money.
5. The invoice's total is exactly its holders' shares, and each share is royalties, less the
   advance, plus fees.
6. Nobody is billed twice for an evening or an agreement, and nobody goes unpaid over a misspelled
   title.
7. Which apostrophe, quote or hyphen was typed never gets anyone paid twice, or leaves a permitted
   cost undeducted. README.md lists the marks.
8. No invoice is made for a run in which an agreement has neither a percent above 0 nor a guarantee.
9. A run with none of the mistakes that README.md names is refused only if an amount is too large.

## Other rules
- When an evening doesn't divide evenly, the odd cents go to the works that lost most by rounding
  down, and in a tie to the earlier one on the program.
- A percentage is rounded to the cent on each evening, and a fee on each line. Half a cent goes up.
- A percent is from 0 to 100, with up to four decimal places. An amount or a quantity has up to two,
  and can't be negative. Nothing is rounded on the way in.
- An amount or a total above 92,233,720,368,547,758.07 is refused. That includes a holder's
  royalties before the advance comes off.
- A cost whose kind isn't permitted isn't deducted, and is shown on the invoice as such.
- A name with nothing in it to see is refused as blank.
- A field that's given twice is refused, and so is a guarantee with both `per_evening` and `per_run`.
- Two performances on one date need different labels. Each counts as an evening.
- A program has at least one work, so a canceled evening is left out of the run. A work's running
  time is more than zero, and the same on every evening, so an excerpt is listed as a work of its own.
- A work that's on a program twice takes two shares, and earns that evening's guarantee once.
- A holder can have one agreement for each role in a work. Two fees that are alike are both charged.
- The invoice keeps evenings and holders in the order in which they were entered.
