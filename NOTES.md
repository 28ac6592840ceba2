# Notes

## Open questions
1. **Should more marks join the groups in README.md?** Only those that the owner listed count as
   one. So "O´Brien" with an acute accent (U+00B4) is paid beside "O'Brien", and a backtick, a low
   quote (U+201E) or a horizontal bar (U+2015) also makes a different name.

## Rules that must always hold
1. An evening's receipts, less only the permitted costs, are divided among its works to the cent, by
   running time. A work that owes no royalty takes its share too.
2. A work earns royalties only on evenings when it was performed.
3. An agreement pays the greater of its percentage and its guarantee: never less, and never both.
4. An advance is deducted once, and never leaves a holder owing money.
5. The invoice's total is exactly its holders' shares, and each share is royalties, less the
   advance, plus fees.
6. Nobody is billed twice for an evening or an agreement, and nobody goes unpaid over a misspelled
   title.
7. Which apostrophe, quote or hyphen was typed never gets anyone paid twice, or leaves a permitted
   cost undeducted. README.md lists the marks.
8. No invoice is made for a run in which an agreement has neither a percent above 0 nor a guarantee.
9. A run with none of the mistakes that are named here or in README.md is refused only if an amount
   is too large.

## Other rules
- A `per_evening` guarantee is compared evening by evening, so a full house doesn't offset an empty
  one. A `per_run` guarantee is compared once, with the run's total. An agreement has to say which.
- Each agreement covers one work and is compared by itself, so guarantees aren't pooled. An advance
  is: it comes off all of that holder's royalties together.
- No guarantee is owed for a work that was never performed. Score rental and coaching fees still are.
- An advance above the royalties isn't refunded, and doesn't come off fees or anyone else's share.
  The invoice shows what's left of it.
- If an evening's permitted costs are more than its receipts, its works divide nothing, guarantees
  still apply, and the loss isn't carried to another evening.
- When an evening doesn't divide evenly, the odd cents go to the works that lost most by rounding
  down, and in a tie to the earlier one on the program.
- A percentage is rounded to the cent on each evening, and a fee on each line. Half a cent goes up.
- Each agreement is rounded by itself, so that a holder can check their own line without knowing the
  others' terms. A work's holders may thus get more between them than their percents come to, by up
  to half a cent for each agreement on each evening: two with 50% of 1,000.01 get 500.01 each.
  Percents that add up to over 100 on a work are still refused.
- A percent is from 0 to 100, with up to four decimal places. An amount or a quantity has up to two,
  and can't be negative. Nothing is rounded on the way in.
- An amount or a total above 92,233,720,368,547,758.07 is refused. That includes a holder's
  royalties before the advance comes off.
- A cost whose kind isn't permitted isn't deducted, and is shown on the invoice as such.
- A name with nothing in it to see is refused as blank.
- A field that's given twice is refused, and so is a guarantee with both `per_evening` and `per_run`.
- Two performances on one date need different labels. Each counts as an evening.
- A program has at least one work, so a canceled evening is left out of the run. A work's running
  time is more than zero, and the same on every evening, so an excerpt is listed as a work of its own.
- A work that's on a program twice takes two shares, and earns that evening's guarantee once.
- A holder can have one agreement for each role in a work. Two fees that are alike are both charged.
- The invoice keeps evenings and holders in the order in which they were entered.
