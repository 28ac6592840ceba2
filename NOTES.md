# Notes

## Open questions
- Should the records' counts be compared with each other? Two records that both have an
  `earlier_count` of 1 can't each have come after the other, so a third must be missing. But the rule
  that was asked for compares a count only with the number of other records, and leaves every other
  run as it was. So for now that run is accepted, and rule 15 says no more.

## Rules that must always hold
1. An evening's receipts, less only the permitted costs, are divided among its works to the cent, by
   running time. A work that owes no royalty takes its share too.
2. A work earns royalties only on evenings when it was performed.
3. An agreement pays the greater of its percentage and its guarantee: never less, and never both.
   Only a guarantee for the run waits, and only until the final invoice.
4. An advance is deducted once, and never leaves a holder owing money.
5. The invoice's total is exactly what its holders are due. Each is due their share (royalties, less
   the advance, plus fees) less what was billed before and what's held over, and never below zero.
   Credits have their own total, and never reduce the total due or another holder's share.
6. Nobody is billed twice for an evening or an agreement, and nobody goes unpaid over a misspelled
   title.
7. Which apostrophe, quote or hyphen was typed never gets anyone paid twice, or leaves a permitted
   cost undeducted. README.md lists the marks.
8. No invoice is made for a run in which an agreement has neither a percent above 0 nor a guarantee.
9. A run with none of the mistakes that are named here or in README.md is refused only if an amount
   is too large.
10. After a final invoice, each holder's bills less their credits come to exactly what a single
    invoice for the run would give them, however it was staged or corrected.
11. Nothing is billed twice: invoicing again under a new number, with the last record added and
    nothing else changed, bills and credits nothing.
12. Nobody is credited more than was billed for them, or both billed and credited on one invoice.
13. A holder's amount is billed whole or held over whole, and what's held over is never recorded as
    billed. A final invoice holds nothing over.
14. Holding over one holder's amount never changes what another is due or credited.
15. No invoice is made with a record that's for another company or currency, or whose `earlier_count`
    is more than the number of other records.
16. Adding an invoice's own record to its run, under a new invoice number, never causes that refusal.
17. No invoice is made with an unlabeled performance that shares its date, or with two costs of the
    same kind and amount on one evening, permitted or not.

## Other rules
- A `per_evening` guarantee is compared evening by evening, so a full house doesn't offset an empty
  one. A `per_run` guarantee is compared once, with the run's total. An agreement has to say which.
- Each agreement covers one work and is compared by itself, so guarantees aren't pooled. An advance
  is: it comes off all of that holder's royalties together.
- No guarantee is owed for a work that was never performed. Score rental and coaching fees still are.
- An advance above the royalties isn't refunded, and doesn't come off fees or anyone else's share.
  The invoice shows what's left of it.
- If an evening's permitted costs are more than its receipts, its works divide nothing, guarantees
  still apply, and the loss isn't carried to another evening.
- When an evening doesn't divide evenly, the odd cents go to the works that lost most by rounding
  down, and in a tie to the earlier one on the program.
- A percentage is rounded to the cent on each evening, and a fee on each line. Half a cent goes up.
- Each agreement is rounded by itself, so that a holder can check their own line without knowing the
  others' terms. A work's holders may thus get more between them than their percents come to, by up
  to half a cent for each agreement on each evening: two with 50% of 1,000.01 get 500.01 each.
  Percents that add up to over 100 on a work are still refused.
- A percent is from 0 to 100, with up to four decimal places. An amount or a quantity has up to two,
  and can't be negative. Nothing is rounded on the way in.
- An amount or a total above 92,233,720,368,547,758.07 is refused. That includes a holder's
  royalties before the advance comes off, what they're owed to date, the sum of their earlier bills,
  the total credit and the total held over. It also includes the permitted costs of an evening after
  `through`.
- A cost whose kind isn't permitted isn't deducted, and is shown on the invoice as such.
- A name with nothing in it to see is refused as blank.
- A field that's given twice is refused, and so is a guarantee with both `per_evening` and `per_run`.
- When a date has several performances, each needs its own label. Each counts as an evening.
- A program has at least one work, so a canceled evening is left out of the run. A work's running
  time is more than zero, and the same on every evening, so an excerpt is listed as a work of its own.
- A running time is minutes and seconds, or hours, minutes and seconds. Each part after a colon has two
  digits and is below 60.
- A work that's on a program twice takes two shares, and earns that evening's guarantee once.
- A holder can have one agreement for each role in a work. Two fees that are alike are both charged.
- The invoice keeps evenings and holders in the order in which they were entered.
- An empty `earlier_invoices` is the same as none, so it needs no `invoice`.
- A record may leave out a holder, who then had nothing billed or credited on it.
- Records have no order, so a holder's credits are compared with their bills only in total, and the
  records' dates only with this invoice's. A record may both bill and credit one holder.
- A record's `company`, `currency` or `earlier_count` that's `null` is the same as none. A count is
  written without a point, so `1.0` is refused.
- An invoice's own record spells each name as the run does.
- An evening's guarantee is owed at once, but it can be held over like any other royalty.
- A `minimum_bill` is checked even if the run has no `invoice`. One that's `null` is the same as none.
