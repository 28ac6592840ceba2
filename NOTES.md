# Notes

## Rules that must always hold
1. An evening's receipts, less only the permitted costs, are divided among its works to the cent, by
   running time. A work that owes no royalty takes its share too.
2. A work earns royalties only on evenings when it was performed.
3. An agreement pays the greater of its percentage and its guarantee: never less, and never both.
   Only a guarantee for the run waits, and only until the final invoice.
4. An advance is deducted once, and never leaves a holder owing money.
5. The invoice's total is exactly what its holders are due. Each is due what they're owed (royalties,
   less the advance, plus fees) less what was billed before and what's held over, and never below zero.
6. Nothing is counted twice because it was entered twice. No invoice is made with a repeated work,
   evening, holder or agreement, an unlabeled performance that shares its date, or two costs of the
   same kind and amount on one evening, permitted or not. Which of README.md's apostrophes, quotes or
   hyphens was typed never hides a repeat, or leaves a permitted cost undeducted.
7. Nobody goes unpaid over a misspelled title, or an agreement that has neither a percent above 0 nor
   a guarantee. No invoice is made for such a run.
8. A run with none of the mistakes that are named here or in README.md is refused only if an amount
   is too large.
9. After a final invoice, each holder's bills less their credits come to exactly what a single
   invoice for the run would give them, however it was staged or corrected.
10. Invoicing again under a new number, with the last record added and nothing else changed, bills
    and credits nothing.
11. Nobody is credited more than was billed for them, or both billed and credited on one invoice.
    Credits have their own total, and never reduce the total due or what another holder is due.
12. A holder's amount is billed whole or held over whole. What's held over is never recorded as
    billed, and never changes what another holder is due or credited. A final invoice holds nothing
    over.
13. No invoice is made with a record that's for another company or currency, or whose `earlier_count`
    is more than the number of other records. Adding an invoice's own record to its run, under a new
    invoice number, never causes that refusal.

## Other rules

### Royalties, advances and fees
- Each agreement is compared with its own guarantee, so guarantees aren't pooled. An advance is: it
  comes off all of that holder's royalties together.
- An advance above the royalties doesn't come off what anyone else is owed. The invoice shows what's
  left of it.
- Score rental and coaching fees are owed even for a work that was never performed.
- If an evening's permitted costs are more than its receipts, guarantees still apply, and the loss
  isn't carried to another evening.
- A work that's on a program twice takes two shares, and earns that evening's guarantee once.
- An evening's guarantee can be held over like any other royalty.
- A percentage is rounded on each evening, and a fee on each line.

### What's entered
- A percent is from 0 to 100, with up to four decimal places. An amount or a quantity has up to two,
  and can't be negative. Nothing is rounded on the way in.
- A running time is more than zero, and the same on every evening. Each part after a colon has two
  digits and is below 60.
- A name with nothing in it to see is refused as blank.
- A program has at least one work, so a canceled evening is left out of the run.
- A `minimum_bill` is checked even if the run has no `invoice`. One that's `null` is the same as none.
- The invoice keeps evenings and holders in the order in which they were entered.

### Records
- An empty `earlier_invoices` is the same as none, so it needs no `invoice`.
- A record may leave out a holder, who then had nothing billed or credited on it.
- Records have no order, so a holder's credits are compared with their bills only in total, and the
  records' dates only with this invoice's. A record may both bill and credit one holder.
- A record's `company`, `currency` or `earlier_count` that's `null` is the same as none. A count is
  0 or more, and is written without a point, so `1.0` is refused.
- An invoice's own record spells each name as the run does.
