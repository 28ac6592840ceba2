# Dance Staging Royalties

A Stet library that works out what a company owes for a run of notated dances, and a small command
that drives it. It takes the permitted costs off each evening's receipts, divides the rest among the
works by running time, pays each agreement the greater of its percentage and its guarantee, deducts
advances, adds fees, and returns an invoice with each rights holder's share. A long run can be
[billed in stages](#billing-in-stages) and corrected, and small amounts can be
[held over](#holding-over-small-amounts).

[NOTES.md](NOTES.md) has the rules for guarantees, advances and rounding.

## The command

    stet build
    tmp/main examples/spring.json           # prints the invoice in examples/spring.txt
    tmp/main --json < examples/spring.json  # prints the same invoice as JSON

It exits with 1 if the run has a mistake in it, 2 for a wrong option or a file that can't be read,
and 3 if the invoice can't be written.

A run is one JSON object. [examples/spring.json](examples/spring.json) and
[examples/correction.json](examples/correction.json) use most of the fields below. Those in brackets
can be left out, and any other is refused.

| Object | Fields |
|-|-|
| run | `company`, `currency`, [`permitted_costs`]: kinds of cost, `works`: each title with its running time, such as `"28:30"` or `"1:30:00"`, `evenings`, `holders`, [`invoice`], [`earlier_invoices`]: records, [`minimum_bill`]: an amount |
| evening | `date`, [`label`], `program`: the titles that were performed, `receipts`, [`costs`] |
| cost | `kind`, `amount` |
| holder | `name`, [`advance`], [`agreements`], [`fees`] |
| agreement | `work`, `role`: `choreographer`, `composer` or `notator`, [`percent`], [`guarantee`]: `{"per_evening": 150}` or `{"per_run": 2000}` |
| fee | `kind`: `score_rental` or `coaching`, `description`, `rate`, [`quantity`] |
| invoice | `number`: a name, such as `"2027-014"`, [`through`]: a date |
| record | `number`, [`through`], [`company`], [`currency`], [`earlier_count`]: a whole number, 0 or more, `holders`: entries |
| entry | `name`, [`billed`], [`credited`] |

A run has one currency, which is only a label, and every currency is billed to two decimal places.
So 10% of 1,005 yen is billed as 100.50, and an amount in dinars with three places is refused.

A running time is minutes and seconds, or hours, minutes and seconds. **"1:30" is 90 seconds,** so
write an hour and a half as "1:30:00" or "90:00". An invoice shows either as 90:00.

When a date has several performances, each needs its own label. An evening can't have two costs of the
same kind and amount, permitted or not, so if both are real, enter their sum.

A work that owes no royalty is listed in `works`, and has no agreement. A holder may have only fees.
An excerpt is listed as a work of its own, and needs its own agreements, or it earns nothing.

An agreement needs a percent above 0 or a guarantee, even if its work wasn't performed, or the run
is refused. `"guarantee": null` means no guarantee. To record a waived royalty, leave out the
percent and state a guarantee of 0, as in `"guarantee": {"per_run": 0}`.

## Billing in stages

Keep one growing run. Give it an `invoice` each time you bill it, and add that invoice's `record` to
`earlier_invoices` before the next. Each holder's share is worked out afresh from the run's start.
They're due what's owed to date, less what was billed before (their earlier bills less their earlier
credits), and never below zero.

| | Interim: it has `through` | Final: it has none |
|-|-|-|
| Evenings | Those on or before that date. Later ones are only checked for mistakes. | All |
| A guarantee for the run | Waits. If the work has been performed and is short of it, a note says by how much. | Applies |
| Evening guarantees, the advance and fees | Apply | Apply |
| If too much was billed | It's shown as overbilled, since later evenings may absorb it. | It's credited to the company. |
| An amount below `minimum_bill` | It's [held over](#holding-over-small-amounts). | It's billed. |

Say that two works of 30:00 share 12,000.00 on the 5th of March, April and May. Ann has 5% of one,
and an advance of 400.00. Bo has 2% of the other, with a guarantee of 500.00 for the run. The Archive
rents out a score for 400.00.

1. For March, add `"invoice": {"number": "1", "through": "2027-03-05"}` to the run. Ann's 300.00
   goes against her advance, and Bo is noted as 380.00 short of the guarantee. With `--json`, the
   invoice ends with its record:

   ```json
   "record": {
     "number": "1",
     "through": "2027-03-05",
     "company": "Harbor Ballet",
     "currency": "USD",
     "earlier_count": 0,
     "holders": [
       { "name": "Ann", "billed": 0.00, "credited": 0.00 },
       { "name": "Bo", "billed": 120.00, "credited": 0.00 },
       { "name": "The Archive", "billed": 400.00, "credited": 0.00 }
     ]
   }
   ```
2. For April, copy that record unchanged into the list `earlier_invoices`, and change `invoice` to
   `{"number": "2", "through": "2027-04-30"}`. The advance and the rental aren't repeated.
3. After May, add the record of "2", and change `invoice` to `{"number": "3"}`. That's final, so Bo's
   360.00 is raised to the guarantee. The three come to 1,400.00, as a single invoice would.
4. Then May's receipts turn out to be 8,000.00, and the Archive is owed 50.00 for coaching. Correct
   the run itself, leave the old records as they are, add that of "3", and make another final
   invoice, "4". That run is [examples/correction.json](examples/correction.json), and its invoice is
   [examples/correction.txt](examples/correction.txt).

| Invoice | Ann | Bo | The Archive | Total due | Total credit |
|-|-:|-:|-:|-:|-:|
| 1, interim | 0.00 | 120.00 | 400.00 | 520.00 | |
| 2, interim | 200.00 | 120.00 | 0.00 | 320.00 | |
| 3, final | 300.00 | 260.00 | 0.00 | 560.00 | |
| 4, final | a credit of 100.00 | 0.00 | 50.00 | 50.00 | 100.00 |

Credits never come off the total due or another holder's share. In JSON, each holder has
`owed_to_date`, `billed_before`, `overbilled` and `credit`, and the invoice has `total_credit` and
`record`. A run with no `invoice` gets none of those six.

These are refused:

- earlier invoices without `invoice`
- a number that's used twice, counting this invoice's
- a record whose `company` or `currency` differs from the run's
- a record that shows that another is missing: its `earlier_count`, which is how many records were in
  `earlier_invoices` when it was made, is more than the number of other records
- a record's holder who isn't in the run, or is in that record twice
- a holder whose earlier credits add up to more than their earlier bills
- an interim invoice after a final one
- a `through` before an earlier invoice's (the same date is fine)

So if someone was billed for by mistake, keep their name in `holders` and remove their agreements and
fees. The next final invoice credits it all.

Nothing is remembered between invoices but their records, so there are limits:

- Leaving out the newest record isn't noticed, and whatever was on it is billed again. Nor is using a
  record from the same company's other run.
- A saved record may lack `company`, `currency` or `earlier_count`, and is checked only by those it has.
- Records' counts aren't compared with each other.
- Correcting the company's name means correcting it in the records too.
- Changed terms apply from the run's start. With a new percent, or a new holder of the rights, the
  evenings that were already billed are worked out again.

## Holding over small amounts

Give a run a `minimum_bill` to let small amounts build up. If an interim invoice would bill a holder
less than that, the whole amount is held over: they're due 0.00, the total due leaves it out, and the
record has them billed 0.00. It's still owed, so the next invoice picks it up by itself. Exactly the
minimum is billed.

Each holder is compared separately, with their royalties and fees together, after the advance and what
was billed before. The minimum doesn't apply to overbilled amounts or credits. **A final invoice holds
nothing over,** however small, since there may never be another to pick it up.

Add `"minimum_bill": 150.00` to the run above, and invoice "1" holds over Bo's 120.00:

    Holder: Bo
      Ember, as composer
        2027-03-05: 2% of 6,000.00                      120.00
        Short of the run's guarantee so far: 380.00
      Owed to date: 120.00
      Held over                                        -120.00
      Due                                                 0.00

    ...

    TOTAL DUE, USD                                      400.00
    TOTAL HELD OVER, USD                                120.00

Invoice "2" then bills Bo 240.00. Neither line about holding over is printed when it's zero.

In JSON, each holder has `held_over`, and the invoice has `total_held_over`. They're there only if the
run has both `invoice` and `minimum_bill`, and on a final invoice they're 0.00. With no `invoice`, a
minimum changes nothing.

## When two names are the same

Kinds of cost and a record's company, currency and holders are matched, and repeated holders, listed
titles, labels, costs and invoice numbers are found, without regard to case, invisible characters or
how an accent was typed. The invisible characters are Unicode's default ignorable ones, U+FFF9 to
U+FFFB, and every control character that isn't white space. U+2800, a blank Braille cell, counts as a
space. Spaces at either end are ignored, and any gap between words counts as one space. Turkish ı and
İ count as i, and each of these groups counts as one mark:

- apostrophes: U+0027, U+2018, U+2019 and U+02BC
- double quotes: U+0022, U+201C and U+201D
- hyphens and dashes: U+002D, U+2010 to U+2014, and U+2212

Any other difference makes two names, so both holders are paid, or the cost isn't deducted. "OBrien"
differs from "O'Brien", "J.S. Bach" from "J. S. Bach", and "Ines" from "Inés". Look-alike letters of
different alphabets differ too, such as a Latin and a Cyrillic A. Names are printed as they were
entered.

A program or an agreement has to spell a title exactly. If its title would count as a repeat of a
listed one, the refusal gives the listed title and says that it's typed differently.

## The library

Add this folder to your project with `stet add DIR local/royalties`. [royalties.stet](royalties.stet)
lists what you can use. Build a `Run` (src/run.stet has its fields) and pass it to `calculate`. That
does no input or output, and fails with `TooLarge` or a `Problem`, which has a case for each mistake
(src/problem.stet). `render` lays out the result. To bill in stages, set the run's `invoice` to a
`Stage`, and push each invoice's `record` onto its `earlier_invoices`. To hold over small amounts,
set its `minimum_bill` too. The fields that only some invoices have in JSON are optionals, which are
none on the others.

If you read a run from JSON, use `json.decode_strict`, as the command does. With `json.decode`, a
misspelled field such as "advnce" is lost. When a running time is refused, the error's `path` and
`public_message()` name the work, though `"{e}"` leaves it out.

```stet
import time
import local/royalties { Agreement, Evening, Holder, Run, RunningTime }

test "five percent of three quarters of the house" {
  date = time.Date { year: 2027, month: 3, day: 5 }
  terms = Agreement { work: "Dawn", role: :choreographer, percent: 5, guarantee: :per_evening(150) }
  bill = royalties.calculate(Run {
    company: "Harbor Ballet",
    currency: "USD",
    works: Map.of_pairs([
      ("Dawn", RunningTime { seconds: 1800 }),
      ("Reel", RunningTime { seconds: 600 }),
    ]),
    evenings: [Evening { date, program: ["Dawn", "Reel"], receipts: 8000 }],
    holders: [Holder { name: "Ines Varga", advance: 100, agreements: [terms] }],
  })

  expect bill.holders[0].earned == 300 and bill.total == 200
}
```

## What's proved

The library and the command share one calculation, `invoice.calculate`. For every invoice it makes:

- It covers all of the run's evenings, or if it's interim, just those on or before its date. Only
  those evenings are divided and earn royalties.
- A cost is deducted if its kind is permitted, and otherwise it's listed as not permitted. None is
  dropped or counted twice.
- An evening's receipts, less its permitted costs, are divided exactly among all the works on its
  program. Each share is less than a cent from its exact proportion of the running time. If those
  costs are more than the receipts, each share is zero.
- The odd cents go to the works that lost most by rounding down, and in a tie to the earlier one. So
  a place on the program never gets less than a shorter one on the same evening.
- An agreement earns on the evenings when its work was performed, and on no others.
- It earns the greater of its percentage and its guarantee, by the evening or by the run as agreed.
  A guarantee for the run doesn't apply on an interim invoice, or if the work was never performed.
- A holder's advance is deducted once, from royalties only, and never by more than they come to.
- A holder's share is royalties, less the advance, plus fees. Percentages and fees are rounded to the
  nearest cent, with a half going up.
- A holder is due their share, less what was billed before and what's held over, and never below
  zero. If too much was billed, an interim invoice shows that as overbilled, and a final one credits it.
- An amount is held over just when the invoice is interim and the amount is below the run's
  `minimum_bill`. It's held over whole, and the record has that holder billed 0.00.
- The three totals are the sums of what's due, credited and held over, and the record has what each
  holder is due and credited. It also has the run's company and currency, and its number of records.
- Nobody is credited more than was billed for them, or both billed and credited.

Comparing one invoice with another (src/cross_invoice_proofs.stet):

- After a final invoice, each holder's bills less their credits are exactly what a single invoice for
  the run gives them, whatever the earlier invoices were.
- Invoicing again under a new number, with the last record added and nothing else changed, bills and
  credits nothing.
- An invoice's record is refused in a run with another company or currency, or with fewer other
  records than the invoice was made with.
- Adding an invoice's record to its own run never gets the run refused for a mistake, if the next
  invoice has a new number, and is either final or follows an interim one that stops no later.
- Adding a `minimum_bill` changes nobody's credit or overbilled amount. It changes what a holder is
  due only if their own amount is held over.

A run is always refused if it has any of these mistakes:

- a work or a holder that's listed twice
- two evenings with the same date and label
- a performance with no label that shares its date
- two costs of the same kind and amount on one evening
- two agreements for the same holder, work and role
- a title that isn't listed in `works`
- a work whose percents add up to over 100
- an agreement with neither a percent above 0 nor a guarantee
- one of the eight mistakes under [Billing in stages](#billing-in-stages)

Any other run is refused only as too large, and only if one of these really is above
92,233,720,368,547,758.07: any evening's permitted costs, a holder's royalties before the advance,
what they're owed to date, the sum of their earlier bills, or one of the three totals.

All of these proofs have three limits:

- They cover the calculation, if it doesn't run out of memory. Reading a run and printing its invoice
  are only tested. The command also refuses what it can't read as a run, such as a negative amount.
- Deciding [when two names are the same](#when-two-names-are-the-same) is only tested. That's how
  permitted costs, repeats, another company's or currency's records and a holder's earlier bills are
  found. Someone who's entered under two different names is paid twice.
- Earlier bills and credits are just those in `earlier_invoices`. A list that passes the checks can
  still be incomplete, or differ from what was really sent for this run.

## What's only tested

- That comparing names (`names.key`) ignores case, extra spaces, invisible characters and how an
  accent, an apostrophe, a double quote or a hyphen was typed, and tells other spellings apart.
- That the order of evenings, holders and agreements changes nobody's share.
- That the command and royalties.stet pass a run to `invoice.calculate`, and its invoice back.
- Reading JSON and running times. That includes refusing an unknown field, a field or a title that's
  given twice, and a guarantee with both `per_evening` and `per_run`.
- Which mistake a refusal names, which title or record it gives, the error messages and the exit codes.
- The printed and JSON invoices, and that a record reads back from JSON. The printed box office,
  royalties, advances, fees, earlier bills, credits, amounts held over and totals are checked on
  generated runs. The layout, and the note that a guarantee is short, are checked on examples.

Whole invoices are also compared with a plain model, on generated runs and on generated series of
stages and corrections. The time taken grows with agreements times the number of evenings and works:
10,000 evenings, each with three of 300 works, and 900 agreements take about a quarter of a second.
Earlier invoices add about a second for each million entries.
