# Dance Staging Royalties

A Stet library that works out what a company owes for a run of notated dances, and a small command
that drives it. It takes the permitted costs off each evening's receipts, divides the rest among the
works by running time, pays each agreement the greater of its percentage and its guarantee, deducts
advances, adds fees, and returns an invoice with each rights holder's share.

[NOTES.md](NOTES.md) has the rules for guarantees, advances and rounding, and any open question.

## The command

    stet build
    tmp/main examples/spring.json           # prints the invoice in examples/spring.txt
    tmp/main --json < examples/spring.json  # prints the same invoice as JSON

It exits with 1 if the run has a mistake in it, 2 for a wrong option or a file that can't be read,
and 3 if the invoice can't be written.

A run is one JSON object. [examples/spring.json](examples/spring.json) uses every field. Those in
brackets here can be left out, and any other is refused.

| Object | Fields |
|-|-|
| run | `company`, `currency`, [`permitted_costs`]: kinds of cost, `works`: each title with its running time, such as `"28:30"`, `evenings`, `holders` |
| evening | `date`, [`label`], `program`: the titles that were performed, `receipts`, [`costs`] |
| cost | `kind`, `amount` |
| holder | `name`, [`advance`], [`agreements`], [`fees`] |
| agreement | `work`, `role`: `choreographer`, `composer` or `notator`, [`percent`], [`guarantee`]: `{"per_evening": 150}` or `{"per_run": 2000}` |
| fee | `kind`: `score_rental` or `coaching`, `description`, `rate`, [`quantity`] |

A run has one currency, which is only a label, and every currency is billed to two decimal places.
So 10% of 1,005 yen is billed as 100.50, and an amount in dinars with three places is refused.

A work that owes no royalty is listed in `works`, and has no agreement. A holder may have only fees.

An agreement needs a percent above 0 or a guarantee, even if its work wasn't performed, or the run
is refused. `"guarantee": null` means no guarantee. To record a waived royalty, leave out the
percent and state a guarantee of 0, as in `"guarantee": {"per_run": 0}`.

## When two names are the same

Kinds of cost are matched, and repeated holders, listed titles and labels are found, without regard
to case, spacing, invisible characters or how an accent was typed. Turkish ı and İ count as i, and
each of these groups counts as one mark:

- apostrophes: U+0027, U+2018, U+2019 and U+02BC
- double quotes: U+0022, U+201C and U+201D
- hyphens and dashes: U+002D, U+2010 to U+2014, and U+2212

Any other difference makes two names, so both holders are paid, or the cost isn't deducted. "OBrien"
differs from "O'Brien", and "Ines" from "Inés". Look-alike letters of different alphabets differ
too, such as a Latin and a Cyrillic A. Names are printed as they were entered.

A program or an agreement has to spell a title exactly. If its title would count as a repeat of a
listed one, the refusal gives the listed title and says that it's typed differently.

## The library

Add this folder to your project with `stet add DIR local/royalties`. [royalties.stet](royalties.stet)
lists what you can use. Build a `Run` (src/run.stet has its fields) and pass it to `calculate`. That
does no input or output, and fails with `TooLarge` or a `Problem`, which has a case for each mistake
(src/problem.stet). `render` lays out the result.

```stet
import time
import local/royalties { Agreement, Evening, Holder, Run, RunningTime }

test "five percent of three quarters of the house" {
  date = time.Date { year: 2027, month: 3, day: 5 }
  terms = Agreement { work: "Dawn", role: :choreographer, percent: 5, guarantee: :per_evening(150) }
  bill = royalties.calculate(Run {
    company: "Harbor Ballet",
    currency: "USD",
    works: Map.of_pairs([
      ("Dawn", RunningTime { seconds: 1800 }),
      ("Reel", RunningTime { seconds: 600 }),
    ]),
    evenings: [Evening { date, program: ["Dawn", "Reel"], receipts: 8000 }],
    holders: [Holder { name: "Ines Varga", advance: 100, agreements: [terms] }],
  })

  expect bill.holders[0].earned == 300 and bill.total == 200
}
```

## What's proved

For every invoice that `invoice.calculate` returns:

- A cost is deducted if its kind is permitted, and otherwise it's listed as not permitted. None is
  dropped or counted twice.
- An evening's receipts, less its permitted costs, are divided exactly among all the works on its
  program. Each share is less than a cent from its exact proportion of the running time. If those
  costs are more than the receipts, each share is zero.
- The odd cents go to the works that lost most by rounding down, and in a tie to the earlier one. So
  a place on the program never gets less than a shorter one on the same evening.
- An agreement earns on the evenings when its work was performed, and on no others.
- It earns the greater of its percentage and its guarantee, by the evening or by the run as agreed.
- A holder's advance is deducted once, from royalties only, and never by more than they come to.
- A holder's share is royalties, less the advance, plus fees, and the total is the sum of the shares.
  Percentages and fees are rounded to the nearest cent, with a half going up.
- The run had no repeated work, evening, holder or agreement, no unlisted title, no work whose
  percents add up to over 100, and no agreement with neither a percent above 0 nor a guarantee.

A run with none of those mistakes is refused only as too large, and only if one of these really is
above 92,233,720,368,547,758.07: an evening's permitted costs, a holder's royalties before the
advance, or the invoice's total.

The proofs start at a `Run` and stop at an `Invoice`, and they cover calls that finish without
running out of memory. They take two kinds of cost, or two names, to be the same when `names.key`
says so, and that function is only tested.

## What's only tested

- That `names.key` ignores case, spacing, invisible characters and how an accent, an apostrophe, a
  double quote or a hyphen was typed, and tells other spellings apart.
- That the order of evenings, holders and agreements changes nobody's share.
- That the command and royalties.stet pass a run to `invoice.calculate`, and its invoice back.
- Reading JSON and running times. That includes refusing an unknown field, a field or a title that's
  given twice, and a guarantee with both `per_evening` and `per_run`.
- Which mistake a refusal names, which listed title it gives, the error messages and the exit codes.
- The printed and JSON invoices. The printed box office, royalties, advances, fees and totals are
  checked on generated runs. The layout is checked on one example.

Whole invoices are also compared with a plain model, on generated runs. The time taken grows with
agreements times the number of evenings and works: 10,000 evenings of 300 works with 900 agreements
take about a quarter of a second.
