# Dance Staging Royalties

An archive licenses dances, and companies stage them from written notation. This program works out
what a company owes for a run of performances. You enter each evening's program and receipts, and the
terms of each rights holder, and it gives you an invoice. It's a Stet library with a small command.

Before you send a real invoice, read the [limits](#limits). The calculation is
[proved](#whats-proved), while reading a run and printing its invoice are
[only tested](#whats-only-tested).

## A first invoice

Save this run as run.json, in the project's folder:

```json
{
  "company": "Harbor Ballet",
  "currency": "USD",
  "permitted_costs": ["tax"],
  "works": { "Dawn": "30:00", "Reel": "10:00" },
  "evenings": [
    {
      "date": "2027-03-05",
      "program": ["Dawn", "Reel"],
      "receipts": 1100.00,
      "costs": [{ "kind": "tax", "amount": 100.00 }]
    }
  ],
  "holders": [
    { "name": "Ann", "agreements": [{ "work": "Dawn", "role": "composer", "percent": 10 }] }
  ]
}
```

Build the command with `stet build`, and then give it the run:

```sh
tmp/main run.json
```

It prints this invoice:

```text
Royalty invoice for Harbor Ballet

BOX OFFICE

2027-03-05
  Receipts                         1,100.00
  Permitted costs                   -100.00
  Net to divide                    1,000.00
    Dawn (30:00)                     750.00
    Reel (10:00)                     250.00

RIGHTS HOLDERS

Holder: Ann
  Dawn, as composer
    2027-03-05: 10% of 750.00         75.00
  Due                                 75.00

TOTAL DUE, USD                        75.00
```

With `--json` it prints the invoice as JSON, and with no file it reads standard input. It exits with 1
if the run is refused, 2 for a wrong option or a file that can't be read, and 3 if the invoice can't be
written. [examples/spring.json](examples/spring.json) is a fuller run, with guarantees, advances and
fees, and [examples/spring.txt](examples/spring.txt) is its invoice.

## How an invoice is worked out

1. Each cost of a permitted kind comes off its evening's receipts, down to zero. Any other cost is
   listed as not permitted.
2. The rest is divided exactly among all the works on the program, by running time. Each share is
   rounded down. The odd cents go to the works that lost most by that, and in a tie to the earlier one.
3. An agreement earns its percent of its work's share, on the evenings when that work was performed.
4. If its guarantee is more, it earns that instead. A `per_evening` guarantee is compared on each of
   those evenings, and a `per_run` one with their total. A work that was never performed earns neither.
5. A holder's advance comes off their royalties once, and never by more than they come to.
6. The holder is owed what's left, plus their fees. Percentages and fees are rounded to the nearest
   cent, with a half going up.

## Entering a run

A run is one JSON object. The fields in brackets can be left out.

| Object | Fields |
|-|-|
| run | `company`, `currency`, [`permitted_costs`]: kinds of cost, `works`: each title with its running time, `evenings`, `holders`, [`invoice`], [`earlier_invoices`]: records, [`minimum_bill`] |
| evening | `date`, [`label`], `program`: the titles that were performed, `receipts`, [`costs`] |
| cost | `kind`, `amount` |
| holder | `name`, [`advance`], [`agreements`], [`fees`] |
| agreement | `work`, `role`: `choreographer`, `composer` or `notator`, [`percent`], [`guarantee`]: `{"per_evening": 150}`, `{"per_run": 2000}` or `null` for none |
| fee | `kind`: `score_rental` or `coaching`, `description`, `rate`, [`quantity`] |
| invoice | `number`: a name, such as `"2027-014"`, [`through`]: a date |
| record | `number`, [`through`], [`company`], [`currency`], [`earlier_count`]: how many records it was made with, `holders`: entries |
| entry | `name`, [`billed`], [`credited`] |

Enter each performance as an evening, even a matinee. List every work, including those that owe no
royalty and so have no agreement. A holder may have only fees, and two fees that are alike are both
charged.

A running time is minutes and seconds, such as "90:00", or hours, minutes and seconds, such as
"1:30:00". An invoice shows either as 90:00.

### Mistakes that are refused

A run gets no invoice if it has:

- a work or a holder that's listed twice
- a performance that shares its date, and has no label of its own
- two costs of the same kind and amount on one evening, permitted or not (if both are real, enter
  their sum)
- a title on a program or in an agreement that isn't spelled exactly as in `works`
- two agreements for the same holder, work and role
- a work whose percents add up to over 100
- an agreement with neither a percent above 0 nor a guarantee, even if its work wasn't performed (for
  a waived royalty, leave out the percent and give a guarantee of 0)

A run that's billed in stages is also refused for:

- earlier invoices without `invoice`
- an invoice number that's used twice, counting this invoice's
- a record whose `company` or `currency` differs from the run's
- a record whose `earlier_count` is more than the number of other records, since one must be missing
- a record's holder who isn't in the run, or is in that record twice
- a holder whose earlier credits add up to more than their earlier bills
- an interim invoice after a final one, or after one with a later `through`

The command also refuses what it can't read as a run, such as a negative amount, an unknown field, a
field that's given twice, or a guarantee with both `per_evening` and `per_run`.

### When two names are the same

When the program looks for repeats, permitted costs, or a record's company, currency and holders, it
ignores these differences between names:

- It ignores case, and how an accent was typed. Turkish ı and İ count as i.
- It ignores spaces at either end, and counts any gap as one space. A blank Braille cell, U+2800, is a
  space.
- It ignores invisible characters. Those are Unicode's default ignorable ones, U+FFF9 to U+FFFB, and
  the control characters that aren't white space.
- It ignores which apostrophe (U+0027, U+2018, U+2019, U+02BC), double quote (U+0022, U+201C, U+201D)
  or hyphen (U+002D, U+2010 to U+2014, U+2212) was typed.

Names are printed as they were entered. If a refused title differs from a listed one only in these
ways, the message gives the listed one.

## Billing in stages

To bill a long run as it goes, keep one growing run. Give it an `invoice` each time, and copy the
`record` that `--json` prints into `earlier_invoices` before the next. Each holder is due what they're
owed to date, less what was billed before (their earlier bills less their earlier credits), and never
below zero. An invoice with a `through` date is interim, and one without is final.

| | Interim | Final |
|-|-|-|
| Evenings | It covers those on or before that date. Later ones are only checked for mistakes. | It covers them all. |
| A guarantee for the run | It waits. A note shows how far a performed work is short of it. | It applies. |
| Evening guarantees, the advance and fees | They apply. | They apply. |
| Too much was billed | It's shown as overbilled, since later evenings may absorb it. | It's credited to the company, and doesn't come off the total due. |
| An amount below `minimum_bill` | It's held over. | It's billed, since there may be no later invoice. |

Say that two works of 30:00 share 12,000.00 on the 5th of March, April and May. Ann has 5% of one,
and an advance of 400.00. Bo has 2% of the other, with a guarantee of 500.00 for the run. The Archive
rents out a score for 400.00.

| `invoice` | Ann | Bo | The Archive | Total due |
|-|-:|-:|-:|-:|
| `{"number": "1", "through": "2027-03-05"}` | 0.00 | 120.00 | 400.00 | 520.00 |
| `{"number": "2", "through": "2027-04-30"}` | 200.00 | 120.00 | 0.00 | 320.00 |
| `{"number": "3"}` | 300.00 | 260.00 | 0.00 | 560.00 |

In JSON, each holder of a run with an `invoice` also has `owed_to_date`, `billed_before`, `overbilled`
and `credit`, and the invoice has `total_credit` and `record`. Any other run gets none of them.

### Making a correction

Correct the run itself, leave the old records as they are, and make another invoice. In
[examples/correction.json](examples/correction.json), May's receipts turn out to be 8,000.00, and the
Archive is owed 50.00 for coaching. [Its invoice](examples/correction.txt) bills that, and credits
100.00 for Ann.

If someone was billed for by mistake, keep their name in `holders` and remove their agreements and
fees. The next final invoice credits it all.

### Holding over small amounts

Give a run a `minimum_bill` to let small amounts build up. It's compared with all that each holder
would be due, and exactly the minimum is billed. A smaller amount is held over whole. It isn't due or
recorded as billed, so a later invoice picks it up. With a minimum of 150.00 in the run above, invoice
"1" holds over Bo's 120.00, and invoice "2" bills 240.00 for Bo.

In JSON, a run with both `invoice` and `minimum_bill` gets `held_over` for each holder, and
`total_held_over`. With no `invoice`, a minimum changes nothing.

## Limits

**Works and names**

- "1:30" is 90 seconds, and not an hour and a half.
- An excerpt is listed as a work of its own, and earns nothing without its own agreements.
- Any difference that isn't [listed above](#when-two-names-are-the-same) makes two names, so a holder
  is paid twice, or a cost isn't deducted. "OBrien" differs from "O'Brien", "J.S. Bach" from
  "J. S. Bach", "Ines" from "Inés", and a Latin A from a Cyrillic one.

**Amounts**

- A run has one currency, which is only a label, and is always billed to two decimal places. So 10% of
  1,005 yen is 100.50, and an amount in dinars with three places is refused.
- Each agreement is rounded by itself, so that a holder can check their own line. That can add half a
  cent for each agreement on each evening: two holders with 50% of 1,000.01 get 500.01 each.
- No amount can be above 92,233,720,368,547,758.07. Nor can these sums: any evening's permitted costs
  (even after `through`), a holder's royalties before the advance, what they're owed to date, their
  earlier bills, and the totals that are due, credited and held over.

**Billing in stages**

- An interim invoice doesn't say that it left later evenings out, so a mistyped year can go unbilled
  until the final one.
- Forgetting `through` makes an invoice final, and no interim one can follow its record.
- Changed terms apply from the run's start. With a new percent, or a new holder of the rights, the
  evenings that were already billed are worked out again.
- The program knows only the records that you give it, and not what was really sent. If you leave out
  the newest, whatever was on it is billed again. A record from the same company's other run isn't
  noticed either.
- Records' counts aren't compared with each other. Two records that each have an `earlier_count` of 1
  are accepted, though a third must be missing.
- A record that lacks `company`, `currency` or `earlier_count` is checked only by those it has.
- Correcting the company's name means correcting it in the records too.

**Reading JSON in your own program**

- Use `json.decode_strict`, as the command does. `json.decode` loses a misspelled field such as
  "advnce".
- When a running time is refused, the error's `path` and `public_message()` name the work, but `"{e}"`
  leaves it out.

**Time taken**

- It grows with agreements times the number of evenings and works. A run of 10,000 evenings, each with
  three of 300 works, and 900 agreements takes about a quarter of a second.
- It also grows with costs times permitted kinds. Matching 20,000 costs against 100 kinds takes about
  half a second.
- Earlier invoices add about a second for each million entries.

## The library

Add this folder to your project with `stet add DIR local/royalties`. [royalties.stet](royalties.stet)
lists what you can use. Build a [`Run`](src/run.stet) and pass it to `calculate`, which does no input
or output. It returns an `Invoice`, or fails with `TooLarge` or a [`Problem`](src/problem.stet), which
has a case for each mistake. `render` lays out the invoice. The fields are those of the JSON, and the
ones that only some invoices have are optionals.

```stet
import time
import local/royalties { Agreement, Evening, Holder, Run, RunningTime }

test "ten percent of the house" {
  date = time.Date { year: 2027, month: 3, day: 5 }
  terms = Agreement { work: "Dawn", role: :composer, percent: 10 }
  bill = royalties.calculate(Run {
    company: "Harbor Ballet",
    currency: "USD",
    works: Map.of_pairs([("Dawn", RunningTime { seconds: 1800 })]),
    evenings: [Evening { date, program: ["Dawn"], receipts: 1000 }],
    holders: [Holder { name: "Ann", agreements: [terms] }],
  })

  expect bill.total == 100
}
```

## What's proved

The library and the command share one calculation. `stet prove` shows that, for every run:

- The invoice follows the [six steps](#how-an-invoice-is-worked-out) above. Each share is less than a
  cent from its exact proportion, and is never less than that of a shorter work on the same evening.
- The evenings that it covers, and each holder's amounts, follow the rules for
  [billing in stages](#billing-in-stages) and holding over. Each total is the sum of the holders'.
- Its record has what each holder was billed and credited, and the run's company, currency and number
  of records.
- Nobody is credited more than was billed for them, or both billed and credited.
- A run with a mistake from the [two lists](#mistakes-that-are-refused) is refused. Any other is refused
  only if one of the sums under [Limits](#limits) really is too large.

It also compares one invoice with another:

- After a final invoice, each holder's bills less their credits are exactly what a single invoice for
  the run gives them, whatever the earlier invoices were.
- Invoicing again under a new number, with the last record added and nothing else changed, bills and
  credits nothing.
- An invoice's record is refused in a run with another company or currency, or with fewer other
  records than it was made with.
- Adding an invoice's record to its own run is never a mistake, if the next invoice has a new number,
  and is either final or follows an interim one that stops no later.
- Adding a `minimum_bill` changes nobody's credit or overbilled amount. It changes what a holder is
  due only if their own amount is held over.

The proofs assume that the calculation doesn't run out of memory. They take the comparison of names
as given, and count only the bills and credits in `earlier_invoices`.

## What's only tested

These parts have no proof, and `stet test --scripts` tries them:

- deciding when two names are the same, which is how repeats, permitted costs, another company's or
  currency's records and a holder's earlier bills are found
- reading JSON and running times, including a record that an invoice printed
- printing an invoice as text or JSON
- choosing which mistake a refusal names, its message and the exit code
- passing a run from the command or royalties.stet to the calculation, and its invoice back

The printed amounts are checked on generated runs, while the layout and the note that a guarantee is
short are checked on examples. The tests also compare whole invoices with a plain model, on generated
runs, stages and corrections. That the order of evenings, holders and agreements doesn't change what
anyone is due is only tested too.

## Where to read more

[NOTES.md](NOTES.md) has the rules that must always hold, and the finer ones that this page leaves
out. [AGENTS.md](AGENTS.md) shows a programmer around the code.
