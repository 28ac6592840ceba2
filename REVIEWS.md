# Reviews

## 2027-01-07, of commit eef2b28

No bug found.

### What was tried
- 1,000 generated histories of three interim and two final invoices, through the built command,
  against a model written for this review. They had tied running times, works danced twice, unsorted
  dates, corrected receipts, shuffled records and minimums within a cent of what was due. Every
  share, bill, credit and amount held over agreed, and each holder's printed lines added up.
- Odd numbers, dates and running times, the largest of each, and nulls, repeated fields and an
  unknown field in every kind of object. Each was read exactly or refused.
- Names with control characters, JSON's punctuation and other scripts, printed and read back from a
  record.
- Input that was empty, cut short, doubled, deeply nested, not UTF-8, reached by a link or the
  command's own output. Output to a full disk.
- The library from another project, with README.md's example and generated runs. Nothing panicked.
- 100,000 evenings, 100,000 works on one program, 20,000 holders and a million earlier entries. Each
  took under a second. The slowest run took 4 s: 1,000 evenings, each with all of 300 works, and 900
  agreements.

### For the owner to decide
These look deliberate, but could cost someone money. Unless it says otherwise, each has one work, one
evening with receipts of 1,000.00, and holders with 10% as composer.

1. **A missing space makes a different name.** "J. S. Bach" and "J.S. Bach" are both paid, for 200.00
   and with no warning. So are "山田 太郎" and "山田太郎". With "credit / debit fees" permitted, a cost
   of 200.00 for "credit/debit fees" is shown as not permitted, and the holder gets 100.00, not 80.00.
   README.md said that spacing is ignored, and now gives this limit, which the tests ask for. Should
   these count as the same? "Jo Ann" and "Joann" then would too.
2. **A final invoice ignores the minimum.** With a `minimum_bill` of 150.00, it bills 100.00. The
   ticket makes no such exception. This is the open question in NOTES.md.
3. **A missing record, or another run's, isn't noticed.** Without the record of "2",
   examples/correction.json bills 270.00 and credits nothing, in place of billing 50.00 and crediting
   100.00. Put that record in another company's run in EUR, whose holders are also Ann and Bo, and the
   final invoice bills nothing and credits 120.00, in place of billing 200.00.
4. **Marks outside README.md's list still make a different name.** "O'Brien" and "O´Brien" (U+00B4)
   are both paid. With „Karten“ (U+201E) permitted, the same word in straight quotes isn't deducted.
5. **An evening entered twice is billed twice if just one copy has a label.** The holder gets 200.00.
   Should two performances on one date both need a label?

The limits that the owner has already settled behave as described: "Ines" and "Inés", look-alike
alphabets, yen billed to two places, and two halves of 1,000.01 coming to 1,000.02.

## 2027-01-07, of commit d3be013

A second review, of what the first didn't try. It found one small bug. Unless it says otherwise, each
case has one work, one evening with receipts of 1,000.00, and holders with 10% as composer.

### Bug: some invisible characters still make a different name
README.md says that names are matched without regard to invisible characters, and NOTES.md that a name
with nothing in it to see is refused as blank. These break those rules, and each exits with 0. They're
rare, and would come from pasted text.

| Input, as JSON | The right answer | What the program did |
|-|-|-|
| Holders `"Ann Lee"` and `"Ann Lee\u2800"` (a blank Braille cell) | Refused as listed twice, as with `\u200b` | Billed 200.00, under two headings that look the same |
| The same with `\u007f` or `\u001f` (control characters) | Refused as listed twice | Billed 200.00, and printed U+FFFD after the second name |
| `"commission"` is permitted, and a cost of 200.00 is for `"com\u001fmission"` | 80.00 | Billed 100.00, and showed the cost as not permitted |
| A holder named just `"\u2800"` | Refused as blank | Billed 100.00, under "Holder:" with no name to see |

Every control character that isn't white space makes a different name, and so do U+FFF9 to U+FFFB.

### What was tried
- Every character of Unicode 14 against its other cases and its composed and decomposed forms, 17,048
  pairs in all. Each pair matched. Then every space, control and format character inside a name.
- 30,000 copies of the two examples with a few bytes changed. None panicked. Each of the 2,516 that
  were accepted gave the same invoice once Python had read it and written its fields in another order.
- Amounts in quotes or with exponents, escaped field names, a byte-order mark, UTF-16, and line
  separators and direction marks in printed names.
- The command's options, odd file names, a folder, and closed input and output.
- Changes between stages: a new percent, a new holder of the same rights, a late advance, evenings
  removed, and a minimum that's raised or dropped.
- The library from a project whose modules have the same names as its own. Generated runs and invoices
  were saved as JSON and read back unchanged, and the invoices printed without a panic.
- Many costs, fees and works, and very long names. The slowest took 5 s: 10,000 evenings with 20 costs
  each, and 100 permitted kinds.

### For the owner to decide
These look deliberate, but could cost someone money. The first review's five still stand.

6. **A running time of "1:30" is 90 seconds.** If an hour and a half was meant, and the other work
   lasts 30:00, its holder gets 4.76, not 75.00. The right form is "90:00". "1:30:00" is refused, but
   the message says `works.*`, and doesn't name the work.
7. **Terms can't change during a run.** With evenings in March and April, Ann is billed 100.00 for
   March. If her percent then becomes 20, April's invoice bills 300.00, not 200.00. If her agreement
   passes to her estate instead, it bills 200.00 for the estate, March included. The company gets the
   first 100.00 back only on the final invoice.
8. **An excerpt earns nothing under the whole work's agreement.** NOTES.md says to list it as a work of
   its own, but not that it needs agreements of its own. An evening of just the excerpt pays 0.00.
9. **A cost that's entered twice is deducted twice.** With two costs of 200.00 for "tax", the holder
   gets 60.00, not 80.00. The invoice shows only their sum, so a holder can't see the repeat.
10. **An interim invoice doesn't say that it left evenings out.** One dated 2072 in place of 2027
    earns nothing until the final invoice.
11. **Leaving out `through` makes an invoice final.** With a guarantee of 500.00 for the run, the first
    month bills 500.00, not 100.00. Once its record is added, every interim invoice is refused.
12. **Only the command is sure to refuse a misspelled field.** A caller of the library that reads a run
    with `json.decode`, and not `json.decode_strict`, loses "advnce" and "thru", and gets a final
    invoice with no advance deducted. README.md doesn't warn of that.
