# Reviews

## 2027-01-07, of commit eef2b28

No bug found.

### What was tried
- 1,000 generated histories of three interim and two final invoices, through the built command,
  against a model written for this review. They had tied running times, works danced twice, unsorted
  dates, corrected receipts, shuffled records and minimums within a cent of what was due. Every
  share, bill, credit and amount held over agreed, and each holder's printed lines added up.
- Odd numbers, dates and running times, the largest of each, and nulls, repeated fields and an
  unknown field in every kind of object. Each was read exactly or refused.
- Names with control characters, JSON's punctuation and other scripts, printed and read back from a
  record.
- Input that was empty, cut short, doubled, deeply nested, not UTF-8, reached by a link or the
  command's own output. Output to a full disk.
- The library from another project, with README.md's example and generated runs. Nothing panicked.
- 100,000 evenings, 100,000 works on one program, 20,000 holders and a million earlier entries. Each
  took under a second. The slowest run took 4 s: 1,000 evenings, each with all of 300 works, and 900
  agreements.

### For the owner to decide
These look deliberate, but could cost someone money. Unless it says otherwise, each has one work, one
evening with receipts of 1,000.00, and holders with 10% as composer.

1. **A missing space makes a different name.** "J. S. Bach" and "J.S. Bach" are both paid, for 200.00
   and with no warning. So are "山田 太郎" and "山田太郎". With "credit / debit fees" permitted, a cost
   of 200.00 for "credit/debit fees" is shown as not permitted, and the holder gets 100.00, not 80.00.
   README.md said that spacing is ignored, and now gives this limit, which the tests ask for. Should
   these count as the same? "Jo Ann" and "Joann" then would too.
2. **A final invoice ignores the minimum.** With a `minimum_bill` of 150.00, it bills 100.00. The
   ticket makes no such exception. This is the open question in NOTES.md.
3. **A missing record, or another run's, isn't noticed.** Without the record of "2",
   examples/correction.json bills 270.00 and credits nothing, in place of billing 50.00 and crediting
   100.00. Put that record in another company's run in EUR, whose holders are also Ann and Bo, and the
   final invoice bills nothing and credits 120.00, in place of billing 200.00.
4. **Marks outside README.md's list still make a different name.** "O'Brien" and "O´Brien" (U+00B4)
   are both paid. With „Karten“ (U+201E) permitted, the same word in straight quotes isn't deducted.
5. **An evening entered twice is billed twice if just one copy has a label.** The holder gets 200.00.
   Should two performances on one date both need a label?

The limits that the owner has already settled behave as described: "Ines" and "Inés", look-alike
alphabets, yen billed to two places, and two halves of 1,000.01 coming to 1,000.02.
