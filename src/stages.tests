// Bills one run in stages, and corrects it.
import ./invoice { Invoice, calculate }
import ./money { Money }
import ./problem { Problem }
import ./run { Agreement, Cost, Entry, Evening, Fee, Holder, Record, Run, Stage }
import ./samples {
  billing, corrected_may_with_coaching, date, dues, final, followed_by, interim, largest,
  monthly_records, premiere, three_months,
}

test "a first invoice that's final gives what a single one does" {
  bill = calculate(three_months(each(none, final("1"))))
  expect dues(bill) == [500, 500, 400] and bill.total == 1400
}

test "an interim invoice has the advance and the fees, but not the run's guarantee" {
  bill = calculate(three_months(interim("1", "2027-03-05")))
  expect bill.evenings.map(evening => evening.date) == [date("2027-03-05")]
  expect dues(bill) == [0, 120, 400] and bill.total == 520
  expect bill.holders[0].advance_left == 100
}

test "the run's guarantee waits even if an interim invoice covers every evening" {
  expect dues(calculate(three_months(interim("1", "9999-12-31")))) == [500, 360, 400]
}

test "an interim invoice picks its evenings by date, and keeps the order they were entered in" {
  var run = three_months(interim("1", "2027-04-05"))
  run.evenings.reverse()
  expect calculate(run).evenings.map(evening => evening.date)
    == [date("2027-04-05"), date("2027-03-05")]
}

test "an evening's guarantee applies at once, and later programs are still checked" {
  (through, evenings, due, total) = each(("2027-03-31", 1, 75, 595), ("2027-03-04", 0, 0, 400))
  var run = three_months(interim("1", through))
  terms = Agreement { work: "Ember", role: :notator, percent: 1, guarantee: :per_evening(75) }
  run.holders.push(Holder { name: "Cy", agreements: [terms] })
  bill = calculate(run)
  expect bill.evenings.size == evenings
  expect bill.holders[3].due.units == due * 100 and bill.total.units == total * 100

  run.evenings[2].program.push("Dusk")
  expect calculate(run) fails Problem.unknown_work_in_program(date("2027-05-05"), "Dusk")
}

test "an evening after an interim invoice's date can't be entered twice" {
  var run = three_months(interim("1", "2027-03-05"))
  run.evenings.push(run.evenings[2])
  expect calculate(run) fails Problem.repeated_evening(date("2027-05-05"))
}

fn credits(bill: Invoice) -> List<Money?> { bill.holders.map(holder => holder.credit) }

test "an invoice's record lists every holder, even one who's due nothing" {
  expect monthly_records(1)[0] == Record {
    number: "1",
    through: date("2027-03-05"),
    company: "Harbor Ballet",
    currency: "USD",
    earlier_count: 0,
    holders: [
      Entry { name: "Ann" },
      Entry { name: "Bo", billed: 120 },
      Entry { name: "The Archive", billed: 400 },
    ],
  }
}

test "each month bills only what's new, and the three come to a single invoice" {
  second = calculate(three_months(interim("2", "2027-04-30"), monthly_records(1)))
  expect dues(second) == [200, 120, 0] and second.total == 320

  third = calculate(three_months(final("3"), monthly_records(2)))
  expect dues(third) == [300, 260, 0] and third.total == 560
  expect monthly_records(3).sum(record => record.holders.sum(entry => entry.billed.units))
    == 1400_00
}

test "an interim invoice credits nothing, and later evenings absorb what was overbilled" {
  var run = three_months(interim("2b", "2027-04-30"), monthly_records(2))
  run.evenings[1].receipts = 2000
  corrected = calculate(run)
  expect corrected.total == 0 and corrected.total_credit == 0 and credits(corrected) == [0, 0, 0]
  expect corrected.holders.map(holder => holder.owed_to_date) == [0, 140, 400]
  expect corrected.holders.map(holder => holder.overbilled) == [200, 100, 0]

  last = calculate(followed_by(run, final("3")))
  expect dues(last) == [50, 260, 0] and last.total == 310
  expect credits(last) == [0, 0, 0] and last.total_credit == 0
}

test "a final invoice credits what was overbilled, once, and not out of the total due" {
  run = corrected_may_with_coaching()
  fourth = calculate(run)
  expect dues(fourth) == [0, 0, 50] and fourth.total == 50
  expect credits(fourth) == [100, 0, 0] and fourth.total_credit == 100
  expect fourth.holders.all(holder => holder.overbilled == 0)

  fifth = calculate(followed_by(run, final("5")))
  expect fifth.holders[0].billed_before == 400
  expect fifth.total == 0 and fifth.total_credit == 0
}

// Dawn takes 1,000.00 in March and again in April. Ann's 10% of March has been billed.
fn billed_for_march(take stage: Stage) -> Run {
  var run = Run { ..premiere(["Ann"], "Dawn"), invoice: stage }
  run.evenings.push(Evening { ..run.evenings[0], date: date("2027-04-05") })
  run.earlier_invoices = [Record { ..billing("1", "Ann", 100), through: date("2027-03-31") }]
  run
}

test "a new percent applies from the run's start" {
  var run = billed_for_march(interim("2", "2027-04-30"))
  run.holders[0].agreements[0].percent = 20
  expect calculate(run).total == 300
}

test "a new holder of the rights is owed from the run's start, and the old one is credited" {
  var run = billed_for_march(final("2"))
  run.holders = [Holder { name: "Ann" }, Holder { ..run.holders[0], name: "Ann's estate" }]
  bill = calculate(run)
  expect dues(bill) == [0, 200] and credits(bill) == [100, 0]
}

test "a record may spell a name in another way" {
  run = three_months(interim("2", "2027-04-30"), monthly_records(1))
  var respelled = copy run
  respelled.earlier_invoices[0].holders[1].name = "BO"
  expect calculate(respelled) == calculate(run)
}

test "earlier credits may come to the earlier bills, in any order, but not to more" {
  expect calculate(three_months(final("3"), [
    billing("1", "Ann", 10, 10.01),
  ])) fails Problem.credited_more_than_billed("Ann")

  records: List<Record> = [billing("2", "Ann", 0, 10), billing("1", "ANN", 10)]
  expect dues(calculate(three_months(final("3"), records))) == [500, 500, 400]
}

test "credits that are too large to add up are still refused as more than was billed" {
  records: List<Record> = [billing("1", "Ann", largest, largest), billing("2", "Ann", 0, largest)]
  expect calculate(three_months(final("3"), records)) fails Problem.credited_more_than_billed("Ann")
}

test "a record's holder has to be in the run, and in that record only once" {
  var run = three_months(final("3"), monthly_records(2))
  at = each(0..2)
  number = run.earlier_invoices[at].number
  run.earlier_invoices[at].holders.push(Entry { name: "BO" })
  expect calculate(run) fails Problem.repeated_holder_in_record(number, "BO")

  run.earlier_invoices[at].holders[3].name = "Bob"
  expect calculate(run) fails Problem.unknown_holder_in_record(number, "Bob")
}

test "earlier invoices need an invoice" {
  expect calculate(
    three_months(none, monthly_records(1))
  ) fails Problem.earlier_invoices_without_invoice("1")
}

test "a number can't be used twice, by this invoice or among the earlier ones" {
  first = billing("A-1", "Ann", 10)
  expect calculate(three_months(final("a-1"), [first])) fails Problem.repeated_invoice_number("a-1")
  expect calculate(three_months(final("2"), [first, first])) fails Problem.repeated_invoice_number(
    "A-1"
  )
}

test "an interim invoice can't follow a final one, wherever its record is" {
  var run = three_months(interim("4", "2027-12-31"), monthly_records(3))
  run.earlier_invoices.swap(each(0..3), 2)
  expect calculate(run) fails Problem.interim_after_final("4", "3")
}

test "an interim invoice may stop on the same date as an earlier one, but not before" {
  var run = three_months(interim("2b", "2027-04-30"), monthly_records(2))
  run.earlier_invoices.swap(each(0..2), 1)
  expect calculate(run).total == 0

  run.invoice = interim("2b", "2027-04-29")
  expect calculate(run) fails Problem.through_before_earlier("2b", "2", date("2027-04-30"))
}
