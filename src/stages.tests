// Bills one run in stages, and corrects it.
import ./invoice { Invoice, calculate }
import ./money { Money }
import ./problem { Problem }
import ./run { Agreement, Evening, Holder, Record, Run, Stage }
import ./samples {
  billing, corrected_may_with_coaching, date, dues, final, followed_by, interim, monthly_records,
  premiere, three_months,
}

test "a first invoice that's final gives what a single one does" {
  bill = calculate(three_months(each(none, final("1"))))
  expect dues(bill) == [500, 500, 400] and bill.total == 1400
}

test "an interim invoice has the advance and the fees, but not the run's guarantee" {
  bill = calculate(three_months(interim("1", "2027-03-05")))
  expect bill.evenings.map(evening => evening.date) == [date("2027-03-05")]
  expect dues(bill) == [0, 120, 400] and bill.total == 520
  expect bill.holders[0].advance_left == 100
}

test "the run's guarantee waits even if an interim invoice covers every evening" {
  expect dues(calculate(three_months(interim("1", "9999-12-31")))) == [500, 360, 400]
}

test "an interim invoice picks its evenings by date, and keeps the order they were entered in" {
  var run = three_months(interim("1", "2027-04-05"))
  run.evenings.reverse()
  expect calculate(run).evenings.map(evening => evening.date)
    == [date("2027-04-05"), date("2027-03-05")]
}

test "an evening's guarantee applies at once, and later programs are still checked" {
  (through, evenings, due, total) = each(("2027-03-31", 1, 75, 595), ("2027-03-04", 0, 0, 400))
  var run = three_months(interim("1", through))
  terms = Agreement { work: "Ember", role: :notator, percent: 1, guarantee: :per_evening(75) }
  run.holders.push(Holder { name: "Cy", agreements: [terms] })
  bill = calculate(run)
  expect bill.evenings.size == evenings
  expect bill.holders[3].due.units == due * 100 and bill.total.units == total * 100

  run.evenings[2].program.push("Dusk")
  expect calculate(run) fails Problem.unknown_work_in_program(date("2027-05-05"), "Dusk")
}

test "an evening after an interim invoice's date can't be entered twice" {
  var run = three_months(interim("1", "2027-03-05"))
  run.evenings.push(run.evenings[2])
  expect calculate(run) fails Problem.repeated_evening(date("2027-05-05"))
}

fn credits(bill: Invoice) -> List<Money?> { bill.holders.map(statement => statement.credit) }

test "each month bills only what's new, and the three come to a single invoice" {
  second = calculate(three_months(interim("2", "2027-04-30"), monthly_records(1)))
  expect dues(second) == [200, 120, 0] and second.total == 320

  third = calculate(three_months(final("3"), monthly_records(2)))
  expect dues(third) == [300, 260, 0] and third.total == 560
  expect monthly_records(3).sum(record => record.holders.sum(entry => entry.billed.units))
    == 1400_00
}

test "an interim invoice credits nothing, and later evenings absorb what was overbilled" {
  var run = three_months(interim("2b", "2027-04-30"), monthly_records(2))
  run.evenings[1].receipts = 2000
  corrected = calculate(run)
  expect corrected.total == 0 and corrected.total_credit == 0 and credits(corrected) == [0, 0, 0]
  expect corrected.holders.map(statement => statement.owed_to_date) == [0, 140, 400]
  expect corrected.holders.map(statement => statement.overbilled) == [200, 100, 0]

  last = calculate(followed_by(run, final("3")))
  expect dues(last) == [50, 260, 0] and last.total == 310
  expect credits(last) == [0, 0, 0] and last.total_credit == 0
}

test "a final invoice credits what was overbilled, once, and not out of the total due" {
  run = corrected_may_with_coaching()
  fourth = calculate(run)
  expect dues(fourth) == [0, 0, 50] and fourth.total == 50
  expect credits(fourth) == [100, 0, 0] and fourth.total_credit == 100
  expect fourth.holders.all(statement => statement.overbilled == 0)

  fifth = calculate(followed_by(run, final("5")))
  expect fifth.holders[0].billed_before == 400
  expect fifth.total == 0 and fifth.total_credit == 0
}

// Dawn takes 1,000.00 in March and again in April. Ann's 10% of March has been billed.
fn billed_for_march(take stage: Stage) -> Run {
  var run = Run { ..premiere(["Ann"], "Dawn"), invoice: stage }
  run.evenings.push(Evening { ..run.evenings[0], date: date("2027-04-05") })
  run.earlier_invoices = [Record { ..billing("1", "Ann", 100), through: date("2027-03-31") }]
  run
}

test "a new percent applies from the run's start" {
  var run = billed_for_march(interim("2", "2027-04-30"))
  run.holders[0].agreements[0].percent = 20
  expect calculate(run).total == 300
}

test "a new holder of the rights is owed from the run's start, and the old one is credited" {
  var run = billed_for_march(final("2"))
  run.holders = [Holder { name: "Ann" }, Holder { ..run.holders[0], name: "Ann's estate" }]
  bill = calculate(run)
  expect dues(bill) == [0, 200] and credits(bill) == [100, 0]
}
