// Notices a record that's missing, or that's for another company or currency.
import ./invoice { calculate }
import ./samples { final, monthly_records, three_months }

test "a record that's left out isn't billed again" {
  var run = three_months(final("4"), monthly_records(3))
  _ = run.earlier_invoices.remove(1)
  expect calculate(run) fails _
}

test "another company's record doesn't come off the bill" {
  var run = three_months(final("9"), monthly_records(1))
  run.company = "Lake Dance"
  expect calculate(run) fails _
}

test "nor does a record in another currency" {
  var run = three_months(final("9"), monthly_records(1))
  run.currency = "EUR"
  expect calculate(run) fails _
}
