// Holds over the amounts that are below a run's minimum bill.
import ./invoice { Invoice, calculate }
import ./money { Money }
import ./run { Entry, Fee, Run }
import ./samples { dues, final, followed_by, interim, record_of, three_months, with_minimum }

fn held_over(bill: Invoice) -> List<Money?> { bill.holders.map(statement => statement.held_over) }

fn through_march(minimum: Money = 150) -> Run { with_minimum(minimum, interim("1", "2027-03-31")) }

fn through_april() -> Run { followed_by(through_march(), interim("2", "2027-04-30")) }

test "an amount below the minimum is held over, and isn't recorded as billed" {
  bill = calculate(through_march())
  expect bill.holders[1].owed_to_date == 120
  expect dues(bill) == [0, 0, 400] and bill.total == 400
  expect held_over(bill) == [0, 120, 0] and bill.total_held_over == 120
  expect record_of(through_march()).holders
    == [Entry { name: "Ann" }, Entry { name: "Bo" }, Entry { name: "The Archive", billed: 400 }]
}

test "the next invoice picks up what was held over" {
  second = calculate(through_april())
  expect dues(second) == [200, 240, 0] and second.total == 440 and second.total_held_over == 0

  third = calculate(followed_by(through_april(), final("3")))
  expect dues(third) == [300, 260, 0] and third.total == 560
}

test "exactly the minimum is billed, and each holder is compared separately" {
  (minimum, due, held): (Money, Money, Money) =
    each((120.00, 520, 0), (0.00, 520, 0), (120.01, 400, 120), (400.01, 0, 520))
  bill = calculate(through_march(minimum))
  expect bill.total == due and bill.total_held_over == held
}

test "royalties and fees count together toward the minimum" {
  var run = through_march()
  run.holders[1].fees.push(Fee { kind: :coaching, description: "notes", rate: 30 })
  bill = calculate(run)
  expect dues(bill) == [0, 150, 400] and bill.total == 550
}

test "a small correction is held over, and doesn't grow by being held over again" {
  var run = followed_by(through_april(), interim("2b", "2027-04-30"))
  run.evenings[1].receipts = 13_000
  bill = calculate(each(run, followed_by(run, interim("2c", "2027-04-30"))))
  expect held_over(bill) == [25, 10, 0] and bill.total_held_over == 35
  expect dues(bill) == [0, 0, 0] and bill.total == 0
}

test "an excess is shown as overbilled, however small" {
  var run = followed_by(through_april(), interim("2b", "2027-04-30"))
  run.evenings[1].receipts = 11_000
  bill = calculate(run)
  expect bill.holders.map(statement => statement.overbilled) == [25, 10, 0]
  expect held_over(bill) == [0, 0, 0] and bill.total_held_over == 0 and bill.total == 0
}

test "a minimum does nothing without an invoice, and nothing is held over without a minimum" {
  single = calculate(with_minimum(1000, none))
  expect single.total == 1400 and single == calculate(three_months(none))

  first = calculate(Run { ..through_march(), minimum_bill: none })
  expect first.total == 520
  for bill in [single, first] {
    expect held_over(bill) == [none, none, none] and bill.total_held_over is none
  }
}

test "a final invoice bills what was held over, though it's still below the minimum" {
  expect calculate(through_march(1000)).total == 0

  last = calculate(followed_by(through_march(1000), final("2")))
  expect dues(last) == [500, 500, 400] and last.total == 1400
  expect held_over(last) == [0, 0, 0] and last.total_held_over == 0
}

test "a final invoice bills and credits a correction, however small" {
  var run = followed_by(followed_by(through_april(), final("3")), final("4"))
  run.evenings[2].receipts = 11_000
  run.holders[2].fees[0].rate = 400.01
  bill = calculate(run)
  expect dues(bill) == [0, 0, 0.01] and bill.total_held_over == 0
  expect bill.holders[0].credit == 25 and bill.total_credit == 25
}
