// Bills one run in stages, and corrects it.
import ./invoice { Invoice, calculate }
import ./money { Money }
import ./problem { Problem }
import ./run { Agreement, Cost, Holder, Stage }
import ./samples { date, interim, three_months }

const largest: Money = 92233720368547758.07

fn dues(bill: Invoice) -> List<Money> { bill.holders.map(holder => holder.due) }

test "a first invoice that's final gives what a single one does" {
  bill = calculate(three_months(each(none, Stage { number: "1" })))
  expect dues(bill) == [500, 500, 400] and bill.total == 1400
}

test "an interim invoice has the advance and the fees, but not the run's guarantee" {
  bill = calculate(three_months(interim("1", "2027-03-05")))
  expect bill.evenings.map(evening => evening.date) == [date("2027-03-05")]
  expect dues(bill) == [0, 120, 400] and bill.total == 520
  expect bill.holders[0].advance_left == 100
}

test "the run's guarantee waits even if an interim invoice covers every evening" {
  expect dues(calculate(three_months(interim("1", "9999-12-31")))) == [500, 360, 400]
}

test "an interim invoice picks its evenings by date, and keeps the order they were entered in" {
  var run = three_months(interim("1", "2027-04-05"))
  run.evenings.reverse()
  expect calculate(run).evenings.map(evening => evening.date)
    == [date("2027-04-05"), date("2027-03-05")]
}

test "an evening's guarantee applies at once, and later programs are still checked" {
  (through, evenings, due, total) = each(("2027-03-31", 1, 75, 595), ("2027-03-04", 0, 0, 400))
  var run = three_months(interim("1", through))
  terms = Agreement { work: "Ember", role: :notator, percent: 1, guarantee: :per_evening(75) }
  run.holders.push(Holder { name: "Cy", agreements: [terms] })
  bill = calculate(run)
  expect bill.evenings.size == evenings
  expect bill.holders[3].due.units == due * 100 and bill.total.units == total * 100

  run.evenings[2].program.push("Dusk")
  expect calculate(run) fails Problem.unknown_work_in_program(date("2027-05-05"), "Dusk")
}

test "a later evening can't be entered twice, or have costs that are too large" {
  var repeated = three_months(interim("1", "2027-03-05"))
  repeated.evenings.push(repeated.evenings[2])
  expect calculate(repeated) fails Problem.repeated_evening(date("2027-05-05"))

  var costly = three_months(interim("1", "2027-03-05"))
  costly.permitted_costs = ["tax"]
  costly.evenings[2].costs = [
    Cost { kind: "tax", amount: largest },
    Cost { kind: "tax", amount: 0.01 },
  ]
  expect calculate(costly) fails money.TooLarge {}
}
