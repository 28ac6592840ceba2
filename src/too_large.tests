// Each total can reach the largest amount, and a run that takes one past it is refused.
import ./invoice { calculate }
import ./money { Money }
import ./run { Agreement, Cost, Evening, Fee, Holder, Run }
import ./samples {
  billing, date, dues, evening, final, holder_with, interim, largest, season, three_months,
  with_minimum,
}

// The totals that can be too large.
type Total = permitted_costs | percentages | guarantees | royalties | fees | due | whole_invoice

// A run in which that total is the largest amount plus `extra`.
fn run_at_limit(total: Total, extra: Money) -> Run {
  first: Money = largest - 1
  second: Money = extra + 1
  dawn = Agreement { work: "Dawn", role: :notator, percent: 100 }
  folk = Agreement { ..dawn, work: "Folk" }
  two_works: List<Evening> = [evening(1, ["Dawn"], first), evening(2, ["Folk"], second)]
  fee = Fee { kind: :coaching, description: "hours", rate: second }

  match total {
    :permitted_costs => {
      costs: List<Cost> = [
        Cost { kind: "sales tax", amount: first },
        Cost { kind: "card fees", amount: second },
      ]
      season([Evening { ..evening(1, ["Dawn"], 0), costs }])
    }
    :percentages => season(
      [evening(1, ["Dawn"], first), evening(2, ["Dawn"], second)],
      [holder_with("Ines", dawn)],
    )
    :guarantees => season(
      [evening(1, ["Dawn"], first), evening(2, ["Dawn"], 0)],
      [holder_with("Ines", Agreement { ..dawn, guarantee: :per_evening(second) })],
    )
    :royalties =>
      season(two_works, [Holder { name: "Ines", advance: largest, agreements: [dawn, folk] }])
    :fees => season([], [Holder { name: "Ines", fees: [Fee { ..fee, rate: first }, fee] }])
    :due => season(two_works, [Holder { name: "Ines", agreements: [dawn], fees: [fee] }])
    :whole_invoice => season(two_works, [holder_with("Ines", dawn), holder_with("Omar", folk)])
  }
}

test "each total can reach the largest amount, but not a cent more" {
  total = each(Total.all)
  expect calculate(run_at_limit(total, 0)).total
    == if total is :permitted_costs | :royalties { 0 } else { largest }
  expect calculate(run_at_limit(total, 0.01)) fails money.TooLarge {}
}

test "an invoice whose total doesn't fit is refused" {
  terms = Agreement { work: "Dawn", role: :notator, guarantee: :per_run(90_000_000_000_000_000) }
  run = season([evening(1, ["Dawn"], 0)], [holder_with("Ines", terms), holder_with("Omar", terms)])
  expect calculate(run) fails money.TooLarge {}
}

test "amounts that the invoice never adds together may each be the largest" {
  costs = ["posters", "flowers"].map(kind => Cost { kind, amount: largest })
  evenings = [1, 2].map(day => Evening { ..evening(day, ["Dawn"], largest), costs })
  ines = Holder {
    name: "Ines",
    advance: largest,
    agreements: [Agreement { work: "Dawn", role: :notator, guarantee: :per_run(largest) }],
    fees: [Fee { kind: :coaching, description: "hours", rate: largest }],
  }

  expect calculate(season(evenings, [ines])).total == largest
}

test "an evening after an interim invoice's date can't have costs that are too large" {
  var run = three_months(interim("1", "2027-03-05"))
  run.permitted_costs = ["tax"]
  run.evenings[2].costs = [
    Cost { kind: "tax", amount: largest },
    Cost { kind: "tax", amount: 0.01 },
  ]
  expect calculate(run) fails money.TooLarge {}
}

test "a holder's earlier bills can reach the largest amount, but not a cent more" {
  first = billing("1", "Ann", largest)
  bill = calculate(three_months(final("3"), [first]))
  expect bill.holders[0].credit == 92233720368547258.07 and bill.total == 900

  second = each(billing("2", "Ann", largest), billing("2", "Ann", 0.01, largest))
  expect calculate(three_months(final("3"), [first, second])) fails money.TooLarge {}
}

test "the total credit can reach the largest amount, and what's overbilled has no total" {
  var run = three_months(final("3"), [billing("1", "Ann", largest), billing("2", "Bo", 1000)])
  expect calculate(run).total_credit == largest

  run.earlier_invoices[1].holders[0].billed = 1000.01
  expect calculate(run) fails money.TooLarge {}

  run.invoice = interim("3", "2027-03-05")
  for edit record in run.earlier_invoices { record.through = date("2027-03-05") }
  expect calculate(run).total == 400
}

test "what each holder is owed to date can reach the largest amount, but not a cent more" {
  var run = three_months(final("3"), [billing("1", "Ann", largest), billing("2", "Bo", largest)])
  fee = Fee { kind: :coaching, description: "hours", rate: largest - 500 }
  for edit holder in run.holders[..2] { holder.fees.push(fee) }
  expect dues(calculate(run)) == [0, 0, 400]

  run.holders[0].fees[0].rate += 0.01
  expect calculate(run) fails money.TooLarge {}
}

test "the total held over can reach the largest amount, but not a cent more" {
  fee = Fee { kind: :coaching, description: "hours", rate: largest - 520 }
  var run = with_minimum(largest, interim("1", "2027-03-31"))
  run.holders.push(Holder { name: "Cy", fees: [fee] })
  expect calculate(run).total_held_over == largest

  run.holders[3].fees[0].rate += 0.01
  expect calculate(run) fails money.TooLarge {}
}
