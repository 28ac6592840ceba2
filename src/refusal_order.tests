// A run with several mistakes is refused for one of them, in a fixed order. Each test mends the
// mistakes as they're named.
import ./invoice { calculate }
import ./problem { Problem }
import ./run { Cost, Evening, Record, Run }
import ./running_time { RunningTime }
import ./samples { billing, final, interim, march, premiere }

test "repeats are named first, then a record's mistakes, and then a program's unlisted title" {
  var run = Run { ..premiere(["Ann", "ann"], "Dawn"), invoice: final("2") }
  run.evenings[0].program = ["Dusk"]
  run.evenings[0].costs = List.filled(2, Cost { kind: "tax", amount: 50 })
  run.earlier_invoices = [
    Record { ..billing("1", "Cy", 30), company: "Lake Dance", earlier_count: 1 },
  ]

  expect calculate(run) fails Problem.repeated_holder("ann")
  run.holders.truncate(1)
  expect calculate(run) fails Problem.repeated_cost(march(5), "tax", 50)
  run.evenings[0].costs.truncate(1)
  expect calculate(run) fails Problem.other_company_in_record("1", "Lake Dance")
  run.earlier_invoices[0].company = "Harbor Ballet"
  expect calculate(run) fails Problem.unknown_holder_in_record("1", "Cy")
  run.earlier_invoices[0].holders[0].name = "Ann"
  expect calculate(run) fails Problem.missing_record("1", 1, 0)
  run.earlier_invoices[0].earlier_count = 0
  expect calculate(run) fails Problem.unknown_work_in_program(march(5), "Dusk")
  run.evenings[0].program = ["Dawn"]
  expect calculate(run).total == 70
}

test "a repeated work, evening and holder are named in that order, and then a missing label" {
  var run = premiere(["Ann", "ann"], "Dawn")
  run.works["dawn"] = RunningTime { seconds: 60 }
  night = run.evenings[0]
  run.evenings = [Evening { ..night, label: "matinee" }, night, night]

  expect calculate(run) fails Problem.repeated_work("dawn")
  _ = run.works.swap_remove("dawn")
  expect calculate(run) fails Problem.repeated_evening(march(5))
  run.evenings.truncate(2)
  expect calculate(run) fails Problem.repeated_holder("ann")
  run.holders.truncate(1)
  expect calculate(run) fails Problem.unlabeled_performance(march(5))
}

test "a record's date is named before its count, and both before the next record's mistakes" {
  var run = Run { ..premiere(["Ann"]), invoice: interim("3", "2027-03-31") }
  run.earlier_invoices = [
    Record { ..billing("1", "Ann", 30), earlier_count: 2 },
    Record { ..billing("2", "Ann", 30), company: "Lake Dance", currency: "EUR" },
  ]

  expect calculate(run) fails Problem.interim_after_final("3", "1")
  run.invoice = final("3")
  expect calculate(run) fails Problem.missing_record("1", 2, 1)
  run.earlier_invoices[0].earlier_count = 0
  expect calculate(run) fails Problem.other_company_in_record("2", "Lake Dance")
  run.earlier_invoices[1].company = "Harbor Ballet"
  expect calculate(run) fails Problem.other_currency_in_record("2", "EUR")
}
