// Notices a record that's missing, or that's for another company or currency.
import ./invoice { calculate }
import ./problem { Problem }
import ./run { Entry, Fee, Name, Record, Run }
import ./samples { billing, corrected_may_with_coaching, final, interim, premiere, record_of }

// The corrected run, with just these of its records, in this order.
fn correction(numbers: [Int]) -> Run {
  run = corrected_may_with_coaching()
  Run { ..run, earlier_invoices: numbers.map(number => run.earlier_invoices[number - 1]) }
}

test "a complete list of records is accepted in any order" {
  bill =
    calculate(correction(each([1, 2, 3], [1, 3, 2], [2, 1, 3], [2, 3, 1], [3, 1, 2], [3, 2, 1])))
  expect bill.total == 50 and bill.total_credit == 100
}

test "a record that's left out isn't billed again" {
  expect calculate(correction(each([1, 3], [3, 1], [2, 3]))) fails Problem.missing_record("3", 2, 1)
  expect calculate(correction([3])) fails Problem.missing_record("3", 2, 0)
}

test "nothing shows that the newest record is missing" {
  expect calculate(correction([1, 2])).total == 510
}

test "two invoices that were each made with no earlier record can both be entered" {
  run = premiere(["Ann"])
  earlier_invoices = [interim("1", "2027-03-31"), interim("2", "2027-03-31")].map(
    stage => record_of(Run { ..run, invoice: stage })
  )
  expect earlier_invoices.all(record => record.earlier_count == 0)

  bill = calculate(Run { ..run, invoice: final("3"), earlier_invoices })
  expect bill.total == 0 and bill.total_credit == 100 and bill.record?.earlier_count == 2
}

test "records' counts aren't compared with each other" {
  earlier_invoices =
    ["2", "3"].map(number => Record { ..billing(number, "Ann", 30), earlier_count: 1 })
  expect calculate(Run { ..premiere(["Ann"]), invoice: final("4"), earlier_invoices }).total == 40
}

// A run for Lake Dance in EUR, whose one record gives this company and currency.
fn lake_dance(company: Name?, currency: Name?) -> Run {
  holders: List<Entry> = [Entry { name: "Ann", billed: 200 }, Entry { name: "Bo", billed: 120 }]
  Run {
    ..premiere(["Ann", "Bo"]),
    company: "Lake Dance",
    currency: "EUR",
    invoice: final("9"),
    earlier_invoices: [Record { number: "2", company, currency, holders }],
  }
}

test "another company's record doesn't come off the bill" {
  run = lake_dance("Harbor Ballet", each(none, "EUR"))
  expect calculate(run) fails Problem.other_company_in_record("2", "Harbor Ballet")
}

test "nor does a record in another currency" {
  run = lake_dance(each(none, "Lake Dance"), "USD")
  expect calculate(run) fails Problem.other_currency_in_record("2", "USD")
}

test "a record may spell its company and currency in another way" {
  bill = calculate(lake_dance("lake  dance", "eur"))
  expect bill.total == 0 and bill.total_credit == 120
}
