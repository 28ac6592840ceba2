// The record that an invoice makes, and which earlier records a run accepts or refuses.
import ./invoice { calculate }
import ./problem { Problem }
import ./run { Entry, Name, Record, Run }
import ./samples {
  billing, corrected_may_with_coaching, date, dues, final, interim, largest, monthly_records,
  premiere, record_of, three_months,
}

test "an invoice's record lists every holder, even one who's due nothing" {
  expect monthly_records(1)[0] == Record {
    number: "1",
    through: date("2027-03-05"),
    company: "Harbor Ballet",
    currency: "USD",
    earlier_count: 0,
    holders: [
      Entry { name: "Ann" },
      Entry { name: "Bo", billed: 120 },
      Entry { name: "The Archive", billed: 400 },
    ],
  }
}

test "earlier invoices need an invoice" {
  expect calculate(
    three_months(none, monthly_records(1))
  ) fails Problem.earlier_invoices_without_invoice("1")
}

test "a number can't be used twice, by this invoice or among the earlier ones" {
  first = billing("A-1", "Ann", 10)
  expect calculate(three_months(final("a-1"), [first])) fails Problem.repeated_invoice_number("a-1")
  expect calculate(three_months(final("2"), [first, first])) fails Problem.repeated_invoice_number(
    "A-1"
  )
}

// The corrected run, with just these of its records, in this order.
fn correction(numbers: [Int]) -> Run {
  run = corrected_may_with_coaching()
  Run { ..run, earlier_invoices: numbers.map(number => run.earlier_invoices[number - 1]) }
}

test "a complete list of records is accepted in any order" {
  bill =
    calculate(correction(each([1, 2, 3], [1, 3, 2], [2, 1, 3], [2, 3, 1], [3, 1, 2], [3, 2, 1])))
  expect bill.total == 50 and bill.total_credit == 100
}

test "a record that's left out isn't billed again" {
  expect calculate(correction(each([1, 3], [3, 1], [2, 3]))) fails Problem.missing_record("3", 2, 1)
  expect calculate(correction([3])) fails Problem.missing_record("3", 2, 0)
}

test "nothing shows that the newest record is missing" {
  expect calculate(correction([1, 2])).total == 510
}

test "two invoices that were each made with no earlier record can both be entered" {
  run = premiere(["Ann"])
  earlier_invoices = [interim("1", "2027-03-31"), interim("2", "2027-03-31")].map(
    stage => record_of(Run { ..run, invoice: stage })
  )
  expect earlier_invoices.all(record => record.earlier_count == 0)

  bill = calculate(Run { ..run, invoice: final("3"), earlier_invoices })
  expect bill.total == 0 and bill.total_credit == 100 and bill.record?.earlier_count == 2
}

test "records' counts aren't compared with each other" {
  earlier_invoices =
    ["2", "3"].map(number => Record { ..billing(number, "Ann", 30), earlier_count: 1 })
  expect calculate(Run { ..premiere(["Ann"]), invoice: final("4"), earlier_invoices }).total == 40
}

// A run for Lake Dance in EUR, whose one record gives this company and currency.
fn lake_dance(company: Name?, currency: Name?) -> Run {
  holders: List<Entry> = [Entry { name: "Ann", billed: 200 }, Entry { name: "Bo", billed: 120 }]
  Run {
    ..premiere(["Ann", "Bo"]),
    company: "Lake Dance",
    currency: "EUR",
    invoice: final("9"),
    earlier_invoices: [Record { number: "2", company, currency, holders }],
  }
}

test "another company's record doesn't come off the bill" {
  run = lake_dance("Harbor Ballet", each(none, "EUR"))
  expect calculate(run) fails Problem.other_company_in_record("2", "Harbor Ballet")
}

test "a record in another currency doesn't come off the bill" {
  run = lake_dance(each(none, "Lake Dance"), "USD")
  expect calculate(run) fails Problem.other_currency_in_record("2", "USD")
}

test "a record may spell its company and currency in another way" {
  bill = calculate(lake_dance("lake  dance", "eur"))
  expect bill.total == 0 and bill.total_credit == 120
}

test "a record may spell a name in another way" {
  run = three_months(interim("2", "2027-04-30"), monthly_records(1))
  var respelled = copy run
  respelled.earlier_invoices[0].holders[1].name = "BO"
  expect calculate(respelled) == calculate(run)
}

test "a record's holder has to be in the run, and in that record only once" {
  var run = three_months(final("3"), monthly_records(2))
  at = each(0..2)
  number = run.earlier_invoices[at].number
  run.earlier_invoices[at].holders.push(Entry { name: "BO" })
  expect calculate(run) fails Problem.repeated_holder_in_record(number, "BO")

  run.earlier_invoices[at].holders[3].name = "Bob"
  expect calculate(run) fails Problem.unknown_holder_in_record(number, "Bob")
}

test "earlier credits may come to the earlier bills, in any order, but not to more" {
  expect calculate(three_months(final("3"), [
    billing("1", "Ann", 10, 10.01),
  ])) fails Problem.credited_more_than_billed("Ann")

  records: List<Record> = [billing("2", "Ann", 0, 10), billing("1", "ANN", 10)]
  expect dues(calculate(three_months(final("3"), records))) == [500, 500, 400]
}

test "credits that are too large to add up are still refused as more than was billed" {
  records: List<Record> = [billing("1", "Ann", largest, largest), billing("2", "Ann", 0, largest)]
  expect calculate(three_months(final("3"), records)) fails Problem.credited_more_than_billed("Ann")
}

test "an interim invoice can't follow a final one, wherever its record is" {
  var run = three_months(interim("4", "2027-12-31"), monthly_records(3))
  run.earlier_invoices.swap(each(0..3), 2)
  expect calculate(run) fails Problem.interim_after_final("4", "3")
}

test "an interim invoice may stop on the same date as an earlier one, but not before" {
  var run = three_months(interim("2b", "2027-04-30"), monthly_records(2))
  run.earlier_invoices.swap(each(0..2), 1)
  expect calculate(run).total == 0

  run.invoice = interim("2b", "2027-04-29")
  expect calculate(run) fails Problem.through_before_earlier("2b", "2", date("2027-04-30"))
}
