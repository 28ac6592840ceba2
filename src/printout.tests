import ./model { History, Plan }
import ./money { Quantity }
import ./run { Agreement, Cost, Entry, Evening, Fee, FeeKind, Holder, Record, Run, Stage }
import ./running_time { RunningTime }
import ./samples {
  corrected_may, evening, final, interim, monthly_records, season, three_months, with_minimum,
}

// The amount in a line's right-hand column, if it has one.
fn printed_amount(line: Str) -> Amount? {
  (_, rest) = line.trim().cut_text("  ")
  Amount.read((try rest).trim().replace(",", ""))
}

fn expect_lines_add_up(bill: Invoice) {
  (_, holders) = render(bill).cut_text("RIGHTS HOLDERS")
  var subtotal: Amount = 0, printed_dues = List<Amount>(), totals = List<Amount>()
  for line in (holders else panic("the heading is printed")).lines() {
    amount = printed_amount(line) else continue
    if line.starts_with("  Due") {
      expect amount == subtotal
      printed_dues.push(amount)
      subtotal = 0
    } else if line.starts_with("TOTAL DUE") {
      totals.push(amount)
    } else {
      subtotal += amount
    }
  }

  expect printed_dues.map(due => due.units) == bill.holders.map(statement => statement.due.units)
  expect totals == [printed_dues.sum()]
}

test "the printed lines add up to what each holder is due, and those amounts to the total" (
  plan: Plan,
) {
  expect_lines_add_up(invoice.calculate(model.to_run(plan)))
}

test "a staged invoice's printed lines add up to what's due" (history: History) {
  for run in model.to_runs(history) { expect_lines_add_up(invoice.calculate(run)) }
}

test "a work that wasn't performed says so, and a round percent keeps its zeros" {
  agreements: List<Agreement> = [
    Agreement { work: "Dawn", role: :notator, percent: 100 },
    Agreement { work: "Gale", role: :notator, guarantee: :per_run(500) },
  ]

  text = render(
    invoice.calculate(season([evening(1, ["Dawn"], 20)], [Holder { name: "Ines", agreements }]))
  )
  expect text.contains("2027-03-01: 100% of 20.00")
  expect text.contains("  Gale, as notator\n    Not performed\n  Due")
}

test "a name can't forge a line or control the terminal" {
  text = render(invoice.calculate(season([], [Holder { name: "Ines\nTOTAL DUE\u{1b}[2J" }])))
  expect text.lines().count(line => line.starts_with("TOTAL DUE")) == 1
  expect not text.contains("\u{1b}")
}

test "a holder's name can't pass for the total" {
  text = render(invoice.calculate(season([], [Holder { name: "TOTAL DUE, USD     5.00" }])))
  expect text.lines().count(line => line.starts_with("TOTAL DUE")) == 1
}

// Writes cents as 1,234.50, without the help of the code that prints invoices.
fn in_figures(cents: Int) -> Text { "{(cents / 100).with_commas()}.{(cents % 100).zero_pad(2)}" }

fn unpadded(line: Str) -> Text { line.words().list().join(" ") }

// The lines from one heading to the next, without blank ones or padding.
fn section(bill: Invoice, heading: Str, next_heading: Str) -> List<Text> {
  text = render(bill)
  (_, some(rest)) = text.cut_text(heading) else panic("the heading is printed")
  (body, _) = rest.cut_text(next_heading)
  body.lines().filter(line => not line.is_blank()).map(line => unpadded(line))
}

test "the box office shows each evening's receipts, costs, net and shares" (plan: Plan) {
  run = model.to_run(plan)
  bill = invoice.calculate(run)
  var expected = List<Text>()
  for i, night in run.evenings {
    settlement = bill.evenings[i]
    deducted = settlement.permitted_costs.units
    expected.push("2027-03-01 show {i}")
    expected.push("Receipts {in_figures(night.receipts.units)}")
    if deducted > 0 { expected.push("Permitted costs -{in_figures(deducted)}") }
    for cost in settlement.costs_not_permitted {
      kind = cost.kind.replace("\t", "\u{fffd}")
      expected.push(unpadded("Not a permitted cost: {kind}, {in_figures(cost.amount.units)}"))
    }

    expected.push("Net to divide {in_figures(max(night.receipts.units - deducted, 0))}")
    for at, title in night.program {
      time = run.works.get(title) else panic("the work is listed")
      expected.push("{title} ({time}) {in_figures(settlement.shares[at].amount.units)}")
    }
  }

  expect section(bill, "BOX OFFICE", "RIGHTS HOLDERS") == expected
}

test "each holder's advance is shown as deducted or as not yet earned" (plan: Plan) {
  run = model.to_run(plan)
  bill = invoice.calculate(run)
  var expected = List<Text>()
  for i, holder in run.holders {
    advance = holder.advance.units
    deducted = min(advance, bill.holders[i].earned.units)
    expected.push("Holder: {holder.name}")
    if deducted > 0 { expected.push("Advance deducted -{in_figures(deducted)}") }
    if advance > deducted {
      expected.push("Advance not yet earned: {in_figures(advance - deducted)}")
    }
  }

  printed = section(bill, "RIGHTS HOLDERS", "TOTAL DUE")
    .filter(line => line.starts_with("Advance") or line.starts_with("Holder: "))

  expect printed == expected
}

fn advance_lines(advance: Money) -> List<Text> {
  terms = Agreement { work: "Dawn", role: :notator, percent: 10 }
  ines = Holder { name: "Ines", advance, agreements: [terms] }
  bill = invoice.calculate(season([evening(1, ["Dawn"], 1000)], [ines]))
  section(bill, "RIGHTS HOLDERS", "TOTAL DUE").filter(line => line.starts_with("Advance"))
}

test "an advance is shown as not yet earned from the first cent above the royalties" {
  expect advance_lines(0).is_empty()
  expect advance_lines(0.01) == ["Advance deducted -0.01"]
  expect advance_lines(100) == ["Advance deducted -100.00"]
  expect advance_lines(100.01) == ["Advance deducted -100.00", "Advance not yet earned: 0.01"]
}

test "costs above the receipts are shown in full, and leave nothing to divide" {
  costs: List<Cost> = [Cost { kind: "card fees", amount: 50 }]
  bill = invoice.calculate(season([Evening { ..evening(1, ["Dawn"], 30), costs }]))
  expect section(bill, "BOX OFFICE", "RIGHTS HOLDERS") == [
    "2027-03-01",
    "Receipts 30.00",
    "Permitted costs -50.00",
    "Net to divide 0.00",
    "Dawn (30:00) 0.00",
  ]
}

// The lines that explain a royalty, for an agreement that's in one of the model's runs.
fn expected_lines(royalty: Royalty) -> List<Text> {
  terms = royalty.agreement
  var lines: List<Text> = ["{terms.work}, as {terms.role.name}"]
  if royalty.evenings.is_empty() { return lines + ["Not performed"] }

  percent = terms.percent.text().without_trailing_zeros()
  for earning in royalty.evenings {
    label = earning.label else panic("the model labels each evening")
    share = in_figures(earning.share.units)
    lines.push("2027-03-01 {label}: {percent}% of {share} {in_figures(earning.percentage.units)}")
    if terms.guarantee is some(:per_evening(least)) {
      lines.append(expected_top_up("evening's", least, earning.percentage))
    }
  }

  if terms.guarantee is some(:per_run(least)) {
    lines.append(expected_top_up("run's", least, royalty.percentage))
  }

  lines
}

fn expected_top_up(period: Str, least: Money, percentage: Money) -> List<Text> {
  short = least.units - percentage.units
  if short <= 0 { return [] }
  ["To reach the {period} guarantee of {in_figures(least.units)} {in_figures(short)}"]
}

test "each royalty shows its work, percent, shares and guarantee" (plan: Plan) {
  bill = invoice.calculate(model.to_run(plan))
  others = ["Holder: ", "Advance", "Coaching", "Due"]
  printed = section(bill, "RIGHTS HOLDERS", "TOTAL DUE")
    .filter(line => not others.any(start => line.starts_with(start)))
  expect printed == bill.holders.flat_map(
    statement => statement.royalties.flat_map(royalty => expected_lines(royalty))
  )
}

test "a fee shows its kind and description, and its quantity and rate unless it's for one" (
  cents: u32,
) {
  (kind, heading) = each((FeeKind.score_rental, "Score rental"), (FeeKind.coaching, "Coaching"))
  (hundredths, shown) =
    each((0, "0"), (1, "0.01"), (100, "1"), (101, "1.01"), (1050, "10.5"), (10_000, "100"))
  rate = Amount.units(cents)
  fee = Fee { kind, description: "Dawn", rate, quantity: Quantity.units(hundredths) }
  bill = invoice.calculate(season([], [Holder { name: "Ines", fees: [fee] }]))

  detail = if shown == "1" { "" } else { ", {shown} at {in_figures(cents)}" }
  amount = in_figures((Int(cents) * hundredths + 50) / 100)
  expect section(bill, "Holder: Ines", "TOTAL DUE")
    == ["{heading}: Dawn{detail} {amount}", "Due {amount}"]
}

// Each place where a name is entered.
type Field = company | currency | title | label | cost_kind | holder | description | number

// An invoice with every kind of line, which has `name` in one field and plain words in the others.
fn lines_with(field: Field, name: Name, is_final: Bool) -> List<Text> {
  entered: List<Name> = Field.all.map(other => if other == field { name } else { other.name })
  title = entered[Int(Field.title)]
  costs: List<Cost> = [
    Cost { kind: "sales tax", amount: 10 },
    Cost { kind: entered[Int(Field.cost_kind)], amount: 20 },
  ]

  holder = Holder {
    name: entered[Int(Field.holder)],
    advance: 900,
    agreements: [
      Agreement { work: title, role: :notator, percent: 5, guarantee: :per_evening(70) },
      Agreement { work: title, role: :composer, guarantee: :per_run(30) },
      Agreement { work: "Gale", role: :notator, percent: 5 },
    ],
    fees: [Fee { kind: :coaching, description: entered[Int(Field.description)], rate: 85 }],
  }

  archive = Holder {
    name: "Archive",
    fees: [Fee { kind: :score_rental, description: "Gale", rate: 5 }],
  }

  night = Evening { ..evening(1, [title], 1000), label: entered[Int(Field.label)], costs }
  var run = Run {
    ..season([night], [holder, archive]),
    company: entered[Int(Field.company)],
    currency: entered[Int(Field.currency)],
    invoice: Stage {
      number: entered[Int(Field.number)],
      through: if is_final { none } else { night.date },
    },
    earlier_invoices: [
      Record {
        number: "0",
        through: night.date,
        holders: [Entry { name: holder.name, billed: 99 }],
      },
    ],
    minimum_bill: 10,
  }

  run.works[title] = RunningTime { seconds: 60 }
  render(invoice.calculate(run)).lines().map(line => unpadded(line))
}

test "no name, wherever it's entered, prints as another of the invoice's lines" {
  field = each(Field.all)
  is_final = each(true, false)
  plain = lines_with(field, "plain", is_final)
  for line in plain {
    name = Name.of(line) else continue
    expect lines_with(field, name, is_final).count(other => other == line)
      <= plain.count(other => other == line)
  }
}

test "a name is printed with the marks that were entered" {
  name = "\u{201c}O\u{2019}Brien\u{2011}Lind\u{201d}"
  expect lines_with(each(Field.all), name, each(true, false)).any(line => line.contains(name))
}

test "an invoice gives its number, and says whether it's interim or final" {
  (stage, said) = each(
    (interim("2027-014", "2027-03-31"), "Stage: interim, through 2027-03-31"),
    (final("2027-014"), "Stage: final"),
  )

  expect section(invoice.calculate(three_months(stage)), "Harbor Ballet", "BOX OFFICE")
    == ["Invoice number: 2027-014", said]
}

fn shortfalls(through: Str, least: Money) -> List<Text> {
  var run = three_months(interim("1", through))
  run.holders[1].agreements[0].guarantee = :per_run(least)
  section(invoice.calculate(run), "Holder: Bo", "  Due").filter(line => line.contains("guarantee"))
}

test "an interim invoice notes how far a work that was performed is short of its guarantee" {
  expect shortfalls("2027-03-05", 500) == ["Short of the run's guarantee so far: 380.00"]
  expect shortfalls("2027-03-05", 120.01) == ["Short of the run's guarantee so far: 0.01"]
  expect shortfalls("2027-03-05", 120).is_empty()
  expect shortfalls("2027-03-04", 500).is_empty()
}

test "what was overbilled brings a holder's lines back to zero, and has no total" {
  var run = three_months(interim("2b", "2027-04-30"), monthly_records(2))
  run.evenings[1].receipts = 2000
  bill = invoice.calculate(run)
  expect section(bill, "Advance not yet earned: 50.00", "Holder: Bo")
    == ["Billed before -200.00", "Overbilled, carried forward 200.00", "Due 0.00"]
  expect not render(bill).contains("CREDIT")
}

test "a credit brings a holder's lines back to zero, and has its own total" {
  bill = invoice.calculate(corrected_may())
  expect section(bill, "-400.00", "Holder: Bo")
    == ["Owed to date: 400.00", "Billed before -500.00", "Credit to the company 100.00", "Due 0.00"]
  expect render(bill).lines().last_items(2).map(line => unpadded(line))
    == ["TOTAL DUE, USD 0.00", "TOTAL CREDIT, USD 100.00"]
}

fn expected_amount(label: Str, amount: Money?) -> List<Text> {
  cents = (amount else panic("the invoice has a number")).units
  if cents == 0 { [] } else { ["{label}{in_figures(cents)}"] }
}

test "each amount of a staged invoice is shown unless it's zero" (history: History) {
  starts = [
    "Holder: ", "Owed", "Billed", "Overbilled", "Credit", "Held", "TOTAL CREDIT", "TOTAL HELD",
  ]
  for run in model.to_runs(history) {
    bill = invoice.calculate(run)
    has_minimum = run.minimum_bill is not none
    var expected = List<Text>()
    for statement in bill.holders {
      expected.push("Holder: {statement.holder}")
      expected.append(expected_amount("Owed to date: ", statement.owed_to_date))
      expected.append(expected_amount("Billed before -", statement.billed_before))
      expected.append(expected_amount("Overbilled, carried forward ", statement.overbilled))
      expected.append(expected_amount("Credit to the company ", statement.credit))
      if has_minimum {
        expected.append(expected_amount("Held over -", statement.held_over))
      }
    }

    expected.append(expected_amount("TOTAL CREDIT, USD ", bill.total_credit))
    if has_minimum {
      expected.append(expected_amount("TOTAL HELD OVER, USD ", bill.total_held_over))
    }

    lines = render(bill).lines().map(line => unpadded(line))
    expect lines.filter(line => starts.any(start => line.starts_with(start))) == expected
  }
}

test "what's held over brings a holder's lines to zero, and its total comes last" {
  bill = invoice.calculate(with_minimum(150, interim("1", "2027-03-31")))
  expect section(bill, "so far: 380.00", "Holder: The Archive")
    == ["Owed to date: 120.00", "Held over -120.00", "Due 0.00"]
  expect render(bill).lines().last_items(2).map(line => unpadded(line))
    == ["TOTAL DUE, USD 400.00", "TOTAL HELD OVER, USD 120.00"]
}

test "an invoice that holds nothing over is printed as if there were no minimum" {
  first = samples.record_of(with_minimum(150, interim("1", "2027-03-31")))
  stage = each(interim("2", "2027-04-30"), final("2"))
  text = render(invoice.calculate(with_minimum(150, stage, [first])))
  expect not text.lower_ascii().contains("held over")
  expect text == render(invoice.calculate(three_months(stage, [first])))
}
