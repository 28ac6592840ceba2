import ./model { Plan }
import ./money { Quantity }
import ./run { Agreement, Cost, Evening, Fee, FeeKind, Holder, Run }
import ./running_time { RunningTime }
import ./samples { evening, season }

// The amount in a line's right-hand column, if it has one.
fn printed_amount(line: Str) -> Amount? {
  (_, rest) = line.trim().cut_text("  ")
  Amount.read((try rest).trim().replace(",", ""))
}

test "the printed lines add up to each holder's share, and the shares to the total" (plan: Plan) {
  bill = invoice.calculate(model.to_run(plan))
  (_, holders) = render(bill).cut_text("RIGHTS HOLDERS")
  var subtotal: Amount = 0, shares = List<Amount>(), totals = List<Amount>()
  for line in (holders else panic("the heading is printed")).lines() {
    amount = printed_amount(line) else continue
    if line.starts_with("  Due") {
      expect amount == subtotal
      shares.push(amount)
      subtotal = 0
    } else if line.starts_with("TOTAL DUE") {
      totals.push(amount)
    } else {
      subtotal += amount
    }
  }

  expect shares.map(share => share.units) == bill.holders.map(holder => holder.due.units)
  expect totals == [shares.sum()]
}

test "a work that wasn't performed says so, and a round percent keeps its zeros" {
  agreements: List<Agreement> = [
    Agreement { work: "Dawn", role: :notator, percent: 100 },
    Agreement { work: "Gale", role: :notator, guarantee: :per_run(500) },
  ]

  text = render(
    invoice.calculate(season([evening(1, ["Dawn"], 20)], [Holder { name: "Ines", agreements }]))
  )
  expect text.contains("2027-03-01: 100% of 20.00")
  expect text.contains("  Gale, as notator\n    Not performed\n  Due")
}

test "a name can't forge a line or control the terminal" {
  text = render(invoice.calculate(season([], [Holder { name: "Ines\nTOTAL DUE\u{1b}[2J" }])))
  expect text.lines().count(line => line.starts_with("TOTAL DUE")) == 1
  expect not text.contains("\u{1b}")
}

test "a holder's name can't pass for the total" {
  text = render(invoice.calculate(season([], [Holder { name: "TOTAL DUE, USD     5.00" }])))
  expect text.lines().count(line => line.starts_with("TOTAL DUE")) == 1
}

// Writes cents as 1,234.50, without the help of the code that prints invoices.
fn in_figures(cents: Int) -> Text { "{(cents / 100).with_commas()}.{(cents % 100).zero_pad(2)}" }

fn unpadded(line: Str) -> Text { line.words().list().join(" ") }

// The lines from one heading to the next, without blank ones or padding.
fn section(bill: Invoice, heading: Str, next_heading: Str) -> List<Text> {
  text = render(bill)
  (_, some(rest)) = text.cut_text(heading) else panic("the heading is printed")
  (body, _) = rest.cut_text(next_heading)
  body.lines().filter(line => not line.is_blank()).map(line => unpadded(line))
}

test "the box office shows each evening's receipts, costs, net and shares" (plan: Plan) {
  run = model.to_run(plan)
  bill = invoice.calculate(run)
  var expected = List<Text>()
  for i, night in run.evenings {
    settlement = bill.evenings[i]
    deducted = settlement.permitted_costs.units
    expected.push("2027-03-01 show {i}")
    expected.push("Receipts {in_figures(night.receipts.units)}")
    if deducted > 0 { expected.push("Permitted costs -{in_figures(deducted)}") }
    for cost in settlement.costs_not_permitted {
      kind = cost.kind.replace("\t", "\u{fffd}")
      expected.push(unpadded("Not a permitted cost: {kind}, {in_figures(cost.amount.units)}"))
    }

    expected.push("Net to divide {in_figures(max(night.receipts.units - deducted, 0))}")
    for at, title in night.program {
      time = run.works.get(title) else panic("the work is listed")
      expected.push("{title} ({time}) {in_figures(settlement.shares[at].amount.units)}")
    }
  }

  expect section(bill, "BOX OFFICE", "RIGHTS HOLDERS") == expected
}

test "each holder's advance is shown as deducted or as not yet earned" (plan: Plan) {
  run = model.to_run(plan)
  bill = invoice.calculate(run)
  var expected = List<Text>()
  for i, holder in run.holders {
    advance = holder.advance.units
    deducted = min(advance, bill.holders[i].earned.units)
    expected.push("Holder: {holder.name}")
    if deducted > 0 { expected.push("Advance deducted -{in_figures(deducted)}") }
    if advance > deducted {
      expected.push("Advance not yet earned: {in_figures(advance - deducted)}")
    }
  }

  printed = section(bill, "RIGHTS HOLDERS", "TOTAL DUE")
    .filter(line => line.starts_with("Advance") or line.starts_with("Holder: "))

  expect printed == expected
}

fn advance_lines(advance: Money) -> List<Text> {
  terms = Agreement { work: "Dawn", role: :notator, percent: 10 }
  ines = Holder { name: "Ines", advance, agreements: [terms] }
  bill = invoice.calculate(season([evening(1, ["Dawn"], 1000)], [ines]))
  section(bill, "RIGHTS HOLDERS", "TOTAL DUE").filter(line => line.starts_with("Advance"))
}

test "an advance is shown as not yet earned from the first cent above the royalties" {
  expect advance_lines(0).is_empty()
  expect advance_lines(0.01) == ["Advance deducted -0.01"]
  expect advance_lines(100) == ["Advance deducted -100.00"]
  expect advance_lines(100.01) == ["Advance deducted -100.00", "Advance not yet earned: 0.01"]
}

test "costs above the receipts are shown in full, and leave nothing to divide" {
  costs: List<Cost> = [Cost { kind: "card fees", amount: 50 }]
  bill = invoice.calculate(season([Evening { ..evening(1, ["Dawn"], 30), costs }]))
  expect section(bill, "BOX OFFICE", "RIGHTS HOLDERS") == [
    "2027-03-01",
    "Receipts 30.00",
    "Permitted costs -50.00",
    "Net to divide 0.00",
    "Dawn (30:00) 0.00",
  ]
}

// The lines that explain a royalty, for an agreement that's in one of the model's runs.
fn expected_lines(royalty: Royalty) -> List<Text> {
  terms = royalty.agreement
  var lines: List<Text> = ["{terms.work}, as {terms.role.name}"]
  if royalty.evenings.is_empty() { return lines + ["Not performed"] }

  percent = terms.percent.text().without_trailing_zeros()
  for earning in royalty.evenings {
    label = earning.label else panic("the model labels each evening")
    share = in_figures(earning.share.units)
    lines.push("2027-03-01 {label}: {percent}% of {share} {in_figures(earning.percentage.units)}")
    if terms.guarantee is some(:per_evening(least)) {
      lines.append(expected_top_up("evening's", least, earning.percentage))
    }
  }

  if terms.guarantee is some(:per_run(least)) {
    lines.append(expected_top_up("run's", least, royalty.percentage))
  }

  lines
}

fn expected_top_up(period: Str, least: Money, percentage: Money) -> List<Text> {
  short = least.units - percentage.units
  if short <= 0 { return [] }
  ["To reach the {period} guarantee of {in_figures(least.units)} {in_figures(short)}"]
}

test "each royalty shows its work, percent, shares and guarantee" (plan: Plan) {
  bill = invoice.calculate(model.to_run(plan))
  others = ["Holder: ", "Advance", "Coaching", "Due"]
  printed = section(bill, "RIGHTS HOLDERS", "TOTAL DUE")
    .filter(line => not others.any(start => line.starts_with(start)))
  expect printed == bill.holders.flat_map(
    holder => holder.royalties.flat_map(royalty => expected_lines(royalty))
  )
}

test "a fee shows its kind and description, and its quantity and rate unless it's for one" (
  cents: u32,
) {
  (kind, heading) = each((FeeKind.score_rental, "Score rental"), (FeeKind.coaching, "Coaching"))
  (hundredths, shown) =
    each((0, "0"), (1, "0.01"), (100, "1"), (101, "1.01"), (1050, "10.5"), (10_000, "100"))
  rate = Amount.units(cents)
  fee = Fee { kind, description: "Dawn", rate, quantity: Quantity.units(hundredths) }
  bill = invoice.calculate(season([], [Holder { name: "Ines", fees: [fee] }]))

  detail = if shown == "1" { "" } else { ", {shown} at {in_figures(cents)}" }
  amount = in_figures((Int(cents) * hundredths + 50) / 100)
  expect section(bill, "Holder: Ines", "TOTAL DUE")
    == ["{heading}: Dawn{detail} {amount}", "Due {amount}"]
}

// Each place where a name is entered.
type Field = company | currency | title | label | cost_kind | holder | description

// An invoice with every kind of line, which has `name` in one field and plain words in the others.
fn lines_with(field: Field, name: Name) -> List<Text> {
  entered: List<Name> = Field.all.map(other => if other == field { name } else { other.name })
  title = entered[Int(Field.title)]
  costs: List<Cost> = [
    Cost { kind: "sales tax", amount: 10 },
    Cost { kind: entered[Int(Field.cost_kind)], amount: 20 },
  ]

  holder = Holder {
    name: entered[Int(Field.holder)],
    advance: 900,
    agreements: [
      Agreement { work: title, role: :notator, percent: 5, guarantee: :per_evening(70) },
      Agreement { work: "Gale", role: :notator, percent: 5 },
    ],
    fees: [Fee { kind: :coaching, description: entered[Int(Field.description)], rate: 85 }],
  }

  night = Evening { ..evening(1, [title], 1000), label: entered[Int(Field.label)], costs }
  var run = Run {
    ..season([night], [holder]),
    company: entered[Int(Field.company)],
    currency: entered[Int(Field.currency)],
  }

  run.works[title] = RunningTime { seconds: 60 }
  render(invoice.calculate(run)).lines().map(line => unpadded(line))
}

test "no name, wherever it's entered, prints as another of the invoice's lines" {
  field = each(Field.all)
  plain = lines_with(field, "plain")
  for line in plain {
    name = Name.of(line) else continue
    expect lines_with(field, name).count(other => other == line)
      <= plain.count(other => other == line)
  }
}

test "a name is printed with the marks that were entered" {
  name = "\u{201c}O\u{2019}Brien\u{2011}Lind\u{201d}"
  expect lines_with(each(Field.all), name).any(line => line.contains(name))
}
