// Lays out an invoice for people to read. The lines above each "Due" add up to it.
import time
import unicode
import ./box_office { Settlement }
import ./invoice { Invoice }
import ./money { Amount, Money }
import ./royalty { Royalty }
import ./run { Fee, Name, Record }
import ./statement { Statement }

type Page { rows: List<List<Text>> = [] }

pub fn render(bill: Invoice) -> Text {
  var page = Page {}
  page.add_note("Royalty invoice for {bill.company}")
  if bill.record is some(record) { page.add_stage(record) }
  page.add_heading("BOX OFFICE")
  for settlement in bill.evenings { page.add_evening(settlement) }

  page.add_heading("RIGHTS HOLDERS")
  for statement in bill.holders { page.add_statement(statement) }

  page.add_note("")
  page.add_line("TOTAL DUE, {bill.currency}", bill.total)
  page.add_unless_zero("TOTAL CREDIT, {bill.currency}", bill.total_credit)
  page.add_unless_zero("TOTAL HELD OVER, {bill.currency}", bill.total_held_over)

  // The table also replaces any control characters in names, so all text has to go through it.
  unicode.format_table(page.rows, [:left, :right])
}

fn Page.add_stage(edit self, record: Record) {
  // The number has a line to itself, so that it can't pass for the stage.
  @add_note("Invoice number: {record.number}")
  @add_note(
    if record.through is some(last) { "Stage: interim, through {last}" } else { "Stage: final" }
  )
}

fn Page.add_evening(edit self, settlement: Settlement) {
  @add_heading(performance(settlement.date, settlement.label))
  @add_line("  Receipts", settlement.receipts)
  if settlement.permitted_costs > 0 { @add_line("  Permitted costs", -settlement.permitted_costs) }
  for cost in settlement.costs_not_permitted {
    @add_note("  Not a permitted cost: {cost.kind}, {figure(cost.amount)}")
  }

  @add_line("  Net to divide", settlement.net)
  for share in settlement.shares {
    @add_line("    {share.work} ({share.running_time})", share.amount)
  }
}

fn Page.add_statement(edit self, statement: Statement) {
  // On a line by itself, a name could pass for any other line, such as the total.
  @add_heading("Holder: {statement.holder}")
  for each in statement.royalties { @add_royalty(each) }
  if statement.advance_deducted > 0 { @add_line("  Advance deducted", -statement.advance_deducted) }
  if statement.advance_left > 0 {
    @add_note("  Advance not yet earned: {figure(statement.advance_left)}")
  }

  for charge in statement.charges { @add_line("  {describe(charge.fee)}", charge.amount) }
  @add_staged_amounts(statement)
  @add_line("  Due", statement.due)
}

fn Page.add_staged_amounts(edit self, statement: Statement) {
  // This is the sum of the lines above it, so it stays out of their column.
  if statement.owed_to_date is some(owed) and owed > 0 {
    @add_note("  Owed to date: {figure(owed)}")
  }

  if statement.billed_before is some(billed) and billed > 0 {
    @add_line("  Billed before", -billed)
  }

  @add_unless_zero("  Overbilled, carried forward", statement.overbilled)
  @add_unless_zero("  Credit to the company", statement.credit)
  if statement.held_over is some(held) and held > 0 { @add_line("  Held over", -held) }
}

fn Page.add_royalty(edit self, royalty: Royalty) {
  agreement = royalty.agreement
  @add_note("  {agreement.work}, as {agreement.role.name}")
  if royalty.evenings.is_empty() { @add_note("    Not performed") }

  percent = agreement.percent.text().without_trailing_zeros()
  for earning in royalty.evenings {
    when = performance(earning.date, earning.label)
    @add_line("    {when}: {percent}% of {figure(earning.share)}", earning.percentage)
    @add_top_up("evening's", earning.percentage, earning.earned)
  }

  if agreement.guarantee is some(:per_run(least)) and not royalty.evenings.is_empty() {
    @add_top_up("run's", royalty.percentage, royalty.earned)

    // Only an interim invoice can leave it short.
    if royalty.earned < least {
      @add_note("    Short of the run's guarantee so far: {figure(least - royalty.earned)}")
    }
  }
}

fn Page.add_top_up(edit self, period: Str, percentage: Money, earned: Money) {
  if earned > percentage {
    @add_line("    To reach the {period} guarantee of {figure(earned)}", earned - percentage)
  }
}

fn Page.add_heading(edit self, text: Str) {
  @add_note("")
  @add_note(text)
}

fn Page.add_note(edit self, text: Str) { @rows.push([text]) }

fn Page.add_line(edit self, text: Str, amount: Amount) { @rows.push([text, figure(amount)]) }

fn Page.add_unless_zero(edit self, text: Str, amount: Money?) {
  if amount is some(shown) and shown > 0 { @add_line(text, shown) }
}

fn describe(fee: Fee) -> Text {
  kind = match fee.kind {
    :score_rental => "Score rental"
    :coaching => "Coaching"
  }

  if fee.quantity == 1 { return "{kind}: {fee.description}" }
  "{kind}: {fee.description}, {fee.quantity.text().without_trailing_zeros()} at {figure(fee.rate)}"
}

fn performance(date: time.Date, label: Name?) -> Text {
  if label is some(name) { "{date} {name}" } else { "{date}" }
}

fn figure(amount: Amount) -> Text { amount.text().with_commas() }
