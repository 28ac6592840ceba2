// Compares the library with a slow, plain model that's written from SPEC.md, README.md and
// NOTES.md, counts in whole cents, and calls none of the library's arithmetic.
import ./invoice
import ./money { Amount, Percent, Quantity }
import ./problem { Problem }
import ./run { Agreement, Cost, Evening, Fee, Guarantee, Holder, Record, Role, Run, Stage }
import ./running_time { RunningTime }
import ./samples { dues, march, record_of }

// There are few works and holders, so that they often meet.
type Work = dawn | ember | folk
type Person = ines | omar
type Cents = Int where 0 <= it <= 1_000_000
type Seconds = Int where 1 <= it <= 7200

// Six agreements can cover one work, and together they have to stay within 100 percent.
type Millionths = Int where 0 <= it <= 166_666

// Receipts can be more than several costs together, so that there's often something to divide.
type Receipts = Int where 0 <= it <= 10_000_000

// Kinds of cost that are nearly alike, each with the ways in which it may be typed. The model
// compares the cases, and never the text.
table Kind      | spellings: [Str; 3] {
  tax           | ["tax", "TAX", " Tax\t"]
  sales_tax     | ["sales tax", "Sales Tax", "sales tax\u{a0}"]
  taxi          | ["taxi", "TAXI", "  taxi"]
  cafe          | ["cafe", "CAFE", "Cafe "]
  accented_cafe | ["caf\u{e9}", "CAF\u{c9}", "cafe\u{301}"]
}

type Spelling = Int where 0 <= it <= 2

data TypedKind { kind: Kind, spelling: Spelling }
data Expense { typed: TypedKind, cents: Cents }
data PlannedFee { person: Person, rate: Cents, hundredths: u16 }

// An evening with two costs of the same kind and amount is refused, so it has no invoice to model.
data Night {
  opener: Work,
  rest: List<Work>,
  receipts: Receipts,
  costs: Map<(Kind, Cents), Spelling>,
}

// An agreement with neither a percent nor a guarantee is refused, so it has no invoice to model.
data Terms { millionths: Millionths, least: Cents?, is_per_run: Bool }
  where millionths > 0 or least is not none

pub data Plan {
  seconds: [Seconds; 3],
  advances: [Cents; 2],
  permitted: List<TypedKind>,
  nights: List<Night>,
  terms: Map<(Person, Work, Role), Terms>,
  fees: List<PlannedFee>,
}

fn Night.program(self) -> List<Work> { [@opener] + @rest }

fn Night.expenses(self) -> List<Expense> {
  @costs.map(((kind, cents), spelling) => Expense { typed: TypedKind { kind, spelling }, cents })
}

fn TypedKind.name(self) -> Text { @kind.spellings[@spelling] }

fn Plan.permits(self, expense: Expense) -> Bool {
  @permitted.any(typed => typed.kind == expense.typed.kind)
}

pub fn to_run(plan: Plan) -> Run {
  Run {
    company: "Harbor Ballet",
    currency: "USD",
    permitted_costs: plan.permitted.map(typed => typed.name()),
    works: Map.of(
      Work.all,
      work => (Text(work.name), RunningTime { seconds: plan.seconds[Int(work)] }),
    ),
    evenings: List.filled_by(plan.nights.size, i => to_evening(plan.nights[i], i)),
    holders: Person.all.map(person => to_holder(plan, person)),
  }
}

fn to_evening(night: Night, number: Int) -> Evening {
  Evening {
    date: march(1),
    label: "show {number}",
    program: night.program().map(work => Text(work.name)),
    receipts: Amount.units(night.receipts),
    costs: night.expenses().map(expense => to_cost(expense)),
  }
}

fn to_cost(expense: Expense) -> Cost {
  Cost { kind: expense.typed.name(), amount: Amount.units(expense.cents) }
}

fn to_holder(plan: Plan, person: Person) -> Holder {
  var holder = Holder { name: person.name, advance: Amount.units(plan.advances[Int(person)]) }
  for (owner, work, role), terms in plan.terms {
    if owner != person { continue }
    guarantee = terms.least.map(cents => {
      if terms.is_per_run {
        Guarantee.per_run(Amount.units(cents))
      } else {
        Guarantee.per_evening(Amount.units(cents))
      }
    })

    holder.agreements.push(Agreement {
      work: work.name,
      role,
      percent: Percent.units(terms.millionths),
      guarantee,
    })
  }

  for fee in plan.fees.filter(fee => fee.person == person) {
    holder.fees.push(Fee {
      kind: :coaching,
      description: "hours",
      rate: Amount.units(fee.rate),
      quantity: Quantity.units(fee.hundredths),
    })
  }

  holder
}

fn model_deducted(plan: Plan, night: Night) -> Int {
  night.expenses().filter(expense => plan.permits(expense)).sum(expense => expense.cents)
}

// Rounds each share down, and then hands each spare cent to the work that's furthest behind.
fn model_shares(plan: Plan, night: Night) -> List<Int> {
  net = max(night.receipts - model_deducted(plan, night), 0)
  times: List<Int> = night.program().map(work => plan.seconds[Int(work)])
  whole = times.sum()
  var shares = times.map(time => net * time / whole)
  while shares.sum() < net {
    behind = List.filled_by(times.size, i => net * times[i] - shares[i] * whole)
    shares[behind.find_min_by(gap => -gap) else panic("a program has a work")] += 1
  }

  shares
}

fn model_royalty(plan: Plan, work: Work, terms: Terms, is_final: Bool) -> Int {
  least = terms.least else 0
  var earned = 0, was_performed = false
  for night in plan.nights {
    if not night.program().has(work) { continue }
    was_performed = true
    var share = 0
    for i, cents in model_shares(plan, night) {
      if night.program()[i] == work { share += cents }
    }

    percentage = (share * terms.millionths + 500_000) / 1_000_000
    earned += if terms.is_per_run { percentage } else { max(percentage, least) }
  }

  if terms.is_per_run and was_performed and is_final { max(earned, least) } else { earned }
}

fn model_owed(plan: Plan, person: Person, is_final: Bool = true) -> Int {
  var royalties = 0
  for (owner, work, _), terms in plan.terms {
    if owner == person { royalties += model_royalty(plan, work, terms, is_final) }
  }

  fees = plan.fees.filter(fee => fee.person == person)
  charged = fees.sum(fee => (fee.rate * fee.hundredths + 50) / 100)
  max(royalties - plan.advances[Int(person)], 0) + charged
}

test "an invoice matches the model" (plan: Plan) {
  actual = invoice.calculate(to_run(plan))
  expect actual.evenings.map(evening => evening.shares.map(share => share.amount.units))
    == plan.nights.map(night => model_shares(plan, night))

  due = Person.all.map(person => model_owed(plan, person))
  expect actual.holders.map(statement => statement.due.units) == due
  expect actual.total.units == due.sum()
}

test "each cost is deducted or shown as not permitted, as in the model" (plan: Plan) {
  actual = invoice.calculate(to_run(plan))
  for i, night in plan.nights {
    turned_down = night.expenses().filter(expense => not plan.permits(expense))
    expect actual.evenings[i].permitted_costs.units == model_deducted(plan, night)
    expect actual.evenings[i].costs_not_permitted == turned_down.map(expense => to_cost(expense))
  }
}

test "one more cost is refused just if its evening has one of that kind and amount" (
  plan: Plan,
  typed: TypedKind,
  position: u8,
) {
  if plan.nights.is_empty() { return }
  at = Int(position) % plan.nights.size
  first = plan.nights[at].expenses().first() else return
  cost = to_cost(Expense { typed, cents: first.cents })
  var run = to_run(plan)
  run.evenings[at].costs.push(cost)

  if plan.nights[at].costs.has((typed.kind, first.cents)) {
    expect invoice.calculate(run) fails Problem.repeated_cost(march(1), cost.kind, cost.amount)
  } else {
    expect invoice.calculate(run) succeeds
  }
}

test "the order of evenings, holders and agreements doesn't change what anyone is due" (
  plan: Plan,
) {
  run = to_run(plan)
  var backward = Run { ..run, evenings: run.evenings.reversed(), holders: run.holders.reversed() }
  for edit holder in backward.holders { holder.agreements.reverse() }

  expect dues(invoice.calculate(backward)).reversed() == dues(invoice.calculate(run))
}

type Days = Int where 0 <= it <= 3

// A minimum bill can be more than several fees together, so that there's often something to hold.
type Minimum = Int where 0 <= it <= 10_000_000

// One invoice of several. A correction may change anything about the run but who its holders are.
data Round {
  correction: Plan?,
  days_later: Days,
  is_final: Bool,
  reverses_records: Bool,
  minimum: Minimum?,
}

pub data History { plan: Plan, rounds: [Round; 5] }

// What's entered for one invoice. `last_day` is a day in March, if the invoice is interim.
data Billing { plan: Plan, last_day: Int?, minimum: Minimum?, run: Run }

// The evenings aren't in the order of their dates, and some share one.
fn day_of_night(at: Int) -> Int { 2 + at * 3 % 5 }

fn to_billings(history: History) -> List<Billing> {
  var billings = List<Billing>(), records = List<Record>()
  var plan = history.plan, day = 1, is_final = false
  for number, round in history.rounds {
    if round.correction is some(corrected) { plan = corrected }
    if round.reverses_records { records.reverse() }
    day += round.days_later

    // Once one invoice is final, the rest have to be. The first two are kept interim, or few would
    // be.
    is_final = is_final or (round.is_final and number >= 2)
    last_day: Int? = if is_final { none } else { day }
    stage = Stage { number: "{number}", through: last_day.map(last => march(last)) }
    var run = Run { ..to_run(plan), invoice: stage, earlier_invoices: records }
    run.minimum_bill = round.minimum.map(cents => Amount.units(cents))
    for at, edit evening in run.evenings { evening.date = march(day_of_night(at)) }
    records.push(record_of(run))
    billings.push(Billing { plan, last_day, minimum: round.minimum, run })
  }

  billings
}

pub fn to_runs(history: History) -> List<Run> { to_billings(history).map(billing => billing.run) }

fn model_owed_to_date(billing: Billing, person: Person) -> Int {
  last_day = billing.last_day else return model_owed(billing.plan, person)
  var so_far = Plan { ..billing.plan, nights: [] }
  for at, night in billing.plan.nights {
    if day_of_night(at) <= last_day { so_far.nights.push(night) }
  }

  model_owed(so_far, person, is_final: false)
}

test "each invoice of a run that's billed in stages matches the model" (history: History) {
  var paid = [0, 0]
  for billing in to_billings(history) {
    actual = invoice.calculate(billing.run)
    var total = 0, total_credit = 0, total_held = 0
    for at, person in Person.all {
      owed = model_owed_to_date(billing, person)
      unpaid = max(owed - paid[at], 0)
      is_small = billing.minimum is some(minimum) and unpaid < minimum
      held = if is_small and billing.last_day is not none { unpaid } else { 0 }
      due = unpaid - held
      excess = max(paid[at] - owed, 0)
      credit = if billing.last_day is none { excess } else { 0 }

      statement = actual.holders[at]
      expect statement.owed_to_date?.units == owed and statement.billed_before?.units == paid[at]
      expect statement.due.units == due and statement.credit?.units == credit
      expect statement.overbilled?.units == excess - credit
      expect statement.held_over?.units == billing.minimum.map(_ => held)
      paid[at] += due - credit
      total += due
      total_credit += credit
      total_held += held
    }

    expect actual.total.units == total and actual.total_credit?.units == total_credit
    expect actual.total_held_over?.units == billing.minimum.map(_ => total_held)
  }
}

test "however a run was staged or corrected, a final invoice brings it to a single one" (
  history: History,
) {
  last = to_runs(history).last() else panic("there are five")
  records = last.earlier_invoices + [record_of(last)]
  closing = record_of(Run { ..last, invoice: Stage { number: "last" }, earlier_invoices: records })
  single = invoice.calculate(Run { ..last, invoice: none, earlier_invoices: [] })
  for at, statement in single.holders {
    entries = (records + [closing]).map(record => record.holders[at])
    expect entries.sum(entry => entry.billed.units - entry.credited.units) == statement.due.units
    expect entries.all(entry => entry.billed == 0 or entry.credited == 0)
  }
}

test "invoicing again with nothing changed bills and credits nothing" (history: History) {
  for run in to_runs(history) {
    again = invoice.calculate(Run {
      ..run,
      invoice: Stage { number: "again", through: run.through() },
      earlier_invoices: run.earlier_invoices + [record_of(run)],
    })

    expect again.total == 0 and again.total_credit == 0
  }
}

test "a holder's statement is the same as if they were the only holder" (history: History) {
  at = each(0, 1)
  for run in to_runs(history) {
    var alone = Run { ..run, holders: [run.holders[at]] }
    for edit record in alone.earlier_invoices { record.holders = [record.holders[at]] }
    expect invoice.calculate(alone).holders == [invoice.calculate(run).holders[at]]
  }
}
