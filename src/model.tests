// Compares the library with a slow, plain model that's written from SPEC.md and NOTES.md, counts in
// whole cents, and calls none of the library's arithmetic.
import ./invoice
import ./money { Amount, Percent, Quantity }
import ./run { Agreement, Cost, Evening, Fee, Guarantee, Holder, Role, Run }
import ./running_time { RunningTime }
import ./samples { march }

// There are few works and holders, so that they often meet.
type Work = dawn | ember | folk
type Person = ines | omar
type Cents = Int where 0 <= it <= 1_000_000
type Seconds = Int where 1 <= it <= 7200

// Six agreements can cover one work, and together they have to stay within 100 percent.
type Millionths = Int where 0 <= it <= 166_666

// Receipts can be more than several costs together, so that there's often something to divide.
type Receipts = Int where 0 <= it <= 10_000_000

// Kinds of cost that are nearly alike, each with the ways in which it may be typed. The model
// compares the cases, and never the text.
table Kind      | spellings: [Str; 3] {
  tax           | ["tax", "TAX", " Tax\t"]
  sales_tax     | ["sales tax", "Sales Tax", "sales tax\u{a0}"]
  taxi          | ["taxi", "TAXI", "  taxi"]
  cafe          | ["cafe", "CAFE", "Cafe "]
  accented_cafe | ["caf\u{e9}", "CAF\u{c9}", "cafe\u{301}"]
}

type Spelling = Int where 0 <= it <= 2

data TypedKind { kind: Kind, spelling: Spelling }
data Expense { typed: TypedKind, cents: Cents }
data Night { opener: Work, rest: List<Work>, receipts: Receipts, expenses: List<Expense> }
data Bill { person: Person, rate: Cents, hundredths: u16 }

// An agreement with neither a percent nor a guarantee is refused, so it has no invoice to model.
data Terms { millionths: Millionths, least: Cents?, is_per_run: Bool }
  where millionths > 0 or least is not none

pub data Plan {
  seconds: [Seconds; 3],
  advances: [Cents; 2],
  permitted: List<TypedKind>,
  nights: List<Night>,
  terms: Map<(Person, Work, Role), Terms>,
  bills: List<Bill>,
}

fn Night.program(self) -> List<Work> { [@opener] + @rest }

fn TypedKind.name(self) -> Text { @kind.spellings[@spelling] }

fn Plan.permits(self, expense: Expense) -> Bool {
  @permitted.any(typed => typed.kind == expense.typed.kind)
}

pub fn to_run(plan: Plan) -> Run {
  Run {
    company: "Harbor Ballet",
    currency: "USD",
    permitted_costs: plan.permitted.map(typed => typed.name()),
    works: Map.of(
      Work.all,
      work => (Text(work.name), RunningTime { seconds: plan.seconds[Int(work)] }),
    ),
    evenings: List.filled_by(plan.nights.size, i => to_evening(plan.nights[i], i)),
    holders: Person.all.map(person => to_holder(plan, person)),
  }
}

fn to_evening(night: Night, number: Int) -> Evening {
  Evening {
    date: march(1),
    label: "show {number}",
    program: night.program().map(work => Text(work.name)),
    receipts: Amount.units(night.receipts),
    costs: night.expenses.map(expense => to_cost(expense)),
  }
}

fn to_cost(expense: Expense) -> Cost {
  Cost { kind: expense.typed.name(), amount: Amount.units(expense.cents) }
}

fn to_holder(plan: Plan, person: Person) -> Holder {
  var holder = Holder { name: person.name, advance: Amount.units(plan.advances[Int(person)]) }
  for (owner, work, role), terms in plan.terms {
    if owner != person { continue }
    guarantee = terms.least.map(cents => {
      if terms.is_per_run {
        Guarantee.per_run(Amount.units(cents))
      } else {
        Guarantee.per_evening(Amount.units(cents))
      }
    })

    holder.agreements.push(Agreement {
      work: work.name,
      role,
      percent: Percent.units(terms.millionths),
      guarantee,
    })
  }

  for bill in plan.bills.filter(bill => bill.person == person) {
    holder.fees.push(Fee {
      kind: :coaching,
      description: "hours",
      rate: Amount.units(bill.rate),
      quantity: Quantity.units(bill.hundredths),
    })
  }

  holder
}

fn model_deducted(plan: Plan, night: Night) -> Int {
  night.expenses.filter(expense => plan.permits(expense)).sum(expense => expense.cents)
}

// Rounds each share down, and then hands each spare cent to the work that's furthest behind.
fn model_shares(plan: Plan, night: Night) -> List<Int> {
  net = max(night.receipts - model_deducted(plan, night), 0)
  times: List<Int> = night.program().map(work => plan.seconds[Int(work)])
  whole = times.sum()
  var shares = times.map(time => net * time / whole)
  while shares.sum() < net {
    behind = List.filled_by(times.size, i => net * times[i] - shares[i] * whole)
    shares[behind.find_min_by(gap => -gap) else panic("a program has a work")] += 1
  }

  shares
}

fn model_royalty(plan: Plan, work: Work, terms: Terms) -> Int {
  least = terms.least else 0
  var earned = 0, was_performed = false
  for night in plan.nights {
    if not night.program().has(work) { continue }
    was_performed = true
    var share = 0
    for i, cents in model_shares(plan, night) {
      if night.program()[i] == work { share += cents }
    }

    percentage = (share * terms.millionths + 500_000) / 1_000_000
    earned += if terms.is_per_run { percentage } else { max(percentage, least) }
  }

  if terms.is_per_run and was_performed { max(earned, least) } else { earned }
}

fn model_due(plan: Plan, person: Person) -> Int {
  var royalties = 0
  for (owner, work, _), terms in plan.terms {
    if owner == person { royalties += model_royalty(plan, work, terms) }
  }

  bills = plan.bills.filter(bill => bill.person == person)
  fees = bills.sum(bill => (bill.rate * bill.hundredths + 50) / 100)
  max(royalties - plan.advances[Int(person)], 0) + fees
}

test "an invoice matches the model" (plan: Plan) {
  actual = invoice.calculate(to_run(plan))
  expect actual.evenings.map(evening => evening.shares.map(share => share.amount.units))
    == plan.nights.map(night => model_shares(plan, night))

  due = Person.all.map(person => model_due(plan, person))
  expect actual.holders.map(holder => holder.due.units) == due
  expect actual.total.units == due.sum()
}

test "each cost is deducted or shown as not permitted, as in the model" (plan: Plan) {
  actual = invoice.calculate(to_run(plan))
  for i, night in plan.nights {
    turned_down = night.expenses.filter(expense => not plan.permits(expense))
    expect actual.evenings[i].permitted_costs.units == model_deducted(plan, night)
    expect actual.evenings[i].costs_not_permitted == turned_down.map(expense => to_cost(expense))
  }
}

test "the order in which evenings, holders and agreements are entered changes nobody's share" (
  plan: Plan,
) {
  run = to_run(plan)
  var backward = Run { ..run, evenings: run.evenings.reversed(), holders: run.holders.reversed() }
  for edit holder in backward.holders { holder.agreements.reverse() }

  expect invoice.calculate(backward).holders.reversed().map(holder => holder.due)
    == invoice.calculate(run).holders.map(holder => holder.due)
}
