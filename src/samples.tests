// The small runs and the helpers that several files of tests share.
import time
import ./invoice { Invoice }
import ./money { Money }
import ./run { Agreement, Cost, Entry, Evening, Fee, Holder, Name, Program, Record, Run, Stage }
import ./running_time { RunningTime }

pub const largest: Money = 92233720368547758.07

pub fn dues(bill: Invoice) -> List<Money> { bill.holders.map(statement => statement.due) }

pub fn march(day: Int) -> time.Date { time.Date.of(2027, 3, day) else panic("not a day in March") }

pub fn evening(day: Int, take program: Program, receipts: Money) -> Evening {
  Evening { date: march(day), program, receipts }
}

pub fn holder_with(name: Name, agreement: Agreement, advance: Money = 0) -> Holder {
  Holder { name, advance, agreements: [agreement] }
}

// Dawn lasts 30 minutes, Ember 20, and Folk and Gale 10 each.
pub fn season(take evenings: List<Evening>, take holders: List<Holder> = []) -> Run {
  Run {
    company: "Harbor Ballet",
    currency: "USD",
    permitted_costs: ["sales tax", "card fees"],
    works: Map.of_pairs([
      ("Dawn", RunningTime { seconds: 1800 }),
      ("Ember", RunningTime { seconds: 1200 }),
      ("Folk", RunningTime { seconds: 600 }),
      ("Gale", RunningTime { seconds: 600 }),
    ]),
    evenings,
    holders,
  }
}

// One work takes 1,000.00 on the 5th of March, and each of these composers has 10% of it.
pub fn premiere(composers: [Name], title: Name = "Dawn Passage") -> Run {
  terms = Agreement { work: title, role: :composer, percent: 10 }
  Run {
    company: "Harbor Ballet",
    currency: "USD",
    works: Map.of_pairs([(title, RunningTime { seconds: 1800 })]),
    evenings: [evening(5, [title], 1000)],
    holders: composers.map(name => Holder { name, agreements: [terms] }),
  }
}

// The premiere with these costs, of which only tax is permitted.
pub fn with_costs(costs: [(Name, Money)]) -> Run {
  var run = Run { ..premiere(["Ann"]), permitted_costs: ["tax"] }
  run.evenings[0].costs = costs.map(((kind, amount)) => Cost { kind, amount })
  run
}

pub fn date(text: Str) -> time.Date { time.Date.parse(text) else panic("not a date") }

pub fn interim(number: Name, through: Str) -> Stage { Stage { number, through: date(through) } }

pub fn final(number: Name) -> Stage { Stage { number } }

// Each of two works takes 6,000.00 a month. A single invoice gives Ann and Bo 500.00 each, and the
// Archive 400.00.
pub fn three_months(take stage: Stage?, take earlier_invoices: List<Record> = []) -> Run {
  ann = Agreement { work: "Dawn Passage", role: :choreographer, percent: 5 }
  bo = Agreement { work: "Ember", role: :composer, percent: 2, guarantee: :per_run(500) }
  rental = Fee { kind: :score_rental, description: "Dawn Passage", rate: 400 }
  Run {
    company: "Harbor Ballet",
    currency: "USD",
    works: Map.of_pairs([
      ("Dawn Passage", RunningTime { seconds: 1800 }),
      ("Ember", RunningTime { seconds: 1800 }),
    ]),
    evenings: ["2027-03-05", "2027-04-05", "2027-05-05"].map(day => Evening {
      date: date(day),
      program: ["Dawn Passage", "Ember"],
      receipts: 12_000,
    }),
    holders: [
      Holder { name: "Ann", advance: 400, agreements: [ann] },
      Holder { name: "Bo", agreements: [bo] },
      Holder { name: "The Archive", fees: [rental] },
    ],
    invoice: stage,
    earlier_invoices,
  }
}

pub fn record_of(run: Run) -> Record { invoice.calculate(run).record else panic("it has a number") }

// The run as it's entered for its next invoice.
pub fn followed_by(run: Run, take stage: Stage) -> Run {
  Run { ..run, invoice: stage, earlier_invoices: run.earlier_invoices + [record_of(run)] }
}

// The record of a final invoice that has just one holder.
pub fn billing(number: Name, name: Name, billed: Money, credited: Money = 0) -> Record {
  Record { number, holders: [Entry { name, billed, credited }] }
}

// The records of the first `count` invoices for those months, which are "1", "2" and the final "3".
pub fn monthly_records(count: Size) -> List<Record> {
  var records = List<Record>()
  for stage in [interim("1", "2027-03-05"), interim("2", "2027-04-30"), final("3")][..count] {
    records.push(record_of(three_months(stage, records)))
  }

  records
}

// The final invoice "4", after May's receipts have turned out to be 8,000.00.
pub fn corrected_may() -> Run {
  var run = three_months(final("4"), monthly_records(3))
  run.evenings[2].receipts = 8000
  run
}

// The Archive is owed 50.00 for coaching too, as in examples/correction.json.
pub fn corrected_may_with_coaching() -> Run {
  var run = corrected_may()
  run.holders[2].fees.push(Fee { kind: :coaching, description: "notes session", rate: 50 })
  run
}

// Those months again, with a minimum bill.
pub fn with_minimum(minimum: Money, take stage: Stage?, take records: List<Record> = []) -> Run {
  Run { ..three_months(stage, records), minimum_bill: minimum }
}
