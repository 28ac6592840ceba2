#!/bin/sh
# Adds the library to a new project, as a user would, and calls it from there.
set -eu

library=$(cd "$(dirname "$0")/.." && pwd)
stet new caller tool empty
cd caller
stet add "$library" local/royalties

cat > src/caller.stet <<'END'
import json
import time
import local/royalties { Agreement, Evening, Holder, Problem, Run, RunningTime, Stage }

fn run_of(title: royalties.Name) -> Run {
  date = time.Date { year: 2027, month: 3, day: 5 }
  terms = Agreement { work: "Dawn", role: :choreographer, percent: 5, guarantee: :per_evening(150) }
  Run {
    company: "Harbor Ballet",
    currency: "USD",
    works: Map.of_pairs([("Dawn", RunningTime { seconds: 1800 })]),
    evenings: [Evening { date, program: [title], receipts: 6000 }],
    holders: [Holder { name: "Ines Varga", advance: 100, agreements: [terms] }],
  }
}

test "a caller gets an invoice, and can print it" {
  bill = royalties.calculate(run_of("Dawn"))
  expect bill.holders[0].earned == 300 and bill.total == 200
  expect royalties.render(bill).ends_with(" 200.00\n")
}

test "a caller can tell why a run was refused" {
  expect royalties.calculate(run_of("Dusk")) fails Problem.unknown_work_in_program(_, "Dusk")

  var run = run_of("Dawn")
  run.holders[0].agreements = [Agreement { work: "Dawn", role: :composer }]
  expect royalties.calculate(run) fails Problem.agreement_without_terms("Ines Varga", "Dawn", :composer)
}

test "a caller can bill in stages" {
  through = time.Date { year: 2027, month: 3, day: 31 }
  var run = Run { ..run_of("Dawn"), invoice: Stage { number: "1", through } }
  record: royalties.Record = royalties.calculate(run).record else panic("it has a number")
  expect record.holders == [royalties.Entry { name: "Ines Varga", billed: 200 }]

  run.earlier_invoices.push(record)
  expect royalties.calculate(run) fails Problem.repeated_invoice_number("1")

  run.invoice = Stage { number: "2" }
  run.evenings[0].receipts = 5000
  bill = royalties.calculate(run)
  expect bill.total == 0 and bill.total_credit == 50

  other = Run { ..run, company: "Lake Dance" }
  expect royalties.calculate(other) fails Problem.other_company_in_record("1", "Harbor Ballet")

  run.invoice = Stage { number: "3" }
  run.earlier_invoices = [bill.record else panic("it has a number")]
  expect royalties.calculate(run) fails Problem.missing_record("2", 1, 0)
}

test "a caller can read hours from JSON, and tell whose running time was refused" {
  text = json.encode(run_of("Dawn"))
  expect json.decode_strict<Run>(text.replace("30:00", "0:30:00")) == run_of("Dawn")

  wrong = text.replace("30:00", "30:60")
  expect json.decode_strict<Run>(wrong) fails json.Error { path: "works.Dawn", .. }
}

test "a caller can hold over a small amount" {
  through = time.Date { year: 2027, month: 3, day: 31 }
  run = Run { ..run_of("Dawn"), invoice: Stage { number: "1", through }, minimum_bill: 250 }
  bill = royalties.calculate(run)
  expect bill.holders[0].held_over == 200 and bill.total_held_over == 200 and bill.total == 0
}
END
stet test src/caller.stet

# README.md's example of the library has to work as it's shown.
awk '/^```/ { inside = ($0 == "```stet"); next } inside' "$library/README.md" > src/readme.stet
grep -q '^test ' src/readme.stet
stet test src/readme.stet
