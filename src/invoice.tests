import ./problem { Problem }
import ./run { Agreement, Cost, Evening, Fee, Holder }
import ./running_time { RunningTime }
import ./samples { dues, evening, holder_with, interim, march, premiere, season }

test "a work that owes no royalty still takes its share of the evening" {
  ines = holder_with("Ines", Agreement { work: "Dawn", role: :choreographer, percent: 10 })
  expect calculate(season([evening(1, ["Dawn"], 1000)], [ines])).total == 100
  expect calculate(season([evening(1, ["Dawn", "Folk"], 1000)], [ines])).total == 75
}

test "one holder's advance doesn't come off another's share" {
  ines =
    holder_with("Ines", Agreement { work: "Dawn", role: :choreographer, percent: 10 }, advance: 900)
  omar = holder_with("Omar", Agreement { work: "Dawn", role: :composer, percent: 4 })
  bill = calculate(season([evening(1, ["Dawn"], 1000)], [ines, omar]))
  expect dues(bill) == [0, 40]
  expect bill.total == 40
}

test "a run with no evenings owes only its fees" {
  ines = holder_with("Ines", Agreement { work: "Dawn", role: :notator, guarantee: :per_run(500) })
  archive = Holder {
    name: "Archive",
    fees: [Fee { kind: :score_rental, description: "Dawn", rate: 400 }],
  }

  expect calculate(season([], [ines, archive])).total == 400
}

test "an evening's loss isn't carried to another, and its guarantees still apply" {
  var run = Run { ..premiere(["Ann", "Bo"], "Dawn"), permitted_costs: ["tax"] }
  loss = Evening { ..evening(5, ["Dawn"], 300), costs: [Cost { kind: "tax", amount: 500 }] }
  run.evenings = [loss, evening(6, ["Dawn"], 1000)]
  run.holders[1].agreements[0].guarantee = :per_evening(40)
  expect dues(calculate(run)) == [100, 140]
}

test "an excerpt earns only under an agreement of its own" {
  var run = premiere(["Ann"], "Dawn")
  run.works["Dawn (solo)"] = RunningTime { seconds: 300 }
  run.evenings.push(evening(6, ["Dawn (solo)"], 1000))
  expect calculate(run).holders[0].due == 100

  run.holders[0].agreements.push(Agreement { work: "Dawn (solo)", role: :composer, percent: 5 })
  expect calculate(run).holders[0].due == 150
}

test "an invoice whose total doesn't fit is refused" {
  terms = Agreement { work: "Dawn", role: :notator, guarantee: :per_run(90_000_000_000_000_000) }
  run = season([evening(1, ["Dawn"], 0)], [holder_with("Ines", terms), holder_with("Omar", terms)])
  expect calculate(run) fails money.TooLarge {}
}

test "a holder who's pasted in a second time isn't paid twice" {
  (first, second) = each(
    ("Ruth Okafor", "Ruth\u{a0}Okafor"),
    ("Ruth Okafor", "Ruth  Okafor"),
    ("Ruth Okafor", "Ruth Okafor\u{200e}"),
    ("Ann Lee", "Ann Lee\u{2800}"),
    ("Ann Lee", "Ann Lee\u{7f}"),
    ("Ann Lee", "Ann Lee\u{1f}"),
    ("Ann Lee", "Ann Lee\u{fff9}"),
    ("Ann Lee", "Ann\u{2800}Lee"),
    ("I\u{15f}\u{131}k", "I\u{15e}IK"),
  )

  terms = Agreement { work: "Dawn", role: :notator, percent: 10 }
  run = season(
    [evening(1, ["Dawn"], 1000)],
    [holder_with(first, terms), holder_with(second, terms)],
  )
  expect calculate(run) fails Problem.repeated_holder(second)
}

test "a permitted cost comes off even if its space is a no-break one" {
  costs: List<Cost> = [Cost { kind: "sales\u{a0}tax", amount: 100 }]
  expect calculate(season([Evening { ..evening(1, ["Dawn"], 1000), costs }])).evenings[0].net == 900
}

test "or if it has a control character in it" {
  run = Run { ..with_costs([("com\u{1f}mission", 200)]), permitted_costs: ["commission"] }
  expect calculate(run).total == 80
}

test "a label that nobody can see is blank, so it can't tell two evenings apart" {
  expect Name.of("\u{200e}") is none
}

test "a holder who's entered again with a curly apostrophe isn't paid twice" {
  run = premiere(["Pat O'Brien", "Pat O\u{2019}Brien"])
  expect calculate(run) fails Problem.repeated_holder("Pat O\u{2019}Brien")
}

test "names that differ by a missing apostrophe or accent are each paid" {
  bill = calculate(premiere(["Pat O'Brien", "Pat OBrien", "Ines", "In\u{e9}s"]))
  expect dues(bill) == [100, 100, 100, 100]
  expect bill.total == 400
}

test "a cost comes off even if it was permitted with a no-break hyphen" {
  var run = Run { ..premiere(["Ann"]), permitted_costs: ["credit\u{2011}card fees"] }
  run.evenings[0].costs = [Cost { kind: "credit-card fees", amount: 200 }]
  bill = calculate(run)
  expect bill.evenings[0].net == 800 and bill.holders[0].due == 80
}

test "an evening that's entered again with a dash for its hyphen isn't billed twice" {
  var run = premiere(["Ann"])
  night = run.evenings[0]
  run.evenings = [Evening { ..night, label: "2-4 pm" }, Evening { ..night, label: "2\u{2013}4 pm" }]
  expect calculate(run) fails Problem.repeated_evening(march(5))
}

fn two_performances(labels: [Name?]) -> Run {
  run = premiere(["Ann"])
  Run { ..run, evenings: labels.map(label => Evening { ..run.evenings[0], label }) }
}

test "an evening that's entered again without its label isn't billed twice" {
  var run = two_performances(["matinee", none])
  run.evenings.swap(0, each(0, 1))
  run.invoice = each(none, interim("1", "2027-03-01"))
  expect calculate(run) fails Problem.unlabeled_performance(march(5))
}

test "two performances with labels of their own are both billed" {
  expect calculate(two_performances(["matinee", "evening"])).total == 200
}

// The premiere with these costs, of which only tax is permitted.
fn with_costs(costs: [(Name, Money)]) -> Run {
  var run = Run { ..premiere(["Ann"]), permitted_costs: ["tax"] }
  run.evenings[0].costs = costs.map(((kind, amount)) => Cost { kind, amount })
  run
}

test "a cost that's entered twice isn't deducted twice" {
  var run = with_costs([("tax", 200.00), ("posters", 50), (" Tax", 200)])
  run.invoice = each(none, interim("1", "2027-03-01"))
  expect calculate(run) fails Problem.repeated_cost(march(5), " Tax", 200)
}

test "it's refused even if it isn't permitted" {
  run = with_costs([("posters", 50), ("posters", 50)])
  expect calculate(run) fails Problem.repeated_cost(march(5), "posters", 50)
}

test "costs of one kind all come off if their amounts or their evenings differ" {
  expect calculate(with_costs([("tax", 200), ("tax", 100)])).total == 70

  var run = with_costs([("tax", 200)])
  run.evenings[0].label = "matinee"
  run.evenings.push(Evening { ..run.evenings[0], date: march(each(5, 6)), label: "evening" })
  expect calculate(run).total == 160
}

test "two fees that are alike are both charged" {
  fees = List.filled(2, Fee { kind: :coaching, description: "notes", rate: 50 })
  expect calculate(season([], [Holder { name: "Archive", fees }])).total == 100
}

test "a guarantee needs no percent, and one of 0 waives the royalty" {
  least: Money = each(75.00, 0.00)
  terms = Agreement { work: "Dawn Passage", role: :composer, guarantee: :per_run(least) }
  expect calculate(Run { ..premiere([]), holders: [holder_with("Ann", terms)] }).holders[0].due
    == least
}

test "each holder's percentage is rounded by itself" {
  var run = premiere(["Ann", "Omar"])
  run.evenings[0].receipts = 1000.01
  for edit composer in run.holders { composer.agreements[0].percent = 50 }
  expect dues(calculate(run)) == [500.01, 500.01]
}

test "a currency that has no cents is billed to two places too" {
  var run = Run { ..premiere(["Ann"]), currency: "JPY" }
  run.evenings[0].receipts = 1005
  expect calculate(run).total == 100.50
}
