import ./run { Agreement, Cost, Evening, Fee, Holder }
import ./running_time { RunningTime }
import ./samples { dues, evening, holder_with, premiere, season }

test "a work that owes no royalty still takes its share of the evening" {
  ines = holder_with("Ines", Agreement { work: "Dawn", role: :choreographer, percent: 10 })
  expect calculate(season([evening(1, ["Dawn"], 1000)], [ines])).total == 100
  expect calculate(season([evening(1, ["Dawn", "Folk"], 1000)], [ines])).total == 75
}

test "one holder's advance doesn't come off what another is owed" {
  ines =
    holder_with("Ines", Agreement { work: "Dawn", role: :choreographer, percent: 10 }, advance: 900)
  omar = holder_with("Omar", Agreement { work: "Dawn", role: :composer, percent: 4 })
  bill = calculate(season([evening(1, ["Dawn"], 1000)], [ines, omar]))
  expect dues(bill) == [0, 40]
  expect bill.total == 40
}

test "a run with no evenings owes only its fees" {
  ines = holder_with("Ines", Agreement { work: "Dawn", role: :notator, guarantee: :per_run(500) })
  archive = Holder {
    name: "Archive",
    fees: [Fee { kind: :score_rental, description: "Dawn", rate: 400 }],
  }

  expect calculate(season([], [ines, archive])).total == 400
}

test "an evening's loss isn't carried to another, and its guarantees still apply" {
  var run = Run { ..premiere(["Ann", "Bo"], "Dawn"), permitted_costs: ["tax"] }
  loss = Evening { ..evening(5, ["Dawn"], 300), costs: [Cost { kind: "tax", amount: 500 }] }
  run.evenings = [loss, evening(6, ["Dawn"], 1000)]
  run.holders[1].agreements[0].guarantee = :per_evening(40)
  expect dues(calculate(run)) == [100, 140]
}

test "an excerpt earns only under an agreement of its own" {
  var run = premiere(["Ann"], "Dawn")
  run.works["Dawn (solo)"] = RunningTime { seconds: 300 }
  run.evenings.push(evening(6, ["Dawn (solo)"], 1000))
  expect calculate(run).holders[0].due == 100

  run.holders[0].agreements.push(Agreement { work: "Dawn (solo)", role: :composer, percent: 5 })
  expect calculate(run).holders[0].due == 150
}

test "two fees that are alike are both charged" {
  fees = List.filled(2, Fee { kind: :coaching, description: "notes", rate: 50 })
  expect calculate(season([], [Holder { name: "Archive", fees }])).total == 100
}

test "a guarantee needs no percent, and one of 0 waives the royalty" {
  least: Money = each(75.00, 0.00)
  terms = Agreement { work: "Dawn Passage", role: :composer, guarantee: :per_run(least) }
  expect calculate(Run { ..premiere([]), holders: [holder_with("Ann", terms)] }).holders[0].due
    == least
}

test "each holder's percentage is rounded by itself" {
  var run = premiere(["Ann", "Omar"])
  run.evenings[0].receipts = 1000.01
  for edit composer in run.holders { composer.agreements[0].percent = 50 }
  expect dues(calculate(run)) == [500.01, 500.01]
}

test "a currency that has no cents is billed to two places too" {
  var run = Run { ..premiere(["Ann"]), currency: "JPY" }
  run.evenings[0].receipts = 1005
  expect calculate(run).total == 100.50
}
