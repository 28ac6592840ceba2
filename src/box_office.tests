import ./samples { evening, largest, march, season }

fn amounts(night: Evening) -> List<Money> {
  settle(night, season([])).shares.map(share => share.amount)
}

test "receipts are divided by running time" {
  expect amounts(evening(1, ["Dawn", "Ember", "Folk"], 6000)) == [3000, 2000, 1000]
  expect amounts(evening(1, ["Ember"], 6000)) == [6000]
}

test "an odd cent goes to the work that rounding cost most, and in a tie to the earlier one" {
  expect amounts(evening(1, ["Dawn", "Ember", "Folk"], 1.00)) == [0.50, 0.33, 0.17]
  expect amounts(evening(1, ["Gale", "Folk"], 0.03)) == [0.02, 0.01]
}

test "a work that's danced twice takes two shares" {
  expect amounts(evening(1, ["Folk", "Ember", "Folk"], 400)) == [100, 200, 100]
}

test "only permitted costs come off, however they're capitalized" {
  posters = Cost { kind: "posters", amount: 900 }
  costs: List<Cost> = [
    Cost { kind: "Sales Tax", amount: 80 },
    posters,
    Cost { kind: "card fees", amount: 20 },
  ]
  settlement = settle(Evening { ..evening(1, ["Dawn"], 1000), costs }, season([]))
  expect settlement.permitted_costs == 100 and settlement.net == 900
  expect settlement.costs_not_permitted == [posters]
}

test "costs above the receipts leave nothing to divide" {
  costs: List<Cost> = [Cost { kind: "card fees", amount: 50 }]
  expect amounts(Evening { ..evening(1, ["Dawn", "Folk"], 30), costs }) == [0, 0]
}

test "the largest receipts are divided exactly" {
  expect amounts(evening(1, ["Dawn", "Folk"], largest))
    == [69175290276410818.55, 23058430092136939.52]
}

test "a title that isn't listed is refused" {
  expect amounts(evening(1, ["Dawn", "Embers"], 100)) fails Problem.unknown_work_in_program(
    march(1),
    "Embers",
  )
}
