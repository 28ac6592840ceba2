import ./invoice { calculate }
import ./money { Percent }
import ./run { Evening, Guarantee, Name, Role }
import ./running_time { RunningTime }
import ./samples { evening, interim, march, premiere, season, with_costs }

fn labeled(label: Name?) -> Evening { Evening { ..evening(1, ["Dawn"], 100), label } }

fn ines(roles: [(Name, Role)]) -> Holder {
  Holder {
    name: "Ines",
    agreements: roles.map(((work, role)) => Agreement { work, role, percent: 5 }),
  }
}

test "an evening can't be entered twice, but a date can have two performances" {
  expect validate(season([
    labeled(none),
    evening(2, ["Dawn"], 100),
    labeled(none),
  ])) fails Problem.repeated_evening(march(1))
  expect validate(season([labeled("matinee"), labeled("Matinee ")])) fails Problem.repeated_evening(
    march(1)
  )
  validate(season([labeled("matinee"), labeled("evening")]))
}

test "a performance needs a label only if it shares its date, wherever it's entered" {
  var run = season([labeled("matinee"), evening(2, ["Dawn"], 100), labeled("evening")])
  validate(run)

  run.evenings.insert(each(0..=3), evening(1, ["Folk"], 50))
  expect validate(run) fails Problem.unlabeled_performance(march(1))
}

fn two_performances(labels: [Name?]) -> Run {
  run = premiere(["Ann"])
  Run { ..run, evenings: labels.map(label => Evening { ..run.evenings[0], label }) }
}

test "an evening that's entered again without its label isn't billed twice" {
  var run = two_performances(["matinee", none])
  run.evenings.swap(0, each(0, 1))
  run.invoice = each(none, interim("1", "2027-03-01"))
  expect calculate(run) fails Problem.unlabeled_performance(march(5))
}

test "two performances with labels of their own are both billed" {
  expect calculate(two_performances(["matinee", "evening"])).total == 200
}

test "a cost that's entered twice isn't deducted twice" {
  var run = with_costs([("tax", 200.00), ("posters", 50), (" Tax", 200)])
  run.invoice = each(none, interim("1", "2027-03-01"))
  expect calculate(run) fails Problem.repeated_cost(march(5), " Tax", 200)
}

test "a cost that's entered twice is refused even if it isn't permitted" {
  run = with_costs([("posters", 50), ("posters", 50)])
  expect calculate(run) fails Problem.repeated_cost(march(5), "posters", 50)
}

test "costs of one kind all come off if their amounts or their evenings differ" {
  expect calculate(with_costs([("tax", 200), ("tax", 100)])).total == 70

  var run = with_costs([("tax", 200)])
  run.evenings[0].label = "matinee"
  run.evenings.push(Evening { ..run.evenings[0], date: march(each(5, 6)), label: "evening" })
  expect calculate(run).total == 160
}

test "a holder can't be listed twice, however the name is typed" {
  holders: List<Holder> = [Holder { name: "In\u{e9}s" }, Holder { name: "INE\u{301}S" }]
  expect validate(season([], holders)) fails Problem.repeated_holder("INE\u{301}S")
}

test "a work can't be listed twice" {
  var run = season([])
  run.works["dawn"] = RunningTime { seconds: 60 }
  expect validate(run) fails Problem.repeated_work("dawn")
}

test "an agreement can't be entered twice, but a holder can have two roles in a work" {
  expect validate(
    season([], [ines([("Dawn", :notator), ("Dawn", :notator)])])
  ) fails Problem.repeated_agreement("Ines", "Dawn", :notator)
  validate(season([], [ines([("Dawn", :notator), ("Dawn", :composer), ("Folk", :notator)])]))
}

test "an agreement with a misspelled title is refused, so that it doesn't go unpaid" {
  expect validate(
    season([], [ines([("dawn", :notator)])])
  ) fails Problem.mistyped_work_in_agreement("Ines", "dawn", "Dawn")
  expect validate(season([], [ines([("Down", :notator)])])) fails Problem.unknown_work_in_agreement(
    "Ines",
    "Down",
  )
}

test "a work's holders can be promised all of its share between them, but no more" {
  first = Holder {
    name: "Ines",
    agreements: [Agreement { work: "Dawn", role: :choreographer, percent: 60 }],
  }

  var second = Holder {
    name: "Omar",
    agreements: [
      Agreement { work: "Dawn", role: :composer, percent: 40 },
      Agreement { work: "Folk", role: :composer, percent: 70 },
    ],
  }

  validate(season([], [first, second]))

  second.agreements[0].percent = 40.0001
  expect validate(season([], [first, second])) fails Problem.over_100_percent("Dawn")
}

test "an agreement needs a percent above 0 or a guarantee, wherever it's entered" {
  percent: Percent = each(0.0000, 0.0001)
  guarantee: Guarantee? = each(none, Guarantee.per_evening(0), Guarantee.per_run(0))
  first = ines([("Dawn", :composer), ("Gale", :notator)])
  var run = season([labeled(none)], [first, Holder { ..first, name: "Omar" }])

  edit holder = run.holders[each(0..2)]
  at = each(0..2)
  terms = Agreement { ..holder.agreements[at], percent, guarantee }
  holder.agreements[at] = terms
  refusal = Problem.agreement_without_terms(holder.name, terms.work, terms.role)

  if percent > 0 or guarantee is not none {
    expect validate(run) succeeds
  } else {
    expect validate(run) fails refusal
  }
}
