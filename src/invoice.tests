import ./run { Agreement, Fee, Holder }
import ./samples { evening, season }

fn holder(name: Name, agreement: Agreement, advance: Money = 0) -> Holder {
  Holder { name, advance, agreements: [agreement] }
}

test "a work that owes no royalty still takes its share of the evening" {
  ines = holder("Ines", Agreement { work: "Dawn", role: :choreographer, percent: 10 })
  expect calculate(season([evening(1, ["Dawn"], 1000)], [ines])).total == 100
  expect calculate(season([evening(1, ["Dawn", "Folk"], 1000)], [ines])).total == 75
}

test "one holder's advance doesn't come off another's share" {
  ines = holder("Ines", Agreement { work: "Dawn", role: :choreographer, percent: 10 }, advance: 900)
  omar = holder("Omar", Agreement { work: "Dawn", role: :composer, percent: 4 })
  invoice = calculate(season([evening(1, ["Dawn"], 1000)], [ines, omar]))
  expect invoice.holders.map(each => each.due) == [0, 40]
  expect invoice.total == 40
}

test "a run with no evenings owes only its fees" {
  ines = holder("Ines", Agreement { work: "Dawn", role: :notator, guarantee: :per_run(500) })
  archive = Holder {
    name: "Archive",
    fees: [Fee { kind: :score_rental, description: "Dawn", rate: 400 }],
  }

  expect calculate(season([], [ines, archive])).total == 400
}

test "an invoice whose total doesn't fit is refused" {
  terms = Agreement { work: "Dawn", role: :notator, guarantee: :per_run(90_000_000_000_000_000) }
  run = season([evening(1, ["Dawn"], 0)], [holder("Ines", terms), holder("Omar", terms)])
  expect calculate(run) fails money.TooLarge {}
}
