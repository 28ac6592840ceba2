import ./run { Evening, Guarantee }
import ./samples { evening, march, season }

// Dawn's share is 3,000 on the 1st and 600 on the 3rd. Gale is never performed.
fn three_evenings() -> List<Evening> {
  [
    evening(1, ["Dawn", "Ember", "Folk"], 6000),
    evening(2, ["Ember", "Folk"], 9000),
    evening(3, ["Folk", "Dawn"], 800),
  ]
}

fn five_percent(work: Name, guarantee: Guarantee?, evenings: [Evening]) -> Royalty {
  settlements = evenings.map(night => box_office.settle(night, season([])))
  earn(Agreement { work, role: :choreographer, percent: 5, guarantee }, settlements, is_final: true)
}

test "a percentage is earned only on the evenings when the work was performed" {
  royalty = five_percent("Dawn", none, three_evenings())
  expect royalty.evenings.map(earning => (earning.date, earning.share, earning.earned))
    == [(march(1), 3000, 150), (march(3), 600, 30)]
  expect royalty.earned == 180
}

test "an evening's guarantee lifts a poor evening, however well the others did" {
  royalty = five_percent("Dawn", :per_evening(50), three_evenings())
  expect royalty.evenings.map(earning => earning.earned) == [150, 50]
  expect royalty.percentage == 180 and royalty.earned == 200
}

test "a run's guarantee is compared once, with the total" {
  expect five_percent("Dawn", :per_run(179.99), three_evenings()).earned == 180
  expect five_percent("Dawn", :per_run(180), three_evenings()).earned == 180
  expect five_percent("Dawn", :per_run(180.01), three_evenings()).earned == 180.01
}

test "a work that's never performed earns nothing, even with a guarantee" {
  guarantee = each(Guarantee.per_evening(50), Guarantee.per_run(500))
  expect five_percent("Gale", guarantee, three_evenings()).earned == 0
}

test "an empty house still earns the guarantee" {
  guarantee = each(Guarantee.per_evening(50), Guarantee.per_run(50))
  expect five_percent("Dawn", guarantee, [evening(1, ["Dawn"], 0)]).earned == 50
}

test "a work that's danced twice in an evening earns on both shares, with one guarantee" {
  encore = [evening(1, ["Folk", "Ember", "Folk"], 400)]
  expect five_percent("Folk", none, encore).earned == 10
  expect five_percent("Folk", :per_evening(50), encore).earned == 50
}
