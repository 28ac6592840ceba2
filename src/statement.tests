import ./run { Agreement }
import ./samples { evening, season }

// Over two evenings, Ines earns 300 from Dawn and 200 from Ember.
fn statement_for_ines(advance: Money, take fees: List<Fee> = []) -> Statement {
  agreements: List<Agreement> = [
    Agreement { work: "Dawn", role: :choreographer, percent: 5 },
    Agreement { work: "Ember", role: :choreographer, percent: 5 },
  ]

  evenings = [evening(1, ["Dawn", "Ember"], 5000), evening(2, ["Dawn", "Ember"], 5000)]
  settlements = evenings.map(night => box_office.settle(night, season([])))
  draw_up(
    Holder { name: "Ines", advance, agreements, fees },
    season([]),
    settlements,
    billed_before: 0,
  )
}

test "an advance is deducted once, across works and evenings" {
  statement = statement_for_ines(350)
  expect statement.earned == 500
  expect (statement.advance_deducted, statement.advance_left, statement.due) == (350, 0, 150)
}

test "an advance above the royalties isn't refunded" {
  statement = statement_for_ines(800)
  expect (statement.advance_deducted, statement.advance_left, statement.due) == (500, 300, 0)
}

test "fees are added, and an advance doesn't come off them" {
  fees: List<Fee> = [
    Fee { kind: :score_rental, description: "Dawn", rate: 400 },
    Fee { kind: :coaching, description: "studio hours", rate: 85, quantity: 2.5 },
  ]

  expect statement_for_ines(0, fees).charges.map(charge => charge.amount) == [400, 212.50]
  expect statement_for_ines(0, fees).due == 1112.50
  expect statement_for_ines(800, fees).due == 612.50
}
