import ./model { Plan }
import ./run { Agreement, Cost, Evening, Holder }
import ./samples { evening, season }

// The amount in a line's right-hand column, if it has one.
fn printed_amount(line: Str) -> Amount? {
  (_, rest) = line.trim().cut_text("  ")
  Amount.read((try rest).trim().replace(",", ""))
}

test "the printed lines add up to each holder's share, and the shares to the total" (plan: Plan) {
  bill = invoice.calculate(model.to_run(plan))
  (_, holders) = render(bill).cut_text("RIGHTS HOLDERS")
  var subtotal: Amount = 0, shares = List<Amount>(), totals = List<Amount>()
  for line in (holders else panic("the heading is printed")).lines() {
    amount = printed_amount(line) else continue
    if line.starts_with("  Due") {
      expect amount == subtotal
      shares.push(amount)
      subtotal = 0
    } else if line.starts_with("TOTAL DUE") {
      totals.push(amount)
    } else {
      subtotal += amount
    }
  }

  expect shares.map(share => share.units) == bill.holders.map(holder => holder.due.units)
  expect totals == [shares.sum()]
}

test "a work that wasn't performed says so, and a round percent keeps its zeros" {
  agreements: List<Agreement> = [
    Agreement { work: "Dawn", role: :notator, percent: 100 },
    Agreement { work: "Gale", role: :notator, guarantee: :per_run(500) },
  ]

  text = render(
    invoice.calculate(season([evening(1, ["Dawn"], 20)], [Holder { name: "Ines", agreements }]))
  )
  expect text.contains("2027-03-01: 100% of 20.00")
  expect text.contains("  Gale, as notator\n    Not performed\n  Due")
}

test "a name can't forge a line or control the terminal" {
  text = render(invoice.calculate(season([], [Holder { name: "Ines\nTOTAL DUE\u{1b}[2J" }])))
  expect text.lines().count(line => line.starts_with("TOTAL DUE")) == 1
  expect not text.contains("\u{1b}")
}
