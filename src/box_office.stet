// Takes the permitted costs off an evening's receipts, and divides the rest among its works.
import time
import ./apportion
import ./money { Money }
import ./names
import ./problem { Problem }
import ./run { Cost, Evening, Name, Run }
import ./running_time { RunningTime }

// One work's part of an evening's net receipts.
pub data Share { work: Name, running_time: RunningTime, amount: Money }

pub data Settlement {
  date: time.Date,
  label: Name?,
  receipts: Money,
  permitted_costs: Money,
  costs_not_permitted: List<Cost>,  // These are shown, so that a misspelled kind gets noticed.
  net: Money,
  shares: List<Share>,  // In the order of the program.
}

// Whether the run lets this cost come off the receipts. The code has its own test, `is_permitted`.
// Keep the two apart, or one slip would change both.
pub spec fn may_deduct(cost: Cost, run: Run) -> Bool {
  any kind in run.permitted_costs { names.key(kind) == names.key(cost.kind) }
}

pub spec fn permitted_cents(evening: Evening, run: Run) -> Int {
  evening.costs.sum(cost => if may_deduct(cost, run) { cost.amount.units } else { 0 })
}

pub spec fn is_divided_by_time(net: Money, shares: [Share]) -> Bool {
  amounts = shares.map(share => share.amount)
  times = shares.map(share => share.running_time.seconds)
  apportion.is_proportional(amounts, net, times)
    and apportion.has_fair_odd_cents(amounts, net, times)
}

// Whether the shares are those of the program's works, with the running times that were entered.
pub spec fn follows_program(shares: [Share], program: [Name], run: Run) -> Bool {
  shares.size == program.size and every i in 0..shares.size {
    shares[i].work == program[i] and run.works.get(program[i]) == shares[i].running_time
  }
}

pub spec fn is_settled(settlement: Settlement, evening: Evening, run: Run) -> Bool {
  permitted = permitted_cents(evening, run)

  settlement.date == evening.date
    and settlement.label == evening.label
    and settlement.receipts == evening.receipts
    and settlement.permitted_costs.units == permitted
    and settlement.costs_not_permitted == evening.costs.filter(cost => not may_deduct(cost, run))
    and settlement.net.units == max(evening.receipts.units - permitted, 0)
    and follows_program(settlement.shares, evening.program, run)
    and is_divided_by_time(settlement.net, settlement.shares)
}

pub spec fn are_settled(settlements: [Settlement], evenings: [Evening], run: Run) -> Bool {
  settlements.size == evenings.size
    and every i in 0..evenings.size { is_settled(settlements[i], evenings[i], run) }
}

// The evenings that the invoice is for.
pub spec fn covered(run: Run) -> [Evening] {
  stage = run.invoice else return run.evenings
  last = stage.through else return run.evenings
  run.evenings.filter(evening => evening.date <= last)
}

pub spec fn has_known_works(evening: Evening, run: Run) -> Bool {
  every title in evening.program { run.works.has(title) }
}

pub spec fn has_known_programs(run: Run) -> Bool {
  run.evenings.all(evening => has_known_works(evening, run))
}

pub spec fn costs_fit(run: Run) -> Bool {
  every evening in run.evenings { money.fits(permitted_cents(evening, run)) }
}

// This holds of whatever `settle` returns, since its shares add up to the net receipts.
pub spec fn shares_fit(settlement: Settlement) -> Bool {
  money.fits(settlement.shares.sum(share => share.amount.units))
}

// Settles the evenings that the run's invoice is for.
pub fn settle_evenings(run: Run) -> List<Settlement> {
  claim succeeds == (has_known_programs(run) and costs_fit(run))
  claim if has_known_programs(run) { succeeds or fails money.TooLarge {} }
  claim if fails money.TooLarge {} { not costs_fit(run) }
  claim if succeeds { are_settled(result, covered(run), run) }

  // A work gets a share only if it's on one of the run's programs.
  claim if succeeds {
    every settlement in result {
      every share in settlement.shares {
        run.evenings.any(evening => evening.program.has(share.work))
      }
    }
  }

  // Later evenings are settled too, since that's what finds their mistakes.
  var settlements = run.evenings.map(evening => settle(evening, run))
  if run.through() is some(last) {
    proof stay_settled(settlements, run.evenings, run, last)
    settlements.retain(settlement => settlement.date <= last)
  }

  settlements
}

pub fn settle(evening: Evening, run: Run) -> Settlement {
  claim if succeeds { is_settled(result, evening, run) }
  claim if has_known_works(evening, run) { succeeds or fails money.TooLarge {} }
  claim succeeds == (has_known_works(evening, run) and money.fits(permitted_cents(evening, run)))
  claim (fails money.TooLarge {}) == not money.fits(permitted_cents(evening, run))

  // The works never divide more than the box office took.
  claim if succeeds {
    result.shares.sum(share => share.amount.units) <= evening.receipts.units
  }

  // No cost is dropped or counted twice: each is either deducted or shown as not permitted.
  claim if succeeds {
    result.permitted_costs.units + result.costs_not_permitted.sum(cost => cost.amount.units)
      == evening.costs.sum(cost => cost.amount.units)
  }

  // However kinds are matched, a company with no permitted costs deducts nothing, and a cost that's
  // spelled just as it's listed is never turned down.
  claim if succeeds and run.permitted_costs.is_empty() { result.net == evening.receipts }
  claim if succeeds {
    every cost in result.costs_not_permitted { not run.permitted_costs.has(cost.kind) }
  }

  permitted = evening.costs.filter(cost => is_permitted(cost, run))
  proof filter_same(evening.costs, cost => is_permitted(cost, run), cost => may_deduct(cost, run))
  proof filter_same(
    evening.costs,
    cost => not is_permitted(cost, run),
    cost => not may_deduct(cost, run),
  )
  proof filter_sum(evening.costs, cost => may_deduct(cost, run), cost => cost.amount.units)
  permitted_costs = money.total(permitted.map(cost => cost.amount))
  net = money.excess(evening.receipts, permitted_costs)

  Settlement {
    date: evening.date,
    label: evening.label,
    receipts: evening.receipts,
    permitted_costs,
    costs_not_permitted: evening.costs.filter(cost => not is_permitted(cost, run)),
    net,
    shares: divide(net, evening, run),
  }
}

fn is_permitted(cost: Cost, run: Run) -> Bool {
  claim result == may_deduct(cost, run)

  key = names.key(cost.kind)
  run.permitted_costs.any(kind => names.key(kind) == key)
}

fn divide(net: Money, evening: Evening, run: Run) -> List<Share> {
  claim if succeeds {
    follows_program(result, evening.program, run) and is_divided_by_time(net, result)
  }

  program = evening.program
  times = program.map(title => run.works.get(title) else fail unlisted(title, evening, run))
  amounts = apportion.by_time(net, times.map(time => time.seconds))
  List.filled_by(program.size, i => Share {
    work: program[i],
    running_time: times[i],
    amount: amounts[i],
  })
}

fn unlisted(title: Name, evening: Evening, run: Run) -> Problem {
  match run.title_like(title) {
    some(listed) => :mistyped_work_in_program(evening.date, title, listed)
    none => :unknown_work_in_program(evening.date, title)
  }
}

// Leaving the later dates out of both lists keeps them in step.
proof fn stay_settled(settlements: [Settlement], evenings: [Evening], run: Run, last: time.Date) {
  require are_settled(settlements, evenings, run)
  claim are_settled(
    settlements.filter(settlement => settlement.date <= last),
    evenings.filter(evening => evening.date <= last),
    run,
  )

  if evenings.size > 0 {
    stay_settled(settlements[..evenings.size - 1], evenings[..evenings.size - 1], run, last)
  }
}

// Which invoices came earlier, and this one's number, make no difference to the box office.
pub proof fn same_settlements(run: Run, other: Run) {
  require identical(other, Run {
    ..run,
    invoice: other.invoice,
    earlier_invoices: other.earlier_invoices,
  })

  require other.through() == run.through()
  require settle_evenings(run) succeeds and settle_evenings(other) succeeds
  claim settle_evenings(run) == settle_evenings(other)
}
