// Takes the permitted costs off an evening's receipts, and divides the rest among its works.
import time
import unicode
import ./money { Money }
import ./problem { Problem }
import ./run { Cost, Evening, Name, Run }
import ./running_time { RunningTime }

// One work's part of an evening's net receipts.
pub data Share { work: Name, running_time: RunningTime, amount: Money }

pub data Settlement {
  date: time.Date,
  label: Name?,
  receipts: Money,
  permitted_costs: Money,
  costs_not_permitted: List<Cost>,  // These are shown, so that a misspelled kind gets noticed.
  net: Money,
  shares: List<Share>,  // In the order of the program.
}

pub fn is_permitted(cost: Cost, kinds: [Name]) -> Bool {
  kinds.any(kind => unicode.name_key(kind) == unicode.name_key(cost.kind))
}

// Whether the shares add up to `net`, and each is less than a cent from its exact proportion.
pub spec fn is_divided_by_time(net: Money, shares: [Share]) -> Bool {
  whole = shares.sum(share => share.running_time.seconds)
  shares.sum(share => share.amount.units) == net.units and every share in shares {
    -whole < share.amount.units * whole - net.units * share.running_time.seconds < whole
  }
}

// Whether the shares are those of the program's works, with the running times that were entered.
pub spec fn follows_program(shares: [Share], program: [Name], run: Run) -> Bool {
  shares.size == program.size and every i in 0..shares.size {
    shares[i].work == program[i] and run.works.get(program[i]) == shares[i].running_time
  }
}

pub spec fn is_settled(settlement: Settlement, evening: Evening, run: Run) -> Bool {
  permitted = evening.costs.sum(cost => {
    if is_permitted(cost, run.permitted_costs) { cost.amount.units } else { 0 }
  })

  settlement.date == evening.date
    and settlement.label == evening.label
    and settlement.receipts == evening.receipts
    and settlement.permitted_costs.units == permitted
    and settlement.net.units == max(evening.receipts.units - permitted, 0)
    and follows_program(settlement.shares, evening.program, run)
    and is_divided_by_time(settlement.net, settlement.shares)
}

pub spec fn has_known_works(evening: Evening, run: Run) -> Bool {
  every title in evening.program { run.works.has(title) }
}

pub fn settle(evening: Evening, run: Run) -> Settlement {
  claim if succeeds { is_settled(result, evening, run) }
  claim if has_known_works(evening, run) { succeeds or fails money.TooLarge {} }

  // The works never divide more than the box office took.
  claim if succeeds {
    result.shares.sum(share => share.amount.units) <= evening.receipts.units
  }

  permitted = evening.costs.filter(cost => is_permitted(cost, run.permitted_costs))
  permitted_costs = money.total(permitted.map(cost => cost.amount))
  net = money.excess(evening.receipts, permitted_costs)

  Settlement {
    date: evening.date,
    label: evening.label,
    receipts: evening.receipts,
    permitted_costs,
    costs_not_permitted: evening.costs.filter(cost => not is_permitted(cost, run.permitted_costs)),
    net,
    shares: divide(net, evening, run),
  }
}

fn divide(net: Money, evening: Evening, run: Run) -> List<Share> {
  claim if succeeds {
    follows_program(result, evening.program, run) and is_divided_by_time(net, result)
  }

  program = evening.program
  times = program.map(title => {
    run.works.get(title) else fail Problem.unknown_work_in_program(evening.date, title)
  })

  amounts = net.split_by_weights(times.map(time => time.seconds))
    else panic("a program has a work, and a work takes time")

  List.filled_by(program.size, i => Share {
    work: program[i],
    running_time: times[i],
    amount: amounts[i],
  })
}
