// Works out one holder's share of the invoice: royalties, less the advance, plus fees.
import ./box_office { Settlement }
import ./money { Money }
import ./royalty { Royalty }
import ./run { Fee, Holder, Name }

pub data Charge { fee: Fee, amount: Money }

pub data Statement {
  holder: Name,
  royalties: List<Royalty>,  // One for each agreement.
  earned: Money,             // The total of those royalties.
  advance_deducted: Money,
  advance_left: Money,           // The part of the advance that this run didn't earn back.
  charges: List<Charge>,         // One for each fee.
  fees: Money,                   // The total of those charges.
  // These four are there only if the run has an `invoice`.
  owed_to_date: Money? = none,   // Royalties, less the advance, plus fees.
  billed_before: Money? = none,  // Earlier bills, less earlier credits.
  overbilled: Money? = none,     // How much too much that was, on an interim invoice.
  credit: Money? = none,         // The same on a final invoice, which gives it back to the company.
  // This is there only if the run has a `minimum_bill` too.
  held_over: Money? = none,      // What would be due, but is too small to bill yet.
  due: Money,
}

pub spec fn is_charge(charge: Charge, fee: Fee) -> Bool {
  charge.fee == fee
    and money.is_nearest(charge.amount.units, fee.rate.units * fee.quantity.units, 100)
}

pub spec fn is_statement(
  statement: Statement,
  holder: Holder,
  settlements: [Settlement],
  is_final: Bool,
) -> Bool {
  statement.holder == holder.name
    and statement.royalties.size == holder.agreements.size
    and every i in 0..holder.agreements.size {
      royalty.is_royalty(statement.royalties[i], holder.agreements[i], settlements, is_final)
    }
    and statement.earned.units == statement.royalties.sum(each => each.earned.units)
    and statement.advance_deducted == min(holder.advance, statement.earned)
    and statement.advance_left.units == holder.advance.units - statement.advance_deducted.units
    and statement.charges.size == holder.fees.size
    and every i in 0..holder.fees.size { is_charge(statement.charges[i], holder.fees[i]) }
    and statement.fees.units == statement.charges.sum(charge => charge.amount.units)
    and (statement.owed_to_date else statement.due).units
      == statement.earned.units - statement.advance_deducted.units + statement.fees.units
}

// Whether this is a statement for a run with no `invoice`, whose whole share is due.
pub spec fn is_single(statement: Statement) -> Bool {
  statement.owed_to_date is none
    and statement.billed_before is none
    and statement.overbilled is none
    and statement.credit is none
    and statement.held_over is none
}

// Whether the statement sets `before` cents against what's owed to date.
pub spec fn is_balanced(statement: Statement, before: Int, is_final: Bool) -> Bool {
  owed = statement.owed_to_date else return false
  too_much = max(before - owed.units, 0)

  statement.billed_before?.units == before
    and statement.due.units + (statement.held_over else 0).units == max(owed.units - before, 0)
    and statement.overbilled?.units == if is_final { 0 } else { too_much }
    and statement.credit?.units == if is_final { too_much } else { 0 }
}

// The next three are a holder's totals, with no limit on their size.
pub spec fn cents_earned(holder: Holder, settlements: [Settlement], is_final: Bool) -> Int {
  holder.agreements.sum(agreement => royalty.cents_earned(agreement, settlements, is_final))
}

spec fn cents_in_fees(holder: Holder) -> Int {
  holder.fees.sum(fee => money.nearest(fee.rate.units * fee.quantity.units, 100))
}

pub spec fn cents_owed(holder: Holder, settlements: [Settlement], is_final: Bool) -> Int {
  max(cents_earned(holder, settlements, is_final) - holder.advance.units, 0) + cents_in_fees(holder)
}

pub fn draw_up(holder: Holder, settlements: [Settlement], is_final: Bool) -> Statement {
  claim if succeeds {
    is_statement(result, holder, settlements, is_final)
  } else {
    fails money.TooLarge {}
  }

  claim if succeeds { is_single(result) }
  claim if succeeds {
    result.due.units == cents_owed(holder, settlements, is_final)
  }

  claim if settlements.all(settlement => box_office.shares_fit(settlement)) {
    succeeds
      == (money.fits(cents_earned(holder, settlements, is_final))
        and money.fits(cents_owed(holder, settlements, is_final)))
  }

  // Counting the advance, a holder is paid all that's earned. The company pays nothing twice, and
  // an advance never eats into fees.
  claim if succeeds {
    holder.advance.units + result.due.units >= result.earned.units + result.fees.units
  }

  claim if succeeds and result.due > result.fees {
    holder.advance.units + result.due.units == result.earned.units + result.fees.units
  }

  claim if succeeds { result.due >= result.fees }

  royalties = holder.agreements.map(agreement => royalty.earn(agreement, settlements, is_final))
  earned = money.total(royalties.map(each => each.earned))
  charges = holder.fees.map(fee => Charge { fee, amount: money.times(fee.rate, fee.quantity) })
  prove every i in 0..charges.size {
    charges[i].amount.units
      == money.nearest(holder.fees[i].rate.units * holder.fees[i].quantity.units, 100)
  }

  fees = money.total(charges.map(charge => charge.amount))

  Statement {
    holder: holder.name,
    royalties,
    earned,
    advance_deducted: min(holder.advance, earned),
    advance_left: money.excess(holder.advance, earned),
    charges,
    fees,
    due: money.add(money.excess(earned, holder.advance), fees),
  }
}

// Takes what was billed before off a statement that `draw_up` made.
pub fn less_billed(take share: Statement, billed_before: Money, is_final: Bool) -> Statement {
  owed = share.due
  too_much = money.excess(billed_before, owed)
  Statement {
    ..share,
    owed_to_date: owed,
    billed_before,
    overbilled: if is_final { 0 } else { too_much },
    credit: if is_final { too_much } else { 0 },
    due: money.excess(owed, billed_before),
  }
}

// Leaves what's due for a later invoice, if it's below the minimum. A final invoice bills it
// anyway, since there may never be another.
pub fn less_held_over(take balance: Statement, minimum: Money, is_final: Bool) -> Statement {
  due = balance.due
  if is_final or due >= minimum { return Statement { ..balance, held_over: 0 } }
  Statement { ..balance, held_over: due, due: 0 }
}
