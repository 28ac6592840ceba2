// Works out one holder's statement. They're owed their royalties, less the advance, plus fees. What
// hasn't been billed of that is unpaid, and is either held over or due on this invoice.
import ./box_office { Settlement }
import ./ledger
import ./money { Money }
import ./royalty { Royalty }
import ./run { Fee, Holder, Name, Run }

pub data Charge { fee: Fee, amount: Money }

pub data Statement {
  holder: Name,
  royalties: List<Royalty>,  // One for each agreement.
  earned: Money,             // The total of those royalties.
  advance_deducted: Money,
  advance_left: Money,           // The part of the advance that this run didn't earn back.
  charges: List<Charge>,         // One for each fee.
  fees: Money,                   // The total of those charges.
  // These four are there only if the run has an `invoice`.
  owed_to_date: Money? = none,   // Royalties, less the advance, plus fees.
  billed_before: Money? = none,  // Earlier bills, less earlier credits.
  overbilled: Money? = none,     // How much too much that was, on an interim invoice.
  credit: Money? = none,         // The same on a final invoice, which gives it back to the company.
  // This is there only if the run has a `minimum_bill` too.
  held_over: Money? = none,      // What would be due, but is too small to bill yet.
  due: Money,                    // What this invoice bills.
}

pub spec fn is_charge(charge: Charge, fee: Fee) -> Bool {
  charge.fee == fee
    and money.is_nearest(charge.amount.units, fee.rate.units * fee.quantity.units, 100)
}

// Whether the statement gives the holder's royalties, advance and fees.
pub spec fn is_itemized(
  statement: Statement,
  holder: Holder,
  settlements: [Settlement],
  is_final: Bool,
) -> Bool {
  statement.holder == holder.name
    and statement.royalties.size == holder.agreements.size
    and every i in 0..holder.agreements.size {
      royalty.is_royalty(statement.royalties[i], holder.agreements[i], settlements, is_final)
    }
    and statement.earned.units == statement.royalties.sum(each => each.earned.units)
    and statement.advance_deducted == min(holder.advance, statement.earned)
    and statement.advance_left.units == holder.advance.units - statement.advance_deducted.units
    and statement.charges.size == holder.fees.size
    and every i in 0..holder.fees.size { is_charge(statement.charges[i], holder.fees[i]) }
    and statement.fees.units == statement.charges.sum(charge => charge.amount.units)
    and statement.earned.units - statement.advance_deducted.units + statement.fees.units
      == cents_owed(holder, settlements, is_final)
}

// Whether the statement bills all of `owed` cents, and says nothing of other invoices.
pub spec fn is_single(statement: Statement, owed: Int) -> Bool {
  statement.due.units == owed
    and statement.owed_to_date is none
    and statement.billed_before is none
    and statement.overbilled is none
    and statement.credit is none
    and statement.held_over is none
}

// Whether the statement sets the cents that were billed `before` against those that are `owed`.
pub spec fn is_balanced(statement: Statement, owed: Int, before: Int, is_final: Bool) -> Bool {
  too_much = max(before - owed, 0)

  statement.owed_to_date?.units == owed
    and statement.billed_before?.units == before
    and statement.due.units + (statement.held_over else 0).units == max(owed - before, 0)
    and statement.overbilled?.units == if is_final { 0 } else { too_much }
    and statement.credit?.units == if is_final { too_much } else { 0 }
}

pub spec fn is_statement(
  statement: Statement,
  holder: Holder,
  run: Run,
  settlements: [Settlement],
) -> Bool {
  owed = cents_owed(holder, settlements, run.is_final())

  is_itemized(statement, holder, settlements, run.is_final())
    and statement.due.units == cents_due(holder, run, settlements)
    and (statement.credit else 0).units == cents_credit(holder, run, settlements)
    and (statement.held_over else 0).units == cents_held_over(holder, run, settlements)
    and (statement.held_over is none) == (run.invoice is none or run.minimum_bill is none)
    and if run.invoice is none {
      is_single(statement, owed)
    } else {
      is_balanced(statement, owed, ledger.cents_before(holder, run), run.is_final())
    }
}

// The `cents_` functions give a holder's amounts, with no limit on their size.
pub spec fn cents_earned(holder: Holder, settlements: [Settlement], is_final: Bool) -> Int {
  holder.agreements.sum(agreement => royalty.cents_earned(agreement, settlements, is_final))
}

spec fn cents_in_fees(holder: Holder) -> Int {
  holder.fees.sum(fee => money.nearest(fee.rate.units * fee.quantity.units, 100))
}

pub spec fn cents_owed(holder: Holder, settlements: [Settlement], is_final: Bool) -> Int {
  max(cents_earned(holder, settlements, is_final) - holder.advance.units, 0) + cents_in_fees(holder)
}

// What a holder is owed to date, less what was billed before. It's negative if too much was.
pub spec fn cents_outstanding(holder: Holder, run: Run, settlements: [Settlement]) -> Int {
  cents_owed(holder, settlements, run.is_final()) - ledger.cents_before(holder, run)
}

pub spec fn cents_held_over(holder: Holder, run: Run, settlements: [Settlement]) -> Int {
  minimum = run.minimum_bill else return 0
  outstanding = cents_outstanding(holder, run, settlements)
  if not run.is_final() and 0 < outstanding < minimum.units { outstanding } else { 0 }
}

pub spec fn cents_due(holder: Holder, run: Run, settlements: [Settlement]) -> Int {
  max(cents_outstanding(holder, run, settlements), 0) - cents_held_over(holder, run, settlements)
}

pub spec fn cents_credit(holder: Holder, run: Run, settlements: [Settlement]) -> Int {
  if run.is_final() { max(-cents_outstanding(holder, run, settlements), 0) } else { 0 }
}

// Whether a holder's royalties fit, and what they're owed to date does too.
pub spec fn earnings_fit(holder: Holder, run: Run, settlements: [Settlement]) -> Bool {
  money.fits(cents_earned(holder, settlements, run.is_final()))
    and money.fits(cents_owed(holder, settlements, run.is_final()))
}

pub fn draw_up(
  holder: Holder,
  run: Run,
  settlements: [Settlement],
  billed_before: Money,
) -> Statement {
  proved require billed_before.units == ledger.cents_before(holder, run)
  proved require run.invoice is not none or run.earlier_invoices.is_empty()
  claim if succeeds {
    is_statement(result, holder, run, settlements)
  } else {
    fails money.TooLarge {}
  }

  claim if settlements.all(settlement => box_office.shares_fit(settlement)) {
    succeeds == earnings_fit(holder, run, settlements)
  }

  is_final = run.is_final()
  royalties = holder.agreements.map(agreement => royalty.earn(agreement, settlements, is_final))
  earned = money.total(royalties.map(each => each.earned))
  charges = holder.fees.map(fee => Charge { fee, amount: money.times(fee.rate, fee.quantity) })
  prove every i in 0..charges.size {
    charges[i].amount.units
      == money.nearest(holder.fees[i].rate.units * holder.fees[i].quantity.units, 100)
  }

  fees = money.total(charges.map(charge => charge.amount))

  owed = amount_owed(earned, holder.advance, fees)
  unpaid = money.excess(owed, billed_before)
  too_much = money.excess(billed_before, owed)
  held_over = amount_held_over(unpaid, run)

  Statement {
    holder: holder.name,
    royalties,
    earned,
    advance_deducted: min(holder.advance, earned),
    advance_left: money.excess(holder.advance, earned),
    charges,
    fees,
    owed_to_date: if_staged(run, owed),
    billed_before: if_staged(run, billed_before),
    overbilled: if_staged(run, if is_final { 0 } else { too_much }),
    credit: if_staged(run, if is_final { too_much } else { 0 }),
    held_over,
    due: unpaid - (held_over else 0),
  }
}

fn amount_owed(earned: Money, advance: Money, fees: Money) -> Money {
  // Counting the advance, a holder is paid all that's earned. The company pays nothing twice, and
  // an advance never eats into fees.
  claim if succeeds { advance.units + result.units >= earned.units + fees.units }
  claim if succeeds and result > fees { advance.units + result.units == earned.units + fees.units }
  claim if succeeds { result >= fees }

  money.add(money.excess(earned, advance), fees)
}

// An amount below the minimum is left for a later invoice. A final invoice bills it anyway, since
// there may never be another.
fn amount_held_over(unpaid: Money, run: Run) -> Money? {
  minimum = try run.minimum_bill
  if_staged(run, if run.is_final() or unpaid >= minimum { 0 } else { unpaid })
}

// A run with no `invoice` gets none of the amounts that are about billing in stages.
fn if_staged(run: Run, amount: Money) -> Money? {
  if run.invoice is none { none } else { amount }
}
