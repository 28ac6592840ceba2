// The rules that compare one invoice of a run with another. These are proved, and never run.
import ./box_office
import ./invoice { calculate }
import ./ledger
import ./money { Money }
import ./names
import ./records
import ./repeats
import ./run { Holder, Record, Run, Stage }
import ./validation

// After a final invoice, each holder's bills less their credits are what a single invoice gives.
// The earlier invoices may say anything, so this covers every way to stage or correct a run.
pub proof fn stages_add_up(run: Run, single: Run, record: Record) {
  require run.invoice is some(stage) and stage.through is none
  require identical(single, Run { ..run, invoice: none, earlier_invoices: [] })
  require calculate(run) succeeds and calculate(run).record == record
  require calculate(single) succeeds
  claim every i in 0..run.holders.size {
    ledger.cents_billed(run.holders[i], run.earlier_invoices + [record])
        - ledger.cents_credited(run.holders[i], run.earlier_invoices + [record])
      == calculate(single).holders[i].due.units
  }

  box_office.same_settlements(run, single)
  prove every i in 0..run.holders.size {
    ledger.cents_billed(run.holders[i], [record]) == record.holders[i].billed.units
      and ledger.cents_credited(run.holders[i], [record]) == record.holders[i].credited.units
  } by {
    own_entry(run.holders, record, i)
  }
}

// Invoicing again, with the last record added and nothing else changed, bills and credits nothing.
pub proof fn nothing_is_billed_twice(run: Run, again: Run, record: Record) {
  require calculate(run) succeeds and calculate(run).record == record
  require identical(again, Run {
    ..run,
    invoice: again.invoice,
    earlier_invoices: again.earlier_invoices,
  })

  require again.through() == run.through()
  require is_permutation(again.earlier_invoices, run.earlier_invoices + [record])
  require calculate(again) succeeds
  claim every statement in calculate(again).holders { statement.due == 0 and statement.credit == 0 }
  claim calculate(again).total == 0 and calculate(again).total_credit == 0

  box_office.same_settlements(run, again)
  prove every i in 0..run.holders.size {
    ledger.cents_before(run.holders[i], again)
      == ledger.cents_before(run.holders[i], run)
        + record.holders[i].billed.units
        - record.holders[i].credited.units
  } by {
    own_entry(run.holders, record, i)
  }
}

// An invoice's record is never used for another company or currency, or with fewer other records
// than the invoice was made with.
pub proof fn record_is_not_misused(run: Run, other: Run, record: Record) {
  require calculate(run) succeeds and calculate(run).record == record
  require other.earlier_invoices.has(record) and calculate(other) succeeds
  claim names.key(other.company) == names.key(run.company)
  claim names.key(other.currency) == names.key(run.currency)
  claim other.earlier_invoices.size > run.earlier_invoices.size
}

// Adding an invoice's record to its own run is never a mistake, if the next has a new number and is
// in order.
pub proof fn own_record_is_accepted(run: Run, next: Run, record: Record, stage: Stage) {
  require calculate(run) succeeds and calculate(run).record == record
  require identical(next, Run { ..run, invoice: stage, earlier_invoices: next.earlier_invoices })
  require is_permutation(next.earlier_invoices, run.earlier_invoices + [record])
  require next.earlier_invoices.all(each => names.key(each.number) != names.key(stage.number))
  require records.may_follow(stage, record)
  claim if calculate(next) fails _ { calculate(next) fails money.TooLarge {} }

  // The new record is valid, and the earlier ones stay so with one more beside them.
  prove records.has_valid_entries(record, next)
  prove every each in run.earlier_invoices + [record] { records.is_valid(each, stage, next) }
  prove repeats.are_distinct(next.earlier_invoices, each => names.key(each.number))
  prove records.are_valid(next)
  prove validation.is_valid(next)

  // It credits nobody more than was billed.
  prove every i in 0..run.holders.size { ledger.cents_before(run.holders[i], next) >= 0 } by {
    own_entry(run.holders, record, i)
  }

  prove ledger.has_no_excess_credits(next)
}

// All that a minimum bill does to a holder is hold over their own amount, if that's below it.
// What's held over for anyone else makes no difference.
pub proof fn holders_are_held_over_separately(run: Run, without: Run, minimum: Money) {
  require run.minimum_bill == minimum and identical(without, Run { ..run, minimum_bill: none })
  require calculate(run) succeeds and calculate(without) succeeds

  spec statements = calculate(run).holders
  spec usual = calculate(without).holders
  claim every i in 0..run.holders.size {
    statements[i].credit == usual[i].credit and statements[i].overbilled == usual[i].overbilled
  }

  claim every i in 0..run.holders.size {
    if run.is_final() or usual[i].due >= minimum {
      statements[i].due == usual[i].due
    } else {
      statements[i].due == 0 and statements[i].held_over == usual[i].due
    }
  }
}

// An invoice's record has just one entry for each holder.
proof fn own_entry(holders: [Holder], record: Record, at: Int) {
  require 0 <= at < holders.size and record.holders.size == holders.size
  require every i in 0..holders.size { record.holders[i].name == holders[i].name }
  require repeats.are_distinct(holders, holder => names.key(holder.name))
  claim ledger.cents_billed(holders[at], [record]) == record.holders[at].billed.units
  claim ledger.cents_credited(holders[at], [record]) == record.holders[at].credited.units

  // In each sum, every term but the holder's own is zero.
  key = names.key(holders[at].name)

  // The bills.
  sum_differs_at(
    record.holders,
    at,
    entry => if names.key(entry.name) == key { entry.billed.units } else { 0 },
    _ => 0,
  )

  // The credits.
  sum_differs_at(
    record.holders,
    at,
    entry => if names.key(entry.name) == key { entry.credited.units } else { 0 },
    _ => 0,
  )
}
