// Turns a run into an invoice. The library and the command both call `calculate`.
import json { Json }
import ./box_office { Settlement }
import ./ledger
import ./money { Money }
import ./records
import ./repeats
import ./run { Evening, Name, Record, Run, Stage }
import ./statement { Statement, cents_credit, cents_due, cents_held_over, earnings_fit }
import ./validation

pub data Invoice is Json {
  company: Name,
  currency: Name,
  evenings: List<Settlement>,  // Evenings and holders are in the order in which they were entered.
  holders: List<Statement>,
  total: Money,  // What's due. Credits don't come off it.
  // These three are there only if the run has an `invoice`.
  total_credit: Money? = none,
  total_held_over: Money? = none,  // This needs a `minimum_bill` too.
  record: Record? = none,          // For the `earlier_invoices` of the next one.
}

// Whether each holder's earnings fit, and the invoice's three totals do too.
pub spec fn payments_fit(run: Run, evenings: [Settlement]) -> Bool {
  every holder in run.holders { earnings_fit(holder, run, evenings) }
    and money.fits(run.holders.sum(holder => cents_due(holder, run, evenings)))
    and money.fits(run.holders.sum(holder => cents_credit(holder, run, evenings)))
    and money.fits(run.holders.sum(holder => cents_held_over(holder, run, evenings)))
}

// Whether the invoice's record and its total credit are those of its statements.
pub spec fn is_recorded(bill: Invoice, stage: Stage) -> Bool {
  record = bill.record else return false
  record.number == stage.number
    and record.through == stage.through
    and record.holders.size == bill.holders.size
    and every i in 0..bill.holders.size {
      record.holders[i].name == bill.holders[i].holder
        and record.holders[i].billed == bill.holders[i].due
        and bill.holders[i].credit == record.holders[i].credited
    }
    and bill.total_credit?.units == record.holders.sum(entry => entry.credited.units)
}

// Fails with a problem.Problem if the run has a mistake in it, or with money.TooLarge.
pub fn calculate(run: Run) -> Invoice {
  spec has_no_mistakes = validation.is_valid(run)
    and records.are_valid(run)
    and box_office.has_known_programs(run)
    and ledger.has_no_excess_credits(run)
  claim if has_no_mistakes { succeeds or fails money.TooLarge {} } else { fails }

  // "Too large" is kept for amounts that really don't fit.
  claim if has_no_mistakes {
    succeeds
      == (box_office.costs_fit(run)
        and ledger.bills_fit(run)
        and payments_fit(run, box_office.settle_evenings(run)))
  }

  claim if fails money.TooLarge {} { has_no_mistakes or not box_office.costs_fit(run) }

  claim if succeeds {
    result.company == run.company and result.currency == run.currency
  }

  claim if succeeds and result.record is some(record) {
    record.company == run.company
      and record.currency == run.currency
      and record.earlier_count == run.earlier_invoices.size
  }

  claim if succeeds {
    result.evenings.size == box_office.covered(run).size
      and every i in 0..box_office.covered(run).size {
        box_office.is_settled(result.evenings[i], box_office.covered(run)[i], run)
      }
  }

  claim if succeeds {
    result.holders.size == run.holders.size and every i in 0..run.holders.size {
      statement.is_statement(result.holders[i], run.holders[i], run, result.evenings)
    }
  }

  claim if succeeds {
    result.total.units == result.holders.sum(holder => holder.due.units)
  }

  claim if succeeds {
    if run.invoice is some(stage) {
      is_recorded(result, stage)
    } else {
      result.record is none and result.total_credit is none
    }
  }

  claim if succeeds {
    result.evenings == box_office.settle_evenings(run) and every i in 0..run.holders.size {
      result.holders[i].due.units == cents_due(run.holders[i], run, result.evenings)
        and (result.holders[i].credit else 0).units
          == cents_credit(run.holders[i], run, result.evenings)
        and (result.holders[i].held_over else 0).units
          == cents_held_over(run.holders[i], run, result.evenings)
    }
  }

  claim if succeeds {
    if run.invoice is none or run.minimum_bill is none {
      result.total_held_over is none
    } else {
      result.total_held_over?.units == result.holders.sum(holder => (holder.held_over else 0).units)
    }
  }

  // An amount is held over whole, isn't recorded as billed, and has a later invoice to wait for.
  claim if succeeds {
    every i in 0..run.holders.size {
      if result.holders[i].held_over is some(held) and held > 0 {
        result.holders[i].due == 0
          and result.record is some(record)
          and record.holders[i].billed == 0
          and record.through is not none
      }
    }
  }

  // An interim invoice has no evening after its date, and credits nothing.
  claim if succeeds and run.invoice is some(stage) and stage.through is some(last) {
    result.evenings.all(evening => evening.date <= last)
      and result.holders.all(holder => holder.credit == 0)
  }

  // Nobody is credited more than was billed for them, or both billed and credited.
  claim if succeeds {
    every i in 0..run.holders.size {
      if result.holders[i].credit is some(credit) and credit > 0 {
        result.holders[i].due == 0
          and ledger.cents_credited(run.holders[i], run.earlier_invoices) + credit.units
            <= ledger.cents_billed(run.holders[i], run.earlier_invoices)
      }
    }
  }

  // The company is never billed a royalty for a work that's on none of its programs.
  claim if succeeds {
    every holder in result.holders {
      every royalty in holder.royalties {
        royalty.earned == 0
          or run.evenings.any(evening => evening.program.has(royalty.agreement.work))
      }
    }
  }

  // Nobody goes unpaid because an agreement's terms were left out.
  claim if succeeds {
    every holder in run.holders {
      not holder.agreements.any(each => each.percent == 0 and each.guarantee is none)
    }
  }

  // An evening is never billed again for a copy that has no label.
  claim if succeeds {
    every i in 0..run.evenings.size {
      every j in 0..run.evenings.size {
        i == j or run.evenings[i] != Evening { ..run.evenings[j], label: none }
      }
    }
  }

  // However kinds are matched, no holder loses by an exact copy of a cost.
  claim if succeeds {
    every evening in run.evenings { repeats.are_distinct(evening.costs, cost => cost) }
  }

  // Each of the first four steps refuses some mistakes, so their order decides which one is named.
  validation.validate(run)
  records.validate(run)
  settlements = box_office.settle_evenings(run)
  billed_before = ledger.billed_before(run)
  statements = draw_up_statements(run, settlements, billed_before)

  Invoice {
    company: run.company,
    currency: run.currency,
    total: money.total(statements.map(each => each.due)),
    total_credit: total_credit(run, statements),
    total_held_over: total_held_over(run, statements),
    record: records.make(run, statements),
    evenings: settlements,
    holders: statements,
  }
}

fn draw_up_statements(
  run: Run,
  settlements: [Settlement],
  billed_before: [Money],
) -> List<Statement> {
  proved require billed_before.size == run.holders.size and every i in 0..run.holders.size {
    billed_before[i].units == ledger.cents_before(run.holders[i], run)
  }

  proved require run.invoice is not none or run.earlier_invoices.is_empty()
  proved require settlements.all(settlement => box_office.shares_fit(settlement))
  claim succeeds == every holder in run.holders { earnings_fit(holder, run, settlements) }
  claim if succeeds {
    result.size == run.holders.size and every i in 0..run.holders.size {
      statement.is_statement(result[i], run.holders[i], run, settlements)
    }
  }

  claim if succeeds {
    result.sum(each => each.due.units)
        == run.holders.sum(holder => cents_due(holder, run, settlements))
      and result.sum(each => (each.credit else 0).units)
        == run.holders.sum(holder => cents_credit(holder, run, settlements))
      and result.sum(each => (each.held_over else 0).units)
        == run.holders.sum(holder => cents_held_over(holder, run, settlements))
  }

  List.filled_by(
    run.holders.size,
    i => statement.draw_up(run.holders[i], run, settlements, billed_before[i]),
  )
}

fn total_credit(run: Run, statements: [Statement]) -> Money? {
  if run.invoice is none { return none }
  money.total(statements.map(each => each.credit else 0))
}

fn total_held_over(run: Run, statements: [Statement]) -> Money? {
  if run.invoice is none or run.minimum_bill is none { return none }
  money.total(statements.map(each => each.held_over else 0))
}
