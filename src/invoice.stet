// Turns a run into an invoice. The library and the command both call `calculate`.
import json { Json }
import ./box_office { Settlement, settle_evenings }
import ./invoice_rules as rules
import ./ledger
import ./money { Money }
import ./records
import ./run { Name, Record, Run }
import ./statement { Statement, cents_credit, cents_due, cents_held_over, earnings_fit }
import ./validation

pub data Invoice is Json {
  company: Name,
  currency: Name,
  evenings: List<Settlement>,  // Evenings and holders are in the order in which they were entered.
  holders: List<Statement>,
  total: Money,  // What's due. Credits don't come off it.
  // These three are there only if the run has an `invoice`.
  total_credit: Money? = none,
  total_held_over: Money? = none,  // This needs a `minimum_bill` too.
  record: Record? = none,          // For the `earlier_invoices` of the next one.
}

// Fails with a problem.Problem if the run has a mistake in it, or with money.TooLarge.
pub fn calculate(run: Run) -> Invoice {
  // Refusals. A mistake is always refused, and "too large" is kept for amounts that don't fit.
  claim if rules.has_no_mistakes(run) { succeeds or fails money.TooLarge {} } else { fails }
  claim if fails money.TooLarge {} { rules.has_no_mistakes(run) or not box_office.costs_fit(run) }
  claim if rules.has_no_mistakes(run) {
    succeeds == (rules.entered_sums_fit(run) and rules.payments_fit(run, settle_evenings(run)))
  }

  // The parts of the invoice.
  claim if succeeds {
    result.company == run.company and result.currency == run.currency
  }

  claim if succeeds { result.evenings == settle_evenings(run) }
  claim if succeeds { rules.settles_each_evening(result, run) }
  claim if succeeds { rules.has_each_statement(result, run) }
  claim if succeeds { rules.has_exact_totals(result, run) }
  claim if succeeds { rules.is_recorded(result, run) }

  // Billing in stages.
  claim if succeeds { rules.interim_stops_at_its_date(result, run) }
  claim if succeeds { rules.interim_credits_nothing(result, run) }
  claim if succeeds { rules.credits_only_what_was_billed(result, run) }
  claim if succeeds { rules.holds_over_whole_amounts(result) }

  // Harm that must never come to the company or a holder.
  claim if succeeds { rules.bills_no_unperformed_work(result, run) }
  claim if succeeds { rules.has_no_unlabeled_copy(run) }
  claim if succeeds { rules.has_no_copied_cost(run) }
  claim if succeeds { rules.has_no_agreement_without_terms(run) }

  // Each of the first four steps refuses some mistakes, so their order decides which one is named.
  validation.validate(run)
  records.validate(run)
  settlements = settle_evenings(run)
  billed_before = ledger.billed_before(run)
  statements = draw_up_statements(run, settlements, billed_before)

  Invoice {
    company: run.company,
    currency: run.currency,
    total: money.total(statements.map(each => each.due)),
    total_credit: total_credit(run, statements),
    total_held_over: total_held_over(run, statements),
    record: records.make(run, statements),
    evenings: settlements,
    holders: statements,
  }
}

fn draw_up_statements(
  run: Run,
  settlements: [Settlement],
  billed_before: [Money],
) -> List<Statement> {
  proved require billed_before.size == run.holders.size and every i in 0..run.holders.size {
    billed_before[i].units == ledger.cents_before(run.holders[i], run)
  }

  proved require run.invoice is not none or run.earlier_invoices.is_empty()
  proved require settlements.all(settlement => box_office.shares_fit(settlement))
  claim succeeds == every holder in run.holders { earnings_fit(holder, run, settlements) }
  claim if succeeds {
    result.size == run.holders.size and every i in 0..run.holders.size {
      statement.is_statement(result[i], run.holders[i], run, settlements)
    }
  }

  claim if succeeds {
    result.sum(each => each.due.units)
        == run.holders.sum(holder => cents_due(holder, run, settlements))
      and result.sum(each => (each.credit else 0).units)
        == run.holders.sum(holder => cents_credit(holder, run, settlements))
      and result.sum(each => (each.held_over else 0).units)
        == run.holders.sum(holder => cents_held_over(holder, run, settlements))
  }

  List.filled_by(
    run.holders.size,
    i => statement.draw_up(run.holders[i], run, settlements, billed_before[i]),
  )
}

fn total_credit(run: Run, statements: [Statement]) -> Money? {
  spec cents = statements.sum(each => (each.credit else 0).units)
  proved require run.invoice is not none or statements.all(each => each.credit is none)
  claim succeeds == money.fits(cents)

  if run.invoice is none { return none }
  money.total(statements.map(each => each.credit else 0))
}

fn total_held_over(run: Run, statements: [Statement]) -> Money? {
  spec cents = statements.sum(each => (each.held_over else 0).units)
  proved require if run.invoice is none or run.minimum_bill is none {
    statements.all(each => each.held_over is none)
  }

  claim succeeds == money.fits(cents)

  if run.invoice is none or run.minimum_bill is none { return none }
  money.total(statements.map(each => each.held_over else 0))
}
