// The rules that `invoice.calculate` claims, in the order of its claims. These are proved, and
// never run. The rules that compare two invoices are in cross_invoice_proofs.stet.
import ./box_office { Settlement }
import ./invoice { Invoice }
import ./ledger
import ./money
import ./records
import ./repeats { are_distinct }
import ./run { Evening, Run }
import ./statement { cents_credit, cents_due, cents_held_over, earnings_fit, is_statement }
import ./validation

// Refusals.

// These four modules find all of the mistakes between them.
pub spec fn has_no_mistakes(run: Run) -> Bool {
  validation.is_valid(run)
    and records.are_valid(run)
    and box_office.has_known_programs(run)
    and ledger.has_no_excess_credits(run)
}

// Whether each evening's permitted costs fit, and each holder's earlier bills do too.
pub spec fn entered_sums_fit(run: Run) -> Bool {
  box_office.costs_fit(run) and ledger.bills_fit(run)
}

// Whether each holder's earnings fit, and the invoice's three totals do too.
pub spec fn payments_fit(run: Run, settlements: [Settlement]) -> Bool {
  every holder in run.holders { earnings_fit(holder, run, settlements) }
    and money.fits(run.holders.sum(holder => cents_due(holder, run, settlements)))
    and money.fits(run.holders.sum(holder => cents_credit(holder, run, settlements)))
    and money.fits(run.holders.sum(holder => cents_held_over(holder, run, settlements)))
}

// The parts of the invoice.

// Each evening that the invoice covers is divided among its works, after its permitted costs.
pub spec fn settles_each_evening(bill: Invoice, run: Run) -> Bool {
  box_office.are_settled(bill.evenings, box_office.covered(run), run)
}

// Each holder has their royalties, advance and fees, and what's due, credited and held over.
pub spec fn has_each_statement(bill: Invoice, run: Run) -> Bool {
  bill.holders.size == run.holders.size and every i in 0..run.holders.size {
    is_statement(bill.holders[i], run.holders[i], run, bill.evenings)
  }
}

// Each total is the sum of the statements' amounts, and is there just if the run calls for it.
pub spec fn has_exact_totals(bill: Invoice, run: Run) -> Bool {
  due = bill.holders.sum(statement => statement.due.units)
  credit = bill.holders.sum(statement => (statement.credit else 0).units)
  held_over = bill.holders.sum(statement => (statement.held_over else 0).units)

  bill.total.units == due
    and if run.invoice is none {
      bill.total_credit is none
    } else {
      bill.total_credit?.units == credit
    }
    and if run.invoice is none or run.minimum_bill is none {
      bill.total_held_over is none
    } else {
      bill.total_held_over?.units == held_over
    }
}

// A run with an `invoice` gets a record, which says which invoice of which run it's for, and what
// each holder was billed and credited.
pub spec fn is_recorded(bill: Invoice, run: Run) -> Bool {
  stage = run.invoice else return bill.record is none
  record = bill.record else return false
  record.number == stage.number
    and record.through == stage.through
    and record.company == run.company
    and record.currency == run.currency
    and record.earlier_count == run.earlier_invoices.size
    and record.holders.size == bill.holders.size
    and every i in 0..bill.holders.size {
      record.holders[i].name == bill.holders[i].holder
        and record.holders[i].billed == bill.holders[i].due
        and bill.holders[i].credit == record.holders[i].credited
    }
}

// Billing in stages.

pub spec fn interim_stops_at_its_date(bill: Invoice, run: Run) -> Bool {
  stage = run.invoice else return true
  last = stage.through else return true
  bill.evenings.all(evening => evening.date <= last)
}

pub spec fn interim_credits_nothing(bill: Invoice, run: Run) -> Bool {
  stage = run.invoice else return true
  stage.through is none or bill.holders.all(statement => statement.credit == 0)
}

// Nobody is credited more than was billed for them, or both billed and credited.
pub spec fn credits_only_what_was_billed(bill: Invoice, run: Run) -> Bool {
  bill.holders.size == run.holders.size and every i in 0..run.holders.size {
    if bill.holders[i].credit is some(credit) and credit > 0 {
      bill.holders[i].due == 0
        and ledger.cents_credited(run.holders[i], run.earlier_invoices) + credit.units
          <= ledger.cents_billed(run.holders[i], run.earlier_invoices)
    }
  }
}

// An amount is held over whole, isn't recorded as billed, and has a later invoice to wait for.
pub spec fn holds_over_whole_amounts(bill: Invoice) -> Bool {
  every i in 0..bill.holders.size {
    if bill.holders[i].held_over is some(held) and held > 0 {
      bill.holders[i].due == 0
        and bill.record is some(record)
        and i < record.holders.size
        and record.holders[i].billed == 0
        and record.through is not none
    }
  }
}

// Harm that must never come to the company or a holder. These are worded without the rules above,
// so that a slip in one of those can't hide it.

// The company is never billed a royalty for a work that's on none of its programs.
pub spec fn bills_no_unperformed_work(bill: Invoice, run: Run) -> Bool {
  every statement in bill.holders {
    every royalty in statement.royalties {
      royalty.earned == 0
        or run.evenings.any(evening => evening.program.has(royalty.agreement.work))
    }
  }
}

// An evening is never billed again for a copy that has no label.
pub spec fn has_no_unlabeled_copy(run: Run) -> Bool {
  every i in 0..run.evenings.size {
    every j in 0..run.evenings.size {
      i == j or run.evenings[i] != Evening { ..run.evenings[j], label: none }
    }
  }
}

// However kinds are matched, no holder loses by an exact copy of a cost.
pub spec fn has_no_copied_cost(run: Run) -> Bool {
  every evening in run.evenings { are_distinct(evening.costs, cost => cost) }
}

// Nobody goes unpaid because an agreement's terms were left out.
pub spec fn has_no_agreement_without_terms(run: Run) -> Bool {
  every holder in run.holders {
    not holder.agreements.any(each => each.percent == 0 and each.guarantee is none)
  }
}
