// Turns a run into an invoice. The library and the command both call `calculate`.
import json { Json }
import ./box_office { Settlement }
import ./ledger
import ./money { Money }
import ./run { Entry, Evening, Name, Record, Run }
import ./statement { Statement }
import ./validation

pub data Invoice is Json {
  company: Name,
  currency: Name,
  evenings: List<Settlement>,  // Evenings and holders are in the order in which they were entered.
  holders: List<Statement>,
  total: Money,  // What's due. Credits don't come off it.
  // These two are there only if the run has an `invoice`.
  total_credit: Money? = none,
  record: Record? = none,  // For the `earlier_invoices` of the next one.
}

// The evenings that the invoice is for.
pub spec fn covered(run: Run) -> [Evening] {
  run.evenings.filter(evening => not (run.through() is some(last) and evening.date > last))
}

pub spec fn costs_fit(run: Run) -> Bool {
  every evening in run.evenings { money.fits(box_office.permitted_cents(evening, run)) }
}

// Whether each holder's royalties fit, and the invoice's total does too.
pub spec fn payments_fit(run: Run, evenings: [Settlement]) -> Bool {
  every holder in run.holders {
    money.fits(statement.cents_earned(holder, evenings, run.is_final()))
  } and money.fits(run.holders.sum(holder => statement.cents_due(holder, evenings, run.is_final())))
}

// Fails with a problem.Problem if the run has a mistake in it, or with money.TooLarge.
pub fn calculate(run: Run) -> Invoice {
  spec has_no_mistakes = validation.is_valid(run)
    and run.evenings.all(evening => box_office.has_known_works(evening, run))
  claim if has_no_mistakes { succeeds or fails money.TooLarge {} } else { fails }

  // "Too large" is kept for amounts that really don't fit.
  claim if has_no_mistakes {
    succeeds == (costs_fit(run) and payments_fit(run, settle_evenings(run)))
  }

  claim if fails money.TooLarge {} { has_no_mistakes or not costs_fit(run) }

  claim if succeeds {
    result.company == run.company and result.currency == run.currency
  }

  claim if succeeds {
    result.evenings.size == covered(run).size and every i in 0..covered(run).size {
      box_office.is_settled(result.evenings[i], covered(run)[i], run)
    }
  }

  claim if succeeds {
    result.holders.size == run.holders.size and every i in 0..run.holders.size {
      statement.is_statement(result.holders[i], run.holders[i], result.evenings, run.is_final())
    }
  }

  claim if succeeds {
    result.total.units == result.holders.sum(holder => holder.due.units)
  }

  // The company is never billed a royalty for a work that's on none of its programs.
  claim if succeeds {
    every holder in result.holders {
      every royalty in holder.royalties {
        royalty.earned == 0
          or run.evenings.any(evening => evening.program.has(royalty.agreement.work))
      }
    }
  }

  // Nobody goes unpaid because an agreement's terms were left out.
  claim if succeeds {
    every holder in run.holders {
      not holder.agreements.any(each => each.percent == 0 and each.guarantee is none)
    }
  }

  validation.validate(run)
  evenings = settle_evenings(run)

  // If one holder's share is too large, so is the total.
  spec all_due = run.holders.sum(holder => statement.cents_due(holder, evenings, run.is_final()))
  prove every holder in run.holders {
    0 <= statement.cents_due(holder, evenings, run.is_final()) <= all_due
  }

  prove every settlement in evenings {
    every share in settlement.shares {
      run.evenings.any(evening => evening.program.has(share.work))
    }
  }

  billed_before = ledger.billed_before(run)
  holders = List.filled_by(run.holders.size, i => {
    share = statement.draw_up(run.holders[i], evenings, run.is_final())
    if run.invoice is none { return share }
    statement.less_billed(share, billed_before[i], run.is_final())
  })

  prove holders.sum(holder => holder.due.units) == all_due
  total = money.total(holders.map(holder => holder.due))
  var bill = Invoice { company: run.company, currency: run.currency, evenings, holders, total }
  if run.invoice is some(stage) {
    entries = bill.holders.map(holder => entry_for(holder))
    bill.total_credit = money.total(entries.map(entry => entry.credited))
    bill.record = Record { number: stage.number, through: stage.through, holders: entries }
  }

  bill
}

fn entry_for(holder: Statement) -> Entry {
  Entry { name: holder.holder, billed: holder.due, credited: holder.credit else 0 }
}

fn settle_evenings(run: Run) -> List<Settlement> {
  spec has_known_works = run.evenings.all(evening => box_office.has_known_works(evening, run))
  claim succeeds == (has_known_works and costs_fit(run))
  claim if has_known_works { succeeds or fails money.TooLarge {} }
  claim if fails money.TooLarge {} { not costs_fit(run) }
  claim if succeeds {
    result.size == covered(run).size
      and every i in 0..covered(run).size { box_office.is_settled(result[i], covered(run)[i], run) }
  }

  // Later evenings are settled too, since that's what finds their mistakes.
  var settlements = run.evenings.map(evening => box_office.settle(evening, run))
  if run.through() is some(last) { settlements.retain(settlement => settlement.date <= last) }
  settlements
}
