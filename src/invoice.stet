// The library's entry point: `calculate` turns a run into an invoice.
import json { Json }
import ./box_office { Settlement }
import ./money { Money }
import ./run { Name, Run }
import ./statement { Statement }
import ./validation

pub data Invoice is Json {
  company: Name,
  currency: Name,
  evenings: List<Settlement>,  // Evenings and holders are in the order in which they were entered.
  holders: List<Statement>,
  total: Money,
}

// Fails with a problem.Problem if the run has a mistake in it, or with money.TooLarge.
pub fn calculate(run: Run) -> Invoice {
  spec has_no_mistakes = validation.is_valid(run)
    and run.evenings.all(evening => box_office.has_known_works(evening, run))
  claim if has_no_mistakes { succeeds or fails money.TooLarge {} } else { fails }

  claim if succeeds {
    result.evenings.size == run.evenings.size and every i in 0..run.evenings.size {
      box_office.is_settled(result.evenings[i], run.evenings[i], run)
    }
  }

  claim if succeeds {
    result.holders.size == run.holders.size and every i in 0..run.holders.size {
      statement.is_statement(result.holders[i], run.holders[i], result.evenings)
    }
  }

  claim if succeeds {
    result.total.units == result.holders.sum(holder => holder.due.units)
  }

  // The company is never billed a royalty for a work that's on none of its programs.
  claim if succeeds {
    every holder in result.holders {
      every royalty in holder.royalties {
        royalty.earned == 0
          or run.evenings.any(evening => evening.program.has(royalty.agreement.work))
      }
    }
  }

  validation.validate(run)
  evenings = run.evenings.map(evening => box_office.settle(evening, run))
  holders = run.holders.map(holder => statement.draw_up(holder, evenings))
  total = money.total(holders.map(holder => holder.due))
  Invoice { company: run.company, currency: run.currency, evenings, holders, total }
}
