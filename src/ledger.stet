// Adds up what a run's earlier invoices billed and credited for each holder.
import ./money { Money }
import ./names
import ./problem { Problem }
import ./run { Entry, Holder, Record, Run }

// The sums of a holder's earlier bills and credits, in cents.
data Account { billed: i128, credited: i128 }

// The sum of one amount over the entries that the records have for a holder.
pub spec fn sum_for(holder: Holder, records: [Record], cents: fn(Entry) -> Int) -> Int {
  records.sum(record => {
    record.holders.sum(entry => if names.key(entry.name) == names.key(holder.name) {
      cents(entry)
    } else {
      0
    })
  })
}

pub spec fn cents_billed(holder: Holder, records: [Record]) -> Int {
  sum_for(holder, records, entry => entry.billed.units)
}

pub spec fn cents_credited(holder: Holder, records: [Record]) -> Int {
  sum_for(holder, records, entry => entry.credited.units)
}

pub spec fn cents_before(holder: Holder, run: Run) -> Int {
  cents_billed(holder, run.earlier_invoices) - cents_credited(holder, run.earlier_invoices)
}

pub spec fn has_no_excess_credits(run: Run) -> Bool {
  every holder in run.holders { cents_before(holder, run) >= 0 }
}

pub spec fn bills_fit(run: Run) -> Bool {
  every holder in run.holders { money.fits(cents_billed(holder, run.earlier_invoices)) }
}

// Each holder's earlier bills less their earlier credits, in the order of the run's holders.
pub fn billed_before(run: Run) -> List<Money> {
  claim succeeds == (has_no_excess_credits(run) and bills_fit(run))
  claim (fails money.TooLarge {}) == (has_no_excess_credits(run) and not bills_fit(run))
  claim if succeeds {
    result.size == run.holders.size
      and every i in 0..run.holders.size { result[i].units == cents_before(run.holders[i], run) }
  }

  if run.earlier_invoices.is_empty() { return List.filled(run.holders.size, 0) }

  entries = run.earlier_invoices.flat_map(record => record.holders)
  by_name = entries.group_by(entry => names.key(entry.name))
  accounts = run.holders.map(holder => account_of(holder, by_name))
  prove every i in 0..accounts.size {
    accounts[i].billed == cents_billed(run.holders[i], run.earlier_invoices)
      and accounts[i].credited == cents_credited(run.holders[i], run.earlier_invoices)
  } by {
    sum_of_group(run.holders[i], run.earlier_invoices, entry => entry.billed.units)
    sum_of_group(run.holders[i], run.earlier_invoices, entry => entry.credited.units)
  }

  if accounts.find_where(account => account.credited > account.billed) is some(at) {
    fail Problem.credited_more_than_billed(run.holders[at].name)
  }

  accounts.map(
    account => money.excess(money.of_cents(account.billed), money.of_cents(account.credited))
  )
}

fn account_of(holder: Holder, by_name: Map<Text, List<Entry>>) -> Account {
  entries = by_name.get(names.key(holder.name)) else return Account { billed: 0, credited: 0 }
  Account {
    billed: entries.sum(entry => i128(entry.billed.units)),
    credited: entries.sum(entry => i128(entry.credited.units)),
  }
}

proof fn sum_of_group(holder: Holder, records: [Record], cents: fn(Entry) -> Int) {
  claim sum_for(holder, records, cents)
    == records
      .flat_map(record => record.holders)
      .filter(entry => names.key(entry.name) == names.key(holder.name))
      .sum(cents)

  if records.size > 0 { sum_of_group(holder, records[..records.size - 1], cents) }
}
