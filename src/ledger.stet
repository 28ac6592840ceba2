// Adds up what a run's earlier invoices billed and credited for each holder.
import ./money { Amount, Money }
import ./names
import ./problem { Problem }
import ./run { Entry, Holder, Run }

// The sums of a holder's earlier bills and credits, in cents.
data Account { billed: i128, credited: i128 }

// Each holder's earlier bills less their earlier credits, in the order of the run's holders.
pub fn billed_before(run: Run) -> List<Money> {
  if run.earlier_invoices.is_empty() { return List.filled(run.holders.size, 0) }

  entries = run.earlier_invoices.flat_map(record => record.holders)
  by_name = entries.group_by(entry => names.key(entry.name))
  accounts = run.holders.map(holder => account_of(holder, by_name))
  if accounts.find_where(account => account.credited > account.billed) is some(at) {
    fail Problem.credited_more_than_billed(run.holders[at].name)
  }

  accounts.map(
    account => money.excess(money.of_cents(account.billed), money.of_cents(account.credited))
  )
}

fn account_of(holder: Holder, by_name: Map<Text, List<Entry>>) -> Account {
  entries = by_name.get(names.key(holder.name)) else return Account { billed: 0, credited: 0 }
  Account {
    billed: entries.sum(entry => i128(entry.billed.units)),
    credited: entries.sum(entry => i128(entry.credited.units)),
  }
}
