// What the archive enters for one run of performances.
import json { Json }
import time
import ./money { Money, Percent, Quantity }
import ./names
import ./running_time { RunningTime }

pub type Name = Text where not names.is_blank(it), "can't be blank"

pub data Run is Json {
  company: Name,
  currency: Name,
  permitted_costs: List<Name> = [],  // The kinds of cost that may come off the receipts.
  works: Map<Name, RunningTime>,     // Every work by its title, whether or not it owes a royalty.
  evenings: List<Evening>,
  holders: List<Holder>,
  invoice: Stage? = none,  // Without this, the whole run is billed on a single invoice.
  earlier_invoices: List<Record> = [],  // In any order.
  // An interim invoice holds over a holder's amount that's below this.
  minimum_bill: Money? = none,
}

// The last date that an interim invoice covers. Any other invoice covers the whole run.
pub fn Run.through(self) -> time.Date? { @invoice?.through }

// Whether the invoice covers the whole run. That's also true of a run with no `invoice`, which is
// billed all at once.
pub fn Run.is_final(self) -> Bool { @through() is none }

// The listed title that this one would count as a repeat of.
pub fn Run.title_like(self, title: Str) -> Name? {
  key = names.key(title)
  @works.keys().first_where(listed => names.key(listed) == key)
}

pub data Evening {
  date: time.Date,
  label: Name? = none,  // Tells apart two performances on one date, such as "matinee".
  program: Program,
  receipts: Money,
  costs: List<Cost> = [],
}

// The titles of the works that were really performed.
pub type Program = List<Name> where it.size > 0, "needs at least one work"

pub data Cost { kind: Name, amount: Money }

// Anyone who is paid. The archive is a holder too, if it's owed fees.
pub data Holder {
  name: Name,
  advance: Money = 0,  // All that has been paid ahead against this run's royalties.
  agreements: List<Agreement> = [],
  fees: List<Fee> = [],
}

// The terms on which one holder licenses one work.
pub data Agreement {
  work: Name,
  role: Role,
  percent: Percent = 0,  // Of the work's share of each evening.
  guarantee: Guarantee? = none,
}

pub type Role = choreographer | composer | notator

pub type Guarantee =
  | per_evening(Money)  // The least for each evening on which the work is performed.
  | per_run(Money)      // The least for the whole run, if the work is performed at all.

pub data Fee { kind: FeeKind, description: Name, rate: Money, quantity: Quantity = 1 }

pub type FeeKind = score_rental | coaching

// Which of a run's invoices to make. With a date it's interim, and without one it's final.
pub data Stage { number: Name, through: time.Date? = none }

// What one invoice billed and credited.
pub data Record {
  number: Name,
  through: time.Date? = none,
  // An invoice's own record has these three, but one that was saved may lack any of them.
  company: Name? = none,
  currency: Name? = none,
  earlier_count: Count? = none,  // How many records were in `earlier_invoices` when it was made.
  holders: List<Entry>,
}

pub type Count = Int where it >= 0

pub data Entry { name: Name, billed: Money = 0, credited: Money = 0 }
