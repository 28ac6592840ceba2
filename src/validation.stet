// Refuses the mistakes in a run's works, evenings and holders that would otherwise give a plausible
// but wrong invoice.
import ./money
import ./names
import ./problem { Problem }
import ./repeats { are_distinct, find_repeat }
import ./run { Agreement, Evening, Holder, Run }

// A run that's valid here can still be refused: by records.stet for one of its earlier invoices, by
// box_office.stet for an unlisted title on a program, or by ledger.stet for more credits than
// bills.
pub spec fn is_valid(run: Run) -> Bool {
  has_distinct_titles(run)
    and has_valid_labels(run.evenings)
    and has_distinct_holders(run)
    and every evening in run.evenings { has_distinct_costs(evening) }
    and every holder in run.holders { has_valid_agreements(holder, run) }
    and has_no_overpromised_work(run)
}

pub spec fn has_distinct_titles(run: Run) -> Bool {
  are_distinct(run.works.keys(), title => names.key(title))
}

// Whether every performance that shares its date has a label of its own.
pub spec fn has_valid_labels(evenings: [Evening]) -> Bool {
  are_distinct(evenings, evening => (evening.date, names.key(evening.label else "")))
    and every i in 0..evenings.size {
      every j in 0..evenings.size {
        if i != j and evenings[i].date == evenings[j].date { evenings[i].label is not none }
      }
    }
}

pub spec fn has_distinct_holders(run: Run) -> Bool {
  are_distinct(run.holders, holder => names.key(holder.name))
}

pub spec fn has_distinct_costs(evening: Evening) -> Bool {
  are_distinct(evening.costs, cost => (names.key(cost.kind), cost.amount.units))
}

pub spec fn has_valid_agreements(holder: Holder, run: Run) -> Bool {
  are_distinct(holder.agreements, agreement => (agreement.work, agreement.role))
    and every agreement in holder.agreements { run.works.has(agreement.work) }
    and every agreement in holder.agreements {
      agreement.percent > 0 or agreement.guarantee is not none
    }
}

// How much of a work's share its agreements promise between them.
pub spec fn millionths_promised(work: Text, run: Run) -> Int {
  run.holders.sum(holder => {
    holder.agreements.sum(each => if each.work == work { each.percent.units } else { 0 })
  })
}

pub spec fn has_no_overpromised_work(run: Run) -> Bool {
  every title in run.works.keys() { millionths_promised(title, run) <= 1_000_000 }
}

pub fn validate(run: Run) {
  claim succeeds == is_valid(run)

  validate_titles(run)

  // A repeated holder is named after a repeated evening, but before a missing label.
  label_mistake = find_label_mistake(run.evenings)
  if label_mistake is some(mistake) and mistake is :repeated_evening(_) { fail mistake }
  validate_holder_names(run)
  if label_mistake is some(mistake) { fail mistake }

  for evening in run.evenings { validate_costs(evening) }
  for holder in run.holders { validate_agreements(holder, run) }
  validate_percents(run)
}

// With both "Dawn" and "dawn" listed, a program could name one and an agreement the other.
fn validate_titles(run: Run) {
  claim succeeds == has_distinct_titles(run)

  titles = run.works.keys()
  if find_repeat(titles.map(title => names.key(title))) is some(at) {
    fail Problem.repeated_work(titles[at])
  }
}

fn find_label_mistake(evenings: [Evening]) -> Problem? {
  claim (result is none) == has_valid_labels(evenings)

  performances = evenings.map(evening => (evening.date, names.key(evening.label else "")))
  if find_repeat(performances) is some(at) { return Problem.repeated_evening(evenings[at].date) }

  // Two unlabeled performances on a date are a repeat, so one can now share only with a labeled
  // one.
  labeled_dates = Set.of(evenings.filter_map(evening => evening.label.map(_ => evening.date)))
  for evening in evenings {
    if evening.label is none and labeled_dates.has(evening.date) {
      return Problem.unlabeled_performance(evening.date)
    }
  }

  none
}

// A holder who's listed twice could have one advance deducted twice.
fn validate_holder_names(run: Run) {
  claim succeeds == has_distinct_holders(run)

  if find_repeat(run.holders.map(holder => names.key(holder.name))) is some(at) {
    fail Problem.repeated_holder(run.holders[at].name)
  }
}

fn validate_costs(evening: Evening) {
  claim succeeds == has_distinct_costs(evening)

  if find_repeat(evening.costs.map(cost => (names.key(cost.kind), cost.amount.units))) is some(at) {
    cost = evening.costs[at]
    fail Problem.repeated_cost(evening.date, cost.kind, cost.amount)
  }
}

fn validate_agreements(holder: Holder, run: Run) {
  claim succeeds == has_valid_agreements(holder, run)

  if holder.agreements.first_where(each => not run.works.has(each.work)) is some(agreement) {
    if run.title_like(agreement.work) is some(listed) {
      fail Problem.mistyped_work_in_agreement(holder.name, agreement.work, listed)
    }

    fail Problem.unknown_work_in_agreement(holder.name, agreement.work)
  }

  if find_repeat(holder.agreements.map(each => (each.work, each.role))) is some(at) {
    agreement = holder.agreements[at]
    fail Problem.repeated_agreement(holder.name, agreement.work, agreement.role)
  }

  if holder.agreements.first_where(each => lacks_terms(each)) is some(agreement) {
    fail Problem.agreement_without_terms(holder.name, agreement.work, agreement.role)
  }
}

// A guarantee of 0 counts, since that's how the archive records a waived royalty.
fn lacks_terms(agreement: Agreement) -> Bool {
  agreement.percent == 0 and agreement.guarantee is none
}

fn validate_percents(run: Run) {
  claim succeeds == has_no_overpromised_work(run)

  if run.works.keys().first_where(title => is_overpromised(title, run)) is some(title) {
    fail Problem.over_100_percent(title)
  }
}

fn is_overpromised(work: Text, run: Run) -> Bool {
  claim result == (millionths_promised(work, run) > 1_000_000)

  var promised: i128 = 0
  for holder in run.holders {
    for agreement in holder.agreements {
      if agreement.work == work { promised += agreement.percent.units }
    }
  }

  promised > money.units_in_100_percent
}
