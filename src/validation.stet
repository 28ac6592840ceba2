// Refuses the mistakes in a run that would otherwise give a plausible but wrong invoice.
import ./money
import ./names
import ./problem { Problem }
import ./run { Agreement, Evening, Holder, Record, Run, Stage }

// Whether no two items have the same key.
pub spec fn are_distinct<T: Exact, K: Exact + Equal>(items: [T], key: fn(T) -> K) -> Bool {
  every i in 0..items.size {
    every j in 0..i { key(items[i]) != key(items[j]) }
  }
}

pub spec fn has_valid_agreements(holder: Holder, run: Run) -> Bool {
  are_distinct(holder.agreements, agreement => (agreement.work, agreement.role))
    and every agreement in holder.agreements { run.works.has(agreement.work) }
    and every agreement in holder.agreements {
      agreement.percent > 0 or agreement.guarantee is not none
    }
}

// How much of a work's share its agreements promise between them.
pub spec fn millionths_promised(work: Text, run: Run) -> Int {
  run.holders.sum(holder => {
    holder.agreements.sum(each => if each.work == work { each.percent.units } else { 0 })
  })
}

pub spec fn has_no_repeats(run: Run) -> Bool {
  are_distinct(run.works.keys(), title => names.key(title))
    and are_distinct(run.evenings, evening => (evening.date, names.key(evening.label else "")))
    and are_distinct(run.holders, holder => names.key(holder.name))
}

// Whether every performance that shares its date has a label.
pub spec fn has_needed_labels(evenings: [Evening]) -> Bool {
  every i in 0..evenings.size {
    every j in 0..evenings.size {
      if i != j and evenings[i].date == evenings[j].date { evenings[i].label is not none }
    }
  }
}

pub spec fn has_distinct_costs(evening: Evening) -> Bool {
  are_distinct(evening.costs, cost => (names.key(cost.kind), cost.amount.units))
}

pub spec fn has_valid_entries(record: Record, run: Run) -> Bool {
  are_distinct(record.holders, entry => names.key(entry.name)) and every entry in record.holders {
    any holder in run.holders { names.key(holder.name) == names.key(entry.name) }
  }
}

// A final invoice may follow any other. An interim one only follows interim ones that end no later.
pub spec fn may_follow(stage: Stage, record: Record) -> Bool {
  if stage.through is some(last) {
    record.through is some(earlier) and earlier <= last
  } else {
    true
  }
}

// Whether all that a record says of its company, currency and earlier invoices fits this run.
pub spec fn fits_run(record: Record, run: Run) -> Bool {
  names.key(record.company else run.company) == names.key(run.company)
    and names.key(record.currency else run.currency) == names.key(run.currency)
    and (record.earlier_count else 0) < run.earlier_invoices.size
}

pub spec fn has_valid_records(run: Run) -> Bool {
  stage = run.invoice else return run.earlier_invoices.size == 0
  are_distinct(run.earlier_invoices, record => names.key(record.number))
    and every record in run.earlier_invoices { names.key(record.number) != names.key(stage.number) }
    and every record in run.earlier_invoices {
      has_valid_entries(record, run) and may_follow(stage, record) and fits_run(record, run)
    }
}

pub spec fn is_valid(run: Run) -> Bool {
  has_no_repeats(run)
    and has_needed_labels(run.evenings)
    and every evening in run.evenings { has_distinct_costs(evening) }
    and every holder in run.holders { has_valid_agreements(holder, run) }
    and every title in run.works.keys() { millionths_promised(title, run) <= 1_000_000 }
    and has_valid_records(run)
}

pub fn validate(run: Run) {
  claim succeeds == is_valid(run)

  refuse_repeats(run)
  validate_labels(run)
  for evening in run.evenings { validate_costs(evening) }
  for holder in run.holders { validate_agreements(holder, run) }
  if run.works.keys().first_where(title => is_overpromised(title, run)) is some(title) {
    fail Problem.over_100_percent(title)
  }

  validate_records(run)
}

fn refuse_repeats(run: Run) {
  claim succeeds == has_no_repeats(run)

  // With both "Dawn" and "dawn" listed, a program could name one and an agreement the other.
  titles = run.works.keys()
  if find_repeat(titles.map(title => names.key(title))) is some(at) {
    fail Problem.repeated_work(titles[at])
  }

  performances = run.evenings.map(evening => (evening.date, names.key(evening.label else "")))
  if find_repeat(performances) is some(at) { fail Problem.repeated_evening(run.evenings[at].date) }

  // A holder who's listed twice could have one advance deducted twice.
  if find_repeat(run.holders.map(holder => names.key(holder.name))) is some(at) {
    fail Problem.repeated_holder(run.holders[at].name)
  }
}

fn validate_labels(run: Run) {
  // Two performances that both lack a label have already been refused, as a repeat.
  proved require has_no_repeats(run)
  claim succeeds == has_needed_labels(run.evenings)

  labeled_dates = Set.of(run.evenings.filter_map(evening => evening.label.map(_ => evening.date)))
  for evening in run.evenings {
    if evening.label is none and labeled_dates.has(evening.date) {
      fail Problem.unlabeled_performance(evening.date)
    }
  }
}

fn validate_costs(evening: Evening) {
  claim succeeds == has_distinct_costs(evening)

  if find_repeat(evening.costs.map(cost => (names.key(cost.kind), cost.amount.units))) is some(at) {
    cost = evening.costs[at]
    fail Problem.repeated_cost(evening.date, cost.kind, cost.amount)
  }
}

fn validate_agreements(holder: Holder, run: Run) {
  claim succeeds == has_valid_agreements(holder, run)

  if holder.agreements.first_where(each => not run.works.has(each.work)) is some(agreement) {
    if run.title_like(agreement.work) is some(listed) {
      fail Problem.mistyped_work_in_agreement(holder.name, agreement.work, listed)
    }

    fail Problem.unknown_work_in_agreement(holder.name, agreement.work)
  }

  if find_repeat(holder.agreements.map(each => (each.work, each.role))) is some(at) {
    agreement = holder.agreements[at]
    fail Problem.repeated_agreement(holder.name, agreement.work, agreement.role)
  }

  if holder.agreements.first_where(each => lacks_terms(each)) is some(agreement) {
    fail Problem.agreement_without_terms(holder.name, agreement.work, agreement.role)
  }
}

// A guarantee of 0 counts, since that's how the archive records a waived royalty.
fn lacks_terms(agreement: Agreement) -> Bool {
  agreement.percent == 0 and agreement.guarantee is none
}

fn is_overpromised(work: Text, run: Run) -> Bool {
  claim result == (millionths_promised(work, run) > 1_000_000)

  var promised: i128 = 0
  for holder in run.holders {
    for agreement in holder.agreements {
      if agreement.work == work { promised += agreement.percent.units }
    }
  }

  promised > money.units_in_100_percent
}

fn validate_records(run: Run) {
  claim succeeds == has_valid_records(run)

  first = run.earlier_invoices.first() else return
  stage = run.invoice else fail Problem.earlier_invoices_without_invoice(first.number)

  numbers = run.earlier_invoices.map(record => record.number) + [stage.number]
  if find_repeat(numbers.map(number => names.key(number))) is some(at) {
    fail Problem.repeated_invoice_number(numbers[at])
  }

  holder_keys = Set.of(run.holders.map(holder => names.key(holder.name)))
  others = run.earlier_invoices.size - 1
  for at, record in run.earlier_invoices {
    invariant every each in run.earlier_invoices[..at] {
      has_valid_entries(each, run) and may_follow(stage, each) and fits_run(each, run)
    }

    // This comes first, since another company's record is likely to have other holders too.
    validate_origin(record, run)
    validate_entries(record, holder_keys)
    validate_order(stage, record)
    if record.earlier_count is some(count) and count > others {
      fail Problem.missing_record(record.number, count, others)
    }
  }
}

fn validate_origin(record: Record, run: Run) {
  if record.company is some(company) and names.key(company) != names.key(run.company) {
    fail Problem.other_company_in_record(record.number, company)
  }

  if record.currency is some(currency) and names.key(currency) != names.key(run.currency) {
    fail Problem.other_currency_in_record(record.number, currency)
  }
}

fn validate_entries(record: Record, holder_keys: Set<Text>) {
  // What was billed under a misspelled name would be billed again under the right one.
  keys = record.holders.map(entry => names.key(entry.name))
  if keys.find_where(key => not holder_keys.has(key)) is some(at) {
    fail Problem.unknown_holder_in_record(record.number, record.holders[at].name)
  }

  if find_repeat(keys) is some(at) {
    fail Problem.repeated_holder_in_record(record.number, record.holders[at].name)
  }
}

fn validate_order(stage: Stage, record: Record) {
  claim succeeds == may_follow(stage, record)

  through = stage.through else return
  earlier = record.through else fail Problem.interim_after_final(stage.number, record.number)
  if through < earlier {
    fail Problem.through_before_earlier(stage.number, record.number, earlier)
  }
}

// The position of the first key that's the same as an earlier one.
fn find_repeat<K: Key + Copy>(keys: [K]) -> Int? {
  claim (result is none) == every i in 0..keys.size {
    every j in 0..i { keys[i] != keys[j] }
  }

  claim if result is some(at) { 0 <= at < keys.size }

  var seen = Set<K>()
  for at, key in keys {
    if not seen.add(key) { return at }
  }

  none
}
