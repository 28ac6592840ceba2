// Makes an invoice's record, and checks those of earlier invoices. Their amounts are added up and
// checked in ledger.stet.
import ./names
import ./problem { Problem }
import ./repeats { are_distinct, find_repeat }
import ./run { Entry, Record, Run, Stage }
import ./statement { Statement }

pub spec fn are_valid(run: Run) -> Bool {
  stage = run.invoice else return run.earlier_invoices.size == 0
  has_distinct_numbers(stage, run.earlier_invoices)
    and every record in run.earlier_invoices { is_valid(record, stage, run) }
}

pub spec fn has_distinct_numbers(stage: Stage, earlier: [Record]) -> Bool {
  are_distinct(earlier, record => names.key(record.number))
    and every record in earlier { names.key(record.number) != names.key(stage.number) }
}

pub spec fn is_valid(record: Record, stage: Stage, run: Run) -> Bool {
  has_same_origin(record, run)
    and has_valid_entries(record, run)
    and may_follow(stage, record)
    and shows_no_gap(record, run)
}

// Whether the record's company and currency are the run's, if it gives them.
pub spec fn has_same_origin(record: Record, run: Run) -> Bool {
  names.key(record.company else run.company) == names.key(run.company)
    and names.key(record.currency else run.currency) == names.key(run.currency)
}

// Whether each of the record's holders is in the run, and is in the record only once.
pub spec fn has_valid_entries(record: Record, run: Run) -> Bool {
  are_distinct(record.holders, entry => names.key(entry.name)) and every entry in record.holders {
    any holder in run.holders { names.key(holder.name) == names.key(entry.name) }
  }
}

// A final invoice may follow any other. An interim one only follows interim ones that end no later.
pub spec fn may_follow(stage: Stage, record: Record) -> Bool {
  if stage.through is some(last) {
    record.through is some(earlier) and earlier <= last
  } else {
    true
  }
}

// Whether the run has at least as many other records as this one was made with.
pub spec fn shows_no_gap(record: Record, run: Run) -> Bool {
  (record.earlier_count else 0) < run.earlier_invoices.size
}

// The record of the invoice that has these statements. A run with no `invoice` gets none.
pub fn make(run: Run, statements: [Statement]) -> Record? {
  stage = try run.invoice
  Record {
    number: stage.number,
    through: stage.through,
    company: run.company,
    currency: run.currency,
    earlier_count: run.earlier_invoices.size,
    holders: statements.map(statement => entry_for(statement)),
  }
}

fn entry_for(statement: Statement) -> Entry {
  Entry { name: statement.holder, billed: statement.due, credited: statement.credit else 0 }
}

pub fn validate(run: Run) {
  claim succeeds == are_valid(run)

  first = run.earlier_invoices.first() else return
  stage = run.invoice else fail Problem.earlier_invoices_without_invoice(first.number)
  validate_numbers(stage, run.earlier_invoices)

  holder_keys = Set.of(run.holders.map(holder => names.key(holder.name)))
  for at, record in run.earlier_invoices {
    invariant every each in run.earlier_invoices[..at] { is_valid(each, stage, run) }

    // This comes first, since another company's record is likely to have other holders too.
    validate_origin(record, run)
    validate_entries(record, holder_keys)
    validate_order(stage, record)
    validate_count(record, run)
  }
}

fn validate_numbers(stage: Stage, earlier: [Record]) {
  claim succeeds == has_distinct_numbers(stage, earlier)

  numbers = earlier.map(record => record.number) + [stage.number]
  if find_repeat(numbers.map(number => names.key(number))) is some(at) {
    fail Problem.repeated_invoice_number(numbers[at])
  }
}

fn validate_origin(record: Record, run: Run) {
  claim succeeds == has_same_origin(record, run)

  if record.company is some(company) and names.key(company) != names.key(run.company) {
    fail Problem.other_company_in_record(record.number, company)
  }

  if record.currency is some(currency) and names.key(currency) != names.key(run.currency) {
    fail Problem.other_currency_in_record(record.number, currency)
  }
}

fn validate_entries(record: Record, holder_keys: Set<Text>) {
  // What was billed under a misspelled name would be billed again under the right one.
  keys = record.holders.map(entry => names.key(entry.name))
  if keys.find_where(key => not holder_keys.has(key)) is some(at) {
    fail Problem.unknown_holder_in_record(record.number, record.holders[at].name)
  }

  if find_repeat(keys) is some(at) {
    fail Problem.repeated_holder_in_record(record.number, record.holders[at].name)
  }
}

fn validate_order(stage: Stage, record: Record) {
  claim succeeds == may_follow(stage, record)

  through = stage.through else return
  earlier = record.through else fail Problem.interim_after_final(stage.number, record.number)
  if through < earlier {
    fail Problem.through_before_earlier(stage.number, record.number, earlier)
  }
}

fn validate_count(record: Record, run: Run) {
  proved require run.earlier_invoices.size > 0
  claim succeeds == shows_no_gap(record, run)

  others = run.earlier_invoices.size - 1
  if record.earlier_count is some(count) and count > others {
    fail Problem.missing_record(record.number, count, others)
  }
}
