// The mistakes for which a run is refused.
import time
import ./money { Money }
import ./run { Role }

pub type Problem =
  | repeated_work(title: Text)
  | repeated_evening(date: time.Date)
  | unlabeled_performance(date: time.Date)
  | repeated_cost(date: time.Date, kind: Text, amount: Money)
  | repeated_holder(name: Text)
  | repeated_agreement(holder: Text, work: Text, role: Role)
  | agreement_without_terms(holder: Text, work: Text, role: Role)
  | unknown_work_in_program(date: time.Date, work: Text)
  | unknown_work_in_agreement(holder: Text, work: Text)
  // In these two, the title isn't listed either, but would count as a repeat of `listed`.
  | mistyped_work_in_program(date: time.Date, work: Text, listed: Text)
  | mistyped_work_in_agreement(holder: Text, work: Text, listed: Text)
  | over_100_percent(work: Text)
  // The rest are about earlier invoices. In these, `earlier` is the number of one of them.
  | earlier_invoices_without_invoice(earlier: Text)
  | repeated_invoice_number(number: Text)
  | other_company_in_record(earlier: Text, company: Text)
  | other_currency_in_record(earlier: Text, currency: Text)
  | missing_record(earlier: Text, earlier_count: Int, others: Int)
  | unknown_holder_in_record(earlier: Text, holder: Text)
  | repeated_holder_in_record(earlier: Text, holder: Text)
  | credited_more_than_billed(holder: Text)
  | interim_after_final(number: Text, earlier: Text)
  | through_before_earlier(number: Text, earlier: Text, earlier_through: time.Date)

pub Problem is Shown {
  fn text(self) -> Text {
    match self {
      :repeated_work(title) => "the work \"{title}\" is listed twice"
      :repeated_evening(date) =>
        "{date} is entered twice; if it had two performances, give them different labels"
      :unlabeled_performance(date) =>
        "{date} is entered with a label and without one; if it had several performances, each "
          + "needs its own label"
      :repeated_cost(date, kind, amount) =>
        "{date} has two costs of {amount} for \"{kind}\"; if both are real, enter their sum"
      :repeated_holder(name) => "the holder \"{name}\" is listed twice"
      :repeated_agreement(holder, work, role) =>
        "\"{holder}\" has two agreements as {role.name} of \"{work}\""
      :agreement_without_terms(holder, work, role) =>
        "\"{holder}\" has an agreement as {role.name} of \"{work}\" with no percent above 0 and "
          + "no guarantee; if the royalty is waived, give it a guarantee of 0"
      :unknown_work_in_program(date, work) => "the program for {date} has {unlisted(work)}"
      :unknown_work_in_agreement(holder, work) =>
        "\"{holder}\" has an agreement for {unlisted(work)}"
      :mistyped_work_in_program(date, work, listed) =>
        "the program for {date} has {mistyped(work, listed)}"
      :mistyped_work_in_agreement(holder, work, listed) =>
        "\"{holder}\" has an agreement for {mistyped(work, listed)}"
      :over_100_percent(work) => "the agreements for \"{work}\" add up to more than 100 percent"
      :earlier_invoices_without_invoice(earlier) =>
        "the run has the earlier invoice \"{earlier}\", so it needs an invoice with a new number"
      :repeated_invoice_number(number) => "the invoice number \"{number}\" is used twice"
      :other_company_in_record(earlier, company) =>
        "the earlier invoice \"{earlier}\" is for another company, \"{company}\""
      :other_currency_in_record(earlier, currency) =>
        "the earlier invoice \"{earlier}\" is in another currency, \"{currency}\""
      :missing_record(earlier, earlier_count, others) =>
        "a record is missing: the earlier invoice \"{earlier}\" has an earlier_count of "
          + "{earlier_count}, but the run has {others.with_noun("other record", "other records")}"
      :unknown_holder_in_record(earlier, holder) =>
        "the earlier invoice \"{earlier}\" has \"{holder}\", who isn't listed in holders"
      :repeated_holder_in_record(earlier, holder) =>
        "the earlier invoice \"{earlier}\" has \"{holder}\" twice"
      :credited_more_than_billed(holder) =>
        "the earlier invoices credit more for \"{holder}\" than they bill"
      :interim_after_final(number, earlier) => "the invoice \"{number}\" can't be interim, since the earlier invoice \"{earlier}\" is final"
      :through_before_earlier(number, earlier, earlier_through) =>
        "the invoice \"{number}\" stops before the earlier invoice \"{earlier}\", which is "
          + "through {earlier_through}"
    }
  }
}

fn unlisted(work: Str) -> Text { "\"{work}\", which isn't listed in works" }

fn mistyped(work: Str, listed: Str) -> Text {
  "{unlisted(work)}; it's typed differently there, as \"{listed}\", so copy that title"
}
