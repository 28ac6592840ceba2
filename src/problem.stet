// The mistakes for which a run is refused.
import time
import ./run { Role }

pub type Problem =
  | repeated_work(title: Text)
  | repeated_evening(date: time.Date)
  | repeated_holder(name: Text)
  | repeated_agreement(holder: Text, work: Text, role: Role)
  | agreement_without_terms(holder: Text, work: Text, role: Role)
  | unknown_work_in_program(date: time.Date, work: Text)
  | unknown_work_in_agreement(holder: Text, work: Text)
  // In these two, the title isn't listed either, but would count as a repeat of `listed`.
  | mistyped_work_in_program(date: time.Date, work: Text, listed: Text)
  | mistyped_work_in_agreement(holder: Text, work: Text, listed: Text)
  | over_100_percent(work: Text)
  | credited_more_than_billed(holder: Text)

pub Problem is Shown {
  fn text(self) -> Text {
    match self {
      :repeated_work(title) => "the work \"{title}\" is listed twice"
      :repeated_evening(date) =>
        "{date} is entered twice; if it had two performances, give them different labels"
      :repeated_holder(name) => "the holder \"{name}\" is listed twice"
      :repeated_agreement(holder, work, role) =>
        "\"{holder}\" has two agreements as {role.name} of \"{work}\""
      :agreement_without_terms(holder, work, role) =>
        "\"{holder}\" has an agreement as {role.name} of \"{work}\" with no percent above 0 and "
          + "no guarantee; if the royalty is waived, give it a guarantee of 0"
      :unknown_work_in_program(date, work) => "the program for {date} has {unlisted(work)}"
      :unknown_work_in_agreement(holder, work) =>
        "\"{holder}\" has an agreement for {unlisted(work)}"
      :mistyped_work_in_program(date, work, listed) =>
        "the program for {date} has {mistyped(work, listed)}"
      :mistyped_work_in_agreement(holder, work, listed) =>
        "\"{holder}\" has an agreement for {mistyped(work, listed)}"
      :over_100_percent(work) => "the agreements for \"{work}\" add up to more than 100 percent"
      :credited_more_than_billed(holder) =>
        "the earlier invoices credit more for \"{holder}\" than they bill"
    }
  }
}

fn unlisted(work: Str) -> Text { "\"{work}\", which isn't listed in works" }

fn mistyped(work: Str, listed: Str) -> Text {
  "{unlisted(work)}; it's typed differently there, as \"{listed}\", so copy that title"
}
