// The reasons why a run can't be invoiced.

pub type Problem = | unknown_work(title: Text)

pub Problem is Shown {
  fn text(self) -> Text {
    match self {
      :unknown_work(title) => "\"{title}\" isn't listed in works"
    }
  }
}
