// Tries every rule that compares names, on names that are typed in many ways. Examples come
// first, and then generated names.
import ./invoice { calculate }
import ./problem { Problem }
import ./run { Agreement, Cost, Entry, Evening, Holder, Name, Record, Run }
import ./running_time { RunningTime }
import ./samples { dues, evening, final, holder_with, march, premiere, season, with_costs }

test "a holder who's pasted in a second time isn't paid twice" {
  (first, second) = each(
    ("Ruth Okafor", "Ruth\u{a0}Okafor"),
    ("Ruth Okafor", "Ruth  Okafor"),
    ("Ruth Okafor", "Ruth Okafor\u{200e}"),
    ("Ann Lee", "Ann Lee\u{2800}"),
    ("Ann Lee", "Ann Lee\u{7f}"),
    ("Ann Lee", "Ann Lee\u{1f}"),
    ("Ann Lee", "Ann Lee\u{fff9}"),
    ("Ann Lee", "Ann\u{2800}Lee"),
    ("I\u{15f}\u{131}k", "I\u{15e}IK"),
  )

  terms = Agreement { work: "Dawn", role: :notator, percent: 10 }
  run = season(
    [evening(1, ["Dawn"], 1000)],
    [holder_with(first, terms), holder_with(second, terms)],
  )
  expect calculate(run) fails Problem.repeated_holder(second)
}

test "a holder who's entered again with a curly apostrophe isn't paid twice" {
  run = premiere(["Pat O'Brien", "Pat O\u{2019}Brien"])
  expect calculate(run) fails Problem.repeated_holder("Pat O\u{2019}Brien")
}

test "names that differ by a missing apostrophe or accent are each paid" {
  bill = calculate(premiere(["Pat O'Brien", "Pat OBrien", "Ines", "In\u{e9}s"]))
  expect dues(bill) == [100, 100, 100, 100]
  expect bill.total == 400
}

test "a permitted cost comes off even if its space is a no-break one" {
  costs: List<Cost> = [Cost { kind: "sales\u{a0}tax", amount: 100 }]
  expect calculate(season([Evening { ..evening(1, ["Dawn"], 1000), costs }])).evenings[0].net == 900
}

test "a permitted cost comes off even if its kind has a control character in it" {
  run = Run { ..with_costs([("com\u{1f}mission", 200)]), permitted_costs: ["commission"] }
  expect calculate(run).total == 80
}

test "a cost comes off even if it was permitted with a no-break hyphen" {
  var run = Run { ..premiere(["Ann"]), permitted_costs: ["credit\u{2011}card fees"] }
  run.evenings[0].costs = [Cost { kind: "credit-card fees", amount: 200 }]
  bill = calculate(run)
  expect bill.evenings[0].net == 800 and bill.holders[0].due == 80
}

test "an evening that's entered again with a dash for its hyphen isn't billed twice" {
  var run = premiere(["Ann"])
  night = run.evenings[0]
  run.evenings = [Evening { ..night, label: "2-4 pm" }, Evening { ..night, label: "2\u{2013}4 pm" }]
  expect calculate(run) fails Problem.repeated_evening(march(5))
}

test "a label that nobody can see is blank, so it can't tell two evenings apart" {
  expect Name.of("\u{200e}") is none
}

// What a reader sees, each with the ways in which it may be typed. What counts as the same name is
// worked out from these cases, and never from the text.
table Glyph  | spellings: [Str] {
  gap        | [" ", "\u{a0}", " \t ", "\u{202f}\u{200b}\u{3000}", "\u{2800}", "\u{85}\u{1} "]
  e          | ["e", "E", "e\u{ad}", "\u{feff}E"]
  accented_e | ["\u{e9}", "\u{c9}", "e\u{301}", "E\u{200d}\u{301}", "e\u{1f}\u{301}"]
  i          | ["i", "I", "\u{131}", "\u{130}"]
  s          | ["s", "S", "s\u{200e}", "\u{202b}S\u{202c}", "s\u{7f}", "\u{fff9}s\u{fffb}"]
  apostrophe | ["'", "\u{2018}", "\u{2019}", "\u{2bc}"]
  quote      | ["\"", "\u{201c}", "\u{201d}"]
  hyphen     | hyphens
}

const hyphens: [Str] = [
  "-",
  "\u{2010}",
  "\u{2011}",
  "\u{2012}",
  "\u{2013}",
  "\u{2014}",
  "\u{2212}",
  "-\u{200b}",
  "\u{2060}-",
  "-\u{fe0f}",
]

// A position in a glyph's spellings, which starts again after the last one.
type Spelling = u8

data Keystroke { glyph: Glyph, spelling: Spelling }

fn typed(keys: [Keystroke]) -> Text {
  keys.map(key => key.glyph.spellings[key.spelling % key.glyph.spellings.size]).join("")
}

fn words_seen(keys: [Keystroke]) -> List<Text> {
  seen = keys.map(key => if key.glyph is :gap { " " } else { "<{key.glyph.name}>" }).join("")
  seen.words().map(word => Text(word))
}

fn is_refused(run: Run, expected: Problem) -> Bool {
  _ = calculate(run) catch Problem(problem) {
    expect problem == expected
    return true
  }

  false
}

fn refusal(run: Run) -> Text {
  _ = calculate(run) catch Problem(problem) { return "{problem}" }
  panic("the run was accepted")
}

// A title has to be spelled exactly, but its refusal gives the listed one if the two are the same.
fn expect_unlisted(listed: Name, title: Name, are_same: Bool) {
  works = Map.of(["Dawn", listed, "Gale"], work => (work, RunningTime { seconds: 60 }))
  ann = Holder { name: "Ann", agreements: [Agreement { work: title, role: :notator, percent: 5 }] }
  hint = "; it's typed differently there, as \"{listed}\", so copy that title"
  reason = "\"{title}\", which isn't listed in works" + if are_same { hint } else { "" }

  expect refusal(Run { ..season([evening(1, [listed, title], 1000)]), works })
    == "the program for 2027-03-01 has {reason}"
  expect refusal(Run { ..season([], [ann]), works }) == "\"Ann\" has an agreement for {reason}"
}

fn expect_same_in_records(first: Name, second: Name, are_same: Bool) {
  earlier_invoices: List<Record> = [Record { number: first, holders: [] }]
  var run = Run { ..season([], [Holder { name: first }]), invoice: final(second), earlier_invoices }
  expect is_refused(run, :repeated_invoice_number(second)) == are_same

  run.invoice = final("new")
  var renamed = Run { ..run, company: first }
  renamed.earlier_invoices[0].company = second
  expect is_refused(renamed, :other_company_in_record(first, second)) == not are_same

  var relabeled = Run { ..run, currency: first }
  relabeled.earlier_invoices[0].currency = second
  expect is_refused(relabeled, :other_currency_in_record(first, second)) == not are_same

  run.earlier_invoices[0].holders = [Entry { name: second, billed: 10 }]
  expect is_refused(run, :unknown_holder_in_record(first, second)) == not are_same
  if are_same { expect calculate(run).total_credit == 10 }

  if not are_same { run.holders.push(Holder { name: second }) }
  run.earlier_invoices[0].holders.insert(0, Entry { name: first })
  expect is_refused(run, :repeated_holder_in_record(first, second)) == are_same
}

fn expect_same(first: Name, second: Name, are_same: Bool) {
  expect_same_in_records(first, second, are_same)

  holders: List<Holder> = [Holder { name: first }, Holder { name: second }]
  expect is_refused(season([], holders), :repeated_holder(second)) == are_same

  night = evening(1, ["Dawn"], 1000)
  evenings: List<Evening> = [Evening { ..night, label: first }, Evening { ..night, label: second }]
  expect is_refused(season(evenings), :repeated_evening(march(1))) == are_same

  // A Map has no room for one spelling twice.
  if first != second {
    works = Map.of([first, second], title => (title, RunningTime { seconds: 60 }))
    expect is_refused(Run { ..season([]), works }, :repeated_work(second)) == are_same
    expect_unlisted(first, second, are_same)
  }

  costs: List<Cost> = [Cost { kind: second, amount: 100 }]
  bill = calculate(Run { ..season([Evening { ..night, costs }]), permitted_costs: [first] })
  expect bill.evenings[0].net == if are_same { 900 } else { 1000 }

  both = Evening { ..night, costs: [Cost { kind: first, amount: 100 }] + costs }
  expect is_refused(season([both]), :repeated_cost(march(1), second, 100)) == are_same
}

test "a name is the same however it's typed" (keys: List<(Keystroke, Spelling)>) {
  first = keys.map(((key, _)) => key)
  second = keys.map(((key, spelling)) => Keystroke { ..key, spelling })
  if words_seen(first).is_empty() { return }
  expect_same(typed(first), typed(second), true)
}

test "two names are the same only if they read the same" (
  first: List<Keystroke>,
  added: Keystroke,
  position: u8,
) {
  var second = copy first
  second.insert(Int(position) % (first.size + 1), added)
  if words_seen(first).is_empty() { return }
  expect_same(typed(first), typed(second), words_seen(first) == words_seen(second))
}

test "each glyph is told apart from the others" {
  first = each(Glyph.all)
  second = each(Glyph.all)
  for one in first.spellings {
    for other in second.spellings { expect_same("a{one}z", "a{other}z", first == second) }
  }
}

test "no glyph is dropped when names are compared" {
  for spelling in each(Glyph.all).spellings { expect_same("a{spelling}z", "az", false) }
}

test "unlisted marks, and letters of other alphabets, stay different however alike they look" {
  (plain, look_alike) = each(
    ("'", "`"),
    ("'", "\u{b4}"),
    ("'", "\u{2bb}"),
    ("'", "\u{201a}"),
    ("\"", "''"),
    ("\"", "\u{201e}"),
    ("-", "--"),
    ("-", "\u{2015}"),
    ("e", "\u{435}"),
  )

  expect_same("a{plain}z", "a{look_alike}z", false)
}

test "the apostrophe that's part of the letter U+0149 counts like any other" {
  for mark in Glyph.apostrophe.spellings { expect_same("\u{149} Dans", "{mark}n Dans", true) }
}

test "two accents may be typed in either order, even with an invisible character between them" {
  expect_same("Vie\u{323}\u{302}t", "Vie\u{302}\u{200d}\u{323}t", true)
}

test "a name is blank if there's nothing in it to see" (keys: List<Keystroke>) {
  expect (Name.of(typed(keys)) is none) == words_seen(keys).is_empty()
}

// How README.md says that one character counts in a name.
type Reading = ignored | space | seen

fn reading_of(c: Char) -> Reading {
  if c.is_space() or Int(c) == 0x2800 { return :space }
  is_listed = unicode.category(c) is :control or 0xfff9 <= Int(c) <= 0xfffb
  if is_listed or unicode.is_default_ignorable(c) { :ignored } else { :seen }
}

test "every character is ignored, a space or seen, both in a key and in a blank name" {
  set_time_limit(120s)
  for code in 0..=0x10ffff {
    c = Char.of(u32(code)) else continue
    actual: Reading = match key("a{c}z") {
      "az" => :ignored
      "a z" => :space
      else => :seen
    }

    expect (code, actual, is_blank("{c}")) == (code, reading_of(c), reading_of(c) is not :seen)
  }
}
