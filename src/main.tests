// These tests run the real main on a simulated machine.
import server/scenarios { CommandResult, run_command }
import ./model { History, Plan }
import ./run { Entry, Name, Record }
import ./samples { dues, final, interim, monthly_records, premiere, three_months, with_minimum }

const spring: Str = embed "../examples/spring.json"
const spring_invoice: Str = embed "../examples/spring.txt"

fn with_tool(scene: fn()) {
  scenarios.run(main, autostart: false, files: [("spring.json", spring)], scene)
}

test "the spring example bills the amounts that were worked out by hand" with scenarios {
  with_tool(() => {
    outcome = run_command("--json spring.json")
    expect outcome.exit_code == 0 and outcome.stderr == ""

    bill = json.decode_strict<invoice.Invoice>(outcome.stdout)
    expect dues(bill) == [250.00, 0.00, 1142.50, 400.00]
    expect bill.total == 1792.50
    expect run_command(each("--json", "--json -"), input: spring) == outcome
  })
}

test "the spring example is printed for people to read" with scenarios {
  with_tool(() => {
    expect run_command("spring.json") == CommandResult { stdout: spring_invoice }
  })
}

const correction: Str = embed "../examples/correction.json"
const correction_invoice: Str = embed "../examples/correction.txt"

test "the example of a correction is printed for people to read" with scenarios {
  with_tool(() => {
    expect run_command("", input: correction) == CommandResult { stdout: correction_invoice }
  })
}

test "a missing file exits with 2" with scenarios {
  with_tool(() => {
    expect run_command("x")
      == CommandResult { exit_code: 2, stderr: "royalties: \"x\": no such file or folder\n" }
  })
}

test "a misspelled option exits with 2, prints no invoice and suggests the right one"
    with scenarios {
  with_tool(() => {
    outcome = run_command("--jsno spring.json")
    expect outcome.exit_code == 2 and outcome.stdout == ""
    expect outcome.stderr.contains("Did you mean --json?")
  })
}

// Each row changes one piece of the example.
table Mistake      | right: Str                         | wrong: Str          | message: Str {
  negative         | "13000.00"                         | "-1"                | `"evenings[0].receipts": must be at least 0`
  part_of_a_cent   | "780.00"                           | "7.805"             | `"evenings[0].costs[0].amount": must have at most 2 digits after the point`
  unknown_field    | `"advance": 200`                   | `"advanse": 200`    | `"holders[0]": line 27: advanse isn't allowed here. Did you mean advance?`
  blank_name       | "Omar Lind"                        | " "                 | `"holders[1].name": can't be blank`
  braille_blank    | "Omar Lind"                        | `\u2800`            | `"holders[1].name": can't be blank`
  control_as_name  | "Omar Lind"                        | `\u001f`            | `"holders[1].name": can't be blank`
  empty_program    | `["Village Reel", "Dawn Passage"]` | "[]"                | `"evenings[1].program": needs at least one work`
  escape_in_title  | `["Village Reel"`                  | `["\u001b[2J"`      | `the program for 2027-03-06 has "\x1b[2J", which isn't listed in works`
  missing_label    | "2027-03-06"                       | "2027-03-05"        | "2027-03-05 is entered with a label and without one; if it had several performances, each needs its own label"
  repeated_holder  | "Omar Lind"                        | "ruth okafor"       | `the holder "Ruth Okafor" is listed twice`
  percent_too_high | `"percent": 5`                     | `"percent": 101`    | `"holders[0].agreements[0].percent": must be 0 to 100`
  overpromised     | `"percent": 5`                     | `"percent": 99.5`   | `the agreements for "Dawn Passage" add up to more than 100 percent`
  too_large        | "85.00"                            | "90000000000000000" | "the amounts are too large to add up"
}

fn expect_refused(input: Str, message: Str) {
  with_tool(() => {
    expect run_command(each("", "--json"), input: input)
      == CommandResult { exit_code: 1, stderr: "royalties: {message}\n" }
  })
}

test "a run with a mistake prints why, prints no invoice and exits with 1" with scenarios {
  mistake = each(Mistake.all)
  expect_refused(spring.replace(mistake.right, mistake.wrong), mistake.message)
}

// Each row adds a second value after one in the example. Taking either of the two would give a
// plausible invoice, and the library can't catch that, since a Run has room for only one.
table Conflict     | first: Str              | second: Str            | message: Str {
  title            | `"Ember": "22:30"`      | `"Ember": "2:30"`      | `"works.*, line 5": appears twice`
  escaped_title    | `"Ember": "22:30"`      | `"\u0045mber": "2:30"` | `"works.*, line 5": appears twice`
  in_run           | `"currency": "USD"`     | `"currency": "EUR"`    | `"currency": appears twice`
  list_in_run      | `"currency": "USD"`     | `"holders": []`        | `"holders": appears twice`
  in_evening       | `"receipts": 2500.01`   | `"receipts": 900`      | `"evenings[1].receipts": appears twice`
  in_cost          | `"amount": 780.00`      | `"amount": 78`         | `"evenings[0].costs[0].amount": appears twice`
  in_holder        | `"advance": 200.00`     | `"advance": 0`         | `"holders[0].advance": appears twice`
  in_agreement     | `"percent": 5`          | `"percent": 6`         | `"holders[0].agreements[0].percent": appears twice`
  in_fee           | `"quantity": 12.5`      | `"quantity": 2`        | `"holders[2].fees[0].quantity": appears twice`
  in_guarantee     | `"per_run": 250.00`     | `"per_run": 900`       | `"holders[1].agreements[0].guarantee.per_run": isn't valid`
  evening_then_run | `"per_evening": 150.00` | `"per_run": 900`       | `"holders[0].agreements[0].guarantee.per_evening": isn't valid`
  run_then_evening | `"per_run": 250.00`     | `"per_evening": 900`   | `"holders[1].agreements[0].guarantee.per_run": isn't valid`
}

test "a title, a field or a guarantee that's given twice is refused" with scenarios {
  conflict = each(Conflict.all)
  input = spring.replace(conflict.first, "{conflict.first}, {conflict.second}")
  expect_refused(input, conflict.message)
}

test "a repeated cost is refused with its date and kind, and what to do" with scenarios {
  fees = `{ "kind": "card fees", "amount": 220.00 }`
  expect_refused(
    spring.replace(fees, "{fees}, {fees}"),
    `2027-03-05 has two costs of 220.00 for "card fees"; if both are real, enter their sum`,
  )
}

test "a guarantee has to say whether it's for each evening or for the run" with scenarios {
  expect_refused(
    spring.replace(`{ "per_evening": 150.00 }`, each("150.00", `{}`)),
    `"holders[0].agreements[0].guarantee": must be per_evening or per_run`,
  )
}

fn expect_same_as_library(run: Run) {
  bill = invoice.calculate(run)
  input = json.encode(run)
  with_tool(() => {
    expect run_command("", input: input) == CommandResult { stdout: printout.render(bill) }
    expect json.decode_strict<invoice.Invoice>(run_command("--json", input: input).stdout) == bill
  })
}

test "the command gives the library's invoice for any run" (plan: Plan) with scenarios {
  expect_same_as_library(model.to_run(plan))
}

test "the command gives the library's invoice for any staged run" (history: History)
    with scenarios {
  expect_same_as_library(model.to_runs(history).last() else panic("there are five"))
}

test "an agreement with no terms is refused, though its work is on no program" with scenarios {
  terms = each("", `, "percent": 0`, `, "guarantee": null`, `, "percent": 0, "guarantee": null`)
  input = """
    \{
      "company": "Harbor Ballet", "currency": "USD",
      "works": \{ "Dawn Passage": "30:00", "Ember": "10:00" },
      "evenings": [\{ "date": "2027-03-05", "program": ["Dawn Passage"], "receipts": 1000 }],
      "holders": [\{ "name": "Ann", "agreements": [
        \{ "work": "Dawn Passage", "role": "composer", "percent": 10 },
        \{ "work": "Ember", "role": "notator"{terms} }
      ] }]
    }
    """

  expect_refused(
    input,
    `"Ann" has an agreement as notator of "Ember" with no percent above 0 and `
      + "no guarantee; if the royalty is waived, give it a guarantee of 0",
  )
}

const copy_hint = `; it's typed differently there, as "Dawn Passage", so copy that title`

test "a program's title that only looks listed is refused with the listed one" with scenarios {
  (title, hint) = each(("Dawn\u{a0}Passage", copy_hint), ("Dusk", ""))
  var run = premiere(["Ann"])
  run.evenings[0].program = [title]
  expect_refused(
    json.encode(run),
    "the program for 2027-03-05 has \"{title}\", which isn't listed in works{hint}",
  )
}

test "an agreement's title that only looks listed is refused with the listed one" with scenarios {
  (title, hint) = each(("dawn passage", copy_hint), ("Dusk", ""))
  var run = premiere(["Ann"])
  run.holders[0].agreements[0].work = title
  expect_refused(
    json.encode(run),
    "\"Ann\" has an agreement for \"{title}\", which isn't listed in works{hint}",
  )
}

test "a mistake in the earlier invoices names the invoice or the holder" with scenarios {
  ann = Entry { name: "Ann", billed: 10 }
  (run, message) = each(
    (
      three_months(none, monthly_records(1)),
      `the run has the earlier invoice "1", so it needs an invoice with a new number`,
    ),
    (
      three_months(final("a-1"), [Record { number: "A-1", holders: [] }]),
      `the invoice number "a-1" is used twice`,
    ),
    (
      Run { ..three_months(final("2"), monthly_records(1)), company: "Lake Dance", holders: [] },
      `the earlier invoice "1" is for another company, "Harbor Ballet"`,
    ),
    (
      Run { ..three_months(final("2"), monthly_records(1)), currency: "EUR" },
      `the earlier invoice "1" is in another currency, "USD"`,
    ),
    (
      three_months(final("4"), monthly_records(3)[1..]),
      `a record is missing: the earlier invoice "3" has an earlier_count of 2, but the run has `
        + "1 other record",
    ),
    (
      three_months(final("2"), [Record { number: "1", holders: [Entry { name: "Bob" }] }]),
      `the earlier invoice "1" has "Bob", who isn't listed in holders`,
    ),
    (
      three_months(final("2"), [Record { number: "1", holders: [ann, ann] }]),
      `the earlier invoice "1" has "Ann" twice`,
    ),
    (
      three_months(final("2"), [
        Record { number: "1", holders: [Entry { ..ann, credited: 10.01 }] },
      ]),
      `the earlier invoices credit more for "Ann" than they bill`,
    ),
    (
      three_months(interim("4", "2027-05-31"), [monthly_records(3)[2]]),
      `the invoice "4" can't be interim, since the earlier invoice "3" is final`,
    ),
    (
      three_months(interim("3", "2027-04-29"), [monthly_records(2)[1]]),
      `the invoice "3" stops before the earlier invoice "2", which is through 2027-04-30`,
    ),
  )

  expect_refused(json.encode(run), message)
}

fn spring_with(fields: Str) -> Text { spring.replace(`"currency"`, "{fields}, \"currency\"") }

test "a misspelled through isn't taken for a final invoice" with scenarios {
  expect_refused(
    spring_with(`"invoice": { "number": "1", "thru": "2027-03-05" }`),
    `"invoice": line 3: the name at column 31 isn't allowed here`,
  )
}

test "a run with no invoice gets none of the fields for billing in stages" with scenarios {
  input = each(Text(spring), spring_with(`"invoice": null, "earlier_invoices": []`))
  with_tool(() => {
    outcome = run_command("--json", input: input)
    expect outcome.exit_code == 0
    for field in ["owed_to_date", "billed_before", "overbilled", "credit", "record"] {
      expect not outcome.stdout.contains(field)
    }
  })
}

test "a record goes back in as it came out, and a record's amounts are 0 if left out"
    with scenarios {
  with_tool(() => {
    first = run_command(
      "--json",
      input: spring_with(`"invoice": { "number": "1", "through": "2027-03-05" }`),
    )
    record = json.parse(first.stdout).at("record").json()
    by_hand = `{ "number": "0", "holders": [{ "name": "Omar Lind" }] }`
    input =
      spring_with(`"invoice": { "number": "2" }, "earlier_invoices": ` + "[{record}, {by_hand}]")

    second = json.parse(run_command("--json", input: input).stdout)
    ines = second.at("holders").item(0)
    expect ["owed_to_date", "billed_before", "overbilled", "credit", "due"].map(
      field => ines.at(field).json()
    ) == ["250.00", "100.00", "0.00", "0.00", "150.00"]
    expect second.at("total").json() == "170.00" and second.at("total_credit").json() == "0.00"
  })
}

test "a record gives its company, currency and count, though the earlier ones don't"
    with scenarios {
  with_tool(() => {
    fourth = json.parse(run_command("--json", input: correction).stdout)
    record = fourth.at("record")
    expect ["company", "currency", "earlier_count"].map(field => record.at(field).json())
      == [`"Harbor Ballet"`, `"USD"`, "3"]

    input = correction
      .replace(`"number": "4"`, `"number": "5"`)
      .replace(`"earlier_invoices": [`, "\"earlier_invoices\": [{record.json()},")
    fifth = json.decode_strict<invoice.Invoice>(run_command("--json", input: input).stdout)
    expect fifth.total == 0 and fifth.total_credit == 0 and fifth.record?.earlier_count == 4
  })
}

test "a record's company, currency and count may each be null" with scenarios {
  record = `{ "number": "1", "company": null, "currency": null, "earlier_count": null, `
    + `"holders": [{ "name": "Ann", "billed": 30 }] }`
  input = json.encode(Run { ..premiere(["Ann"]), invoice: final("2") })
    .replace(`"earlier_invoices":[]`, "\"earlier_invoices\":[{record}]")

  with_tool(() => {
    bill = json.decode_strict<invoice.Invoice>(run_command("--json", input: input).stdout)
    own = bill.record else panic("it has a number")
    expect bill.total == 70
    expect own.company == "Harbor Ballet" and own.currency == "USD" and own.earlier_count == 1
  })
}

test "a record's count is a whole number, 0 or more" with scenarios {
  (count, message) = each(
    ("-1", "must be at least 0"),
    ("1.5", "must be a whole number"),
    ("0.0", "must be a whole number, without a point"),
  )

  expect_refused(
    correction.replace(`"number": "1"`, "\"number\": \"1\", \"earlier_count\": {count}"),
    "\"earlier_invoices[0].earlier_count\": {message}",
  )
}

test "a minimum bill is checked like any other amount, with or without an invoice" with scenarios {
  (minimum, message) =
    each(("-1", "must be at least 0"), ("10.005", "must have at most 2 digits after the point"))
  stage = each("", `, "invoice": { "number": "1", "through": "2027-03-05" }`)
  expect_refused(spring_with("\"minimum_bill\": {minimum}{stage}"), "\"minimum_bill\": {message}")
}

test "what's held over is in the JSON, even if it's zero" with scenarios {
  (stage, held) = each((interim("1", "2027-03-31"), "120.00"), (final("1"), "0.00"))
  with_tool(() => {
    bill = json.parse(run_command("--json", input: json.encode(with_minimum(150, stage))).stdout)
    expect bill.at("holders").items().map(statement => statement.at("held_over").json())
      == ["0.00", held, "0.00"]
    expect bill.at("total_held_over").json() == held
  })
}

test "the JSON has held_over only if the run has both an invoice and a minimum" with scenarios {
  input = each(
    json.encode(with_minimum(1000, none)),
    json.encode(three_months(interim("1", "2027-03-31"))),
    spring_with(`"invoice": { "number": "1" }, "minimum_bill": null`),
  )

  with_tool(() => {
    outcome = run_command("--json", input: input)
    expect outcome.exit_code == 0 and not outcome.stdout.contains("held_over")
  })
}

// The work shares a program with Reel, of 30:00. `time` is its running time, as JSON.
fn beside_reel(title: Str, time: Str) -> Text {
  work = json.quote(title)
  """
    \{
      "company": "Harbor Ballet", "currency": "USD",
      "works": \{ "Reel": "30:00", {work}: {time} },
      "evenings": [\{ "date": "2027-03-05", "program": [{work}, "Reel"], "receipts": 1000 }],
      "holders": [\{ "name": "Ann", "agreements": [
        \{ "work": {work}, "role": "composer", "percent": 10 }
      ] }]
    }
    """
}

test "a running time may have hours, and is shown in minutes and seconds" with scenarios {
  (entered, shown, cents) = each(("1:30:00", "90:00", 75_00), ("0:01:30", "1:30", 4_76))
  input = beside_reel("Dawn", json.quote(entered))
  with_tool(() => {
    for options in ["", "--json"] {
      outcome = run_command(options, input: input)
      expect outcome == run_command(options, input: beside_reel("Dawn", json.quote(shown)))
      expect outcome.stdout.contains(shown)
    }

    bill = json.decode_strict<invoice.Invoice>(run_command("--json", input: input).stdout)
    expect bill.total.units == cents
  })
}

test "a running time that's refused names its work" with scenarios {
  time = each(`"1:60:00"`, `"1:5:00"`, `"0:00:00"`, `"1:30:00:00"`, `"30:60"`, "90", "null")
  expect_refused(
    beside_reel("Dawn", time),
    `the running time of "Dawn" must be minutes and seconds, such as 28:30, or hours, minutes and `
      + "seconds, such as 1:30:00, and more than 0:00",
  )
}

test "a refused running time's title is given whole, even if it's long or escaped" (name: Name)
    with scenarios {
  title = "No. 5, \"{name.repeat(each(1, 101))}\""
  with_tool(() => {
    outcome = run_command("", input: beside_reel(title, `"30:60"`))
    expect outcome.stderr.contains(system.unquoted_line("\"{title}\"").unquoted())
  })
}
