// These tests run the real main on a simulated machine.
import server/scenarios { CommandResult, run_command, start_command }

const spring: Str = embed "../examples/spring.json"
const spring_invoice: Str = embed "../examples/spring.txt"

fn with_tool(scene: fn()) {
  scenarios.run(main, autostart: false, files: [("spring.json", spring)], scene)
}

test "the example's shares are those that were worked out by hand" with scenarios {
  with_tool(() => {
    outcome = run_command("--json spring.json")
    expect outcome.exit_code == 0 and outcome.stderr == ""

    bill = json.decode_strict<invoice.Invoice>(outcome.stdout)
    expect bill.holders.map(holder => holder.due) == [250.00, 0.00, 1142.50, 400.00]
    expect bill.total == 1792.50
    expect run_command(each("--json", "--json -"), input: spring) == outcome
  })
}

test "the example is printed for people to read" with scenarios {
  with_tool(() => {
    expect run_command("spring.json") == CommandResult { stdout: spring_invoice }
  })
}

test "a missing file exits with 2" with scenarios {
  with_tool(() => {
    expect run_command("x")
      == CommandResult { exit_code: 2, stderr: "royalties: \"x\": no such file or folder\n" }
  })
}

// Each row changes one piece of the example.
table Mistake      | right: Str                         | wrong: Str          | message: Str {
  negative         | "13000.00"                         | "-1"                | `"evenings[0].receipts": must be at least 0`
  part_of_a_cent   | "780.00"                           | "7.805"             | `"evenings[0].costs[0].amount": must have at most 2 digits after the point`
  unknown_field    | `"advance": 200`                   | `"advanse": 200`    | `"holders[0]": line 27: advanse isn't allowed here. Did you mean advance?`
  blank_name       | "Omar Lind"                        | " "                 | `"holders[1].name": can't be blank`
  empty_program    | `["Village Reel", "Dawn Passage"]` | "[]"                | `"evenings[1].program": needs at least one work`
  escape_in_title  | `["Village Reel"`                  | `["\u001b[2J"`      | `the program for 2027-03-06 has "\x1b[2J", which isn't listed in works`
  repeated_holder  | "Omar Lind"                        | "ruth okafor"       | `the holder "Ruth Okafor" is listed twice`
  percent_too_high | `"percent": 5`                     | `"percent": 101`    | `"holders[0].agreements[0].percent": must be 0 to 100`
  overpromised     | `"percent": 5`                     | `"percent": 99.5`   | `the agreements for "Dawn Passage" add up to more than 100 percent`
  too_large        | "85.00"                            | "90000000000000000" | "the amounts are too large to add up"
}

test "a run with a mistake prints why, prints no invoice and exits with 1" with scenarios {
  mistake = each(Mistake.all)
  with_tool(() => {
    expect run_command("", input: spring.replace(mistake.right, mistake.wrong))
      == CommandResult { exit_code: 1, stderr: "royalties: {mistake.message}\n" }
  })
}
