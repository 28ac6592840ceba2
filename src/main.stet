// The command that drives the library: it reads a run as JSON, and prints its invoice.
must only panic explicitly

import cli
import io
import json
import system
import ./invoice
import ./printout
import ./run { Run }
import ./running_time { RunningTime }

// Prints the invoice for a run of performances, which it reads as JSON from FILE or standard input.
data Options {
  file: cli.FileOrDash?,
  json: Bool,  // print the invoice as JSON
}

Options is cli.Cli { file as "FILE" }

const run_refused: u8 = 1
const read_failed: u8 = 2
const write_failed: u8 = 3

fn report(exit_code: u8, message: Str) -> u8 {
  io.report(exit_code, "royalties: {system.unquoted_line(message)}")
}

// Says why the input couldn't be read as a run.
fn explain(error: json.Error, input: [u8]) -> Text {
  title = mistimed_work(error, input) else return "{error}"
  "the running time of \"{title}\" {running_time.requirement}"
}

// The title of the work whose running time was refused, if that's what went wrong. It comes from
// the input, since the error's path cuts a long title short and keeps JSON's escapes.
fn mistimed_work(error: json.Error, input: [u8]) -> Text? {
  if error.cause is not :invalid or not error.path.starts_with("works.") { return none }

  lenient = json.Options { allow_duplicates: true, keep_deeper_raw: true }
  run = json.parse_with(input, lenient) catch _ { return none }
  for work in try run.at("works").as_object() {
    time = work.value.as_text() else return work.name
    if RunningTime.read(time) is none { return work.name }
  }

  none
}

fn main() -> u8 {
  options = cli.read<Options>("royalties") catch e { return cli.report(e) }
  input = io.reader_or_stdin(options.file?.path()).read_all() catch e {
    return report(read_failed, "{e}")
  }

  // Reading is strict, or a misspelled "guarantee" or "advance" would silently count as none.
  run = json.decode_strict<Run>(input) catch e { return report(run_refused, explain(e, input)) }
  bill = invoice.calculate(run) catch e { return report(run_refused, "{e}") }

  output = if options.json { json.pretty(json.encode(bill)) + "\n" } else { printout.render(bill) }
  io.with_stdout(add => add(output)) catch e {
    return report(write_failed, "the output is incomplete: {e}")
  }

  0
}
