// unwind [--json] [--next] [FILE]
//
// Reads one taxpayer's case as JSON, and prints the statement or the next case.
import cli
import format
import io
import json { Json }
import system
import unwind { Correction, Records, next_records, unwind }
import ./report

// Recomputes interest and penalties after a tax assessment changes.
data Options {
  file: cli.File?,  // the case, as JSON (default: standard input)
  as_json: Bool,    // print the statement as JSON
  next: Bool,       // print the case as it stands once the schedule is posted, and no statement
}

Options is cli.Cli { file as "FILE", as_json as "--json" }

data Case is Json { records: format.Flat<Records>, corrections: List<Correction> = [] }

fn render(input: [u8], as_json: Bool, next: Bool = false) -> Text {
  // A misspelled field, such as "suspension", would otherwise be dropped and change the answer.
  case = json.decode_strict<Case>(input)
  if next {
    return json.pretty(json.encode(next_records(case.records.value, case.corrections))) + "\n"
  }

  statement = unwind(case.records.value, case.corrections)
  if as_json { json.pretty(json.encode(statement)) + "\n" } else { report.text(statement) }
}

fn complain(exit_code: u8, message: Str) -> u8 {
  io.report(exit_code, "unwind: {system.unquoted_line(message)}")
}

fn main() -> u8 {
  options = cli.read<Options>("unwind") catch e { return cli.report(e) }
  input = io.reader_or_stdin(options.file?.path()).read_all() catch e { return complain(2, "{e}") }
  output = render(input, options.as_json, options.next) catch e { return complain(1, "{e}") }
  io.write_stdout(output) catch e { return complain(3, "the output is incomplete: {e}") }
  0
}
