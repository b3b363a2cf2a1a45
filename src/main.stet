// change-quote [--json] [FILE]
//
// Reads a job as JSON, and prints the library's quote for it.
import cli
import io
import json
import system
import ./revision/job { Job }
import ./revision/report
import ./revision/revision

// Prices a drawing revision for parts that are already in production.
data Options {
  file: cli.File?,  // the job, as JSON. Without it, the job is read from standard input
  as_json: Bool,    // print the quote as JSON
}

Options is cli.Cli { file as "FILE", as_json as "--json" }

fn quote_for(input: [u8], as_json: Bool) -> Text {
  // A misspelled field, such as "reject", would otherwise be skipped and change the quote.
  quote = revision.quote(json.decode_strict<Job>(input))
  if as_json { json.pretty(json.encode(quote)) + "\n" } else { report.text(quote) }
}

fn report_error(exit_code: u8, message: Str) -> u8 {
  io.report(exit_code, "change-quote: {system.unquoted_line(message)}")
}

fn main() -> u8 {
  options = cli.read<Options>("change-quote") catch e { return cli.report(e) }
  input = io.reader_or_stdin(options.file?.path()).read_all() catch e {
    return report_error(2, "{e}")
  }

  output = quote_for(input, options.as_json) catch e { return report_error(1, "{e}") }
  io.write_stdout(output) catch e { return report_error(3, "the output is incomplete: {e}") }

  0
}
