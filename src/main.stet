// A small command that drives the library in rerouting.stet.
import cli
import io
import json
import ./problems { Problem }
import ./rerouting { Request }
import ./summary

// Carries prepaid extras onto a changed itinerary. Reads a request as JSON, from FILE or standard
// input, and prints the boarding passes' extras and the refund.
data Options {
  file: cli.File?,
  text: Bool,  // print a summary for people, and not JSON
}

Options is cli.Cli { file as "FILE" }

fn run(options: Options) -> Text {
  input = io.reader_or_stdin(options.file?.path()).read_all()

  // A misspelled "flown" or "limit" would change the refund, so unknown names are refused.
  outcome = rerouting.reroute(json.decode_strict<Request>(input))
  if options.text { summary.of(outcome) } else { json.pretty(json.encode(outcome)) + "\n" }
}

fn main() -> u8 {
  options = cli.read<Options>("extras") catch e { return cli.report(e) }
  output = run(options) catch e {
    return match e {
      Problem(problem) => io.report(1, "extras: {problem}")
      json.Error(invalid) => io.report(1, "extras: {invalid}")
      io.Error(unread) => io.report(2, "extras: {unread}")
    }
  }

  io.write_stdout(output) catch e { return io.report(3, "extras: the output is incomplete: {e}") }

  0
}
