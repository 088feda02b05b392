// proofread LISTING INDEX
import cli
import io
import system
import ./comparison { Comparison }
import ./index
import ./listing
import ./paper { Unusable }
import ./report
import ./transcription { Transcription }

const exit_agrees: u8 = 0
const exit_disagrees: u8 = 1
const exit_unusable: u8 = 2
const exit_output_lost: u8 = 3

// Finds typing mistakes in an old program's listing, by comparing it with its printed symbol index.
data Options {
  listing: cli.File,  // the typed listing, with its settings at the top
  index: cli.File,    // the typed symbol index
}

Options is cli.Cli { listing as "LISTING", index as "INDEX" }

fn read_transcription(options: Options) -> Transcription {
  typed_listing = listing.parse(io.read_text(options.listing.path()))
  typed_index = index.parse(io.read_text(options.index.path()), typed_listing.layout)
  Transcription(typed_listing, typed_index)
}

fn explain(problem: Unusable, options: Options) -> Text {
  file = if problem.side is :listing { options.listing.text() } else { options.index.text() }
  if problem.row is some(row) {
    "{file}:{row}: {problem.message}"
  } else {
    "{file}: {problem.message}"
  }
}

fn report_error(exit_code: u8, message: Str) -> u8 {
  io.report(exit_code, "proofread: {system.unquoted_line(message)}")
}

fn main() -> u8 {
  options = cli.read<Options>("proofread") catch e { return cli.report(e) }
  typed = read_transcription(options) catch e {
    return match e {
      Unusable(problem) => report_error(exit_unusable, explain(problem, options))
      io.Error(problem) => report_error(exit_unusable, problem.unquoted())
    }
  }

  comparison = Comparison(typed)
  io.with_stdout(print => print(report.write(typed, comparison))) catch e {
    return report_error(exit_output_lost, "the report is incomplete: {e}")
  }

  if comparison.broken_links().is_empty() { exit_agrees } else { exit_disagrees }
}
