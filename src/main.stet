// proofread LISTING INDEX
import cli
import io
import system
import ./comparison { Comparison }
import ./findings
import ./index
import ./listing
import ./paper { Unusable }
import ./places { Places }
import ./report
import ./source { Source }
import ./transcription { Transcription }

const exit_agrees: u8 = 0
const exit_disagrees: u8 = 1
const exit_unusable: u8 = 2
const exit_output_lost: u8 = 3

// Finds typing mistakes in an old program's listing, by comparing it with its printed symbol index.
data Options {
  listing: cli.File,  // the typed listing, with its settings at the top
  index: cli.File,    // the typed symbol index
}

Options is cli.Cli { listing as "LISTING", index as "INDEX" }

pub data Outcome { report: Text, is_clean: Bool }

fn read_source(file: cli.File) -> Source { Source(file.text(), io.read_text(file.path())) }

pub fn proofread(listing_file: Source, index_file: Source) -> Outcome {
  typed_listing = listing.parse(listing_file.text)
  typed = Transcription(typed_listing, index.parse(index_file.text, typed_listing))
  as_typed = Comparison(typed)
  places = Places(typed, as_typed)
  found = findings.find(typed, as_typed, places)
  Outcome {
    report: report.write(found, places.settled.keys(), typed, listing_file, index_file),
    is_clean: found.is_empty(),
  }
}

fn explain(problem: Unusable, options: Options) -> Text {
  file = if problem.side is :listing { options.listing.text() } else { options.index.text() }
  if problem.row is some(row) {
    "{file}:{row}: {problem.message}"
  } else {
    "{file}: {problem.message}"
  }
}

fn report_error(exit_code: u8, message: Str) -> u8 {
  io.report(exit_code, "proofread: {system.unquoted_line(message)}")
}

pub fn main() -> u8 {
  options = cli.read<Options>("proofread") catch e { return cli.report(e) }
  outcome = proofread(read_source(options.listing), read_source(options.index)) catch e {
    return match e {
      Unusable(problem) => report_error(exit_unusable, explain(problem, options))
      io.Error(problem) => report_error(exit_unusable, problem.unquoted())
    }
  }

  io.with_stdout(print => print(outcome.report)) catch e {
    return report_error(exit_output_lost, "the report is incomplete: {e}")
  }

  if outcome.is_clean { exit_agrees } else { exit_disagrees }
}
