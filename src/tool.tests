// Runs the whole tool for other tests, on files that are named listing and index.
import server/scenarios { CommandResult, run_command }
import ./main { Outcome }
import ./paper { Unusable }
import ./samples { Typed }
import ./source { Source }

pub fn with_files(typed: Typed, scene: fn()) {
  files = [("listing", typed.listing.bytes), ("index", typed.index.bytes)]
  scenarios.run(main.main, autostart: false, files: files, scene)
}

pub fn expect_result(typed: Typed, expected: CommandResult) {
  with_files(typed, () => { expect run_command("listing index") == expected })
}

// The message has to begin with the file and the row at fault, and name the typing.
pub fn expect_refusal(typed: Typed, place: Str, typing: Str) {
  with_files(typed, () => {
    result = run_command("listing index")
    expect result.exit_code == 2 and result.stdout.is_empty()
    expect result.stderr.starts_with("proofread: {place}: ") and result.stderr.contains(typing)
  })
}

pub fn outcome_of(typed: Typed) -> Outcome {
  main.proofread(Source("listing", typed.listing), Source("index", typed.index))
}

pub fn report_on(typed: Typed) -> Text { outcome_of(typed).report }

// The report, or else why there's none.
pub fn answer_to(typed: Typed) -> Text {
  report_on(typed) catch Unusable(problem) { "{problem}" }
}
