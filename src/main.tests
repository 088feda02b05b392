// The command itself: its exit codes, and what it does with odd input. The tests of each rule are
// in cases/ and generated/.
import server/scenarios { CommandResult, run_command, start_command }
import ./samples { Typed, mistyped }
import ./tool { expect_result, report_on, with_files }

test "a faithful transcription exits with 0" with scenarios {
  expect_result(
    Typed {},
    CommandResult { stdout: "Checked 14 lines against 7 index entries: no disagreements.\n" },
  )
}

test "a disagreement exits with 1" with scenarios {
  stdout = """
    1. The listing is more likely wrong.
       Inspect:   listing page 2, line 0016, row 2 of the page (listing:10)
                  | 0016        DIV  C0UNT
       Suggested: Read C0UNT as COUNT.
       Why:       0 looks like O.
                  COUNT is on other lines of the listing.
                  C0UNT is an odd spelling for a symbol.
       Disagrees: The listing has C0UNT on line 0016, but the index doesn't.
                  The index has COUNT on line 16, but the listing doesn't.

    Checked 14 lines against 7 index entries: 1 place to inspect.

    """
  expect_result(mistyped([("DIV  COUNT", "DIV  C0UNT")]), CommandResult { exit_code: 1, stdout })
}

test "a file that can't be used exits with 2, and is named" with scenarios {
  with_files(mistyped([("[page 5]", "[page 5")]), () => {
    stderr = "proofread: index:5: this [ has no ] at the end of its line\n"
    expect run_command("listing index") == CommandResult { exit_code: 2, stderr }
    expect run_command("listing x")
      == CommandResult { exit_code: 2, stderr: "proofread: x: no such file or folder\n" }
    expect run_command("listing").exit_code == 2
    expect run_command("--help").stdout.contains("usage")
  })
}

test "a listing with no lines is named, without a row" with scenarios {
  stderr = "proofread: listing: no row has a line number in its columns\n"
  expect_result(Typed { listing: "" }, CommandResult { exit_code: 2, stderr })
}

test "a reader that goes away ends the tool with 141" with scenarios {
  with_files(Typed {}, () => {
    process = start_command("listing index")
    process.close_output()
    expect process.wait_for_exit(1m) == 141
  })
}

test "a control character in a file doesn't reach the terminal" {
  expect not report_on(mistyped([("12* 14", "12* 14\u{1b}[2J")])).contains("\u{1b}")
}

test "the largest numbers and columns don't overflow" {
  huge = "9223372036854775807"
  columns = "[columns number 1-20 label 22-25 operation 27-29 operand 31-{huge}]"
  listing_text =
    "{columns}\n[step {huge}]\n[page 1]\n{huge}  A\n{huge}0 A\n0\n[lost 2 {huge}-{huge}]"
  expect report_on(Typed { listing: listing_text, index: "[page 3]\nA 1 {huge}0" })
    .contains("to inspect")
}
