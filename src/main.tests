// These tests run the real main on a simulated machine.
import server/scenarios { CommandResult, run_command, start_command }
import ./samples { Typed, mistyped }

fn with_files(typed: Typed, scene: fn()) {
  files = [("listing", typed.listing.bytes), ("index", typed.index.bytes)]
  scenarios.run(main, autostart: false, files: files, scene)
}

fn expect_result(typed: Typed, expected: CommandResult) {
  with_files(typed, () => { expect run_command("listing index") == expected })
}

test "a faithful transcription exits with 0" with scenarios {
  expect_result(
    Typed {},
    CommandResult { stdout: "Checked 14 lines against 7 index entries: no disagreements.\n" },
  )
}

test "a disagreement exits with 1" with scenarios {
  stdout = """
    1. The listing is more likely wrong.
       Inspect:   listing page 2, line 0016, row 2 of the page (listing:10)
                  | 0016        DIV  C0UNT
       Suggested: Read C0UNT as COUNT.
       Why:       0 looks like O.
                  COUNT is on other lines of the listing.
                  C0UNT is an odd spelling for a symbol.
       Disagrees: The listing has C0UNT on line 0016, but the index doesn't.
                  The index has COUNT on line 16, but the listing doesn't.

    Checked 14 lines against 7 index entries: 1 place to inspect.

    """
  expect_result(mistyped([("DIV  COUNT", "DIV  C0UNT")]), CommandResult { exit_code: 1, stdout })
}

test "a file that can't be used exits with 2, and is named" with scenarios {
  with_files(mistyped([("[page 5]", "[page 5")]), () => {
    stderr = "proofread: index:5: this [ has no ] at the end of its line\n"
    expect run_command("listing index") == CommandResult { exit_code: 2, stderr }
    expect run_command("listing x")
      == CommandResult { exit_code: 2, stderr: "proofread: x: no such file or folder\n" }
    expect run_command("listing").exit_code == 2
    expect run_command("--help").stdout.contains("usage")
  })
}

test "a reader that goes away ends the tool with 141" with scenarios {
  with_files(Typed {}, () => {
    process = start_command("listing index")
    process.close_output()
    expect process.wait_for_exit(1m) == 141
  })
}

test "references into a lost page are listed separately, and aren't a disagreement" with scenarios {
  stdout = """
    Not checked, because listing page 1 is lost:
       COUNT: 11
       LOOP: 12, 14
       START: 11
       TABLE: 12
       TEMP1: 13

    Checked 9 lines against 7 index entries: no disagreements.

    """
  expect_result(Typed {}.without_page(1, "[lost 1 10-14]"), CommandResult { stdout })
}
