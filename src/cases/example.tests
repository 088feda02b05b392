// The example in README.md.
import server/scenarios { CommandResult, run_command }
import ../generated/reader
import ../main { Outcome }
import ../samples { Typed }
import ../tool { outcome_of, report_on }

const example_listing: [u8] = embed "../../example/listing.txt"
const example_index: [u8] = embed "../../example/index.txt"
const example_report: [u8] = embed "../../example/report.txt"

test "the example gives the report that's kept beside it" with scenarios {
  files = [("example/listing.txt", example_listing), ("example/index.txt", example_index)]
  scenarios.run(main.main, autostart: false, files: files, () => {
    expect run_command("example/listing.txt example/index.txt")
      == CommandResult { exit_code: 1, stdout: example_report.utf8_lossy() }
  })
}

test "README.md's rounds of marking end with nothing to inspect" {
  var typed = Typed {
    listing: example_listing.utf8_lossy().replace("T0TAL", "TOTAL").replace("0070", "0010"),
    index: example_index.utf8_lossy(),
  }.with_marks(["21*  5"])

  expect reader.rows_to_inspect(report_on(typed)).map(spot => spot.row + 1) == [7, 20]

  typed = typed.with_marks(["ONE TO THE TOTAL", "BSS   50"])
  expect report_on(typed).contains("entry TOTAL, row 7 of the page (index:9)")

  expected = """
    Settled, because the paper is so:
       The listing has TABLE on lines 0005, 0021, but the index doesn't.
       The index has TA8LE on lines 21, 5, but the listing doesn't.

    Not checked, because listing page 3 is lost:
       MEAN: 14
       PRINT: 13

    Checked 16 lines against 7 index entries: nothing to inspect.

    """
  expect outcome_of(typed.with_marks(["6  8"])) == Outcome { report: expected, is_clean: true }
}
