// These tests run the real main on a simulated machine.
import tasks
import server/scenarios { CommandResult, run_command, start_command }
import ./samples { Typed, mistyped }

fn with_files(typed: Typed, scene: fn()) {
  files = [("listing", typed.listing.bytes), ("index", typed.index.bytes)]
  scenarios.run(main, autostart: false, files: files, scene)
}

fn expect_result(typed: Typed, expected: CommandResult) {
  with_files(typed, () => { expect run_command("listing index") == expected })
}

test "a faithful transcription exits with 0" with scenarios {
  expect_result(
    Typed {},
    CommandResult { stdout: "Checked 14 lines against 7 index entries: no disagreements.\n" },
  )
}

test "a disagreement exits with 1" with scenarios {
  stdout = """
    1. The listing is more likely wrong.
       Inspect:   listing page 2, line 0016, row 2 of the page (listing:10)
                  | 0016        DIV  C0UNT
       Suggested: Read C0UNT as COUNT.
       Why:       0 looks like O.
                  COUNT is on other lines of the listing.
                  C0UNT is an odd spelling for a symbol.
       Disagrees: The listing has C0UNT on line 0016, but the index doesn't.
                  The index has COUNT on line 16, but the listing doesn't.

    Checked 14 lines against 7 index entries: 1 place to inspect.

    """
  expect_result(mistyped([("DIV  COUNT", "DIV  C0UNT")]), CommandResult { exit_code: 1, stdout })
}

test "a file that can't be used exits with 2, and is named" with scenarios {
  with_files(mistyped([("[page 5]", "[page 5")]), () => {
    stderr = "proofread: index:5: this [ has no ] at the end of its line\n"
    expect run_command("listing index") == CommandResult { exit_code: 2, stderr }
    expect run_command("listing x")
      == CommandResult { exit_code: 2, stderr: "proofread: x: no such file or folder\n" }
    expect run_command("listing").exit_code == 2
    expect run_command("--help").stdout.contains("usage")
  })
}

test "a reader that goes away ends the tool with 141" with scenarios {
  with_files(Typed {}, () => {
    process = start_command("listing index")
    process.close_output()
    expect process.wait_for_exit(1m) == 141
  })
}

test "references into a lost page are listed separately, and aren't a disagreement" with scenarios {
  stdout = """
    Not checked, because listing page 1 is lost:
       COUNT: 11
       LOOP: 12, 14
       START: 11
       TABLE: 12
       TEMP1: 13

    Checked 9 lines against 7 index entries: no disagreements.

    """
  expect_result(Typed {}.without_page(1, "[lost 1 10-14]"), CommandResult { stdout })
}

const example_listing: [u8] = embed "../example/listing.txt"
const example_index: [u8] = embed "../example/index.txt"
const example_report: [u8] = embed "../example/report.txt"

test "the example gives the report that's kept beside it" with scenarios {
  files = [("example/listing.txt", example_listing), ("example/index.txt", example_index)]
  scenarios.run(main, autostart: false, files: files, () => {
    expect run_command("example/listing.txt example/index.txt")
      == CommandResult { exit_code: 1, stdout: example_report.utf8_lossy() }
  })
}

fn report_on(typed: Typed) -> Text {
  proofread(
    Source { name: "listing", text: typed.listing },
    Source { name: "index", text: typed.index },
  ).report
}

test "a joint suggestion says where each of its words is" {
  text = report_on(mistyped([("COUNT  20*", "C0UNT  20*"), ("DIV  COUNT", "DIV  COUNY")]))
  expect text.starts_with("1. The listing and the index are both likely to be wrong.")
  expect text.contains("Read COUNY as COUNT (listing:10).\n")
  expect text.contains("Read C0UNT as COUNT (index:2).\n")
}

test "the report says why the other file is cleared" {
  expect report_on(mistyped([("0011 START", "0011 XTART")]))
    .contains("Changing the index instead would break the alphabetical order.")
  expect report_on(mistyped([("13 15", "18 15")]))
    .contains("Changing the listing instead would break the line numbering.")
}

test "a disagreement with no reading still has a page and a line" {
  expect report_on(mistyped([("0016        DIV  COUNT", "            DIV  COUNT")])) == """
    1. The listing is more likely wrong.
       Inspect:   listing page 2, line 0017, row 3 of the page (listing:11)
                  | 0017        STO  TEMP2
       Why:       A line may have been skipped, repeated or misnumbered here.
       Disagrees: Line 0017 follows line 0015.
                  The index has COUNT on line 16, but the listing doesn't.
       Or else:   listing page 2, line 0015, row 1 of the page (listing:9)
                  | 0015        CLA  TEMP1

    Checked 13 lines against 7 index entries: 1 place to inspect.
    Passed over 1 row with no line number.

    """
}

test "a control character in a file doesn't reach the terminal" {
  expect not report_on(mistyped([("12* 14", "12* 14\u{1b}[2J")])).contains("\u{1b}")
}

// Each damage changes one byte of a file, or cuts the file off there.
test "damaged files are checked or refused, without a panic or a hang" (
  damages: List<(Bool, u16, u8?)>,
) {
  sample = Typed {}.without_page(2, "[lost 2 15-18]").without_page(5, "[lost 5 OUT-]")
  var files = [copy sample.listing.bytes, copy sample.index.bytes]
  for (is_index, position, new_byte) in damages {
    edit file = files[if is_index { 1 } else { 0 }]
    if file.is_empty() { continue }
    at = Int(position) % file.size
    if new_byte is some(byte) { file[at] = byte } else { file.truncate(at) }
  }

  typed = Typed { listing: files[0].utf8_lossy(), index: files[1].utf8_lossy() }
  _ = tasks.isolated(limits: tasks.Limits { cpu: :total(1s), memory: 1 << 28 }, () => {
    report_on(typed) catch Unusable(problem) { problem.message }
  })
}

test "the largest numbers and columns don't overflow" {
  huge = "9223372036854775807"
  columns = "[columns number 1-20 label 22-25 operation 27-29 operand 31-{huge}]"
  listing_text =
    "{columns}\n[step {huge}]\n[page 1]\n{huge}  A\n{huge}0 A\n0\n[lost 2 {huge}-{huge}]"
  expect report_on(Typed { listing: listing_text, index: "[page 3]\nA 1 {huge}0" })
    .contains("to inspect")
}
