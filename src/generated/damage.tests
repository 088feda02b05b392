// No file makes the tool panic or hang.
import tasks
import ../paper { Unusable }
import ../samples { Typed }
import ../tool { report_on }

// Each damage changes one byte of a file, or cuts the file off there.
test "damaged files are checked or refused, without a panic or a hang" (
  damages: List<(Bool, u16, u8?)>,
) {
  sample = Typed {}.without_page(2, "[lost 2 15-18]").without_page(5, "[lost 5 OUT-]")
  var files = [copy sample.listing.bytes, copy sample.index.bytes]
  for (is_index, position, new_byte) in damages {
    edit file = files[if is_index { 1 } else { 0 }]
    if file.is_empty() { continue }
    at = Int(position) % file.size
    if new_byte is some(byte) { file[at] = byte } else { file.truncate(at) }
  }

  typed = Typed { listing: files[0].utf8_lossy(), index: files[1].utf8_lossy() }
  _ = tasks.isolated(limits: tasks.Limits { cpu: :total(1s), memory: 1 << 28 }, () => {
    report_on(typed) catch Unusable(problem) { problem.message }
  })
}
