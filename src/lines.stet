// What the input formats share. Each has a record on each line, whose fields are separated by
// spaces. Blank lines and those that begin with # are skipped.
import ./paths { BadPath }

// Why a record can't be read.
pub data BadRecord { problem: Text }

// The line is none if the fault isn't on any one line.
pub data BadInput { line: Int?, problem: Text }

// Passes each record's line number and fields to `handle`.
pub fn each_record(input: [u8], handle: fn(Int, [[u8]]) fails BadRecord | BadPath) {
  for index, text in input.split('\n') {
    fields = text.words().list()
    if fields.is_empty() or fields[0].starts_with("#") { continue }
    line = index + 1
    handle(line, fields) catch e {
      match e {
        BadRecord(bad) => fail BadInput { line, problem: bad.problem }
        BadPath(bad) => fail BadInput { line, problem: bad.message }
      }
    }
  }
}
