// What the readers of a survey and of a saved output share: numbered lines, and their refusals.
import io

// `bytes` has no LF, but keeps a CR. Only a file's last line may not be ended.
pub data Line { number: Size, bytes: [u8], is_ended: Bool }

pub table Problem     | message: Str {
  // In either file
  not_utf8            | "the line isn't UTF-8"
  stray_line_break    | "a line has to end with LF or CR LF"
  invisible_character | "a name can't hold an invisible character"
  bad_height          | "a height or a rise has to be from -1000000 to 1000000 m, with at most 12 decimals"
  // In a survey
  unknown_record      | "expected `benchmark NAME HEIGHT` or `level FROM TO RISE [LENGTH]`"
  bad_length          | "a length has to be from 1 to 1000000 m, with at most 12 decimals"
  same_marker         | "a measurement needs two different markers"
  repeated_benchmark  | "that benchmark already has a height"
  // In a saved output
  unknown_row         | "expected a marker's name and its height"
  repeated_name       | "that name is listed twice"
  cut_short           | "the line has no line ending, so the file may be cut short"
}

// `file` is the name of a saved output, or none for the survey.
pub data InvalidLine { file: Text? = none, line: Size, problem: Problem }

pub fn InvalidLine.message(self) -> Text {
  file = @file.map(name => "\"{name}\": ") else ""
  "{file}line {@line}: {@problem.message}"
}

// An editor may show a new line after one of these, which a comment would otherwise swallow.
fn is_line_break(char: Char) -> Bool { char is '\n'..='\r' | '\u{85}' | '\u{2028}' | '\u{2029}' }

pub fn has_stray_line_break(line: Str) -> Bool { line.trim().chars.any(is_line_break) }

fn pass_on(line: Line, handle: fn(Line) fails Problem) {
  handle(line) catch problem { fail InvalidLine { line: line.number, problem } }
}

// Passes on each line, and fails with an InvalidLine at the first problem. A byte order mark at the
// file's start is dropped. `io.Reader.each_line` won't do, since it hides a missing line ending.
pub fn for_each_line(take file: io.Reader, handle: fn(Line) fails Problem) {
  mark = "\u{feff}"
  if file.fill(mark.size) > 0 and file.buffered().starts_with(mark) { file.skip(mark.size) }

  var number: Size = 1, searched = 0
  while file.fill(searched + 1) > searched {
    if file.buffered()[searched..].find('\n') is some(further) {
      pass_on(Line { number, bytes: file.buffered()[..searched + further], is_ended: true }, handle)
      file.skip(searched + further + 1)
      number += 1
      searched = 0
    } else {
      searched = file.buffered().size
    }
  }

  if searched > 0 {
    pass_on(Line { number, bytes: file.buffered(), is_ended: false }, handle)
  }
}
