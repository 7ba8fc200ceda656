// Reads a file by lines, as `io.Reader.each_line` does, but also tells of a missing line ending.
import io

// Passes on each line without its LF, and whether it had one. Only the last may not. A CR is kept,
// and a byte order mark at the file's start is dropped.
pub fn for_each_line<E>(take file: io.Reader, handle: fn([u8], Bool) fails E) {
  mark = "\u{feff}"
  if file.fill(mark.size) > 0 and file.buffered().starts_with(mark) { file.skip(mark.size) }

  var searched = 0
  while file.fill(searched + 1) > searched {
    if file.buffered()[searched..].find('\n') is some(further) {
      handle(file.buffered()[..searched + further], true)
      file.skip(searched + further + 1)
      searched = 0
    } else {
      searched = file.buffered().size
    }
  }

  if searched > 0 { handle(file.buffered(), false) }
}
