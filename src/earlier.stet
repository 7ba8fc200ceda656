// Reads the heights from the saved output of an earlier run, as README.md describes.
import io
import ./lines { InvalidLine, Line, Problem, for_each_line, has_stray_line_break }
import ./names { Names, Register }
import ./network { EarlierHeights, Reading }
import ./numbers { parse_height }

pub data NoHeading { file: Text }

type Stage = above_table | in_table | below_table

type Reader {
  stage: Stage = :above_table,
  register: Register = Register.new(),
  heights: List<Reading> = [],  // by the numbers of their names
}

fn is_heading(line: [u8]) -> Bool {
  line.utf8_lossy().words().list() is ["marker", "height", "(m)", ..]
}

fn Reader.add_row(edit self, words: [[u8]]) {
  [first, height, ..] = words else fail Problem.unknown_row
  name = first.utf8() else fail Problem.not_utf8
  if name.starts_with("#") { fail Problem.unknown_row }
  number = @register.number(name) else fail Problem.invisible_character
  if number < @heights.size { fail Problem.repeated_name }
  @heights.push(parse_height(height.utf8() else fail Problem.not_utf8))
}

fn Reader.add_line(edit self, line: Line) {
  if @stage is :below_table or (@stage is :above_table and not is_heading(line.bytes)) { return }

  // The rows after such a break would pass for further words, and be lost.
  if has_stray_line_break(line.bytes.utf8_lossy()) { fail Problem.stray_line_break }

  words = line.bytes.words().list()
  if @stage is :above_table {
    @stage = :in_table
  } else if words.is_empty() {
    @stage = :below_table
  } else {
    @add_row(words)
  }

  if @stage is :in_table and not line.is_ended { fail Problem.cut_short }
}

// Returns the height that the file gives for each of the names, or none if it doesn't list it.
pub fn read_from(take file: io.Reader, names: Names) -> EarlierHeights {
  file_name = file.name
  var reader = Reader {}
  for_each_line(file, line => reader.add_line(line)) catch InvalidLine(e) {
    fail InvalidLine { ..e, file: file_name }
  }

  if reader.stage is :above_table { fail NoHeading { file: file_name } }

  // A name that wasn't listed gets a new number, which is past the last height.
  List.filled_by(names.count(), at => reader.heights.get(try reader.register.number(names.get(at))))
}
