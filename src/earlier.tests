import system { FakeDisk }
import ./survey

with Fs, Disk, FileInfo, FileControl = FakeDisk.new()

const meter = 1_000_000_000_000

// Returns the heights that the file gives to a, é and marker.
fn heights_in(file: [u8]) -> EarlierHeights {
  io.save("old.txt", file)
  read_from(io.reader("old.txt"), survey.parse("level a é 0\nlevel é marker 0").names)
}

test "only the rows between the first heading and a blank line are read" {
  above = each("", "\u{feff}", "a 9\n\nmarker height\nmarker height (m)x\n# marker height (m)\n")
  heading = each("marker  height (m)", " marker\theight (m)  change (mm)")
  below = each("\n", "\n ", "\n\né 9\nmarker height (m)\né 9\n", "\n \t\na\rb")
  file = "{above}{heading}\nmarker -2 new\nA 7\na 1.5  0.00  fixed # sunk{below}"
  expect heights_in(file.replace("\n", each("\n", "\r\n"))) == [3 * meter / 2, none, -2 * meter]
}

test "a table may be empty" {
  expect heights_in("marker height (m){each("\n", "\n\na 1")}") == [none, none, none]
}

test "a file without the heading is refused" {
  expect heights_in(
    each("", "a 1\n", "Marker height (m)\na 1\n", "marker height (mm)\na 1\n")
  ) fails NoHeading { file: "old.txt" }
}

fn problem_in(row: Str) -> Problem? {
  _ = heights_in("\nmarker height (m)\na 0\ngone 0\n{row}\n") catch InvalidLine {
    file: "old.txt",
    line: 5,
    problem,
  } {
    return problem
  }

  none
}

test problem_in {
  "é -1000000"        => none
  "é +1e6"            => none
  "é 0.000000000001"  => none
  "p#1 1 \u{200b}"    => none
  "é"                 => :unknown_row
  "#é 1"              => :unknown_row
  "# a comment"       => :unknown_row
  "é 1000000.00001"   => :bad_height
  "é 0.0000000000001" => :bad_height
  "é new"             => :bad_height
  "other 1,5"         => :bad_height
  "other\u{a0} 1"     => :invisible_character
  "a 0"               => :repeated_name
  "gone 1"            => :repeated_name
}

test "a stray line break doesn't hide the rows after it" {
  hidden = "{each("\r", "\u{b}", "\u{c}", "\u{85}", "\u{2028}")}é 2\n"
  expect heights_in("marker height (m) {hidden}") fails InvalidLine {
    line: 1,
    problem: :stray_line_break,
    ..,
  }

  expect heights_in("marker height (m)\na 1 fixed{hidden}") fails InvalidLine {
    line: 2,
    problem: :stray_line_break,
    ..,
  }
}

test "only a name and a height have to be UTF-8" {
  bad: List<u8> = [255]
  expect heights_in(concat([bad, "\nmarker height (m) ", bad, "\né 1 ", bad, "\n\n", bad]))
    == [none, meter, none]
  expect heights_in(concat(["marker height (m)\n", each("", "a "), bad, " 1"])) fails InvalidLine {
    line: 2,
    problem: :not_utf8,
    ..,
  }
}
