import io
import system { FakeDisk }
import ./earlier as saved
import ./survey { parse }

with Fs, Disk, FileInfo, FileControl = FakeDisk.new()

test meters {
  0                  => "0.00000"
  -4_999_999         => "0.00000"
  -5_000_000         => "-0.00001"
  999_995_000_000    => "1.00000"
  -6_760_000_000_000 => "-6.76000"
  -(i128(1) << 70)   => "-1180591620.71741"
}

test line_ranges {
  [7]                      => "7"
  [1, 2]                   => "1-2"
  [1, 3]                   => "1,3"
  [2, 4, 5, 6, 8, 9, 1000] => "2,4-6,8-9,1000"
}

test "fits are ranked by misfit for their length, and ties by line" {
  surveyed = parse("level a b 0.003 9000\nlevel a b -0.001\nlevel a b -0.001 250\nlevel a b 0")
  expect worst_fits(surveyed.network, [0, each(-9, 0, 9)], 3)
      .map(fit => surveyed.line_of(fit.index))
    == [3, 1, 2]
}

test "the worst fits are the first of all the fits, sorted" (rises: List<i8>, count: u8) {
  network = parse(rises.map(rise => "level a b {rise / 16}").join("\n")).network
  all = List.filled_by(rises.size, index => fit_of(network, [0, 0], index))
  expect worst_fits(network, [0, 0], count % 9)
    == all.sorted_by(fit => (-fit.scaled, fit.index)).first_items(count % 9)
}

test "heights are laid out as any other table is" (markers: List<(u32, Int, Bool)>) {
  ending = each("", "-of-the-north-dike", "é", "堤", "\u{301}")
  lines = List.filled_by(markers.size, at => {
    name = "{markers[at].0}.{at}{ending}"
    if markers[at].2 { "benchmark {name} 0\n" } else { "level a {name} 0\n" }
  })

  surveyed = parse("benchmark a 0\n" + lines.join(""))
  heights = [i128(0)] + markers.map(marker => i128(marker.1) * 1000)
  expect heights_table(surveyed, heights, none) == general_heights_table(surveyed, heights, none)
}

fn change_text(earlier: Reading, height: Picometers) -> Text {
  millimeters(change_since(earlier, height))
}

// The height is rounded first, and then the change.
test change_text {
  10_000_000, 5_000_000                       => "0.00"
  -10_000_000, -5_000_000                     => "0.00"
  -4_000_000, 4_000_000                       => "0.00"
  4_999_999, 0                                => "0.00"
  5_000_000, 4_000_000                        => "-0.01"
  5_000_000, 5_000_000                        => "0.01"
  1_000_000_000_000_000_000, -(i128(1) << 70) => "-1181591620717.41"
}

fn is_accepted(line: Str) -> Bool {
  _ = parse(line) catch _ { return false }
  true
}

// Each character of Unicode is tried at the start, in the middle and at the end of a name.
test "every accepted name prints as itself, and --start finds it in that output" {
  set_time_limit(120s)
  plane = each(0..=16)
  names = List
    .filled_by(0x10000, at => u32(0x10000 * plane + at))
    .filter_map(code => Char.of(code).map(char => "{char}a{char}b{char}"))
    .filter(name => is_accepted("benchmark {name} 0"))
  expect names.size > 60_000

  surveyed = parse(names.map(name => "benchmark {name} 0\n").join(""))
  heights = List.filled_by(names.size, at => at * picometers_per_tick)
  printed = heights_table(surveyed, heights.map(height => i128(height)), none)
  for at, row in printed.lines()[1..] { expect row.cut(' ').0 == names[at] }

  io.save("old.txt", printed)
  for at, found in saved.read_from(io.reader("old.txt"), surveyed.names) {
    expect found == heights[at]
  }
}
