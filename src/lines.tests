import system { FakeDisk }

with Fs, Disk, FileInfo, FileControl = FakeDisk.new()

test "lines come whole, even if they're longer than one read" (sizes: List<u8>, last_size: u8) {
  var expected = sizes.map(size => ("é\r".repeat(Int(size).pow(2) / 8), true))
  if last_size > 0 {
    expected.push(("x\u{feff}".repeat(Int(last_size).pow(2)), false))
  }

  text = expected.map(((line, is_ended)) => "{line}{"\n".repeat(Int(is_ended))}").join("")
  io.save("file", each("", "\u{feff}") + text)

  var found = List<(Text, Bool)>()
  for_each_line(io.reader("file"), line => {
    found.push((line.bytes.utf8_lossy(), line.is_ended))
    expect line.number == found.size
  })

  expect found == expected
}
