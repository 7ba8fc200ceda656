fn lap(edit stations: [Station]) -> Bool {
  var token = Token.new()
  for edit station in stations { token = station.stamp(token) }
  token.shows_quiet()
}

test "quiet is shown on the second lap after the last letter arrives" {
  var stations = [Station.new(); 3]
  stations[2].count_sent()
  expect not lap(edit stations)
  expect not lap(edit stations)
  stations[0].count_received()
  expect not lap(edit stations)
  expect lap(edit stations)
}

test "a thread that's woken behind the token isn't missed, though the counts add up" {
  var first = Station.new(), second = Station.new()
  token = first.stamp(Token.new())
  second.count_sent()
  first.count_received()
  first.count_sent()
  second.count_received()
  stamped = second.stamp(token)
  expect stamped.balance == 0 and not stamped.shows_quiet()
}
