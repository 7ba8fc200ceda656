type Count = u32 where 1 <= it <= 20

test "an empty ranking has no highest entry" {
  var ranking = Ranking.new(0)
  expect ranking.search_from(0) == 0 and ranking.highest(0) == 0
}

test "the highest item is the one that a scan finds" (count: Count, changes: List<(u32, i16?)>) {
  // The items that change are in one block, in several, or in several groups.
  spacing = u32(each(1, 20, 1700))
  var ranking = Ranking.new(count * spacing), scores = List.filled(count, 0), bound = 0
  for (choice, score) in changes {
    item = choice % count * spacing
    scores[choice % count] = Int(score else 0).abs()
    match score {
      some(value) => bound = max(bound, ranking.set(item, F64(value)))
      none => ranking.withdraw(item)
    }

    bound = ranking.highest(bound)
    expect scores[item_of(bound) / spacing] == scores.max()
  }
}
