type Count = u32 where 1 <= it <= 20

expect Ranking.new(0).highest() is none

test "the highest item is the one that a scan finds" (count: Count, changes: List<(u32, u32)>) {
  var ranking = Ranking.new(count), scores = List.filled(count, u32(0))
  for (choice, score) in changes {
    ranking.set(choice % count, score)
    scores[choice % count] = score
    expect ranking.highest().map(item => scores[item]) == scores.filter(n => n > 0).max()
  }
}
