// Keeps track of which of a fixed set of items has the highest score.

// A tournament tree. Node i holds the larger of nodes 2i and 2i + 1, and the second half holds the
// items. A node has a score in its high bits and an item in its low ones, so a match is one `max`.
// Unlike a heap, it has no branch that depends on the scores.
pub type Ranking { nodes: List<u64> }

// Every item starts with a score of zero.
pub fn Ranking.new(count: u32) -> Ranking {
  var leaves: Size = 1
  while leaves < count { leaves *= 2 }
  Ranking { nodes: List.filled(2 * leaves, u64(0)) }
}

pub inline fn Ranking.set(edit self, item: u32, score: u32) {
  edit nodes = @nodes[..]
  var at = nodes.size / 2 + item, winner = (u64(score) << 32) | u64(item)
  while at > 1 {
    nodes[at] = winner
    winner = max(winner, nodes[at ^ 1])
    at >>= 1
  }

  nodes[1] = winner
}

// Returns none if every score is zero.
pub fn Ranking.highest(self) -> u32? {
  if @nodes[1] >> 32 == 0 { none } else { u32.wrap(@nodes[1]) }
}
